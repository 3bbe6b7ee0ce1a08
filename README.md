# The Counting-Out Secret

This is a deduction game that runs in a browser. Children walk in a ring under an arch of arms, which drops at the end of a rhyme and catches one of them, until only one is left. Nobody will say the rhyme aloud. You work it out by playing a few small rings, in which you see only the first catch and the last child left. Then you name it, and look for the one safe place in a ring of 24 to 36.

## Run it

The game is written in Stet, whose pages are experimental, and has been tried only in Chromium. With Stet installed, run these in this folder.

    stet run --watch                  # serves the game at http://127.0.0.1:8080
    stet prove --thorough             # proves its claims
    stet test --thorough --scripts    # runs its tests, some of them in Chromium
    stet release                      # writes the site to site/dist

## Play a first game

Open http://127.0.0.1:8080/?yard=school&secret=1 in a browser that hasn't played before. That link always has the same rhyme.

1. Press **Play this ring**, and watch the five children. The page notes, "Caught first: 5. Last left: 4."
2. A rhyme of 5 or 10 beats would catch number 5 first. Under Your guess, press **5**. The page says, "Right first catch, but it would leave number 2." Press **10**, and it says, "Your guess fits this ring."
3. Press **Join the big game**, which has 25 children.
4. Press **Rehearse it** to count your guess out, and **To the end** to skip ahead. Number 6 is the last one left. Press **Done**.
5. Choose **6** as Your place, and press **Play, naming 10 beats**. When the count ends, the page says, "You know the secret!" You have three stars and the Schoolyard's ribbon.

Most secrets take more than one ring. To arrange another, call children from the bench, and drag them or use the arrow keys to change their places. You can cross out rhymes on the *slate* as you rule them out, and the *forecast* says how well your ring would separate the rest. The game has four yards, and each later one adds a custom that its rhyme may have.

## What's proved

The proofs hold for every input, but say nothing of a step that crashes or never ends. They leave out the page, damage to a save, and other tabs that run an older release or save in the same instant. The [rules](#the-rules) below explain the terms.

- **The count.** Every ring can be counted until one child is left. The count keeps the rules of counting, and they allow only one order.
- **The clues.** Each is its ring's first catch and last child, by the secret. The survivors are exactly the rhymes that fit, each listed once, and the secret is always one of them.
- **The secret.** Until you join the big game, the survivors, the help and the rings that you may play give away no more than your clues do. A game gives out its final ring only once it's joined, and its secret and verdict only once it's answered.
- **The final ring.** It's the best of the tested rings, as the rules define that, and no move changes it. If any of them makes every surviving wrong rhyme miss the safe place, a newly joined big game has such a ring. A game that was joined when only few hats were tested has a best ring of those 39.
- **Rings, answers and stars.** Nobody stands in two places. A ring or an answer is accepted just when the rules allow, and a spent ring is never given back. The big game can be joined once a ring has been played, and not before. Each star is given just when its rule says.
- **A yard's prizes.** Its best rises to a game's stars if they're more, and it gains a ribbon just for three stars without help. No move, new secret, Go back or change of yard takes either away, or touches another yard's games.
- **Changing games.** A yard keeps the game that the rules say, and Go back or a link brings back that very game. A link doesn't restart the game that a yard is on, and New secret avoids its rhyme and the kept game's number. A yard never has two games at one number.
- **The slate.** The open rhymes are exactly those that aren't crossed out, and marking some leaves the rest alone. Any marks are accepted until the answer, and none after it. Neither marks nor help change the survivors, the suggestion, the final ring or the stars.
- **The forecast and help.** The forecast, the numbers from Check my slate, and the marks from Mark it for me are exact, so those marks never cross out the secret. Only a helped game gets a suggestion or a check. A new game starts all open and unhelped, and becomes helped just when it asks before the answer. Nothing takes that back while it's played, kept or brought back.
- **Saves.** Whatever this release saves reads back the same. A move, a new secret or Go back changes nothing if the yard's saved games aren't as this tab showed them, and otherwise does what the rules say. None of those, nor a change of yard, takes a loss off the notice's list. Of an older save's two games at one secret, the right one goes on, with the right help, stars and ribbon.

## What's only tested

- **The page.** Tests check what it draws, the links, the questions that it asks, and that each control makes the right move and saves it, even from two tabs. That includes Undo, which rhymes are in a group, the count of rings that a guess fits, which ring help leaves out, when a check's numbers go, when a picked place is forgotten, that joining needs a guess, and that the ribbon and the secret wait for the end of the count.
- **That the page shows no more than the clues.** package.stet keeps the views from asking for the secret, and seven pairs of secrets with the same clues are compared by their words, help, timing and drawing.
- **Damaged and older saves.** What they open with, and their notices, are only tested, as is finding two games at one secret. 78 final rings are compared with an earlier release's.
- **Share.** Its link is to the secret that the sender goes on to play, even if that hasn't been begun, or has just replaced a damaged game.
- **The layout.** That a count starts in sight, with its controls a short scroll away, is measured in 40 windows from 320 by 320 to 1920 by 800. A late Skip is pressed at nine points in each of six. Each size of big ring is measured at six moments, though not in mid-step, and the list of places is only held to a least width. The slate's keys, roles and labels are tested, but not with a real screen reader.
- **That the proved count is the one that children would play.** It's compared with answers worked by hand, with Josephus's, and with a separate model that plays as a queue. That model also checks which ring wins a full tie, and that the opening ring leaves no lucky rhyme for any of Lantern Night's 400 secrets.
- **The yards and the bench.** Tests check each yard's number of rings, that every rhyme is some number's secret, and that a number keeps its secret between releases. They check how a child moves, that the bench can make every ring that's accepted or suggested, and that following Suggest a ring pins down all 470 secrets with a ring to spare.

## The rules

### Counting

- The count starts at number 1. A verse has 3 to 12 beats, each beat falls on the next child who's standing, and the last one catches. The next verse starts with the next child, and a caught child is never counted again.
- A rhyme may skip anyone in a hat. Once only hats are left they count like anyone else, so the last child left wears a hat if anyone does.
- A ring that reverses does so after every catch. Two verses take turns, starting with the first.
- The same ring always gives the same order. Only the number of children and the places of the hats matter.

| Yard | Rings | Its rhyme may | Rhymes |
|-|-|-|-|
| Schoolyard | 2 | have no customs | 10 |
| Village Green | 3 | skip hats | 20 |
| Harvest Fair | 4 | skip hats and reverse | 40 |
| Lantern Night | 5 | skip hats, reverse and have two verses | 400 |

### Rings, the big game and stars

- A ring has three to nine children, and is spent as soon as it starts. Playing the same ring again costs nothing.
- Until the big game is joined, the page shows nothing of the secret but each ring's *clue*, which is its first catch and its last child. The *survivors* are the yard's rhymes that would give the same clue in every ring played.
- Your guess is checked against what you saw, and you can rehearse it beat by beat on any ring.
- Joining the big game takes a played ring and a guess, and no more rings can be played after it.
- You answer once, with a place in the final ring and a rhyme that the yard allows. The list of places says who wears a hat, as in "3, in a hat" or just "4".
- There's a star for being safe, one for naming the rhyme, and one for naming it when the clues allowed no other. A yard's best never falls.

### The final ring

- It's one of 169 *tested* rings, which are those that the game tries in choosing it, and not those that you played. Each size from 24 to 36 is tested with *few hats*, on every second, third or fourth child, which makes 39 rings. The other 130 have *many hats*, on all but every third child, every fourth, and so on up to every twelfth.
- A wrong survivor is *lucky* if it leads to the safe place. The best of some rings has the fewest lucky rhymes, and in a tie, it's the one where the survivors predict the most different places.
- The final ring is the best with few hats, unless the best with many has fewer lucky rhymes. No other patterns are tried, so a weak clue can still leave one.
- It's chosen by the secret, though that hints at it. Once the big game is joined, it never changes.

### The slate and the forecast

- The slate shows each rhyme that the yard allows, once, as open or crossed out, and counts the open ones. A new game starts all open.
- A tap crosses a rhyme out or reopens it. After "Tap to guess", a tap makes it the guess instead. The rhymes are one stop for Tab, and the arrows, Home, End, Page Up and Page Down move among them.
- With a guess, and a ring under What you saw, the count has a line beside it such as "Your guess fits 1 of 2 rings." Both stay in the window as the slate scrolls.
- A group is the rhymes that share any mix of first verse, second verse, hats and reversing, as far as the yard offers them. A single verse counts as both first and second. With nothing chosen, the group is every rhyme.
- Marks may be wrong, and are neither refused nor flagged. They don't change the count of rhymes that could be the secret, the suggestion, the final ring or the stars.
- Undo takes back changes to the slate, one at a time. A press that changed no mark isn't one. Its history ends at a reload, a change of yard or secret, Go back, or another tab's change to the slate.
- Marks and the slate's help work until the answer is given, and then the slate is fixed. With the verdict it points out the secret, and says if that was crossed out.
- The forecast follows the ring that's being arranged, even during a drag. It says how many different outcomes (first catch and last child) the open rhymes would give, and how many share the commonest.
- With twelve or fewer open, it lists each outcome with its rhymes, by first catch and then last child. With none open, or too few children, it says so. A rehearsal and the big game have no forecast.

### Help and the ribbon

- Check my slate counts the open rhymes that the rings rule out, and the crossed-out ones that still fit. It names none, and the numbers go when the slate or the clues change.
- Mark it for me leaves open exactly the rhymes that fit, as one change for Undo. Neither of these counts a ring that's still being shown for the first time.
- Either of them, or Suggest a ring, makes the game *helped*, and nothing takes that back. Checking a guess, rehearsing and the forecast are free. The page says what help costs, and shows when it has been used.
- Three stars in a game that wasn't helped earn the yard a ribbon, which appears on its tab and in the verdict when the stars do. No later game takes it away.
- Each new game starts unhelped, even at an old secret. So a ribbon doesn't show that you had no help with that secret, or hadn't seen its answer, in an earlier game that's gone.

### New secrets, links and going back

- Each yard plays one game, and may keep one other, which is never at the same secret's number. New secret picks neither the rhyme that it replaces nor the kept game's number.
- A game is *under way* if it has played a ring and hasn't been answered. The yard keeps such a game when another takes its place, and that rubs out any that it kept before. Any other game is simply replaced, and what the yard kept stays.
- New secret and a link ask before they replace a game that's under way with a new one, and only then, so marks alone are rubbed out without asking. The question says that you can go back, and warns if an earlier kept game will be rubbed out.
- While the yard has a kept game, Go back stands beside New secret. It asks nothing, and brings that game back with its rings, guess, marks and help, and its big ring if it was joined. The game that you go back from is kept if it's under way. Otherwise it's gone, though the yard keeps its best stars and its ribbon.
- Share copies a link to the same secret, which carries no marks, help or ribbon.
- A link to the secret that a yard is playing doesn't restart it, even if it has been answered. A link to the kept game's secret does just what Go back does. Any other link starts a new game, with all its rings and for stars too, even if that secret's answer has been shown.
- An address that has `yard` or `secret`, but not both a known yard and a number from 0 to 99999, changes no game, and is cleared. A notice says that this is your own game, until it's dismissed or the page is reloaded.

### The window

These hold in every window of at least 320 pixels each way.

- When a ring, a rehearsal or the big game starts, or a paused count is played, the page scrolls if it has to, so that the arch and every child are in the window. They stay there until it ends or you scroll.
- From wherever you can see the ring, a scroll of 300 pixels at most shows its controls and the forecast's numbers. At 1280 by 800 they need no scroll.
- The picture shrinks to fit a short window. In one that's at least 640 wide and at most 480 high, such as a phone on its side, the controls and the forecast stand beside the picture, and the rest of the page is below.
- In the big ring, no child or hat covers part of another child, at any size, whether they're waiting, walking or seated. Only the arch's arms, the "you" label and a caught child's hop to their seat pass over anyone.
- The list of places shows its prompt and every choice in full. At 390 wide, each rhyme on the slate is at least 24 pixels each way.
- For a second after a ring ends by itself, a click or a tap where Skip was changes nothing. The rest of the page works at once, and so does the next ring's Skip. The focus moves to Watch again, so a late Enter replays the ring, which costs nothing.

### Saving

- Each yard's games are saved in the browser, with their guesses, marks and help, and so are its stars and its ribbon. If the browser refuses to save, a secret that isn't in the save lasts only until a reload.
- An unplayed ring and a picked place aren't saved. A reload forgets both, and a change of yard or secret, or Go back, forgets the place.
- Tabs follow each other from yard to yard. If another tab has changed a yard's game, guess, slate, help or kept game since this one showed it, a move, a mark, a request for help, a new secret or Go back is dropped. You're told so, and no help is shown.

### Damaged saves

- A saved game has to be one that could have been played, and a yard has only one that's being played. Its rings are within the allowance, all different, and ones that the bench can make, and there's at least one if the big game was joined. Its guess, marks and answer have only customs that the yard offers, no rhyme is crossed out twice, its place is in the final ring, and its stars are those that its answer earns. A kept game also has to be under way, and in its own yard.
- The best of earlier games can only be checked to be from 0 to 3, and to be 3 if one of them earned a ribbon. Whether a game was helped is taken on trust.
- If the game being played fails those checks, its yard gets a new secret. That's worked out from the damaged text, so it's the same in every tab and after a reload, and it's never the kept game's number. The yard keeps its kept game, and the best and the ribbon of its earlier games. The stars and the ribbon that the damaged game earned itself are lost, since neither can be checked.
- If a kept game fails them, it's dropped, and the game being played goes on.
- The other yards are left alone, unless a yard's name is what's damaged (see [Known limits](#known-limits)). The old text is kept under the key `counting-out-secret.replaced`. A save in which no list of games can be found goes under `counting-out-secret.unread`, and every yard starts afresh.
- One notice names each yard that lost a game or a kept game, or says that all did, or that the damage hides which yard it was. It stays, through moves and reloads and in every tab, until it's dismissed, and doesn't return for the same damage.

### Older releases

An earlier release's save is checked in the same way, and keeps its games, rings and stars. An earlier release drops what it doesn't know when it saves, whether after a rollback or in a tab that still runs it.

| The release | How its save opens now | What it does to a newer save |
|-|-|-|
| That tested only few hats | A big game that was joined keeps its ring, its safe place and its stars. | A game with many hats goes back to few, and may be set aside if it was finished. |
| Before the slate | There are no marks or ribbons. A game that has played a ring counts as helped. | It drops every yard's marks, help and ribbon, and what it leaves is read as an older save. |
| Before Go back | There are no kept games. | It drops every kept game. |
| That allowed two games at one secret | The one being played goes on if it has played a ring, and the notice then names the yard. Otherwise the kept one goes on. It's helped if either was, though an answered game stays as it was. Stars and ribbons stay. | It can still make two such games, and drops a notice about them. |

## Known limits

- If a saved game's yard name is changed to another yard's, that other yard can lose its game, stars and ribbon.
- A misspelt yard name costs that yard its earlier stars and ribbon, unless its kept game shows which yard it is.
- A misspelt `kept`, `slate` or `earlier_ribbon` loses that part with no notice.
- The panels move up as a game's first ring ends, so a click just then can land on another control. In the Schoolyard at 1280 by 800, Check my slate comes to where the disabled Join the big game was.
- If two tabs save in the same instant, one change can be lost.
- The secret is worked out in the browser, from the number in its link, so anyone who reads the code can cheat.

## The code

It's all in site/src, with each file's tests and styles beside it. site/style.css has the page's frame, and stage.css sizes the picture. The code calls a rhyme that might be the secret a *theory*.

| Part | Files |
|-|-|
| The rules of one game, with no vars or views | rhyme, counting, counting_rules, yard, clue, final_ring, game, guess, lineup, slate, forecast, advice |
| The rules of what's saved | progress, for all the yards. Its parts are visit, for one yard's moves, switching, for new and kept games, and rescue, for reading a save. Beside it are losses and new_number |
| What to draw, also as plain functions | scene, film, layout, verses |
| The saved state | session |
| The slate | marking, which has Undo and the last check, and the views slate_panel, slate_grid, group_marker, slate_help and forecast_strip |
| The picture | stage, which shows one of arranging, peek, replay, big_game and ending. They draw with scenery, figures, counted_ring and confetti |
| The rest of the page | app, yard_bar, welcome, notebook, guess_panel, rehearse, help |
| What the tests share | helpers.tests, and older_saves.tests, which has the earlier releases' saves in order |

Checking a save works out the final ring of each finished game, once as the page opens. That grows with the number of survivors, which is at most 140. With that many, joining took about 0.15 seconds in Chromium, and reloading the finished game about 0.5. It also ties saves to the code that counts and chooses, so `stet check` asks before that changes (`stet doc SCHEMAS`). A change that gave a finished game another ring could cost that game and its stars.

The page uses Stet's look, icons, tabs, dialogs, toasts and tooltips, extra/undo, extra/sortable's drag helper, and extra/data_table's rules for moving among cells. It leaves out the Sortable list, which lays out rows and grids but not a circle, and extra/data_table's table and grid. The notebook is at most five drawings and the forecast a short list, with nothing to sort or filter. That grid edits the fields of one record to a row, while the slate has ten rhymes to a row, each a button.
