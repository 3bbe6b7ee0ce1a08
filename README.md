# The Counting-Out Secret

A deduction game. Children pass under an arch of arms that drops at the end of a rhyme, which nobody will say aloud. You have a few small rings in which to work the rhyme out, and then have to find the one safe place in a ring of 24 to 36.

1. **Arrange a ring** of three to nine children. Call them from the bench, and drag them, or use the arrow keys, to change places.
2. **Play it.** You see only the first catch and the last child left.
3. **Make a guess.** It's checked against what you saw, and you can rehearse it beat by beat on any ring.
4. **Cross out rhymes on the slate.** The forecast says how well your next ring would separate those that are still open.
5. **Join the big game,** name the rhyme and choose your place. Three stars without help earn a ribbon.

There are four yards, each with one more possible custom than the last. Games are saved in the browser, and Share copies a link to the same secret. If New secret or a link takes you away from a game, Go back returns you to it.

It's written in Stet, whose pages are experimental. This one has been tried only in Chromium.

    stet run --watch                  # serves it at http://127.0.0.1:8080
    stet prove --thorough
    stet test --thorough --scripts
    stet release                      # writes the site to site/dist

## Two readings of the spec

The owner has agreed to both, so they are rules too.

- **"Skip anyone in a hat"** doesn't say what happens when only hats are left. Here they then count like anyone else, so that every game ends. With that custom, the last child left wears a hat if anyone does.
- **"A tested size"** is taken to mean a size that's tried when the final ring is chosen, and not one that the player tried, since the final ring has to be much larger. Each size from 24 to 36 is tried with *few hats*, on every second, third or fourth child, and with *many hats*, on all but every third child, every fourth, and so on up to every twelfth. That's 39 rings and 130. No other patterns are tried, so a weak clue can still leave a lucky theory, which is a wrong one that leads to the safe place.

## The rules

- The count starts at number 1. A verse has 3 to 12 beats, each beat falls on one child, and the last one catches. The next verse starts with the next child.
- A ring that reverses does so after every catch. Two verses take turns, starting with the first.
- The same ring always gives the same order. Only the number of children and the places of the hats matter, so a ring that's played again costs nothing.
- The yards allow 2, 3, 4 and 5 rings. A ring is spent as soon as it starts. The big game needs at least one, and no more can be played after joining it.
- For a second after a ring ends by itself, a click or a tap where Skip was in the window changes nothing. The rest of the page works at once, and so does the next ring's Skip. The focus moves to Watch again, so a late Enter replays the ring, which costs nothing.
- The best of some rings is the one with the fewest lucky theories among the survivors. In a tie, it's the one where the survivors predict the most different places. The final ring is the best with few hats, unless the best with many has fewer lucky theories.
- Once the big game is joined, its ring never changes. A saved game that was joined when only few hats were tested keeps its ring, its safe place and its stars.
- The final ring is chosen by the secret, though that hints at it.
- In the big ring, no child or hat covers part of another child, at any size, whether they're waiting, walking or seated. Only the arch's arms, the "you" label and a caught child's hop to their seat pass over anyone.
- The list of places says who wears a hat, as in "3, in a hat" or just "4", and shows its prompt and every choice in full.
- There's a star for being safe, one for naming the rhyme, and one for naming it when the clues allowed no other. A yard's best never falls.
- An address that has `yard` or `secret`, but not both a known yard and a number from 0 to 99999, changes no game. The player is told that it's their own game, in a notice that stays until it's dismissed or the page is reloaded, and the address is cleared.
- An old secret that the yard is neither playing nor keeping may be played again from its link, with all its rings and for stars too, even if its answer has been shown.
- An unplayed ring and a picked place aren't saved. A reload forgets both, and a change of yard forgets the place.
- Until the big game is joined, the page shows nothing of the secret but each ring's first catch and last child.
- A saved game has to be one that could have been played. If one isn't, its yard gets a new secret and keeps the best of its earlier games. The other yards are left alone, unless the damage gave the game another yard's name (see Known limits). The stars and the ribbon that the damaged game earned itself are lost, since neither can be checked. The new secret is worked out from the damaged text, so it's the same in every tab and after a reload. The old text is kept under the key `counting-out-secret.replaced`. A save in which no list of games can be found goes under `counting-out-secret.unread`, and every yard starts afresh.
- When a game is set aside, a notice names each yard that lost one, or says that all did. If the damage hides which yard it was, the notice says that. It stays, through moves and reloads and in every tab, until it's dismissed, and doesn't return for the same damage.
- If another tab has changed a yard's game, guess, slate, help or kept game since this one showed it, a move, a mark, a request for help, a new secret or Go back is dropped, and the player is told. No help is shown. Tabs follow each other from yard to yard.

**The window**

These hold in every window of at least 320 pixels each way.

- When a ring, a rehearsal or the big game starts, the page scrolls if it has to, so that the arch and every child are in the window. They stay there until it ends or you scroll. Playing a paused count scrolls in the same way.
- From wherever you can see the ring, a scroll of 300 pixels at most shows its controls and the forecast's numbers.
- The picture shrinks to fit a short window. In one that's at least 640 wide and at most 480 high, such as a phone on its side, the controls and the forecast stand beside the picture, and the rest of the page is below.

**Going back**

- A game is *under way* if it has played a ring and hasn't been answered. New secret and a link ask before they replace such a game with a new one, and only then, so marks alone are rubbed out without asking. The question says that you can go back, and warns if an earlier kept game will be rubbed out.
- The yard keeps a game that's replaced while it's under way, in place of any that it kept before. Any other game is simply replaced, and what the yard kept stays.
- While the yard has a kept game, Go back stands beside New secret. It asks nothing, and brings that game back with its rings, guess, marks and help, and its big ring if it was joined. The game that you go back from becomes the kept one if it's under way. Otherwise it's gone, though the yard keeps its best stars and its ribbon.
- A link to the kept game's secret brings that game back, just as Go back does, and asks nothing.
- A yard never has two games at one secret's number. So neither New secret nor the secret that replaces a damaged game takes the kept game's.
- An older save that has two opens with one: the game being played if it has played a ring, and otherwise the kept one. It's helped if either was, though an answered game stays as it was. Stars and ribbons stay. If the kept one is dropped, a notice names the yard, and stays until it's dismissed.
- For Undo and a picked place, going back is a change of secret.
- Kept games are saved, and older saves have none. A saved one has to be under way, in its own yard, and one that could have been played. If it isn't, it's dropped and the game being played goes on. A notice names the yard, and stays until it's dismissed. If only the game being played is damaged, the kept one stays.

**The slate**

- It shows each rhyme that the yard allows, once, as open or crossed out, and counts the open ones. A new game starts all open.
- A tap crosses a rhyme out or reopens it. After "Tap to guess", a tap makes it the guess instead. The rhymes are one stop for Tab, and the arrows, Home, End, Page Up and Page Down move among them.
- With a guess, and a ring under What you saw, the count has a line beside it such as "Your guess fits 1 of 2 rings." Both stay in the window as the slate scrolls.
- A group is the rhymes that share any mix of first verse, second verse, hats and reversing, as far as the yard offers them. A single verse counts as both first and second. With nothing chosen, the group is every rhyme.
- Marks may be wrong, and are neither refused nor flagged. They don't change the count of rhymes that could be the secret, the suggestion, the final ring or the stars.
- Undo takes back changes to the slate, one at a time. A press that changed no mark isn't one. Its history ends at a reload, a change of yard or secret, or another tab's change to the slate.
- Marks and the slate's help work until the answer is given, and then the slate is fixed. With the verdict it points out the secret, and says if that was crossed out.

**The forecast**

- It's free, and follows the ring that's being arranged, even during a drag. It says how many different outcomes (first catch and last child) the open rhymes would give, and how many share the commonest.
- With twelve or fewer open, it lists each outcome with its rhymes, by first catch and then last child. With none open, or too few children, it says so. A rehearsal and the big game have no forecast.

**Help and the ribbon**

- "Check my slate" counts the open rhymes that the rings rule out, and the crossed-out ones that still fit. It names none, and the numbers go when the slate or the clues change.
- "Mark it for me" leaves open exactly the rhymes that fit, as one change for Undo. Neither counts a ring that's still being shown for the first time.
- Either of those, or Suggest a ring, makes the game helped, and nothing takes that back. Checking a guess, rehearsing and the forecast are free. The page says what help costs, and shows when it has been used. Each new game starts unhelped, even at an old secret.
- Three stars in a game that wasn't helped earn the yard a ribbon, which appears on its tab and in the verdict when the stars do. No later game takes it away.
- Each yard's marks, help and ribbon are saved, and a shared link carries none of them. A damaged slate is a damaged game, whose yard keeps an earlier ribbon.
- A save from before the slate keeps its games, rings and stars, and opens with no marks or ribbons. A game in it that has played a ring counts as helped.

## Known limits

- If a saved game's yard name is changed to another yard's, that other yard can lose its game, stars and ribbon.
- A misspelt yard name costs that yard its earlier stars and ribbon.
- A misspelt `kept`, `slate` or `earlier_ribbon` loses that part with no notice.
- The panels move up as a game's first ring ends, so a click just then can land on another control. In the Schoolyard at 1280 by 800, Check my slate comes to where the disabled Join the big game was.

## What's proved

The proofs are about the game's rules, and say nothing of a step that crashes or never ends. They also leave out three things:

- **The page.** What it draws, and that each button makes the right move and saves it, are only tested.
- **Damaged and older saves.** What they open with is only tested, but for the choice between two games at one secret. Damage can cost a game, its stars and its ribbon (see Known limits).
- **Some saves from other tabs.** A tab on an older release can drop kept games, marks and ribbons. If two tabs save in the same instant, one change can be lost.

**The count**

- Every ring can be counted to the end, and all but one of its children are caught.
- The count starts at number 1, and each beat falls on the nearest child who's standing and isn't skipped for a hat. The verses take turns, each with exactly its number of beats, and a ring that reverses does so after every catch.
- Those rules allow only one count, so the same ring always gives the same order.
- A caught child is never counted again, and is never the one who's left. If hats are skipped and anyone wears one, the last child left does.

**The clues**

- A ring's clue is its first catch and its last child, by the secret rhyme.
- The theories that survive are exactly those that the yard allows and that give the same clue in every ring played. Each is listed once, and the secret is always one of them.
- Until the big game is joined, the surviving theories, the help that you get and the rings that you may play give away no more of the secret than your clues do.
- A game gives out its final ring only once it's joined, and its secret and verdict only once it's answered. package.stet keeps the page from asking for the secret directly, but that the page shows no more is only tested.

**The final ring**

- It's one of the 169 tested rings, so it has 24 to 36 children.
- If any of those makes every surviving wrong theory miss the safe place, then a newly joined big game has such a ring.
- It has many hats just when that leaves fewer lucky theories than any ring with few. Among the tested rings of its kind, it has the fewest lucky theories, and in a tie, the survivors predict the most different places in it.
- No move changes it once the big game is joined. A game that was joined when only few hats were tested has a best ring of those 39.

**Playing**

- Nobody stands in two places in the ring that you arrange. With three or more it's accepted, if the big game hasn't been joined and a ring is left.
- A game never has more rings than its yard allows. Each has three to nine children, trying one again doesn't use another up, and none is given back while that game lasts.
- The big game can be joined once a ring has been played, and not before. After that, the game never returns to trying rings. The page also wants a guess before you join, which is only tested.
- An answer is accepted just when it's the first in the big game, has a place in the final ring and names a rhyme that the yard allows.
- Each of the three stars is given just when its rule says, and a game's stars are their number.
- No move, new secret, Go back or change of yard lowers a yard's best, or touches another yard's games. The best rises to a game's stars if they're more.
- A move or a new secret changes nothing if the yard's saved game, guess, slate, help or kept game is no longer what this tab showed. Otherwise it goes ahead, and does just what these rules say.
- A link to the secret that a yard is on doesn't restart it, even if it has been answered, and New secret never picks the rhyme that it replaces, or the kept game's number.
- Whatever this release saves passes the checks below, and reads back the same.
- Once a damaged or dropped game is listed for the notice, no move, new secret, Go back or change of yard takes it off the list.

**Going back**

- A game that's under way is kept, with its rings, guess, marks and help, whenever another secret takes its place. That rubs out any game that the yard kept before, unless it's the one that is brought back. A new game that replaces any other leaves what the yard kept as it was, and so does every move.
- Go back goes ahead just when the yard has a kept game, and the save still holds both games as this tab knew them. Otherwise nothing changes.
- It brings back the very game that was left: its secret, rings, guess, marks and help, and its big ring if it was joined. The game that you go back from is kept if it's under way, and otherwise none is.
- It changes nothing in any other yard.
- A link to the kept game's secret brings that game back in the same way, and nothing else can start a game at that number while it's kept. That the link asks nothing is only tested.
- A yard never has two games at one secret's number. Of two that an older save has, the one that goes on, its help, and the yard's stars and ribbon are as the rule says. Finding the two in the save, and the notice, are only tested.

**The slate, help and the ribbon**

- The open rhymes are exactly those that the yard allows and that aren't crossed out, each once. Marking one rhyme, or a group, leaves every other as it was. Which rhymes are in a group is only tested.
- Until the answer, any marks on the yard's rhymes are accepted, and after it no move changes the slate. Neither marks nor help change the survivors, the suggestion, the final ring or the stars. A new game starts all open and unhelped.
- Mark it for me crosses out exactly the rhymes that don't fit, so never the secret, and the two numbers from Check my slate are exact. That both ignore just the ring that you're still watching for the first time is only tested.
- The forecast has each outcome that an open rhyme would give, once, in order, with exactly its rhymes, and finds the size of the commonest.
- A move makes a game helped just when it asks for help before the answer, and nothing takes that back while the game lasts, whether it's being played, kept or brought back. Only a helped game gets a suggestion or a check.
- A yard gains a ribbon just when its game has three stars and isn't helped. No move, new secret, Go back or change of yard takes one away.
- Help counts only against the game that asked for it. So a ribbon doesn't show that the player had no help with that secret, or hadn't seen its answer, in an earlier game that's gone.

## What's checked as a save is read

It has one game being played to a yard, and at most one kept, which is that yard's, is under way and is at another number. Either game's rings are within the allowance, all different, and ones that the bench can make, and there's at least one if the big game was joined. Its guess, its marks and its answer have only customs that the yard offers, no rhyme is crossed out twice, its place is in the final ring, and its stars are those that its answer earns. The best of earlier games can only be checked to be from 0 to 3, and to be 3 if one of them earned a ribbon. Whether a game was helped is taken on trust.

The check works out the final ring of each finished game, once as the page opens. That grows with the number of survivors, which is at most 140. With that many, joining took about 0.15 seconds in Chromium, and reloading the finished game about 0.5. It also ties saves to the code that counts and chooses, so `stet check` asks before that changes (`stet doc SCHEMAS`). A change that gave a finished game another ring could cost that game and its stars.

A game records which patterns its ring was chosen from. The release that tested only few hats doesn't know that field, and drops it when it saves. So after a rollback, or a move in a tab that still runs that release, a game with many hats goes back to few, and may be set aside if it was finished. In the same way, a release from before the slate drops every yard's marks, help and ribbon when it saves, and what it leaves is read as an older save. A release from before Go back drops every kept game. The one that allowed two games at one secret can still make them, and drops a notice about them.

## What's only tested

- Everything that's drawn, the links, and that each control makes the right move and saves it, including from two tabs and from one that missed a save.
- What the question says before a game is left, that going back forgets a picked place, and the count of rings that a guess fits, which is in sight of the tapped rhyme at 1280 by 800 and at 390 wide.
- That a late press where Skip was changes nothing. Nine points of it are pressed in each of six windows.
- Undo and when its history ends, when a check's numbers go, and that the ribbon and the secret wait for the end of the count.
- That each rhyme is at least 24 pixels each way at 390 wide, and that the forecast's numbers are in a window of 1280 by 800. The slate's keys, roles and labels are tested, but it hasn't been tried with a real screen reader.
- That a count starts in sight, and that its controls and the forecast's numbers are a short scroll away. Both are measured in Chromium, in 40 windows from 320 by 320 to 1920 by 800.
- That nobody is covered in the big ring. Each size is measured in Chromium at six moments, though not in mid-step. The list of places is only held to a least width.
- That, but for the known limits, a damaged game costs no other yard anything, leaves its own yard's earlier best and ribbon, and gets its notice. Likewise that damage to one of a yard's two games spares the other.
- That a shared link is to the secret that its sender goes on to play, even if they hadn't begun it, or it has just replaced a damaged game. If the browser refuses to save, a secret that isn't in the save lasts only until a reload.
- That two secrets with the same clues give the same page. Seven pairs are compared by their words, suggestions, checks, marks, timing, and the classes and styles in the picture.
- That the proved rules are the ones that children would play. The count is compared with answers worked by hand, with Josephus's, and with a separate model that plays as a queue. That model also checks that the opening ring leaves no lucky theory for any of Lantern Night's 400 secrets, and which ring wins a full tie.
- That a game which an earlier release joined has the very ring that it had then. 78 are compared.
- That the yards allow 2, 3, 4 and 5 rings, that every rhyme is some number's secret, and that a number keeps its secret between releases.
- That the bench can make every ring that's accepted or suggested, and how a child moves round the ring.
- That all 470 secrets of the four yards can be pinned down with a ring to spare, by following Suggest a ring.

The secret is worked out in the browser, from the number in its link, so anyone who reads the code can cheat.

## The code

It's all in site/src, with each file's tests and styles beside it.

| Part | Files |
|-|-|
| The rules, with no vars or views | rhyme, counting, counting_rules, yard, clue, final_ring, game, guess, lineup, slate, forecast, advice, progress |
| What to draw, also as plain functions | scene, film, layout, verses, losses |
| The saved state | session |
| The slate | marking, which has Undo and the last check, and the views slate_panel, slate_grid, group_marker, slate_help and forecast_strip |
| The picture | stage, which shows one of arranging, peek, replay, big_game and ending. They draw with scenery, figures, counted_ring and confetti |
| The rest of the page | app, yard_bar, welcome, notebook, guess_panel, rehearse, help |

The page uses Stet's look, icons, tabs, dialogs, toasts and tooltips, extra/undo, extra/sortable's drag helper, and extra/data_table's rules for moving among cells. It leaves out the Sortable list, which lays out rows and grids but not a circle, and extra/data_table's table and grid. The notebook is at most five drawings and the forecast a short list, with nothing to sort or filter. That grid edits the fields of one record to a row, while the slate has ten rhymes to a row, each a button.
