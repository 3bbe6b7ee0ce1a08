# Reviews

## 2027-01-09, of 5cae798

I drove the built page in Chromium.

- About 3,600 random steps in all four yards (rings, guesses, marks, groups, Undo, help, answers, New secret, links, Go back and reloads) were compared with a separate model of the count, the clues, the forecast, the final ring, the stars, the ribbon and the kept game. Nothing differed.
- I also tried double clicks, a held Enter, dragging by mouse and by touch, whether each child in each size of big ring can be hit, windows from 320 to 1920 wide, odd links, the browser's Back, two tabs, full storage, damaged saves, and the release before Go back.

### Bugs

Both need a damaged save. I found none in ordinary play. The save is in local storage, under `counting-out-secret`.

**1. One yard's damaged game can wipe another yard's sound game, stars and ribbon.**

- *Input.* With nothing saved, open `?yard=night&secret=5`. Play the opening ring, again with Elsa added, and again with Femi too. Open `?yard=school&secret=1`, and earn three stars and the ribbon (it's 10 beats). In the save, change the first game's `"yard":"night"` to `"yard":"school"`, and reload.
- *Right answer.* The Schoolyard keeps its finished game, three stars and ribbon. The changed game has three rings, so it can't have been played there, while the Schoolyard's own is untouched. README.md says that when a game is damaged, "the other yards are left alone".
- *What it did.* Every yard has no stars and no ribbon. The notice says "Your saved game in Schoolyard couldn't be read, so that yard starts afresh", and that another game was lost too. The damage is unlikely, except from an edit by hand.

**2. After a game is set aside, Share gives a link to a secret that the sender doesn't keep.**

- *Input.* With nothing saved, open `?yard=night&secret=5`, and play the opening ring. In the save, change `"stars":0` to `"stars":9`, and reload. Leave the notice up, and press Share. Reload, and press Share again.
- *Right answer.* The same link both times. The page says "Whoever opens it gets this same secret", and README.md that a shared link "is to the secret that its sender goes on to play, even if they hadn't begun it".
- *What it did.* The links were to secrets 28886 and 47526, and each reload gave another. The sender went on to see first catch 4 and last left 3 in the opening ring, where the friend with the first link saw 4 and 1. Neither was told. Two open tabs also share different secrets. The secret does last if the notice is dismissed before the reload, or if the whole save was unreadable.

### For the owner to decide

I saw each of these. None is counted as a bug.

- **A tab on the release before Go back rubs out kept games without a word.** Keep a game, and choose a guess in the older tab. Go back vanishes from the newer one, and neither has a notice. README.md warns of this, but players won't see that.
- **A ribbon can be earned with help.** At `?yard=school&secret=1`, use Suggest a ring and Mark it for me, press New secret, and open the link again. Playing the same ring and naming 10 beats then earns "Three stars without help".
- **Damage to a finished game's guess costs its stars and ribbon,** though its rings and answer are sound. Changing the guess's `first` to 13 took a Schoolyard from three stars and a ribbon to none, with a notice.
- **A kept game can go with no notice** if the damage is to its name in the save, as in `"kepd"` for `"kept"`. That looks like an older save.
- **Marks alone are rubbed out unasked.** Cross out a group before playing a ring, and press New secret. There's no question and no Go back.
- **The link to a game that has just been answered shows its verdict again,** and doesn't restart it until New secret has been pressed. README.md says that an old secret may be played again from its link, "even if its answer has been shown".
- **A wrong rhyme can still find the safe place.** At `?yard=night&secret=4`, play Ada, Gus, Ben and join. One of the 129 wrong rhymes does. The owner has agreed to this.
- **Of two saves in the same instant, one is lost with no notice.** Two tabs that each crossed out a rhyme in the same millisecond kept one mark, ten times in ten. It took a script to do that.
- **On a touch screen 320 wide, the slate's bar covers most of the focused rhyme** as Arrow Up scrolls, if there's a guess and a ring. At 360 it doesn't.

## 2027-01-09, of 12074b9

I drove the release build in Chromium, where the review above didn't look. Phones and tablets were emulated. The code hasn't changed, so its two bugs still stand.

- I tried short windows and phones on their side, what comes under the pointer when the page changes, and damage to each of 96 parts of a save, in three ways. Those gave the bugs below.
- I found no bug in drags that are scrolled, resized, cancelled or joined by a second finger, play by keyboard, dark and forced colors, blocked or cleared storage, a refused clipboard, or the browser's Back with and without its cache. No child covered another in any frame of six whole big games, mid-step included. With a save of 53 KB and the processor slowed six times, no press took a second.

### Bugs

The first three happen in ordinary play. Each starts with nothing saved.

**1. A press on Skip that comes a moment late can make the game helped, and so cost the ribbon.**

- *Input.* At 1280 by 800, open `?yard=night&secret=5`, and press Play this ring. Rest the pointer on Skip, 4 pixels below its top, and click once, 0.1 seconds after the ring ends by itself.
- *Right answer.* The game stays unhelped, as it does if the same click comes sooner. The player asked for no help, and nothing takes help back.
- *What it did.* Suggest a ring had taken Skip's place, and got the click. The ring was rearranged, and the verdict later said "This game was helped, so it earns no ribbon." That button covers a fifth of where Skip was, and over a third on a tablet at 1024 by 768 or 768 by 1024. A double click on Skip does no harm.

**2. In some windows, Play this ring scrolls the catch out of sight.**

- *Input.* Open `?yard=night&secret=5` at 683 by 650, which is half a small laptop's screen, and press Play this ring.
- *Right answer.* The arch stays in the window, as it was before the press. SPEC.md has the player see the first catch and the last child left.
- *What it did.* The page jumped down 396 pixels. The arch, Dev's catch and the last child were all above the window, so only the words told what happened. It's the same at 800 by 600 and 880 by 700, and on a phone on its side, at 844 by 390 or 667 by 375. On those phones, a rehearsal and the big game also start with the arch out of sight. Upright phones are fine.

**3. On a large phone on its side, the bench and the big game's Play button are hidden until the end of the slate.**

- *Input.* At 915 by 412, open `?yard=night&secret=5`, and swipe down the page to call Elsa. Then play a ring, guess, join the big game, and look for its Play button.
- *Right answer.* A short swipe shows the controls under the picture, as it does in the Schoolyard. No other ring can be made, and no answer given, without them.
- *What it did.* The picture stayed fixed, with its controls just below the window, for seven swipes of 300 pixels. The bench came into sight only after about 2,150 pixels, at the end of the 400 rhymes. The big game says "tap where you'll stand", and its Play button stayed hidden for five swipes. Village Green and Harvest Fair hide the bench too, for a shorter way.

**4. Damage to a game's yard name costs that yard its earlier stars and ribbon, even when the page can tell the yard.**

- *Input.* Earn three stars and the ribbon at `?yard=school&secret=1`, and press New secret. Play a ring in each of the four yards. In the save, change the Schoolyard game's `"yard":"school"` to `"yard":"schoo1"`, and reload.
- *Right answer.* The Schoolyard has a new secret, three stars and its ribbon, as it does if `"stars"` is damaged instead. README.md says that a damaged game's yard "keeps the best of its earlier games", and that part of the save is sound.
- *What it did.* The notice named the Schoolyard, which had no stars and no ribbon. The damage is unlikely, except from an edit by hand.

### For the owner to decide

I saw each of these. None is counted as a bug.

- **More damage passes with no notice than the kept game's name, above.** Misspelling `"earlier_ribbon"` takes the ribbon, and misspelling `"slate"` takes every mark. A null for `"skips_hats"` in a mark or an answer makes it another rhyme.
- **A link's question can be about a game that isn't on the screen.** With a game under way at Lantern Night, go to the Schoolyard and open another Lantern Night link. "Give up on this secret?" appears over the Schoolyard's game, and only the line under it names the yard.
- **At 1280 by 590, the forecast is below the window** until the end of Lantern Night's slate, even though the bench is in sight. README.md promises it only at 1280 by 800.
