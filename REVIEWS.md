# Reviews

## 2027-01-09, of 5cae798

I drove the built page in Chromium.

- About 3,600 random steps in all four yards (rings, guesses, marks, groups, Undo, help, answers, New secret, links, Go back and reloads) were compared with a separate model of the count, the clues, the forecast, the final ring, the stars, the ribbon and the kept game. Nothing differed.
- I also tried double clicks, a held Enter, dragging by mouse and by touch, whether each child in each size of big ring can be hit, windows from 320 to 1920 wide, odd links, the browser's Back, two tabs, full storage, damaged saves, and the release before Go back.

### Bugs

Both need a damaged save. I found none in ordinary play. The save is in local storage, under `counting-out-secret`.

**1. One yard's damaged game can wipe another yard's sound game, stars and ribbon.**

- *Input.* With nothing saved, open `?yard=night&secret=5`. Play the opening ring, again with Elsa added, and again with Femi too. Open `?yard=school&secret=1`, and earn three stars and the ribbon (it's 10 beats). In the save, change the first game's `"yard":"night"` to `"yard":"school"`, and reload.
- *Right answer.* The Schoolyard keeps its finished game, three stars and ribbon. The changed game has three rings, so it can't have been played there, while the Schoolyard's own is untouched. README.md says that when a game is damaged, "the other yards are left alone".
- *What it did.* Every yard has no stars and no ribbon. The notice says "Your saved game in Schoolyard couldn't be read, so that yard starts afresh", and that another game was lost too. The damage is unlikely, except from an edit by hand.

**2. After a game is set aside, Share gives a link to a secret that the sender doesn't keep.**

- *Input.* With nothing saved, open `?yard=night&secret=5`, and play the opening ring. In the save, change `"stars":0` to `"stars":9`, and reload. Leave the notice up, and press Share. Reload, and press Share again.
- *Right answer.* The same link both times. The page says "Whoever opens it gets this same secret", and README.md that a shared link "is to the secret that its sender goes on to play, even if they hadn't begun it".
- *What it did.* The links were to secrets 28886 and 47526, and each reload gave another. The sender went on to see first catch 4 and last left 3 in the opening ring, where the friend with the first link saw 4 and 1. Neither was told. Two open tabs also share different secrets. The secret does last if the notice is dismissed before the reload, or if the whole save was unreadable.

### For the owner to decide

I saw each of these. None is counted as a bug.

- **A tab on the release before Go back rubs out kept games without a word.** Keep a game, and choose a guess in the older tab. Go back vanishes from the newer one, and neither has a notice. README.md warns of this, but players won't see that.
- **A ribbon can be earned with help.** At `?yard=school&secret=1`, use Suggest a ring and Mark it for me, press New secret, and open the link again. Playing the same ring and naming 10 beats then earns "Three stars without help".
- **Damage to a finished game's guess costs its stars and ribbon,** though its rings and answer are sound. Changing the guess's `first` to 13 took a Schoolyard from three stars and a ribbon to none, with a notice.
- **A kept game can go with no notice** if the damage is to its name in the save, as in `"kepd"` for `"kept"`. That looks like an older save.
- **Marks alone are rubbed out unasked.** Cross out a group before playing a ring, and press New secret. There's no question and no Go back.
- **The link to a game that has just been answered shows its verdict again,** and doesn't restart it until New secret has been pressed. README.md says that an old secret may be played again from its link, "even if its answer has been shown".
- **A wrong rhyme can still find the safe place.** At `?yard=night&secret=4`, play Ada, Gus, Ben and join. One of the 129 wrong rhymes does. The owner has agreed to this.
- **Of two saves in the same instant, one is lost with no notice.** Two tabs that each crossed out a rhyme in the same millisecond kept one mark, ten times in ten. It took a script to do that.
- **On a touch screen 320 wide, the slate's bar covers most of the focused rhyme** as Arrow Up scrolls, if there's a guess and a ring. At 360 it doesn't.
