# The Counting-Out Secret

A deduction game. Children pass under an arch of arms that drops at the end of a rhyme, which nobody will say aloud. You have a few small rings in which to work the rhyme out, and then have to find the one safe place in a ring of 24 to 36.

1. **Arrange a ring** of three to nine children. Call them from the bench, and drag them, or use the arrow keys, to change places.
2. **Play it.** You see only the first catch and the last child left.
3. **Make a guess.** It's checked against what you saw, and you can rehearse it beat by beat on any ring.
4. **Join the big game,** name the rhyme and choose your place.

There are four yards, each with one more possible custom than the last. Games are saved in the browser, and Share copies a link to the same secret.

It's written in Stet, whose pages are experimental. This one has been tried only in Chromium.

    stet run --watch                  # serves it at http://127.0.0.1:8080
    stet prove --thorough
    stet test --thorough --scripts
    stet release                      # writes the site to site/dist

## Two readings of the spec

- **"Skip anyone in a hat"** doesn't say what happens when only hats are left. Here they then count like anyone else, so that every game ends. With that custom, the last child left wears a hat if anyone does.
- **"A tested size"** is taken to mean a size that's tried when the final ring is chosen, and not one that the player tried, since the final ring has to be much larger. Each size from 24 to 36 is tried with a hat on every second, third and fourth child.

## The rules

- The count starts at number 1. A verse has 3 to 12 beats, each beat falls on one child, and the last one catches. The next verse starts with the next child.
- A ring that reverses does so after every catch. Two verses take turns, starting with the first.
- The same ring always gives the same order. Only the number of children and the places of the hats matter, so a ring that's played again costs nothing.
- The yards allow 2, 3, 4 and 5 rings. A ring is spent as soon as it starts. The big game needs at least one, and no more can be played after joining it.
- The final ring is the tested one where the fewest surviving wrong theories lead to the safe place. In a tie, it's the one where the survivors predict the most different places.
- There's a star for being safe, one for naming the rhyme, and one for naming it when the clues allowed no other.

## What's proved

- Every ring can be counted to the end, and all but one of its children are caught.
- Each turn has exactly its verse's number of whole beats. Which verse a turn uses is only tested.
- A caught child is never counted again, and is never the one who's left.
- The theories that survive are exactly those that the yard allows and that give the same first catch and last child as the secret in every ring played. The secret is always one of them.
- If any tested ring makes every surviving wrong theory disagree with the secret about the safe place, then the final ring does. Otherwise it has as few that agree as any of the rings that it was chosen from.
- A game never has more rings than its yard allows, and trying a ring again doesn't use one up.
- Nobody stands in two places in the ring that you arrange.

The count is a function of the hats and the rhyme alone, with no clock or random numbers, which is why the same ring gives the same order.

## What's only tested

- Which child each beat falls on, and so skipping hats, reversing and alternating. The count is compared with answers worked by hand, with Josephus's, and with a separate model that plays as a queue of children.
- That the tested rings are the sizes above, and how a tie between them is broken.
- That all 470 secrets of the four yards can be pinned down with a ring to spare, by following Suggest a ring, which isn't told the secret.
- The stars, saving, links, and everything that's drawn, including that a ring shows only its two moments.

The secret is worked out in the browser, so anyone who reads the code can cheat.

## The code

It's all in site/src, with each file's tests and styles beside it.

| Part | Files |
|-|-|
| The rules, with no vars or views | rhyme, counting, yard, clue, final_ring, game, guess, lineup, advice, progress |
| What to draw, also as plain functions | scene, film, layout, verses |
| The saved state | session |
| The picture | stage, which shows one of arranging, peek, replay, big_game and ending. They draw with scenery, figures, counted_ring and confetti |
| The rest of the page | app, yard_bar, welcome, notebook, guess_panel, rehearse, help |

The page uses Stet's look, icons, tabs, dialogs, toasts and tooltips, and extra/sortable's drag helper. It leaves out the Sortable list, which lays out rows and grids but not a circle, and extra/data_table, since the notebook is at most five drawings with nothing to sort or filter.
