# Sundaes Down the Counter

A sliding contest along a soda counter, played against the computer in a terminal. You take turns to slide sundaes toward a row of stools. Customers eat from the nearest glass and tip its owner, but each scoop that they eat makes it easier to knock away. Whoever has more in tips after two rounds wins.

                           [2]                           (3)
      ===============|===============~~~~~~============================
                         .....O..***..O..***..O..***..O..***..O.....
      0              15       24      32      40      48      56      64
                             Ada     Bert    Cleo    Dot     Earl
                              3c      3c      4c      4c      5c

`(3)` is your glass with three scoops left, and `[2]` is the computer's. `~` is wet and fast. A glass above a `*` is in reach of two customers.

## Playing

    stet build
    tmp/main                # a new contest
    tmp/main --seed 7       # the same wet patches and errors each time
    tmp/main --level hard   # a tougher opponent

| Type | To |
|-|-|
| `tulip 44` or `t 44` | slide your tulip about 44 inches. You also have a dish, a mug, a parfait and a boat |
| `aim mug 60` | see what that shot would do with each error of the hand |
| `look` | see the counter again |
| `level` | see which level is in force |
| `level hard` or `level h` | change the level, before the contest's first slide |
| `help` | read the full rules |
| `restart`, in full | give up the contest, and start over on the same counter |
| `quit` | leave |

A restart keeps the level, and each round's wet patches. With `--seed` the errors come again too. Without it they're new, so that you can't learn them by restarting.

## Where glasses stop

Every glass stops on the inch nearest to where exact motion puts it, however many are knocked. There are two limits:

- A glass that gets just halfway to the next inch is put back. Otherwise, within a thousandth of an inch of halfway, it may stop on either inch.
- Knocks that come together, as in a row of touching glasses, or within a thousandth of an inch's travel, have no one right order. Of those that come at the same moment, the farthest from the fountain is taken first.

## Levels

| Level | The computer |
|-|-|
| `easy` | overlooks the glasses on the counter, though its own still hits them |
| `normal`, the default | allows for those glasses and the next few servings, but never sees your reply coming |
| `hard` | foresees your best reply to each way that its shot could come out, and never throws a glass away on purpose |

Hard only means to lose a glass if that takes one of yours with it, or adds to its lead in the next serving, or if a heavy glass near the line leaves it no other shot.

A level only changes which shots the computer chooses. Its hand is always as unsteady as yours, and a seed gives the same water and errors at every level.

## What's proved

**The glasses**
- Glasses on the counter never overlap or pass through each other, at any step of a slide.
- A glass that stops between the line and the end stays where it stopped. Any other is lost.
- A collision never adds energy, even by rounding, and no slide goes on forever.
- A collision passes motion on, wherever it is in the line. Apart from rounding, momentum is kept, and the glasses part at three quarters of the speed at which they met.
- Water halves the drag on a glass, whichever way it's moving. Only glasses that are touching and moving together may share their drag.

**The tips**
- After each slide, every customer gets one turn to eat, in order. They eat from the nearest glass if it's in reach, and otherwise not at all. A tie goes to the glass that was slid first.
- Each bite takes one scoop out of its glass, and earns one tip from the customer who took it. No sundae gives more bites than it had scoops.
- The tip goes to the glass's owner. No tip is lost or counted twice, even between rounds.
- Once the contest is over, the clerk with more in tips wins. Equal tips are a draw.

**The hand**
- Every shot gets exactly one error, which is added to the push in full. Neither that error nor a later one depends on who is pushing, the shot or the score.
- Errors have the odds of the difference of two four-sided dice, assuming that the random numbers behind them are fair.
- An error is only drawn when a shot is taken. Nothing can skip one, peek at one, or try a shot and take it back, short of your typing `restart`.
- With `--seed`, the wet patches and the errors come from your seed. Without it they come from random seeds, and the errors get a new one in each contest.

**The computer**
- The computer chooses before its error is drawn, and takes the shot that it chose. It's told only the level and the state of the round. That state is the counter, the trays, the bites so far and whose turn it is, but no proof stops more from being added.
- Your own shot comes from the line that you typed, and never from the computer.
- At every level, the computer rates a shot across all seven errors, each by its odds.
- Normal takes the shot that it rates best. Easy does too, but rates them as if the counter were bare.
- Hard takes the shot that it rates best of those that keep its glass or win something, if there are any. If there are none, it takes the best of those that move another glass.
- When hard looks for your best reply, it tries every glass and push that you have, and doesn't suppose that you know your error.

**The levels**
- A seed gives the same water and the same errors at every level.
- The level comes from `--level`, or from a line that you typed. Changing it changes nothing else in the contest.
- Once a glass has been slid, that contest's level never changes.

**Restarting**
- The word `restart` alone, in any capitals, gives up the contest, and no other line is taken for it. That contest gets no further turn and no verdict.
- A restart never changes either round's wet patches.
- Play always begins in round 1, with an empty counter, full trays, no tips and your slide, so nothing from before a restart counts.
- The new contest has the level of the one that was given up, and that level isn't fixed yet.

## What's only tested

- That each glass stops on the inch nearest to exact motion. That takes each step of a slide to end just when a glass stops, meets another, crosses the water's edge or falls, and glasses that press on each other to share their drag by weight. Lines of up to ten are compared with a slow model of exact motion. A lone glass and a single knock are also worked out exactly, to check that just halfway is put back.
- That eating makes a glass lighter, and that a lone glass is never knocked less far for being lighter, or for being hit harder.
- Where the wet patches lie, that they're new in each round, and that neither they nor earlier errors give away a coming error. That last test looks for simple correlations: the generator isn't made to keep a secret from someone who sets out to recover the seed.
- That a contest is two rounds of ten slides, and who opens each.
- How the computer rates a shot with one given error, and so how well it looks ahead. Also which shots count as keeping a glass, winning something or moving another, and its choice among equal shots. Hard is compared with a plain version late in a round, and every level with sample contests.
- That a restart does go on to a new contest, and that the suggestion goes by that contest's level.
- That the computer takes two seconds at most over a shot, in a crowded contest and at a long row of touching glasses.
- Reading every command but `restart`, including which glass, push or level you named.
- Everything that's printed, including the board, the tips and the verdict.

## What's checked at run time

Arithmetic and indexes that the compiler couldn't prove safe are checked as the program runs, and so is that the computer still has a glass when its turn comes, and that hard has found your reply to each slide that it weighs. The proofs about results don't rule out one of those checks stopping the program.
