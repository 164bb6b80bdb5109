# Sundaes Down the Counter

A sliding contest along a soda counter, played against the computer in a terminal. You take turns to slide sundaes toward a row of stools. Customers eat from the nearest glass and tip its owner, but each scoop that they eat makes it easier to knock away. Whoever has more in tips after two rounds wins.

                           [2]                           (3)
      ===============|===============~~~~~~============================
                         .....O..***..O..***..O..***..O..***..O.....
      0              15       24      32      40      48      56      64
                             Ada     Bert    Cleo    Dot     Earl
                              3c      3c      4c      4c      5c

`(3)` is your glass with three scoops left, and `[2]` is the computer's. `~` is wet and fast. A glass above a `*` is in reach of two customers.

## Playing

    stet build
    tmp/main                # a new contest
    tmp/main --seed 7       # the same wet patches and errors each time
    tmp/main --level hard   # a tougher opponent

| Type | To |
|-|-|
| `tulip 44` or `t 44` | slide your tulip about 44 inches. You also have a dish, a mug, a parfait and a boat |
| `aim mug 60` | see what that shot would do with each error of the hand |
| `look` | see the counter again |
| `level` | see which level is in force |
| `level hard` or `level h` | change the level, before the contest's first slide |
| `help` | read the full rules |
| `restart`, in full | give up the contest, and start over on the same counter |
| `quit` | leave |

A restart keeps the level, and each round's wet patches. With `--seed` the errors come again too. Without it they're new, so that you can't learn them by restarting.

## Levels

| Level | The computer |
|-|-|
| `easy` | overlooks the glasses on the counter, though its own still hits them |
| `normal`, the default | allows for those glasses and the next few servings, but never sees your reply coming |
| `hard` | foresees your best reply to each way that its shot could come out, and never throws a glass away on purpose |

A level only changes which shots the computer chooses. Its hand is always as unsteady as yours, and a seed gives the same water and errors at every level.

## What's proved

**The glasses**
- Glasses on the counter never overlap or pass through each other, at any moment of a slide.
- A glass is kept just when it stops between the line and the end, and stays where it stopped.
- A collision never adds energy, even by rounding, and no slide goes on forever.
- A collision passes motion on, wherever it is in the line. Apart from rounding, momentum is kept, and the glasses part at three quarters of the speed at which they met.
- Water halves the drag on a glass, whichever way it's moving. Just how far glasses slide and are knocked is only tested.

**The tips**
- After each slide, every customer gets one turn to eat, in order. They eat just when a glass is in reach, and from the nearest. A tie goes to the glass that was slid first.
- Each bite is tipped for by the customer who took it. Each takes one scoop out of its glass, and no sundae gives more bites than it had scoops.
- A clerk's tips are those for the bites from that clerk's glasses, and a turn adds just its own bites to the score, whoever takes it. No other method of the contest can lose a tip or count it again, even between rounds.
- The winner is picked once the contest is over, as the clerk with more in tips, and equal tips are a draw. The words that announce it are only tested.

**The hand**
- Every shot gets exactly one error, which is added to the push in full. Neither that error nor a later one depends on who is pushing, the shot or the score.
- Each error is the next draw of the hand's generator, at the odds of the difference of two four-sided dice. That takes the generator to be fair.
- Nothing else draws from a generator, but for laying out the wet patches. So no other code can skip an error, or draw it early from a copy.
- Without `--seed`, the water's seed and the hand's are drawn at random from the system, and the hand's is drawn again for each contest. With it, both are the one that you gave.

**The computer**
- Anywhere in the program, a shot that's taken for the computer is the one that it chose before the error was drawn, given only the round and the level. That the round holds nothing hidden is left to whoever reads its fields. Your shot is the one that was read from the whole of a line that you typed.
- Nothing can try a shot on the real hand and take it back within a contest: a contest can't be copied, and there's only another when you type `restart`.
- At every level, the computer weighs all seven errors by their odds. What a shot is worth with one given error is only tested.
- At normal, no shot that it could take weighs more than the one that it chooses. The same goes for easy, on a bare counter with the same water and trays.
- Hard takes the best of the shots that don't throw its glass away, if there's any such shot. Telling which those are is only tested.
- The best reply to a given counter is one shot for all seven errors, and no glass on the tray would do better with any push.

**The levels**
- A seed gives the same water and the same errors at every level.
- The level is the one in the options, or one that you typed. Changing it changes nothing else in the contest.
- Any slide fixes the level: after it, no method of the contest can change the level, even between rounds.

**Restarting**
- A line is read as `restart` just when it's that one word, in any capitals. After it, the contest gets no further turn and no verdict.
- Every contest of a run has the same seed for its water, and each round's wet patches go by that seed alone.
- Play always begins in round 1, with an empty counter, full trays, no tips and your slide, so nothing from before a restart counts.
- The new contest has the level of the one that was given up, and that level isn't fixed yet.

## What's only tested

- How far glasses slide and are knocked. One glass is compared with a count of the inches, two with a model of the laws of motion, and longer lines with a few examples.
- That a lone glass is never knocked less far for being lighter, or for being hit harder.
- Where the wet patches lie, that they're new in each round, and that neither they nor earlier errors give away a coming error. That last test looks for simple correlations: the generator isn't made to keep a secret from someone who sets out to recover the seed.
- That a contest is two rounds of ten slides, and who opens each.
- The computer's estimate of the tips that a shot will bring, and its choice among equal shots. Hard is compared with a plain version late in a round, and every level with sample contests.
- That a restart does go on to a new contest, and that the suggestion goes by that contest's level.
- That the computer takes two seconds at most over a shot.
- Reading the other commands, and everything that's printed.

## What's checked at run time

Arithmetic and indexes that the compiler couldn't prove safe are checked as the program runs, and so is that the computer still has a glass when its turn comes. The proofs about results don't rule out one of those checks stopping the program.
