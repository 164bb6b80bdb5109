# Sundaes Down the Counter

This is a game that you play against the computer in a terminal. You and it are soda clerks, who take turns to slide sundaes along a counter toward a row of stools. Customers eat from the nearest glass and tip its owner, but each scoop that they eat makes it easier to knock away. Whoever has more in tips after two rounds wins, and equal tips are a draw.

## Starting a contest

Build the game with Stet, and then run it:

    stet build
    tmp/main

Add `--level easy` or `--level hard` for another opponent. Add a seed, as in `--seed 7`, to get the same wet patches and the same errors of the hand each time.

## How to play

**Taking turns.** Each round starts with an empty counter, and with five glasses on each clerk's tray. You open the first round, and the computer opens the second. You both slide from the fountain, at the left. A round ends when both trays are empty, and scoops that are left then earn nothing.

| Glass | Scoops | Weight when full |
|-|-|-|
| dish | 2 | 8oz |
| mug | 3 | 25oz |
| tulip | 4 | 15oz |
| parfait | 5 | 17oz |
| boat | 7 | 24oz |

**Sliding.** On your turn, type a glass and a push from 10 to 70, such as `tulip 44`. A push of 44 carries any glass 44 inches on a dry, empty counter. Your hand is unsteady, so a push may come out up to 3 too hard or too soft, and so may the computer's. Each round has two new wet patches, where two inches slow a glass only as much as one dry inch.

**Knocking.** Glasses knock each other on, and that's the only time that weight matters. A heavy glass sends a light one flying, and a light one bounces back off a heavy one.

**Losing a glass.** A glass is lost, with its scoops, if it stops short of the line at 15 inches or goes past the end at 64. That goes for a glass that's knocked, too.

**Earning tips.** After every slide, each of the five customers, from left to right, eats one scoop from the nearest glass within 5 inches of their stool. A tie goes to the glass that was slid first. The customer tips that glass's owner 3c, 4c or 5c, as the board shows. Each scoop that's eaten makes a glass 3oz lighter, and an empty glass is cleared away at once.

| Type | What happens |
|-|-|
| `tulip 44` or `t 44` | You slide your tulip with a push of 44. |
| `aim mug 60` | You see what that shot would do with each error of the hand. |
| `look` | You see the counter again. |
| `level` | You see which level is in force. |
| `level hard` or `level h` | The level changes, unless a glass has been slid in this contest. |
| `help` | You see the full rules. |
| `restart`, in full | You give up the contest, and start over on the same counter. |
| `quit` | You leave the game. |

Only a slide uses up your turn, so a question or a mistyped line costs nothing.

A restart keeps the level, and each round's wet patches. With `--seed` the errors come again too. Without it they're new, so that you can't learn them by restarting.

## An example

Here a player tries out a shot, takes it, sees the computer's reply and quits. The three lines that they type are marked with `>`, which isn't typed itself.

```transcript
$ tmp/main --seed 7
SUNDAES DOWN THE COUNTER

Slide sundaes from the left, and earn more in tips than the computer does.
"tulip 44" sends your tulip about 44 inches, or farther if it crosses water.
"aim tulip 44" shows what might happen first.

  (4) your glass, with 4 scoops     [4] the computer's     ~ wet and fast
   O  a stool     . in one customer's reach     * in two customers' reach

Level: normal ("level easy", "level normal" or "level hard" changes it)

--- Round 1 of 2 ---

  ===============|====~~~~~~~~===========================~~~~~~~~~=
                     .....O..***..O..***..O..***..O..***..O.....
  0              15       24      32      40      48      56      64
                         Ada     Bert    Cleo    Dot     Earl
                          3c      3c      4c      4c      5c

Wet:      20-27, 55-63
You have: dish(2) 8oz  mug(3) 25oz  tulip(4) 15oz  parfait(5) 17oz  boat(7) 24oz
It has:   dish[2] 8oz  mug[3] 25oz  tulip[4] 15oz  parfait[5] 17oz  boat[7] 24oz
Tips:     you 0c, the computer 0c

Your slide? (GLASS PUSH, aim GLASS PUSH, look, help or quit)
> aim boat 44
  push  chance  you   it  glasses
    41    1/16   8c   0c  boat(7) to 45
    42    2/16   4c   0c  boat(7) to 46
    43    3/16   4c   0c  boat(7) to 47
    44    4/16   4c   0c  boat(7) to 48
    45    3/16   4c   0c  boat(7) to 49
    46    2/16   4c   0c  boat(7) to 50
    47    1/16   9c   0c  boat(7) to 51

Your slide? (GLASS PUSH, aim GLASS PUSH, look, help or quit)
> boat 44

You push the boat at 44, and it comes out 1 too hard.
  Your boat stops at 49.
  Dot eats from your boat, and tips 4c.

                                                  (6)
  ===============|====~~~~~~~~===========================~~~~~~~~~=
                     .....O..***..O..***..O..***..O..***..O.....
  0              15       24      32      40      48      56      64
                         Ada     Bert    Cleo    Dot     Earl
                          3c      3c      4c      4c      5c

Wet:      20-27, 55-63
At 49:    your boat(6) 21oz
You have: dish(2) 8oz  mug(3) 25oz  tulip(4) 15oz  parfait(5) 17oz
It has:   dish[2] 8oz  mug[3] 25oz  tulip[4] 15oz  parfait[5] 17oz  boat[7] 24oz
Tips:     you 4c, the computer 0c

The computer pushes the mug at 55, and it comes out just right.
  The computer's mug stops at 47.
  Your boat takes a knock and sails off the end with 6 scoops. Crash!
  Dot eats from the computer's mug, and tips 4c.

                                                [2]
  ===============|====~~~~~~~~===========================~~~~~~~~~=
                     .....O..***..O..***..O..***..O..***..O.....
  0              15       24      32      40      48      56      64
                         Ada     Bert    Cleo    Dot     Earl
                          3c      3c      4c      4c      5c

Wet:      20-27, 55-63
At 47:    the computer's mug[2] 22oz
You have: dish(2) 8oz  mug(3) 25oz  tulip(4) 15oz  parfait(5) 17oz
It has:   dish[2] 8oz  tulip[4] 15oz  parfait[5] 17oz  boat[7] 24oz
Tips:     you 4c, the computer 4c

Your slide? (GLASS PUSH, aim GLASS PUSH, look, help or quit)
> quit
You hang up your apron.
```

The water from 20 to 27 carries the boat 4 inches farther than its push. In the table that `aim` prints, `you` and `it` are the tips that you and the computer would get straight after the slide.

## Levels

- At `easy`, the computer overlooks the glasses on the counter, though its own still hits them.
- At `normal`, which is the default, it allows for those glasses and the next few servings, but never sees your reply coming.
- At `hard`, it foresees your best reply to each way that its shot could come out, and never throws a glass away on purpose.

Hard only means to lose a glass if that takes one of yours with it, or adds to its lead in the next serving, or if a heavy glass near the line leaves it no other shot.

A level only changes which shots the computer chooses. Its hand is always as unsteady as yours, and a seed gives the same water and errors at every level.

## Where glasses stop

Every glass stops on the inch nearest to where exact motion puts it, however many are knocked. There are two limits:

- A glass that gets just halfway to the next inch is put back. Otherwise, within a thousandth of an inch of halfway, it may stop on either inch.
- Knocks that come together, as in a row of touching glasses, or within a thousandth of an inch's travel, have no one right order. Of those that come at the same moment, the farthest from the fountain is taken first.

## What's proved

The compiler proves these rules for every contest that could be played.

**The glasses**
- Glasses on the counter never overlap or pass through each other, at any step of a slide.
- A glass that stops between the line and the end stays where it stopped. Any other is lost.
- A collision never adds energy, even by rounding, and no slide goes on forever.
- A collision passes motion on, wherever it is in the line. Apart from rounding, momentum is kept, and the glasses part at three quarters of the speed at which they met.
- Water halves the drag on a glass, whichever way it's moving. Only glasses that are touching and moving together may share their drag.

**The tips**
- After each slide, every customer gets one turn to eat, in order. They eat from the nearest glass if it's in reach, and otherwise not at all. A tie goes to the glass that was slid first.
- Each bite takes one scoop out of its glass, and earns one tip from the customer who took it. No sundae gives more bites than it had scoops.
- The tip goes to the glass's owner. No tip is lost or counted twice, even between rounds.
- Once the contest is over, the clerk with more in tips wins. Equal tips are a draw.

**The hand**
- Every shot gets exactly one error, which is added to the push in full. Neither that error nor a later one depends on who is pushing, the shot or the score.
- Errors have the odds of the difference of two four-sided dice, assuming that the random numbers behind them are fair.
- An error is only drawn when a shot is taken. Nothing can skip one, peek at one, or try a shot and take it back, short of your typing `restart`.
- With `--seed`, the wet patches and the errors come from your seed. Without it they come from random seeds, and the errors get a new one in each contest.

**The computer**
- The computer chooses before its error is drawn, and takes the shot that it chose. It's told only the level and the state of the round. That state is the counter, the trays, the bites so far and whose turn it is, but no proof stops more from being added.
- Your own shot comes from the line that you typed, and never from the computer.
- At every level, the computer rates a shot across all seven errors, each by its odds.
- Normal takes the shot that it rates best. Easy does too, but rates them as if the counter were bare.
- Hard takes the shot that it rates best of those that keep its glass or win something, if there are any. If there are none, it takes the best of those that move another glass.
- When hard looks for your best reply, it tries every glass and push that you have, and doesn't suppose that you know your error.

**The levels**
- A seed gives the same water and the same errors at every level.
- The level comes from `--level`, or from a line that you typed. Changing it changes nothing else in the contest.
- Once a glass has been slid, that contest's level never changes.

**Restarting**
- The word `restart` alone, in any capitals, gives up the contest, and no other line is taken for it. That contest gets no further turn and no verdict.
- A restart never changes either round's wet patches.
- Play always begins in round 1, with an empty counter, full trays, no tips and your slide, so nothing from before a restart counts.
- The new contest has the level of the one that was given up, and that level isn't fixed yet.

## What's only tested

No proof covers these, but the tests try them.

- Each glass stops on the inch nearest to exact motion. For that, each step of a slide has to end just when a glass stops, meets another, crosses the water's edge or falls, and glasses that press on each other have to share their drag by weight. Lines of up to ten are compared with a slow model of exact motion. A lone glass and a single knock are also worked out exactly, to check that just halfway is put back.
- Eating makes a glass lighter, and a lone glass is never knocked less far for being lighter, or for being hit harder.
- The wet patches lie between the line and the end, and are new in each round. Neither they nor earlier errors give away a coming error. That last test looks for simple correlations: the generator isn't made to keep a secret from someone who sets out to recover the seed.
- A contest is two rounds of ten slides, and each clerk opens one.
- The computer rates a shot with one given error as its level should, which is what decides how well it looks ahead. It also judges rightly which shots keep a glass, win something or move another, and which to take of equal shots. Hard is compared with a plain version late in a round, and every level with sample contests.
- A restart does go on to a new contest, and the level that's suggested after the verdict goes by that contest's.
- The computer takes two seconds at most over a shot, in a crowded contest and at a long row of touching glasses.
- Every command but `restart` is read as you meant it, including which glass, push or level you named.
- Everything that's printed is right, including the board, the tips, the verdict and the example above.

## What's checked at run time

Arithmetic and indexes that the compiler couldn't prove safe are checked as the program runs, and so is that the computer still has a glass when its turn comes. The proofs about results don't rule out one of those checks stopping the program.

## Changing the program

Run `stet prove --thorough` for the proofs, and `stet test --thorough --scripts` for the tests. NOTES.md has the rules that a change must keep, and test/transcripts has sample contests, which the program has to print exactly.
