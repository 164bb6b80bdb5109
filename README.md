# Sundaes Down the Counter

A sliding contest along a soda counter, played against the computer in a terminal. You take turns to slide sundaes toward a row of stools. Customers eat from the nearest glass and tip its owner, but each scoop that they eat makes it easier to knock away. Whoever has more in tips after two rounds wins.

                           [2]                           (3)
      ===============|===============~~~~~~============================
                         .....O..***..O..***..O..***..O..***..O.....
      0              15       24      32      40      48      56      64
                             Ada     Bert    Cleo    Dot     Earl
                              3c      3c      4c      4c      5c

`(3)` is your glass with three scoops left, and `[2]` is the computer's. `~` is wet and fast. A glass above a `*` is in reach of two customers.

## Playing

    stet build
    tmp/main             # a new contest
    tmp/main --seed 7    # the same wet patches and errors each time

| Type | To |
|-|-|
| `tulip 44` or `t 44` | slide your tulip about 44 inches. You also have a dish, a mug, a parfait and a boat |
| `aim mug 60` | see what that shot would do with each error of the hand |
| `look` | see the counter again |
| `help` | read the full rules |
| `quit` | leave |

## What's proved

- Glasses on the counter never overlap or pass through each other, at any moment of a slide.
- A collision never adds energy, even by rounding, and no slide goes on forever.
- Each bite that's tipped for takes one scoop out of its glass, and no sundae gives more bites than it had scoops.
- A customer whose turn it is to eat does so just when a glass is in reach, and no other glass is nearer than the one that they choose.
- Every shot gets exactly one error, which is added to the push in full. The error doesn't depend on who is pushing, the shot or the score.
- The computer chooses its shot before its error is drawn, and then takes that shot. The code that chooses is given only what both clerks can see.

## What's only tested

- How far glasses slide and are knocked, and that wet patches run fast.
- That every customer gets a turn, how ties are settled, adding up the tips and naming the winner.
- How often each error comes up, and that the computer's shots are good ones.
- Reading commands, and everything that's printed.

Arithmetic and indexes that the compiler couldn't prove safe are checked at run time.
