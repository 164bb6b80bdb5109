# A level that's typed overrides the option for the whole contest.
$ sundaes --seed 23 --level easy
SUNDAES DOWN THE COUNTER

Slide sundaes from the left, and earn more in tips than the computer does.
"tulip 44" sends your tulip about 44 inches, or farther if it crosses water.
"aim tulip 44" shows what might happen first.

  (4) your glass, with 4 scoops     [4] the computer's     ~ wet and fast
   O  a stool     . in one customer's reach     * in two customers' reach

Level: easy ("level easy", "level normal" or "level hard" changes it)

--- Round 1 of 2 ---

  ===============|=======~~~~~~===============~~~~~================
                     .....O..***..O..***..O..***..O..***..O.....
  0              15       24      32      40      48      56      64
                         Ada     Bert    Cleo    Dot     Earl
                          3c      3c      4c      4c      5c

Wet:      23-28, 44-48
You have: dish(2) 8oz  mug(3) 25oz  tulip(4) 15oz  parfait(5) 17oz  boat(7) 24oz
It has:   dish[2] 8oz  mug[3] 25oz  tulip[4] 15oz  parfait[5] 17oz  boat[7] 24oz
Tips:     you 0c, the computer 0c

Your slide? (GLASS PUSH, aim GLASS PUSH, look, help or quit)
> level hard
Level: hard

Your slide? (GLASS PUSH, aim GLASS PUSH, look, help or quit)
> dish 47

You push the dish at 47, and it comes out 1 too soft.
  Your dish stops at 51.
  Dot eats from your dish, and tips 4c.
  Earl finishes your dish, and tips 5c.


  ===============|=======~~~~~~===============~~~~~================
                     .....O..***..O..***..O..***..O..***..O.....
  0              15       24      32      40      48      56      64
                         Ada     Bert    Cleo    Dot     Earl
                          3c      3c      4c      4c      5c

Wet:      23-28, 44-48
You have: mug(3) 25oz  tulip(4) 15oz  parfait(5) 17oz  boat(7) 24oz
It has:   dish[2] 8oz  mug[3] 25oz  tulip[4] 15oz  parfait[5] 17oz  boat[7] 24oz
Tips:     you 9c, the computer 0c

The computer pushes the mug at 46, and it comes out 2 too soft.
  The computer's mug stops at 49.
  Dot eats from the computer's mug, and tips 4c.

                                                  [2]
  ===============|=======~~~~~~===============~~~~~================
                     .....O..***..O..***..O..***..O..***..O.....
  0              15       24      32      40      48      56      64
                         Ada     Bert    Cleo    Dot     Earl
                          3c      3c      4c      4c      5c

Wet:      23-28, 44-48
At 49:    the computer's mug[2] 22oz
You have: mug(3) 25oz  tulip(4) 15oz  parfait(5) 17oz  boat(7) 24oz
It has:   dish[2] 8oz  tulip[4] 15oz  parfait[5] 17oz  boat[7] 24oz
Tips:     you 9c, the computer 4c

Your slide? (GLASS PUSH, aim GLASS PUSH, look, help or quit)
> mug 60

You push the mug at 60, and it comes out 3 too soft.
  Your mug stops at 47.
  The computer's mug takes a knock and stops at 62.
  Dot eats from your mug, and tips 4c.

                                                (2)            [2]
  ===============|=======~~~~~~===============~~~~~================
                     .....O..***..O..***..O..***..O..***..O.....
  0              15       24      32      40      48      56      64
                         Ada     Bert    Cleo    Dot     Earl
                          3c      3c      4c      4c      5c

Wet:      23-28, 44-48
At 47:    your mug(2) 22oz
At 62:    the computer's mug[2] 22oz
You have: tulip(4) 15oz  parfait(5) 17oz  boat(7) 24oz
It has:   dish[2] 8oz  tulip[4] 15oz  parfait[5] 17oz  boat[7] 24oz
Tips:     you 13c, the computer 4c

The computer pushes the tulip at 66, and it comes out 2 too soft.
  The computer's tulip stops at 44.
  Your mug takes a knock and stops at 59.
  Cleo eats from the computer's tulip, and tips 4c.
  Dot eats from the computer's tulip, and tips 4c.
  Earl eats from your mug, and tips 5c.

                                             [2]            (1)[2]
  ===============|=======~~~~~~===============~~~~~================
                     .....O..***..O..***..O..***..O..***..O.....
  0              15       24      32      40      48      56      64
                         Ada     Bert    Cleo    Dot     Earl
                          3c      3c      4c      4c      5c

Wet:      23-28, 44-48
At 44:    the computer's tulip[2] 9oz
At 59:    your mug(1) 19oz
At 62:    the computer's mug[2] 22oz
You have: tulip(4) 15oz  parfait(5) 17oz  boat(7) 24oz
It has:   dish[2] 8oz  parfait[5] 17oz  boat[7] 24oz
Tips:     you 18c, the computer 12c

Your slide? (GLASS PUSH, aim GLASS PUSH, look, help or quit)
> tulip 37

You push the tulip at 37, and it comes out 1 too hard.
  Your tulip stops at 41.
  Cleo eats from your tulip, and tips 4c.
  Dot eats from the computer's tulip, and tips 4c.
  Earl finishes your mug, and tips 5c.

                                          (3)[1]               [2]
  ===============|=======~~~~~~===============~~~~~================
                     .....O..***..O..***..O..***..O..***..O.....
  0              15       24      32      40      48      56      64
                         Ada     Bert    Cleo    Dot     Earl
                          3c      3c      4c      4c      5c

Wet:      23-28, 44-48
At 41:    your tulip(3) 12oz
At 44:    the computer's tulip[1] 6oz
At 62:    the computer's mug[2] 22oz
You have: parfait(5) 17oz  boat(7) 24oz
It has:   dish[2] 8oz  parfait[5] 17oz  boat[7] 24oz
Tips:     you 27c, the computer 16c

The computer pushes the boat at 40, and it comes out 1 too hard.
  The computer's boat stops at 39.
  Your tulip takes a knock and stops at 42.
  The computer's tulip takes a knock and stops at 57.
  Cleo eats from the computer's boat, and tips 4c.
  Earl finishes the computer's tulip, and tips 5c.

                                        [6](3)                 [2]
  ===============|=======~~~~~~===============~~~~~================
                     .....O..***..O..***..O..***..O..***..O.....
  0              15       24      32      40      48      56      64
                         Ada     Bert    Cleo    Dot     Earl
                          3c      3c      4c      4c      5c

Wet:      23-28, 44-48
At 39:    the computer's boat[6] 21oz
At 42:    your tulip(3) 12oz
At 62:    the computer's mug[2] 22oz
You have: parfait(5) 17oz  boat(7) 24oz
It has:   dish[2] 8oz  parfait[5] 17oz
Tips:     you 27c, the computer 25c

Your slide? (GLASS PUSH, aim GLASS PUSH, look, help or quit)
> parfait 41

You push the parfait at 41, and it comes out just right.
  Your parfait stops at 36.
  The computer's boat takes a knock and stops at 40.
  Your tulip takes a knock and stops at 51.
  Bert eats from your parfait, and tips 3c.
  Cleo eats from the computer's boat, and tips 4c.
  Dot eats from your tulip, and tips 4c.
  Earl eats from your tulip, and tips 5c.

                                     (4) [5]        (1)        [2]
  ===============|=======~~~~~~===============~~~~~================
                     .....O..***..O..***..O..***..O..***..O.....
  0              15       24      32      40      48      56      64
                         Ada     Bert    Cleo    Dot     Earl
                          3c      3c      4c      4c      5c

Wet:      23-28, 44-48
At 36:    your parfait(4) 14oz
At 40:    the computer's boat[5] 18oz
At 51:    your tulip(1) 6oz
At 62:    the computer's mug[2] 22oz
You have: boat(7) 24oz
It has:   dish[2] 8oz  parfait[5] 17oz
Tips:     you 39c, the computer 29c

The computer pushes the parfait at 28, and it comes out 3 too hard.
  The computer's parfait stops at 33.
  Your parfait takes a knock and stops at 37.
  Bert eats from the computer's parfait, and tips 3c.
  Cleo eats from the computer's boat, and tips 4c.
  Dot finishes your tulip, and tips 4c.

                                  [4] (4)[4]                   [2]
  ===============|=======~~~~~~===============~~~~~================
                     .....O..***..O..***..O..***..O..***..O.....
  0              15       24      32      40      48      56      64
                         Ada     Bert    Cleo    Dot     Earl
                          3c      3c      4c      4c      5c

Wet:      23-28, 44-48
At 33:    the computer's parfait[4] 14oz
At 37:    your parfait(4) 14oz
At 40:    the computer's boat[4] 15oz
At 62:    the computer's mug[2] 22oz
You have: boat(7) 24oz
It has:   dish[2] 8oz
Tips:     you 43c, the computer 36c

Your slide? (GLASS PUSH, aim GLASS PUSH, look, help or quit)
> boat 62

You push the boat at 62, and it comes out 3 too soft.
  Your boat stops at 32.
  The computer's parfait takes a knock and stops at 35.
  Your parfait takes a knock and stops at 40.
  The computer's boat takes a knock and stops at 59.
  The computer's mug takes a knock and stops at 64.
  Bert eats from your boat, and tips 3c.
  Cleo eats from your parfait, and tips 4c.
  Earl eats from the computer's boat, and tips 5c.

                                 (6)[4]  (3)                [3]  [2]
  ===============|=======~~~~~~===============~~~~~================
                     .....O..***..O..***..O..***..O..***..O.....
  0              15       24      32      40      48      56      64
                         Ada     Bert    Cleo    Dot     Earl
                          3c      3c      4c      4c      5c

Wet:      23-28, 44-48
At 32:    your boat(6) 21oz
At 35:    the computer's parfait[4] 14oz
At 40:    your parfait(3) 11oz
At 59:    the computer's boat[3] 12oz
At 64:    the computer's mug[2] 22oz
You have: empty
It has:   dish[2] 8oz
Tips:     you 50c, the computer 41c

The computer pushes the dish at 51, and it comes out 2 too soft.
  The computer's dish stops at 26.
  The computer's parfait takes a knock and stops at 37.
  Your parfait takes a knock and stops at 44.
  Ada eats from the computer's dish, and tips 3c.
  Bert eats from your boat, and tips 3c.
  Cleo eats from the computer's parfait, and tips 4c.
  Dot eats from your parfait, and tips 4c.
  Earl eats from the computer's boat, and tips 5c.

                           [1]   (5)  [3]    (2)            [2]  [2]
  ===============|=======~~~~~~===============~~~~~================
                     .....O..***..O..***..O..***..O..***..O.....
  0              15       24      32      40      48      56      64
                         Ada     Bert    Cleo    Dot     Earl
                          3c      3c      4c      4c      5c

Wet:      23-28, 44-48
At 26:    the computer's dish[1] 5oz
At 32:    your boat(5) 18oz
At 37:    the computer's parfait[3] 11oz
At 44:    your parfait(2) 8oz
At 59:    the computer's boat[2] 9oz
At 64:    the computer's mug[2] 22oz
You have: empty
It has:   empty
Tips:     you 57c, the computer 53c

The glasses are cleared, the counter is wiped and the trays are filled.

--- Round 2 of 2 ---

  ===============|=================~~~~=============~~~~~~~~~======
                     .....O..***..O..***..O..***..O..***..O.....
  0              15       24      32      40      48      56      64
                         Ada     Bert    Cleo    Dot     Earl
                          3c      3c      4c      4c      5c

Wet:      33-36, 50-58
You have: dish(2) 8oz  mug(3) 25oz  tulip(4) 15oz  parfait(5) 17oz  boat(7) 24oz
It has:   dish[2] 8oz  mug[3] 25oz  tulip[4] 15oz  parfait[5] 17oz  boat[7] 24oz
Tips:     you 57c, the computer 53c

The computer pushes the mug at 19, and it comes out just right.
  The computer's mug stops at 19.
  Ada eats from the computer's mug, and tips 3c.

                    [2]
  ===============|=================~~~~=============~~~~~~~~~======
                     .....O..***..O..***..O..***..O..***..O.....
  0              15       24      32      40      48      56      64
                         Ada     Bert    Cleo    Dot     Earl
                          3c      3c      4c      4c      5c

Wet:      33-36, 50-58
At 19:    the computer's mug[2] 22oz
You have: dish(2) 8oz  mug(3) 25oz  tulip(4) 15oz  parfait(5) 17oz  boat(7) 24oz
It has:   dish[2] 8oz  tulip[4] 15oz  parfait[5] 17oz  boat[7] 24oz
Tips:     you 57c, the computer 56c

Your slide? (GLASS PUSH, aim GLASS PUSH, look, help or quit)
> mug 61

You push the mug at 61, and it comes out 3 too soft.
  Your mug stops at 17.
  The computer's mug takes a knock and stops at 62.
  Nobody can reach a glass.

                  (3)                                          [2]
  ===============|=================~~~~=============~~~~~~~~~======
                     .....O..***..O..***..O..***..O..***..O.....
  0              15       24      32      40      48      56      64
                         Ada     Bert    Cleo    Dot     Earl
                          3c      3c      4c      4c      5c

Wet:      33-36, 50-58
At 17:    your mug(3) 25oz
At 62:    the computer's mug[2] 22oz
You have: dish(2) 8oz  tulip(4) 15oz  parfait(5) 17oz  boat(7) 24oz
It has:   dish[2] 8oz  tulip[4] 15oz  parfait[5] 17oz  boat[7] 24oz
Tips:     you 57c, the computer 56c

The computer pushes the boat at 62, and it comes out just right.
  The computer's boat stops at 15.
  Your mug takes a knock and stops at 59.
  Earl eats from your mug, and tips 5c.

                [7]                                         (2)[2]
  ===============|=================~~~~=============~~~~~~~~~======
                     .....O..***..O..***..O..***..O..***..O.....
  0              15       24      32      40      48      56      64
                         Ada     Bert    Cleo    Dot     Earl
                          3c      3c      4c      4c      5c

Wet:      33-36, 50-58
At 15:    the computer's boat[7] 24oz
At 59:    your mug(2) 22oz
At 62:    the computer's mug[2] 22oz
You have: dish(2) 8oz  tulip(4) 15oz  parfait(5) 17oz  boat(7) 24oz
It has:   dish[2] 8oz  tulip[4] 15oz  parfait[5] 17oz
Tips:     you 62c, the computer 56c

Your slide? (GLASS PUSH, aim GLASS PUSH, look, help or quit)
> tulip 70

You push the tulip at 70, and it comes out just right.
  Your tulip stops short of the line, so it's taken away.
  The computer's boat takes a knock and stops at 43.
  Cleo eats from the computer's boat, and tips 4c.
  Dot eats from the computer's boat, and tips 4c.
  Earl eats from your mug, and tips 5c.

                                            [5]             (1)[2]
  ===============|=================~~~~=============~~~~~~~~~======
                     .....O..***..O..***..O..***..O..***..O.....
  0              15       24      32      40      48      56      64
                         Ada     Bert    Cleo    Dot     Earl
                          3c      3c      4c      4c      5c

Wet:      33-36, 50-58
At 43:    the computer's boat[5] 18oz
At 59:    your mug(1) 19oz
At 62:    the computer's mug[2] 22oz
You have: dish(2) 8oz  parfait(5) 17oz  boat(7) 24oz
It has:   dish[2] 8oz  tulip[4] 15oz  parfait[5] 17oz
Tips:     you 67c, the computer 64c

The computer pushes the parfait at 20, and it comes out just right.
  The computer's parfait stops at 20.
  Ada eats from the computer's parfait, and tips 3c.
  Cleo eats from the computer's boat, and tips 4c.
  Dot eats from the computer's boat, and tips 4c.
  Earl finishes your mug, and tips 5c.

                     [4]                    [3]                [2]
  ===============|=================~~~~=============~~~~~~~~~======
                     .....O..***..O..***..O..***..O..***..O.....
  0              15       24      32      40      48      56      64
                         Ada     Bert    Cleo    Dot     Earl
                          3c      3c      4c      4c      5c

Wet:      33-36, 50-58
At 20:    the computer's parfait[4] 14oz
At 43:    the computer's boat[3] 12oz
At 62:    the computer's mug[2] 22oz
You have: dish(2) 8oz  parfait(5) 17oz  boat(7) 24oz
It has:   dish[2] 8oz  tulip[4] 15oz
Tips:     you 72c, the computer 75c

Your slide? (GLASS PUSH, aim GLASS PUSH, look, help or quit)
> boat 68

You push the boat at 68, and it comes out 2 too hard.
  Your boat stops at 24.
  The computer's parfait takes a knock and stops at 42.
  The computer's boat takes a knock and stops at 58.
  The computer's mug takes a knock and sails off the end with 2 scoops. Crash!
  Ada eats from your boat, and tips 3c.
  Cleo eats from the computer's parfait, and tips 4c.
  Earl eats from the computer's boat, and tips 5c.

                         (6)               [3]             [2]
  ===============|=================~~~~=============~~~~~~~~~======
                     .....O..***..O..***..O..***..O..***..O.....
  0              15       24      32      40      48      56      64
                         Ada     Bert    Cleo    Dot     Earl
                          3c      3c      4c      4c      5c

Wet:      33-36, 50-58
At 24:    your boat(6) 21oz
At 42:    the computer's parfait[3] 11oz
At 58:    the computer's boat[2] 9oz
You have: dish(2) 8oz  parfait(5) 17oz
It has:   dish[2] 8oz  tulip[4] 15oz
Tips:     you 75c, the computer 84c

The computer pushes the tulip at 55, and it comes out just right.
  The computer's tulip stops at 21.
  Your boat takes a knock and stops at 40.
  The computer's parfait takes a knock and stops at 49.
  Ada eats from the computer's tulip, and tips 3c.
  Cleo eats from your boat, and tips 4c.
  Dot eats from the computer's parfait, and tips 4c.
  Earl eats from the computer's boat, and tips 5c.

                      [3]                (5)      [2]      [1]
  ===============|=================~~~~=============~~~~~~~~~======
                     .....O..***..O..***..O..***..O..***..O.....
  0              15       24      32      40      48      56      64
                         Ada     Bert    Cleo    Dot     Earl
                          3c      3c      4c      4c      5c

Wet:      33-36, 50-58
At 21:    the computer's tulip[3] 12oz
At 40:    your boat(5) 18oz
At 49:    the computer's parfait[2] 8oz
At 58:    the computer's boat[1] 6oz
You have: dish(2) 8oz  parfait(5) 17oz
It has:   dish[2] 8oz
Tips:     you 79c, the computer 96c

Your slide? (GLASS PUSH, aim GLASS PUSH, look, help or quit)
> dish 10

You push the dish at 10, and it comes out 2 too soft.
  Your dish stops short of the line, so it's taken away.
  Ada eats from the computer's tulip, and tips 3c.
  Cleo eats from your boat, and tips 4c.
  Dot eats from the computer's parfait, and tips 4c.
  Earl finishes the computer's boat, and tips 5c.

                      [2]                (4)      [1]
  ===============|=================~~~~=============~~~~~~~~~======
                     .....O..***..O..***..O..***..O..***..O.....
  0              15       24      32      40      48      56      64
                         Ada     Bert    Cleo    Dot     Earl
                          3c      3c      4c      4c      5c

Wet:      33-36, 50-58
At 21:    the computer's tulip[2] 9oz
At 40:    your boat(4) 15oz
At 49:    the computer's parfait[1] 5oz
You have: parfait(5) 17oz
It has:   dish[2] 8oz
Tips:     you 83c, the computer 108c

The computer pushes the dish at 60, and it comes out just right.
  The computer's dish stops at 18.
  The computer's tulip takes a knock and stops at 37.
  Your boat takes a knock and stops at 46.
  Bert eats from the computer's tulip, and tips 3c.
  Cleo finishes the computer's tulip, and tips 4c.
  Dot finishes the computer's parfait, and tips 4c.

                   [2]                         (4)
  ===============|=================~~~~=============~~~~~~~~~======
                     .....O..***..O..***..O..***..O..***..O.....
  0              15       24      32      40      48      56      64
                         Ada     Bert    Cleo    Dot     Earl
                          3c      3c      4c      4c      5c

Wet:      33-36, 50-58
At 18:    the computer's dish[2] 8oz
At 46:    your boat(4) 15oz
You have: parfait(5) 17oz
It has:   empty
Tips:     you 83c, the computer 119c

Your slide? (GLASS PUSH, aim GLASS PUSH, look, help or quit)
> parfait 10

You push the parfait at 10, and it comes out 1 too soft.
  Your parfait stops short of the line, so it's taken away.
  Dot eats from your boat, and tips 4c.

                   [2]                         (3)
  ===============|=================~~~~=============~~~~~~~~~======
                     .....O..***..O..***..O..***..O..***..O.....
  0              15       24      32      40      48      56      64
                         Ada     Bert    Cleo    Dot     Earl
                          3c      3c      4c      4c      5c

Wet:      33-36, 50-58
At 18:    the computer's dish[2] 8oz
At 46:    your boat(3) 12oz
You have: empty
It has:   empty
Tips:     you 87c, the computer 119c

Closing time. The computer wins, and you wash the glasses.
For a gentler contest, try --level normal.
