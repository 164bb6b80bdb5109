# A restart in the second round goes back to the first.
$ sundaes --seed 11
SUNDAES DOWN THE COUNTER

Slide sundaes from the left, and earn more in tips than the computer does.
"tulip 44" sends your tulip about 44 inches, or farther if it crosses water.
"aim tulip 44" shows what might happen first.

  (4) your glass, with 4 scoops     [4] the computer's     ~ wet and fast
   O  a stool     . in one customer's reach     * in two customers' reach

Level: normal ("level easy", "level normal" or "level hard" changes it)

--- Round 1 of 2 ---

  ===============|=~~~~~==========================~~~~~============
                     .....O..***..O..***..O..***..O..***..O.....
  0              15       24      32      40      48      56      64
                         Ada     Bert    Cleo    Dot     Earl
                          3c      3c      4c      4c      5c

Wet:      17-21, 48-52
You have: dish(2) 8oz  mug(3) 25oz  tulip(4) 15oz  parfait(5) 17oz  boat(7) 24oz
It has:   dish[2] 8oz  mug[3] 25oz  tulip[4] 15oz  parfait[5] 17oz  boat[7] 24oz
Tips:     you 0c, the computer 0c

Your slide? (GLASS PUSH, aim GLASS PUSH, look, help or quit)
> dish 48

You push the dish at 48, and it comes out 2 too soft.
  Your dish stops at 49.
  Dot eats from your dish, and tips 4c.

                                                  (1)
  ===============|=~~~~~==========================~~~~~============
                     .....O..***..O..***..O..***..O..***..O.....
  0              15       24      32      40      48      56      64
                         Ada     Bert    Cleo    Dot     Earl
                          3c      3c      4c      4c      5c

Wet:      17-21, 48-52
At 49:    your dish(1) 5oz
You have: mug(3) 25oz  tulip(4) 15oz  parfait(5) 17oz  boat(7) 24oz
It has:   dish[2] 8oz  mug[3] 25oz  tulip[4] 15oz  parfait[5] 17oz  boat[7] 24oz
Tips:     you 4c, the computer 0c

The computer pushes the boat at 52, and it comes out just right.
  The computer's boat stops at 53.
  Your dish takes a knock and sails off the end with 1 scoop. Crash!
  Dot eats from the computer's boat, and tips 4c.
  Earl eats from the computer's boat, and tips 5c.

                                                      [5]
  ===============|=~~~~~==========================~~~~~============
                     .....O..***..O..***..O..***..O..***..O.....
  0              15       24      32      40      48      56      64
                         Ada     Bert    Cleo    Dot     Earl
                          3c      3c      4c      4c      5c

Wet:      17-21, 48-52
At 53:    the computer's boat[5] 18oz
You have: mug(3) 25oz  tulip(4) 15oz  parfait(5) 17oz  boat(7) 24oz
It has:   dish[2] 8oz  mug[3] 25oz  tulip[4] 15oz  parfait[5] 17oz
Tips:     you 4c, the computer 9c

Your slide? (GLASS PUSH, aim GLASS PUSH, look, help or quit)
> mug 58

You push the mug at 58, and it comes out 2 too soft.
  Your mug stops at 51.
  The computer's boat takes a knock and stops at 63.
  Dot eats from your mug, and tips 4c.
  Earl eats from your mug, and tips 5c.

                                                    (1)         [5]
  ===============|=~~~~~==========================~~~~~============
                     .....O..***..O..***..O..***..O..***..O.....
  0              15       24      32      40      48      56      64
                         Ada     Bert    Cleo    Dot     Earl
                          3c      3c      4c      4c      5c

Wet:      17-21, 48-52
At 51:    your mug(1) 19oz
At 63:    the computer's boat[5] 18oz
You have: tulip(4) 15oz  parfait(5) 17oz  boat(7) 24oz
It has:   dish[2] 8oz  mug[3] 25oz  tulip[4] 15oz  parfait[5] 17oz
Tips:     you 13c, the computer 9c

The computer pushes the parfait at 42, and it comes out 1 too hard.
  The computer's parfait stops at 45.
  Cleo eats from the computer's parfait, and tips 4c.
  Dot finishes your mug, and tips 4c.

                                              [4]               [5]
  ===============|=~~~~~==========================~~~~~============
                     .....O..***..O..***..O..***..O..***..O.....
  0              15       24      32      40      48      56      64
                         Ada     Bert    Cleo    Dot     Earl
                          3c      3c      4c      4c      5c

Wet:      17-21, 48-52
At 45:    the computer's parfait[4] 14oz
At 63:    the computer's boat[5] 18oz
You have: tulip(4) 15oz  parfait(5) 17oz  boat(7) 24oz
It has:   dish[2] 8oz  mug[3] 25oz  tulip[4] 15oz
Tips:     you 17c, the computer 13c

Your slide? (GLASS PUSH, aim GLASS PUSH, look, help or quit)
> tulip 64

You push the tulip at 64, and it comes out 2 too hard.
  Your tulip stops at 43.
  The computer's parfait takes a knock and stops at 60.
  The computer's boat takes a knock and sails off the end with 5 scoops. Crash!
  Cleo eats from your tulip, and tips 4c.
  Dot eats from your tulip, and tips 4c.
  Earl eats from the computer's parfait, and tips 5c.

                                            (2)              [3]
  ===============|=~~~~~==========================~~~~~============
                     .....O..***..O..***..O..***..O..***..O.....
  0              15       24      32      40      48      56      64
                         Ada     Bert    Cleo    Dot     Earl
                          3c      3c      4c      4c      5c

Wet:      17-21, 48-52
At 43:    your tulip(2) 9oz
At 60:    the computer's parfait[3] 11oz
You have: parfait(5) 17oz  boat(7) 24oz
It has:   dish[2] 8oz  mug[3] 25oz  tulip[4] 15oz
Tips:     you 25c, the computer 18c

The computer pushes the tulip at 35, and it comes out 2 too soft.
  The computer's tulip stops at 35.
  Bert eats from the computer's tulip, and tips 3c.
  Cleo eats from your tulip, and tips 4c.
  Dot finishes your tulip, and tips 4c.
  Earl eats from the computer's parfait, and tips 5c.

                                    [3]                      [2]
  ===============|=~~~~~==========================~~~~~============
                     .....O..***..O..***..O..***..O..***..O.....
  0              15       24      32      40      48      56      64
                         Ada     Bert    Cleo    Dot     Earl
                          3c      3c      4c      4c      5c

Wet:      17-21, 48-52
At 35:    the computer's tulip[3] 12oz
At 60:    the computer's parfait[2] 8oz
You have: parfait(5) 17oz  boat(7) 24oz
It has:   dish[2] 8oz  mug[3] 25oz
Tips:     you 33c, the computer 26c

Your slide? (GLASS PUSH, aim GLASS PUSH, look, help or quit)
> parfait 66

You push the parfait at 66, and it comes out 2 too soft.
  Your parfait stops at 35.
  The computer's tulip takes a knock and stops at 59.
  The computer's parfait takes a knock and sails off the end with 2 scoops. Crash!
  Bert eats from your parfait, and tips 3c.
  Cleo eats from your parfait, and tips 4c.
  Earl eats from the computer's tulip, and tips 5c.

                                    (3)                     [2]
  ===============|=~~~~~==========================~~~~~============
                     .....O..***..O..***..O..***..O..***..O.....
  0              15       24      32      40      48      56      64
                         Ada     Bert    Cleo    Dot     Earl
                          3c      3c      4c      4c      5c

Wet:      17-21, 48-52
At 35:    your parfait(3) 11oz
At 59:    the computer's tulip[2] 9oz
You have: boat(7) 24oz
It has:   dish[2] 8oz  mug[3] 25oz
Tips:     you 40c, the computer 31c

The computer pushes the mug at 21, and it comes out 1 too soft.
  The computer's mug stops at 22.
  Ada eats from the computer's mug, and tips 3c.
  Bert eats from your parfait, and tips 3c.
  Cleo eats from your parfait, and tips 4c.
  Earl eats from the computer's tulip, and tips 5c.

                       [2]          (1)                     [1]
  ===============|=~~~~~==========================~~~~~============
                     .....O..***..O..***..O..***..O..***..O.....
  0              15       24      32      40      48      56      64
                         Ada     Bert    Cleo    Dot     Earl
                          3c      3c      4c      4c      5c

Wet:      17-21, 48-52
At 22:    the computer's mug[2] 22oz
At 35:    your parfait(1) 5oz
At 59:    the computer's tulip[1] 6oz
You have: boat(7) 24oz
It has:   dish[2] 8oz
Tips:     you 47c, the computer 39c

Your slide? (GLASS PUSH, aim GLASS PUSH, look, help or quit)
> boat 48

You push the boat at 48, and it comes out just right.
  Your boat stops at 21.
  The computer's mug takes a knock and stops at 39.
  Your parfait takes a knock and stops at 56.
  The computer's tulip takes a knock and sails off the end with 1 scoop. Crash!
  Ada eats from your boat, and tips 3c.
  Cleo eats from the computer's mug, and tips 4c.
  Earl finishes your parfait, and tips 5c.

                      (6)               [1]
  ===============|=~~~~~==========================~~~~~============
                     .....O..***..O..***..O..***..O..***..O.....
  0              15       24      32      40      48      56      64
                         Ada     Bert    Cleo    Dot     Earl
                          3c      3c      4c      4c      5c

Wet:      17-21, 48-52
At 21:    your boat(6) 21oz
At 39:    the computer's mug[1] 19oz
You have: empty
It has:   dish[2] 8oz
Tips:     you 55c, the computer 43c

The computer pushes the dish at 10, and it comes out 2 too hard.
  The computer's dish stops short of the line, so it's taken away.
  Ada eats from your boat, and tips 3c.
  Cleo finishes the computer's mug, and tips 4c.

                      (5)
  ===============|=~~~~~==========================~~~~~============
                     .....O..***..O..***..O..***..O..***..O.....
  0              15       24      32      40      48      56      64
                         Ada     Bert    Cleo    Dot     Earl
                          3c      3c      4c      4c      5c

Wet:      17-21, 48-52
At 21:    your boat(5) 18oz
You have: empty
It has:   empty
Tips:     you 58c, the computer 47c

The glasses are cleared, the counter is wiped and the trays are filled.

--- Round 2 of 2 ---

  ===============|======~~~~===============================~~~~~~~=
                     .....O..***..O..***..O..***..O..***..O.....
  0              15       24      32      40      48      56      64
                         Ada     Bert    Cleo    Dot     Earl
                          3c      3c      4c      4c      5c

Wet:      22-25, 57-63
You have: dish(2) 8oz  mug(3) 25oz  tulip(4) 15oz  parfait(5) 17oz  boat(7) 24oz
It has:   dish[2] 8oz  mug[3] 25oz  tulip[4] 15oz  parfait[5] 17oz  boat[7] 24oz
Tips:     you 58c, the computer 47c

The computer pushes the boat at 50, and it comes out 1 too hard.
  The computer's boat stops at 53.
  Dot eats from the computer's boat, and tips 4c.
  Earl eats from the computer's boat, and tips 5c.

                                                      [5]
  ===============|======~~~~===============================~~~~~~~=
                     .....O..***..O..***..O..***..O..***..O.....
  0              15       24      32      40      48      56      64
                         Ada     Bert    Cleo    Dot     Earl
                          3c      3c      4c      4c      5c

Wet:      22-25, 57-63
At 53:    the computer's boat[5] 18oz
You have: dish(2) 8oz  mug(3) 25oz  tulip(4) 15oz  parfait(5) 17oz  boat(7) 24oz
It has:   dish[2] 8oz  mug[3] 25oz  tulip[4] 15oz  parfait[5] 17oz
Tips:     you 58c, the computer 56c

Your slide? (GLASS PUSH, aim GLASS PUSH, look, help or quit)
> mug 59

You push the mug at 59, and it comes out 3 too soft.
  Your mug stops at 51.
  The computer's boat takes a knock and sails off the end with 5 scoops. Crash!
  Dot eats from your mug, and tips 4c.
  Earl eats from your mug, and tips 5c.

                                                    (1)
  ===============|======~~~~===============================~~~~~~~=
                     .....O..***..O..***..O..***..O..***..O.....
  0              15       24      32      40      48      56      64
                         Ada     Bert    Cleo    Dot     Earl
                          3c      3c      4c      4c      5c

Wet:      22-25, 57-63
At 51:    your mug(1) 19oz
You have: dish(2) 8oz  tulip(4) 15oz  parfait(5) 17oz  boat(7) 24oz
It has:   dish[2] 8oz  mug[3] 25oz  tulip[4] 15oz  parfait[5] 17oz
Tips:     you 67c, the computer 56c

The computer pushes the parfait at 42, and it comes out 2 too soft.
  The computer's parfait stops at 42.
  Cleo eats from the computer's parfait, and tips 4c.
  Dot finishes your mug, and tips 4c.

                                           [4]
  ===============|======~~~~===============================~~~~~~~=
                     .....O..***..O..***..O..***..O..***..O.....
  0              15       24      32      40      48      56      64
                         Ada     Bert    Cleo    Dot     Earl
                          3c      3c      4c      4c      5c

Wet:      22-25, 57-63
At 42:    the computer's parfait[4] 14oz
You have: dish(2) 8oz  tulip(4) 15oz  parfait(5) 17oz  boat(7) 24oz
It has:   dish[2] 8oz  mug[3] 25oz  tulip[4] 15oz
Tips:     you 71c, the computer 60c

Your slide? (GLASS PUSH, aim GLASS PUSH, look, help or quit)
> boat 69

You push the boat at 69, and it comes out just right.
  Your boat stops at 43.
  The computer's parfait takes a knock and sails off the end with 4 scoops. Crash!
  Cleo eats from your boat, and tips 4c.
  Dot eats from your boat, and tips 4c.

                                            (5)
  ===============|======~~~~===============================~~~~~~~=
                     .....O..***..O..***..O..***..O..***..O.....
  0              15       24      32      40      48      56      64
                         Ada     Bert    Cleo    Dot     Earl
                          3c      3c      4c      4c      5c

Wet:      22-25, 57-63
At 43:    your boat(5) 18oz
You have: dish(2) 8oz  tulip(4) 15oz  parfait(5) 17oz
It has:   dish[2] 8oz  mug[3] 25oz  tulip[4] 15oz
Tips:     you 79c, the computer 60c

The computer pushes the mug at 57, and it comes out 2 too soft.
  The computer's mug stops at 41.
  Your boat takes a knock and stops at 64.
  Cleo eats from the computer's mug, and tips 4c.

                                          [2]                    (5)
  ===============|======~~~~===============================~~~~~~~=
                     .....O..***..O..***..O..***..O..***..O.....
  0              15       24      32      40      48      56      64
                         Ada     Bert    Cleo    Dot     Earl
                          3c      3c      4c      4c      5c

Wet:      22-25, 57-63
At 41:    the computer's mug[2] 22oz
At 64:    your boat(5) 18oz
You have: dish(2) 8oz  tulip(4) 15oz  parfait(5) 17oz
It has:   dish[2] 8oz  tulip[4] 15oz
Tips:     you 79c, the computer 64c

Your slide? (GLASS PUSH, aim GLASS PUSH, look, help or quit)
> restart
You wipe the counter and start over.

--- Round 1 of 2 ---

  ===============|=~~~~~==========================~~~~~============
                     .....O..***..O..***..O..***..O..***..O.....
  0              15       24      32      40      48      56      64
                         Ada     Bert    Cleo    Dot     Earl
                          3c      3c      4c      4c      5c

Wet:      17-21, 48-52
You have: dish(2) 8oz  mug(3) 25oz  tulip(4) 15oz  parfait(5) 17oz  boat(7) 24oz
It has:   dish[2] 8oz  mug[3] 25oz  tulip[4] 15oz  parfait[5] 17oz  boat[7] 24oz
Tips:     you 0c, the computer 0c

Your slide? (GLASS PUSH, aim GLASS PUSH, look, help or quit)
> boat 50

You push the boat at 50, and it comes out 2 too soft.
  Your boat stops at 53.
  Dot eats from your boat, and tips 4c.
  Earl eats from your boat, and tips 5c.

                                                      (5)
  ===============|=~~~~~==========================~~~~~============
                     .....O..***..O..***..O..***..O..***..O.....
  0              15       24      32      40      48      56      64
                         Ada     Bert    Cleo    Dot     Earl
                          3c      3c      4c      4c      5c

Wet:      17-21, 48-52
At 53:    your boat(5) 18oz
You have: dish(2) 8oz  mug(3) 25oz  tulip(4) 15oz  parfait(5) 17oz
It has:   dish[2] 8oz  mug[3] 25oz  tulip[4] 15oz  parfait[5] 17oz  boat[7] 24oz
Tips:     you 9c, the computer 0c

The computer pushes the boat at 58, and it comes out just right.
  The computer's boat stops at 51.
  Your boat takes a knock and sails off the end with 5 scoops. Crash!
  Dot eats from the computer's boat, and tips 4c.
  Earl eats from the computer's boat, and tips 5c.

                                                    [5]
  ===============|=~~~~~==========================~~~~~============
                     .....O..***..O..***..O..***..O..***..O.....
  0              15       24      32      40      48      56      64
                         Ada     Bert    Cleo    Dot     Earl
                          3c      3c      4c      4c      5c

Wet:      17-21, 48-52
At 51:    the computer's boat[5] 18oz
You have: dish(2) 8oz  mug(3) 25oz  tulip(4) 15oz  parfait(5) 17oz
It has:   dish[2] 8oz  mug[3] 25oz  tulip[4] 15oz  parfait[5] 17oz
Tips:     you 9c, the computer 9c

Your slide? (GLASS PUSH, aim GLASS PUSH, look, help or quit)
> parfait 50

You push the parfait at 50, and it comes out 2 too soft.
  Your parfait stops at 48.
  The computer's boat takes a knock and stops at 54.
  Dot eats from your parfait, and tips 4c.
  Earl eats from the computer's boat, and tips 5c.

                                                 (4)   [4]
  ===============|=~~~~~==========================~~~~~============
                     .....O..***..O..***..O..***..O..***..O.....
  0              15       24      32      40      48      56      64
                         Ada     Bert    Cleo    Dot     Earl
                          3c      3c      4c      4c      5c

Wet:      17-21, 48-52
At 48:    your parfait(4) 14oz
At 54:    the computer's boat[4] 15oz
You have: dish(2) 8oz  mug(3) 25oz  tulip(4) 15oz
It has:   dish[2] 8oz  mug[3] 25oz  tulip[4] 15oz  parfait[5] 17oz
Tips:     you 13c, the computer 14c

The computer pushes the mug at 49, and it comes out 1 too hard.
  The computer's mug stops at 46.
  Your parfait takes a knock and stops at 51.
  The computer's boat takes a knock and stops at 60.
  Dot eats from the computer's mug, and tips 4c.
  Earl eats from the computer's boat, and tips 5c.

                                               [2]  (4)      [3]
  ===============|=~~~~~==========================~~~~~============
                     .....O..***..O..***..O..***..O..***..O.....
  0              15       24      32      40      48      56      64
                         Ada     Bert    Cleo    Dot     Earl
                          3c      3c      4c      4c      5c

Wet:      17-21, 48-52
At 46:    the computer's mug[2] 22oz
At 51:    your parfait(4) 14oz
At 60:    the computer's boat[3] 12oz
You have: dish(2) 8oz  mug(3) 25oz  tulip(4) 15oz
It has:   dish[2] 8oz  tulip[4] 15oz  parfait[5] 17oz
Tips:     you 13c, the computer 23c

Your slide? (GLASS PUSH, aim GLASS PUSH, look, help or quit)
> tulip 50

You push the tulip at 50, and it comes out 2 too hard.
  Your tulip stops at 43.
  The computer's mug takes a knock and stops at 49.
  Your parfait takes a knock and stops at 56.
  Cleo eats from your tulip, and tips 4c.
  Dot eats from the computer's mug, and tips 4c.
  Earl eats from your parfait, and tips 5c.

                                            (3)   [1]    (3) [3]
  ===============|=~~~~~==========================~~~~~============
                     .....O..***..O..***..O..***..O..***..O.....
  0              15       24      32      40      48      56      64
                         Ada     Bert    Cleo    Dot     Earl
                          3c      3c      4c      4c      5c

Wet:      17-21, 48-52
At 43:    your tulip(3) 12oz
At 49:    the computer's mug[1] 19oz
At 56:    your parfait(3) 11oz
At 60:    the computer's boat[3] 12oz
You have: dish(2) 8oz  mug(3) 25oz
It has:   dish[2] 8oz  tulip[4] 15oz  parfait[5] 17oz
Tips:     you 22c, the computer 27c

The computer pushes the tulip at 39, and it comes out 2 too soft.
  The computer's tulip stops at 39.
  Cleo eats from the computer's tulip, and tips 4c.
  Dot finishes the computer's mug, and tips 4c.
  Earl eats from your parfait, and tips 5c.

                                        [3] (3)          (2) [3]
  ===============|=~~~~~==========================~~~~~============
                     .....O..***..O..***..O..***..O..***..O.....
  0              15       24      32      40      48      56      64
                         Ada     Bert    Cleo    Dot     Earl
                          3c      3c      4c      4c      5c

Wet:      17-21, 48-52
At 39:    the computer's tulip[3] 12oz
At 43:    your tulip(3) 12oz
At 56:    your parfait(2) 8oz
At 60:    the computer's boat[3] 12oz
You have: dish(2) 8oz  mug(3) 25oz
It has:   dish[2] 8oz  parfait[5] 17oz
Tips:     you 27c, the computer 35c

Your slide? (GLASS PUSH, aim GLASS PUSH, look, help or quit)
> mug 36

You push the mug at 36, and it comes out 2 too soft.
  Your mug stops at 36.
  The computer's tulip takes a knock and stops at 40.
  Bert eats from your mug, and tips 3c.
  Cleo eats from the computer's tulip, and tips 4c.
  Dot eats from your tulip, and tips 4c.
  Earl eats from your parfait, and tips 5c.

                                     (2) [2](2)          (1) [3]
  ===============|=~~~~~==========================~~~~~============
                     .....O..***..O..***..O..***..O..***..O.....
  0              15       24      32      40      48      56      64
                         Ada     Bert    Cleo    Dot     Earl
                          3c      3c      4c      4c      5c

Wet:      17-21, 48-52
At 36:    your mug(2) 22oz
At 40:    the computer's tulip[2] 9oz
At 43:    your tulip(2) 9oz
At 56:    your parfait(1) 5oz
At 60:    the computer's boat[3] 12oz
You have: dish(2) 8oz
It has:   dish[2] 8oz  parfait[5] 17oz
Tips:     you 39c, the computer 39c

The computer pushes the parfait at 27, and it comes out 1 too soft.
  The computer's parfait stops at 28.
  Ada eats from the computer's parfait, and tips 3c.
  Bert eats from your mug, and tips 3c.
  Cleo eats from the computer's tulip, and tips 4c.
  Dot eats from your tulip, and tips 4c.
  Earl finishes your parfait, and tips 5c.

                             [4]     (1) [1](1)              [3]
  ===============|=~~~~~==========================~~~~~============
                     .....O..***..O..***..O..***..O..***..O.....
  0              15       24      32      40      48      56      64
                         Ada     Bert    Cleo    Dot     Earl
                          3c      3c      4c      4c      5c

Wet:      17-21, 48-52
At 28:    the computer's parfait[4] 14oz
At 36:    your mug(1) 19oz
At 40:    the computer's tulip[1] 6oz
At 43:    your tulip(1) 6oz
At 60:    the computer's boat[3] 12oz
You have: dish(2) 8oz
It has:   dish[2] 8oz
Tips:     you 51c, the computer 46c

Your slide? (GLASS PUSH, aim GLASS PUSH, look, help or quit)
> dish 36

You push the dish at 36, and it comes out just right.
  Your dish stops at 25.
  The computer's parfait takes a knock and stops at 33.
  Ada eats from your dish, and tips 3c.
  Bert eats from the computer's parfait, and tips 3c.
  Cleo finishes the computer's tulip, and tips 4c.
  Dot finishes your tulip, and tips 4c.
  Earl eats from the computer's boat, and tips 5c.

                          (1)     [3](1)                     [2]
  ===============|=~~~~~==========================~~~~~============
                     .....O..***..O..***..O..***..O..***..O.....
  0              15       24      32      40      48      56      64
                         Ada     Bert    Cleo    Dot     Earl
                          3c      3c      4c      4c      5c

Wet:      17-21, 48-52
At 25:    your dish(1) 5oz
At 33:    the computer's parfait[3] 11oz
At 36:    your mug(1) 19oz
At 60:    the computer's boat[2] 9oz
You have: empty
It has:   dish[2] 8oz
Tips:     you 58c, the computer 58c

The computer pushes the dish at 24, and it comes out 2 too hard.
  The computer's dish stops at 23.
  Your dish takes a knock and stops at 30.
  Ada eats from the computer's dish, and tips 3c.
  Bert eats from the computer's parfait, and tips 3c.
  Cleo finishes your mug, and tips 4c.
  Earl eats from the computer's boat, and tips 5c.

                        [1]    (1)[2]                        [1]
  ===============|=~~~~~==========================~~~~~============
                     .....O..***..O..***..O..***..O..***..O.....
  0              15       24      32      40      48      56      64
                         Ada     Bert    Cleo    Dot     Earl
                          3c      3c      4c      4c      5c

Wet:      17-21, 48-52
At 23:    the computer's dish[1] 5oz
At 30:    your dish(1) 5oz
At 33:    the computer's parfait[2] 8oz
At 60:    the computer's boat[1] 6oz
You have: empty
It has:   empty
Tips:     you 62c, the computer 69c

The glasses are cleared, the counter is wiped and the trays are filled.

--- Round 2 of 2 ---

  ===============|======~~~~===============================~~~~~~~=
                     .....O..***..O..***..O..***..O..***..O.....
  0              15       24      32      40      48      56      64
                         Ada     Bert    Cleo    Dot     Earl
                          3c      3c      4c      4c      5c

Wet:      22-25, 57-63
You have: dish(2) 8oz  mug(3) 25oz  tulip(4) 15oz  parfait(5) 17oz  boat(7) 24oz
It has:   dish[2] 8oz  mug[3] 25oz  tulip[4] 15oz  parfait[5] 17oz  boat[7] 24oz
Tips:     you 62c, the computer 69c

The computer pushes the boat at 50, and it comes out 1 too hard.
  The computer's boat stops at 53.
  Dot eats from the computer's boat, and tips 4c.
  Earl eats from the computer's boat, and tips 5c.

                                                      [5]
  ===============|======~~~~===============================~~~~~~~=
                     .....O..***..O..***..O..***..O..***..O.....
  0              15       24      32      40      48      56      64
                         Ada     Bert    Cleo    Dot     Earl
                          3c      3c      4c      4c      5c

Wet:      22-25, 57-63
At 53:    the computer's boat[5] 18oz
You have: dish(2) 8oz  mug(3) 25oz  tulip(4) 15oz  parfait(5) 17oz  boat(7) 24oz
It has:   dish[2] 8oz  mug[3] 25oz  tulip[4] 15oz  parfait[5] 17oz
Tips:     you 62c, the computer 78c

Your slide? (GLASS PUSH, aim GLASS PUSH, look, help or quit)
> boat 50

You push the boat at 50, and it comes out 3 too soft.
  Your boat stops at 49.
  Dot eats from your boat, and tips 4c.
  Earl eats from the computer's boat, and tips 5c.

                                                  (6) [4]
  ===============|======~~~~===============================~~~~~~~=
                     .....O..***..O..***..O..***..O..***..O.....
  0              15       24      32      40      48      56      64
                         Ada     Bert    Cleo    Dot     Earl
                          3c      3c      4c      4c      5c

Wet:      22-25, 57-63
At 49:    your boat(6) 21oz
At 53:    the computer's boat[4] 15oz
You have: dish(2) 8oz  mug(3) 25oz  tulip(4) 15oz  parfait(5) 17oz
It has:   dish[2] 8oz  mug[3] 25oz  tulip[4] 15oz  parfait[5] 17oz
Tips:     you 66c, the computer 83c

The computer pushes the parfait at 35, and it comes out 2 too soft.
  The computer's parfait stops at 35.
  Bert eats from the computer's parfait, and tips 3c.
  Cleo eats from the computer's parfait, and tips 4c.
  Dot eats from your boat, and tips 4c.
  Earl eats from the computer's boat, and tips 5c.

                                    [3]           (5) [3]
  ===============|======~~~~===============================~~~~~~~=
                     .....O..***..O..***..O..***..O..***..O.....
  0              15       24      32      40      48      56      64
                         Ada     Bert    Cleo    Dot     Earl
                          3c      3c      4c      4c      5c

Wet:      22-25, 57-63
At 35:    the computer's parfait[3] 11oz
At 49:    your boat(5) 18oz
At 53:    the computer's boat[3] 12oz
You have: dish(2) 8oz  mug(3) 25oz  tulip(4) 15oz  parfait(5) 17oz
It has:   dish[2] 8oz  mug[3] 25oz  tulip[4] 15oz
Tips:     you 70c, the computer 95c

Your slide? (GLASS PUSH, aim GLASS PUSH, look, help or quit)
> parfait 36

You push the parfait at 36, and it comes out just right.
  Your parfait stops at 33.
  The computer's parfait takes a knock and stops at 42.
  Bert eats from your parfait, and tips 3c.
  Cleo eats from the computer's parfait, and tips 4c.
  Dot eats from your boat, and tips 4c.
  Earl eats from the computer's boat, and tips 5c.

                                  (4)      [2]    (4) [2]
  ===============|======~~~~===============================~~~~~~~=
                     .....O..***..O..***..O..***..O..***..O.....
  0              15       24      32      40      48      56      64
                         Ada     Bert    Cleo    Dot     Earl
                          3c      3c      4c      4c      5c

Wet:      22-25, 57-63
At 33:    your parfait(4) 14oz
At 42:    the computer's parfait[2] 8oz
At 49:    your boat(4) 15oz
At 53:    the computer's boat[2] 9oz
You have: dish(2) 8oz  mug(3) 25oz  tulip(4) 15oz
It has:   dish[2] 8oz  mug[3] 25oz  tulip[4] 15oz
Tips:     you 77c, the computer 104c

The computer pushes the tulip at 32, and it comes out 2 too soft.
  The computer's tulip stops at 30.
  Your parfait takes a knock and stops at 35.
  Bert eats from the computer's tulip, and tips 3c.
  Cleo eats from the computer's parfait, and tips 4c.
  Dot eats from your boat, and tips 4c.
  Earl eats from the computer's boat, and tips 5c.

                               [3]  (4)    [1]    (3) [1]
  ===============|======~~~~===============================~~~~~~~=
                     .....O..***..O..***..O..***..O..***..O.....
  0              15       24      32      40      48      56      64
                         Ada     Bert    Cleo    Dot     Earl
                          3c      3c      4c      4c      5c

Wet:      22-25, 57-63
At 30:    the computer's tulip[3] 12oz
At 35:    your parfait(4) 14oz
At 42:    the computer's parfait[1] 5oz
At 49:    your boat(3) 12oz
At 53:    the computer's boat[1] 6oz
You have: dish(2) 8oz  mug(3) 25oz  tulip(4) 15oz
It has:   dish[2] 8oz  mug[3] 25oz
Tips:     you 81c, the computer 116c

Your slide? (GLASS PUSH, aim GLASS PUSH, look, help or quit)
> tulip 28

You push the tulip at 28, and it comes out just right.
  Your tulip stops at 27.
  The computer's tulip takes a knock and stops at 32.
  Your parfait takes a knock and stops at 36.
  Ada eats from your tulip, and tips 3c.
  Bert eats from the computer's tulip, and tips 3c.
  Cleo finishes the computer's parfait, and tips 4c.
  Dot eats from your boat, and tips 4c.
  Earl finishes the computer's boat, and tips 5c.

                            (3)  [2] (4)          (2)
  ===============|======~~~~===============================~~~~~~~=
                     .....O..***..O..***..O..***..O..***..O.....
  0              15       24      32      40      48      56      64
                         Ada     Bert    Cleo    Dot     Earl
                          3c      3c      4c      4c      5c

Wet:      22-25, 57-63
At 27:    your tulip(3) 12oz
At 32:    the computer's tulip[2] 9oz
At 36:    your parfait(4) 14oz
At 49:    your boat(2) 9oz
You have: dish(2) 8oz  mug(3) 25oz
It has:   dish[2] 8oz  mug[3] 25oz
Tips:     you 88c, the computer 128c

The computer pushes the mug at 57, and it comes out just right.
  The computer's mug stops at 28.
  Your tulip takes a knock and stops at 33.
  The computer's tulip takes a knock and stops at 39.
  Your parfait takes a knock and stops at 47.
  Your boat takes a knock and sails off the end with 2 scoops. Crash!
  Ada eats from the computer's mug, and tips 3c.
  Bert eats from your tulip, and tips 3c.
  Cleo eats from the computer's tulip, and tips 4c.
  Dot eats from your parfait, and tips 4c.

                             [2]  (2)   [1]     (3)
  ===============|======~~~~===============================~~~~~~~=
                     .....O..***..O..***..O..***..O..***..O.....
  0              15       24      32      40      48      56      64
                         Ada     Bert    Cleo    Dot     Earl
                          3c      3c      4c      4c      5c

Wet:      22-25, 57-63
At 28:    the computer's mug[2] 22oz
At 33:    your tulip(2) 9oz
At 39:    the computer's tulip[1] 6oz
At 47:    your parfait(3) 11oz
You have: dish(2) 8oz  mug(3) 25oz
It has:   dish[2] 8oz
Tips:     you 95c, the computer 135c

Your slide? (GLASS PUSH, aim GLASS PUSH, look, help or quit)
> mug 50

You push the mug at 50, and it comes out 3 too hard.
  Your mug stops at 26.
  The computer's mug takes a knock and stops at 36.
  Your tulip takes a knock and stops at 39.
  The computer's tulip takes a knock and stops at 43.
  Your parfait takes a knock and stops at 62.
  Ada eats from your mug, and tips 3c.
  Bert eats from the computer's mug, and tips 3c.
  Cleo eats from your tulip, and tips 4c.
  Dot finishes the computer's tulip, and tips 4c.

                           (2)       [1](1)                    (3)
  ===============|======~~~~===============================~~~~~~~=
                     .....O..***..O..***..O..***..O..***..O.....
  0              15       24      32      40      48      56      64
                         Ada     Bert    Cleo    Dot     Earl
                          3c      3c      4c      4c      5c

Wet:      22-25, 57-63
At 26:    your mug(2) 22oz
At 36:    the computer's mug[1] 19oz
At 39:    your tulip(1) 6oz
At 62:    your parfait(3) 11oz
You have: dish(2) 8oz
It has:   dish[2] 8oz
Tips:     you 102c, the computer 142c

The computer pushes the dish at 26, and it comes out 1 too hard.
  The computer's dish stops at 22.
  Your mug takes a knock and stops at 27.
  Ada eats from the computer's dish, and tips 3c.
  Bert finishes the computer's mug, and tips 3c.
  Cleo finishes your tulip, and tips 4c.

                       [1]  (2)                                (3)
  ===============|======~~~~===============================~~~~~~~=
                     .....O..***..O..***..O..***..O..***..O.....
  0              15       24      32      40      48      56      64
                         Ada     Bert    Cleo    Dot     Earl
                          3c      3c      4c      4c      5c

Wet:      22-25, 57-63
At 22:    the computer's dish[1] 5oz
At 27:    your mug(2) 22oz
At 62:    your parfait(3) 11oz
You have: dish(2) 8oz
It has:   empty
Tips:     you 106c, the computer 148c

Your slide? (GLASS PUSH, aim GLASS PUSH, look, help or quit)
> dish 44

You push the dish at 44, and it comes out 1 too soft.
  Your dish stops at 19.
  The computer's dish takes a knock and stops at 26.
  Your mug takes a knock and stops at 30.
  Ada finishes the computer's dish, and tips 3c.
  Bert eats from your mug, and tips 3c.

                    (2)        (1)                             (3)
  ===============|======~~~~===============================~~~~~~~=
                     .....O..***..O..***..O..***..O..***..O.....
  0              15       24      32      40      48      56      64
                         Ada     Bert    Cleo    Dot     Earl
                          3c      3c      4c      4c      5c

Wet:      22-25, 57-63
At 19:    your dish(2) 8oz
At 30:    your mug(1) 19oz
At 62:    your parfait(3) 11oz
You have: empty
It has:   empty
Tips:     you 109c, the computer 151c

Closing time. The computer wins, and you wash the glasses.
For a gentler contest, try --level easy.
