# A whole contest at easy.
$ sundaes --seed 2 --level easy
SUNDAES DOWN THE COUNTER

Slide sundaes from the left, and earn more in tips than the computer does.
"tulip 44" sends your tulip about 44 inches, or farther if it crosses water.
"aim tulip 44" shows what might happen first.

  (4) your glass, with 4 scoops     [4] the computer's     ~ wet and fast
   O  a stool     . in one customer's reach     * in two customers' reach

Level: easy ("level easy", "level normal" or "level hard" changes it)

--- Round 1 of 2 ---

  ===============|==============~~~~====================~~~~~======
                     .....O..***..O..***..O..***..O..***..O.....
  0              15       24      32      40      48      56      64
                         Ada     Bert    Cleo    Dot     Earl
                          3c      3c      4c      4c      5c

Wet:      30-33, 54-58
You have: dish(2) 8oz  mug(3) 25oz  tulip(4) 15oz  parfait(5) 17oz  boat(7) 24oz
It has:   dish[2] 8oz  mug[3] 25oz  tulip[4] 15oz  parfait[5] 17oz  boat[7] 24oz
Tips:     you 0c, the computer 0c

Your slide? (GLASS PUSH, aim GLASS PUSH, look, help or quit)
> boat 28

You push the boat at 28, and it comes out just right.
  Your boat stops at 28.
  Ada eats from your boat, and tips 3c.
  Bert eats from your boat, and tips 3c.

                             (5)
  ===============|==============~~~~====================~~~~~======
                     .....O..***..O..***..O..***..O..***..O.....
  0              15       24      32      40      48      56      64
                         Ada     Bert    Cleo    Dot     Earl
                          3c      3c      4c      4c      5c

Wet:      30-33, 54-58
At 28:    your boat(5) 18oz
You have: dish(2) 8oz  mug(3) 25oz  tulip(4) 15oz  parfait(5) 17oz
It has:   dish[2] 8oz  mug[3] 25oz  tulip[4] 15oz  parfait[5] 17oz  boat[7] 24oz
Tips:     you 6c, the computer 0c

The computer pushes the boat at 50, and it comes out 2 too soft.
  The computer's boat stops at 26.
  Your boat takes a knock and stops at 53.
  Ada eats from the computer's boat, and tips 3c.
  Dot eats from your boat, and tips 4c.
  Earl eats from your boat, and tips 5c.

                           [6]                        (3)
  ===============|==============~~~~====================~~~~~======
                     .....O..***..O..***..O..***..O..***..O.....
  0              15       24      32      40      48      56      64
                         Ada     Bert    Cleo    Dot     Earl
                          3c      3c      4c      4c      5c

Wet:      30-33, 54-58
At 26:    the computer's boat[6] 21oz
At 53:    your boat(3) 12oz
You have: dish(2) 8oz  mug(3) 25oz  tulip(4) 15oz  parfait(5) 17oz
It has:   dish[2] 8oz  mug[3] 25oz  tulip[4] 15oz  parfait[5] 17oz
Tips:     you 15c, the computer 3c

Your slide? (GLASS PUSH, aim GLASS PUSH, look, help or quit)
> parfait 28

You push the parfait at 28, and it comes out 1 too hard.
  Your parfait stops at 23.
  The computer's boat takes a knock and stops at 30.
  Ada eats from your parfait, and tips 3c.
  Bert eats from the computer's boat, and tips 3c.
  Dot eats from your boat, and tips 4c.
  Earl eats from your boat, and tips 5c.

                        (4)    [5]                    (1)
  ===============|==============~~~~====================~~~~~======
                     .....O..***..O..***..O..***..O..***..O.....
  0              15       24      32      40      48      56      64
                         Ada     Bert    Cleo    Dot     Earl
                          3c      3c      4c      4c      5c

Wet:      30-33, 54-58
At 23:    your parfait(4) 14oz
At 30:    the computer's boat[5] 18oz
At 53:    your boat(1) 6oz
You have: dish(2) 8oz  mug(3) 25oz  tulip(4) 15oz
It has:   dish[2] 8oz  mug[3] 25oz  tulip[4] 15oz  parfait[5] 17oz
Tips:     you 27c, the computer 6c

The computer pushes the parfait at 50, and it comes out 2 too soft.
  The computer's parfait stops at 21.
  Your parfait takes a knock and stops at 27.
  The computer's boat takes a knock and stops at 45.
  Ada eats from your parfait, and tips 3c.
  Bert eats from your parfait, and tips 3c.
  Cleo eats from the computer's boat, and tips 4c.
  Dot eats from the computer's boat, and tips 4c.
  Earl finishes your boat, and tips 5c.

                      [5]   (2)               [3]
  ===============|==============~~~~====================~~~~~======
                     .....O..***..O..***..O..***..O..***..O.....
  0              15       24      32      40      48      56      64
                         Ada     Bert    Cleo    Dot     Earl
                          3c      3c      4c      4c      5c

Wet:      30-33, 54-58
At 21:    the computer's parfait[5] 17oz
At 27:    your parfait(2) 8oz
At 45:    the computer's boat[3] 12oz
You have: dish(2) 8oz  mug(3) 25oz  tulip(4) 15oz
It has:   dish[2] 8oz  mug[3] 25oz  tulip[4] 15oz
Tips:     you 38c, the computer 14c

Your slide? (GLASS PUSH, aim GLASS PUSH, look, help or quit)
> tulip 28

You push the tulip at 28, and it comes out 1 too hard.
  Your tulip stops at 18.
  The computer's parfait takes a knock and stops at 25.
  Your parfait takes a knock and stops at 35.
  Ada eats from the computer's parfait, and tips 3c.
  Bert eats from your parfait, and tips 3c.
  Cleo eats from the computer's boat, and tips 4c.
  Dot eats from the computer's boat, and tips 4c.

                   (4)    [4]       (1)       [1]
  ===============|==============~~~~====================~~~~~======
                     .....O..***..O..***..O..***..O..***..O.....
  0              15       24      32      40      48      56      64
                         Ada     Bert    Cleo    Dot     Earl
                          3c      3c      4c      4c      5c

Wet:      30-33, 54-58
At 18:    your tulip(4) 15oz
At 25:    the computer's parfait[4] 14oz
At 35:    your parfait(1) 5oz
At 45:    the computer's boat[1] 6oz
You have: dish(2) 8oz  mug(3) 25oz
It has:   dish[2] 8oz  mug[3] 25oz  tulip[4] 15oz
Tips:     you 41c, the computer 25c

The computer pushes the tulip at 51, and it comes out 2 too soft.
  The computer's tulip stops at 16.
  Your tulip takes a knock and stops at 23.
  The computer's parfait takes a knock and stops at 36.
  Your parfait takes a knock and stops at 42.
  The computer's boat takes a knock and stops at 54.
  Ada eats from your tulip, and tips 3c.
  Bert eats from the computer's parfait, and tips 3c.
  Cleo finishes your parfait, and tips 4c.
  Earl finishes the computer's boat, and tips 5c.

                 [4]    (3)          [3]
  ===============|==============~~~~====================~~~~~======
                     .....O..***..O..***..O..***..O..***..O.....
  0              15       24      32      40      48      56      64
                         Ada     Bert    Cleo    Dot     Earl
                          3c      3c      4c      4c      5c

Wet:      30-33, 54-58
At 16:    the computer's tulip[4] 15oz
At 23:    your tulip(3) 12oz
At 36:    the computer's parfait[3] 11oz
You have: dish(2) 8oz  mug(3) 25oz
It has:   dish[2] 8oz  mug[3] 25oz
Tips:     you 48c, the computer 33c

Your slide? (GLASS PUSH, aim GLASS PUSH, look, help or quit)
> mug 44

You push the mug at 44, and it comes out 1 too hard.
  Your mug stops at 17.
  The computer's tulip takes a knock and stops at 22.
  Your tulip takes a knock and stops at 34.
  The computer's parfait takes a knock and stops at 59.
  Ada eats from the computer's tulip, and tips 3c.
  Bert eats from your tulip, and tips 3c.
  Earl eats from the computer's parfait, and tips 5c.

                  (3)  [3]         (2)                      [2]
  ===============|==============~~~~====================~~~~~======
                     .....O..***..O..***..O..***..O..***..O.....
  0              15       24      32      40      48      56      64
                         Ada     Bert    Cleo    Dot     Earl
                          3c      3c      4c      4c      5c

Wet:      30-33, 54-58
At 17:    your mug(3) 25oz
At 22:    the computer's tulip[3] 12oz
At 34:    your tulip(2) 9oz
At 59:    the computer's parfait[2] 8oz
You have: dish(2) 8oz
It has:   dish[2] 8oz  mug[3] 25oz
Tips:     you 51c, the computer 41c

The computer pushes the mug at 54, and it comes out just right.
  The computer's mug stops at 15.
  Your mug takes a knock and stops at 24.
  The computer's tulip takes a knock and stops at 34.
  Your tulip takes a knock and stops at 57.
  The computer's parfait takes a knock and sails off the end with 2 scoops. Crash!
  Ada eats from your mug, and tips 3c.
  Bert eats from the computer's tulip, and tips 3c.
  Earl eats from your tulip, and tips 5c.

                [3]      (2)       [2]                    (1)
  ===============|==============~~~~====================~~~~~======
                     .....O..***..O..***..O..***..O..***..O.....
  0              15       24      32      40      48      56      64
                         Ada     Bert    Cleo    Dot     Earl
                          3c      3c      4c      4c      5c

Wet:      30-33, 54-58
At 15:    the computer's mug[3] 25oz
At 24:    your mug(2) 22oz
At 34:    the computer's tulip[2] 9oz
At 57:    your tulip(1) 6oz
You have: dish(2) 8oz
It has:   dish[2] 8oz
Tips:     you 59c, the computer 44c

Your slide? (GLASS PUSH, aim GLASS PUSH, look, help or quit)
> dish 36

You push the dish at 36, and it comes out 3 too soft.
  Your dish stops short of the line, so it's taken away.
  The computer's mug takes a knock and stops at 19.
  Ada eats from your mug, and tips 3c.
  Bert eats from the computer's tulip, and tips 3c.
  Earl finishes your tulip, and tips 5c.

                    [3]  (1)       [1]
  ===============|==============~~~~====================~~~~~======
                     .....O..***..O..***..O..***..O..***..O.....
  0              15       24      32      40      48      56      64
                         Ada     Bert    Cleo    Dot     Earl
                          3c      3c      4c      4c      5c

Wet:      30-33, 54-58
At 19:    the computer's mug[3] 25oz
At 24:    your mug(1) 19oz
At 34:    the computer's tulip[1] 6oz
You have: empty
It has:   dish[2] 8oz
Tips:     you 67c, the computer 47c

The computer pushes the dish at 50, and it comes out 1 too soft.
  The computer's dish stops short of the line, so it's taken away.
  The computer's mug takes a knock and stops at 21.
  Your mug takes a knock and stops at 28.
  Ada eats from the computer's mug, and tips 3c.
  Bert finishes the computer's tulip, and tips 3c.

                      [2]    (1)
  ===============|==============~~~~====================~~~~~======
                     .....O..***..O..***..O..***..O..***..O.....
  0              15       24      32      40      48      56      64
                         Ada     Bert    Cleo    Dot     Earl
                          3c      3c      4c      4c      5c

Wet:      30-33, 54-58
At 21:    the computer's mug[2] 22oz
At 28:    your mug(1) 19oz
You have: empty
It has:   empty
Tips:     you 67c, the computer 53c

The glasses are cleared, the counter is wiped and the trays are filled.

--- Round 2 of 2 ---

  ===============|===~~~~~~~~================~~~~~~~~==============
                     .....O..***..O..***..O..***..O..***..O.....
  0              15       24      32      40      48      56      64
                         Ada     Bert    Cleo    Dot     Earl
                          3c      3c      4c      4c      5c

Wet:      19-26, 43-50
You have: dish(2) 8oz  mug(3) 25oz  tulip(4) 15oz  parfait(5) 17oz  boat(7) 24oz
It has:   dish[2] 8oz  mug[3] 25oz  tulip[4] 15oz  parfait[5] 17oz  boat[7] 24oz
Tips:     you 67c, the computer 53c

The computer pushes the boat at 44, and it comes out 1 too soft.
  The computer's boat stops at 51.
  Dot eats from the computer's boat, and tips 4c.
  Earl eats from the computer's boat, and tips 5c.

                                                    [5]
  ===============|===~~~~~~~~================~~~~~~~~==============
                     .....O..***..O..***..O..***..O..***..O.....
  0              15       24      32      40      48      56      64
                         Ada     Bert    Cleo    Dot     Earl
                          3c      3c      4c      4c      5c

Wet:      19-26, 43-50
At 51:    the computer's boat[5] 18oz
You have: dish(2) 8oz  mug(3) 25oz  tulip(4) 15oz  parfait(5) 17oz  boat(7) 24oz
It has:   dish[2] 8oz  mug[3] 25oz  tulip[4] 15oz  parfait[5] 17oz
Tips:     you 67c, the computer 62c

Your slide? (GLASS PUSH, aim GLASS PUSH, look, help or quit)
> boat 44

You push the boat at 44, and it comes out 1 too hard.
  Your boat stops at 48.
  The computer's boat takes a knock and stops at 55.
  Dot eats from your boat, and tips 4c.
  Earl eats from the computer's boat, and tips 5c.

                                                 (6)    [4]
  ===============|===~~~~~~~~================~~~~~~~~==============
                     .....O..***..O..***..O..***..O..***..O.....
  0              15       24      32      40      48      56      64
                         Ada     Bert    Cleo    Dot     Earl
                          3c      3c      4c      4c      5c

Wet:      19-26, 43-50
At 48:    your boat(6) 21oz
At 55:    the computer's boat[4] 15oz
You have: dish(2) 8oz  mug(3) 25oz  tulip(4) 15oz  parfait(5) 17oz
It has:   dish[2] 8oz  mug[3] 25oz  tulip[4] 15oz  parfait[5] 17oz
Tips:     you 71c, the computer 67c

The computer pushes the parfait at 44, and it comes out 1 too soft.
  The computer's parfait stops at 45.
  Your boat takes a knock and stops at 51.
  Cleo eats from the computer's parfait, and tips 4c.
  Dot eats from your boat, and tips 4c.
  Earl eats from the computer's boat, and tips 5c.

                                              [4]   (5) [3]
  ===============|===~~~~~~~~================~~~~~~~~==============
                     .....O..***..O..***..O..***..O..***..O.....
  0              15       24      32      40      48      56      64
                         Ada     Bert    Cleo    Dot     Earl
                          3c      3c      4c      4c      5c

Wet:      19-26, 43-50
At 45:    the computer's parfait[4] 14oz
At 51:    your boat(5) 18oz
At 55:    the computer's boat[3] 12oz
You have: dish(2) 8oz  mug(3) 25oz  tulip(4) 15oz  parfait(5) 17oz
It has:   dish[2] 8oz  mug[3] 25oz  tulip[4] 15oz
Tips:     you 75c, the computer 76c

Your slide? (GLASS PUSH, aim GLASS PUSH, look, help or quit)
> parfait 44

You push the parfait at 44, and it comes out 3 too soft.
  Your parfait stops at 42.
  The computer's parfait takes a knock and stops at 48.
  Your boat takes a knock and stops at 52.
  Cleo eats from your parfait, and tips 4c.
  Dot eats from the computer's parfait, and tips 4c.
  Earl eats from the computer's boat, and tips 5c.

                                           (4)   [3] (5)[2]
  ===============|===~~~~~~~~================~~~~~~~~==============
                     .....O..***..O..***..O..***..O..***..O.....
  0              15       24      32      40      48      56      64
                         Ada     Bert    Cleo    Dot     Earl
                          3c      3c      4c      4c      5c

Wet:      19-26, 43-50
At 42:    your parfait(4) 14oz
At 48:    the computer's parfait[3] 11oz
At 52:    your boat(5) 18oz
At 55:    the computer's boat[2] 9oz
You have: dish(2) 8oz  mug(3) 25oz  tulip(4) 15oz
It has:   dish[2] 8oz  mug[3] 25oz  tulip[4] 15oz
Tips:     you 79c, the computer 85c

The computer pushes the tulip at 45, and it comes out 2 too hard.
  The computer's tulip stops at 39.
  Your parfait takes a knock and stops at 46.
  The computer's parfait takes a knock and stops at 49.
  Your boat takes a knock and stops at 53.
  The computer's boat takes a knock and stops at 59.
  Cleo eats from the computer's tulip, and tips 4c.
  Dot eats from the computer's parfait, and tips 4c.
  Earl eats from the computer's boat, and tips 5c.

                                        [3]    (4)[2] (5)   [1]
  ===============|===~~~~~~~~================~~~~~~~~==============
                     .....O..***..O..***..O..***..O..***..O.....
  0              15       24      32      40      48      56      64
                         Ada     Bert    Cleo    Dot     Earl
                          3c      3c      4c      4c      5c

Wet:      19-26, 43-50
At 39:    the computer's tulip[3] 12oz
At 46:    your parfait(4) 14oz
At 49:    the computer's parfait[2] 8oz
At 53:    your boat(5) 18oz
At 59:    the computer's boat[1] 6oz
You have: dish(2) 8oz  mug(3) 25oz  tulip(4) 15oz
It has:   dish[2] 8oz  mug[3] 25oz
Tips:     you 79c, the computer 98c

Your slide? (GLASS PUSH, aim GLASS PUSH, look, help or quit)
> tulip 36

You push the tulip at 36, and it comes out just right.
  Your tulip stops at 36.
  The computer's tulip takes a knock and stops at 43.
  Bert eats from your tulip, and tips 3c.
  Cleo eats from the computer's tulip, and tips 4c.
  Dot eats from the computer's parfait, and tips 4c.
  Earl finishes the computer's boat, and tips 5c.

                                     (3)    [2](4)[1] (5)
  ===============|===~~~~~~~~================~~~~~~~~==============
                     .....O..***..O..***..O..***..O..***..O.....
  0              15       24      32      40      48      56      64
                         Ada     Bert    Cleo    Dot     Earl
                          3c      3c      4c      4c      5c

Wet:      19-26, 43-50
At 36:    your tulip(3) 12oz
At 43:    the computer's tulip[2] 9oz
At 46:    your parfait(4) 14oz
At 49:    the computer's parfait[1] 5oz
At 53:    your boat(5) 18oz
You have: dish(2) 8oz  mug(3) 25oz
It has:   dish[2] 8oz  mug[3] 25oz
Tips:     you 82c, the computer 111c

The computer pushes the mug at 49, and it comes out 1 too soft.
  The computer's mug stops at 37.
  Your tulip takes a knock and stops at 40.
  The computer's tulip takes a knock and stops at 44.
  Your parfait takes a knock and stops at 48.
  The computer's parfait takes a knock and stops at 52.
  Your boat takes a knock and stops at 57.
  Bert eats from the computer's mug, and tips 3c.
  Cleo eats from your tulip, and tips 4c.
  Dot eats from your parfait, and tips 4c.
  Earl eats from your boat, and tips 5c.

                                      [2](2) [2] (3) [1]  (4)
  ===============|===~~~~~~~~================~~~~~~~~==============
                     .....O..***..O..***..O..***..O..***..O.....
  0              15       24      32      40      48      56      64
                         Ada     Bert    Cleo    Dot     Earl
                          3c      3c      4c      4c      5c

Wet:      19-26, 43-50
At 37:    the computer's mug[2] 22oz
At 40:    your tulip(2) 9oz
At 44:    the computer's tulip[2] 9oz
At 48:    your parfait(3) 11oz
At 52:    the computer's parfait[1] 5oz
At 57:    your boat(4) 15oz
You have: dish(2) 8oz  mug(3) 25oz
It has:   dish[2] 8oz
Tips:     you 95c, the computer 114c

Your slide? (GLASS PUSH, aim GLASS PUSH, look, help or quit)
> mug 28

You push the mug at 28, and it comes out just right.
  Your mug stops at 32.
  Bert eats from your mug, and tips 3c.
  Cleo eats from your tulip, and tips 4c.
  Dot eats from your parfait, and tips 4c.
  Earl eats from your boat, and tips 5c.

                                 (2)  [2](1) [2] (2) [1]  (3)
  ===============|===~~~~~~~~================~~~~~~~~==============
                     .....O..***..O..***..O..***..O..***..O.....
  0              15       24      32      40      48      56      64
                         Ada     Bert    Cleo    Dot     Earl
                          3c      3c      4c      4c      5c

Wet:      19-26, 43-50
At 32:    your mug(2) 22oz
At 37:    the computer's mug[2] 22oz
At 40:    your tulip(1) 6oz
At 44:    the computer's tulip[2] 9oz
At 48:    your parfait(2) 8oz
At 52:    the computer's parfait[1] 5oz
At 57:    your boat(3) 12oz
You have: dish(2) 8oz
It has:   dish[2] 8oz
Tips:     you 111c, the computer 114c

The computer pushes the dish at 49, and it comes out 1 too soft.
  The computer's dish stops at 27.
  Your mug takes a knock and stops at 34.
  The computer's mug takes a knock and stops at 38.
  Your tulip takes a knock and stops at 41.
  The computer's tulip takes a knock and stops at 45.
  Your parfait takes a knock and stops at 49.
  The computer's parfait takes a knock and stops at 53.
  Ada eats from the computer's dish, and tips 3c.
  Bert eats from your mug, and tips 3c.
  Cleo finishes your tulip, and tips 4c.
  Dot eats from your parfait, and tips 4c.
  Earl eats from your boat, and tips 5c.

                            [1]    (1) [2]    [2] (1) [1] (2)
  ===============|===~~~~~~~~================~~~~~~~~==============
                     .....O..***..O..***..O..***..O..***..O.....
  0              15       24      32      40      48      56      64
                         Ada     Bert    Cleo    Dot     Earl
                          3c      3c      4c      4c      5c

Wet:      19-26, 43-50
At 27:    the computer's dish[1] 5oz
At 34:    your mug(1) 19oz
At 38:    the computer's mug[2] 22oz
At 45:    the computer's tulip[2] 9oz
At 49:    your parfait(1) 5oz
At 53:    the computer's parfait[1] 5oz
At 57:    your boat(2) 9oz
You have: dish(2) 8oz
It has:   empty
Tips:     you 127c, the computer 117c

Your slide? (GLASS PUSH, aim GLASS PUSH, look, help or quit)
> dish 36

You push the dish at 36, and it comes out 2 too hard.
  Your dish stops at 26.
  The computer's dish takes a knock and stops at 30.
  Your mug takes a knock and stops at 35.
  The computer's mug takes a knock and stops at 39.
  Ada eats from your dish, and tips 3c.
  Bert finishes the computer's dish, and tips 3c.
  Cleo eats from the computer's mug, and tips 4c.
  Dot finishes your parfait, and tips 4c.
  Earl eats from your boat, and tips 5c.

                           (1)      (1) [1]   [2]     [1] (1)
  ===============|===~~~~~~~~================~~~~~~~~==============
                     .....O..***..O..***..O..***..O..***..O.....
  0              15       24      32      40      48      56      64
                         Ada     Bert    Cleo    Dot     Earl
                          3c      3c      4c      4c      5c

Wet:      19-26, 43-50
At 26:    your dish(1) 5oz
At 35:    your mug(1) 19oz
At 39:    the computer's mug[1] 19oz
At 45:    the computer's tulip[2] 9oz
At 53:    the computer's parfait[1] 5oz
At 57:    your boat(1) 6oz
You have: empty
It has:   empty
Tips:     you 139c, the computer 124c

Closing time. Your tip jar is fuller: you win!
For a tougher contest, try --level normal.
