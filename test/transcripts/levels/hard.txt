# A whole contest at hard, with a try at changing the level once it has begun.
$ sundaes --seed 7 --level hard
SUNDAES DOWN THE COUNTER

Slide sundaes from the left, and earn more in tips than the computer does.
"tulip 44" sends your tulip about 44 inches, or farther if it crosses water.
"aim tulip 44" shows what might happen first.

  (4) your glass, with 4 scoops     [4] the computer's     ~ wet and fast
   O  a stool     . in one customer's reach     * in two customers' reach

Level: hard ("level easy", "level normal" or "level hard" changes it)

--- Round 1 of 2 ---

  ===============|====~~~~~~~~===========================~~~~~~~~~=
                     .....O..***..O..***..O..***..O..***..O.....
  0              15       24      32      40      48      56      64
                         Ada     Bert    Cleo    Dot     Earl
                          3c      3c      4c      4c      5c

Wet:      20-27, 55-63
You have: dish(2) 8oz  mug(3) 25oz  tulip(4) 15oz  parfait(5) 17oz  boat(7) 24oz
It has:   dish[2] 8oz  mug[3] 25oz  tulip[4] 15oz  parfait[5] 17oz  boat[7] 24oz
Tips:     you 0c, the computer 0c

Your slide? (GLASS PUSH, aim GLASS PUSH, look, help or quit)
> dish 48

You push the dish at 48, and it comes out 1 too hard.
  Your dish stops at 53.
  Dot eats from your dish, and tips 4c.
  Earl finishes your dish, and tips 5c.


  ===============|====~~~~~~~~===========================~~~~~~~~~=
                     .....O..***..O..***..O..***..O..***..O.....
  0              15       24      32      40      48      56      64
                         Ada     Bert    Cleo    Dot     Earl
                          3c      3c      4c      4c      5c

Wet:      20-27, 55-63
You have: mug(3) 25oz  tulip(4) 15oz  parfait(5) 17oz  boat(7) 24oz
It has:   dish[2] 8oz  mug[3] 25oz  tulip[4] 15oz  parfait[5] 17oz  boat[7] 24oz
Tips:     you 9c, the computer 0c

The computer pushes the mug at 47, and it comes out just right.
  The computer's mug stops at 51.
  Dot eats from the computer's mug, and tips 4c.
  Earl eats from the computer's mug, and tips 5c.

                                                    [1]
  ===============|====~~~~~~~~===========================~~~~~~~~~=
                     .....O..***..O..***..O..***..O..***..O.....
  0              15       24      32      40      48      56      64
                         Ada     Bert    Cleo    Dot     Earl
                          3c      3c      4c      4c      5c

Wet:      20-27, 55-63
At 51:    the computer's mug[1] 19oz
You have: mug(3) 25oz  tulip(4) 15oz  parfait(5) 17oz  boat(7) 24oz
It has:   dish[2] 8oz  tulip[4] 15oz  parfait[5] 17oz  boat[7] 24oz
Tips:     you 9c, the computer 9c

Your slide? (GLASS PUSH, aim GLASS PUSH, look, help or quit)
> mug 55

You push the mug at 55, and it comes out just right.
  Your mug stops at 49.
  The computer's mug takes a knock and sails off the end with 1 scoop. Crash!
  Dot eats from your mug, and tips 4c.

                                                  (2)
  ===============|====~~~~~~~~===========================~~~~~~~~~=
                     .....O..***..O..***..O..***..O..***..O.....
  0              15       24      32      40      48      56      64
                         Ada     Bert    Cleo    Dot     Earl
                          3c      3c      4c      4c      5c

Wet:      20-27, 55-63
At 49:    your mug(2) 22oz
You have: tulip(4) 15oz  parfait(5) 17oz  boat(7) 24oz
It has:   dish[2] 8oz  tulip[4] 15oz  parfait[5] 17oz  boat[7] 24oz
Tips:     you 13c, the computer 9c

The computer pushes the tulip at 62, and it comes out 1 too soft.
  The computer's tulip stops at 46.
  Your mug takes a knock and stops at 63.
  Dot eats from the computer's tulip, and tips 4c.

                                               [3]              (2)
  ===============|====~~~~~~~~===========================~~~~~~~~~=
                     .....O..***..O..***..O..***..O..***..O.....
  0              15       24      32      40      48      56      64
                         Ada     Bert    Cleo    Dot     Earl
                          3c      3c      4c      4c      5c

Wet:      20-27, 55-63
At 46:    the computer's tulip[3] 12oz
At 63:    your mug(2) 22oz
You have: tulip(4) 15oz  parfait(5) 17oz  boat(7) 24oz
It has:   dish[2] 8oz  parfait[5] 17oz  boat[7] 24oz
Tips:     you 13c, the computer 13c

Your slide? (GLASS PUSH, aim GLASS PUSH, look, help or quit)
> tulip 51

You push the tulip at 51, and it comes out just right.
  Your tulip stops at 44.
  The computer's tulip takes a knock and stops at 60.
  Cleo eats from your tulip, and tips 4c.
  Dot eats from your tulip, and tips 4c.
  Earl eats from the computer's tulip, and tips 5c.

                                             (2)             [2](2)
  ===============|====~~~~~~~~===========================~~~~~~~~~=
                     .....O..***..O..***..O..***..O..***..O.....
  0              15       24      32      40      48      56      64
                         Ada     Bert    Cleo    Dot     Earl
                          3c      3c      4c      4c      5c

Wet:      20-27, 55-63
At 44:    your tulip(2) 9oz
At 60:    the computer's tulip[2] 9oz
At 63:    your mug(2) 22oz
You have: parfait(5) 17oz  boat(7) 24oz
It has:   dish[2] 8oz  parfait[5] 17oz  boat[7] 24oz
Tips:     you 21c, the computer 18c

The computer pushes the boat at 19, and it comes out 3 too hard.
  The computer's boat stops at 24.
  Ada eats from the computer's boat, and tips 3c.
  Cleo eats from your tulip, and tips 4c.
  Dot finishes your tulip, and tips 4c.
  Earl eats from the computer's tulip, and tips 5c.

                         [6]                                 [1](2)
  ===============|====~~~~~~~~===========================~~~~~~~~~=
                     .....O..***..O..***..O..***..O..***..O.....
  0              15       24      32      40      48      56      64
                         Ada     Bert    Cleo    Dot     Earl
                          3c      3c      4c      4c      5c

Wet:      20-27, 55-63
At 24:    the computer's boat[6] 21oz
At 60:    the computer's tulip[1] 6oz
At 63:    your mug(2) 22oz
You have: parfait(5) 17oz  boat(7) 24oz
It has:   dish[2] 8oz  parfait[5] 17oz
Tips:     you 29c, the computer 26c

Your slide? (GLASS PUSH, aim GLASS PUSH, look, help or quit)
> parfait 69

You push the parfait at 69, and it comes out just right.
  Your parfait stops at 21.
  The computer's boat takes a knock and stops at 57.
  Ada eats from your parfait, and tips 3c.
  Earl eats from the computer's boat, and tips 5c.

                      (4)                                 [5][1](2)
  ===============|====~~~~~~~~===========================~~~~~~~~~=
                     .....O..***..O..***..O..***..O..***..O.....
  0              15       24      32      40      48      56      64
                         Ada     Bert    Cleo    Dot     Earl
                          3c      3c      4c      4c      5c

Wet:      20-27, 55-63
At 21:    your parfait(4) 14oz
At 57:    the computer's boat[5] 18oz
At 60:    the computer's tulip[1] 6oz
At 63:    your mug(2) 22oz
You have: boat(7) 24oz
It has:   dish[2] 8oz  parfait[5] 17oz
Tips:     you 32c, the computer 31c

The computer pushes the parfait at 50, and it comes out 1 too hard.
  The computer's parfait stops at 19.
  Your parfait takes a knock and stops at 54.
  Ada eats from the computer's parfait, and tips 3c.
  Earl eats from the computer's boat, and tips 5c.

                    [4]                                (4)[4][1](2)
  ===============|====~~~~~~~~===========================~~~~~~~~~=
                     .....O..***..O..***..O..***..O..***..O.....
  0              15       24      32      40      48      56      64
                         Ada     Bert    Cleo    Dot     Earl
                          3c      3c      4c      4c      5c

Wet:      20-27, 55-63
At 19:    the computer's parfait[4] 14oz
At 54:    your parfait(4) 14oz
At 57:    the computer's boat[4] 15oz
At 60:    the computer's tulip[1] 6oz
At 63:    your mug(2) 22oz
You have: boat(7) 24oz
It has:   dish[2] 8oz
Tips:     you 32c, the computer 39c

Your slide? (GLASS PUSH, aim GLASS PUSH, look, help or quit)
> boat 10

You push the boat at 10, and it comes out just right.
  Your boat stops short of the line, so it's taken away.
  Ada eats from the computer's parfait, and tips 3c.
  Earl eats from the computer's boat, and tips 5c.

                    [3]                                (4)[3][1](2)
  ===============|====~~~~~~~~===========================~~~~~~~~~=
                     .....O..***..O..***..O..***..O..***..O.....
  0              15       24      32      40      48      56      64
                         Ada     Bert    Cleo    Dot     Earl
                          3c      3c      4c      4c      5c

Wet:      20-27, 55-63
At 19:    the computer's parfait[3] 11oz
At 54:    your parfait(4) 14oz
At 57:    the computer's boat[3] 12oz
At 60:    the computer's tulip[1] 6oz
At 63:    your mug(2) 22oz
You have: empty
It has:   dish[2] 8oz
Tips:     you 32c, the computer 47c

The computer pushes the dish at 54, and it comes out 1 too hard.
  The computer's dish stops at 16.
  The computer's parfait takes a knock and stops at 44.
  Cleo eats from the computer's parfait, and tips 4c.
  Dot eats from the computer's parfait, and tips 4c.
  Earl eats from the computer's boat, and tips 5c.

                 [2]                         [1]       (4)[2][1](2)
  ===============|====~~~~~~~~===========================~~~~~~~~~=
                     .....O..***..O..***..O..***..O..***..O.....
  0              15       24      32      40      48      56      64
                         Ada     Bert    Cleo    Dot     Earl
                          3c      3c      4c      4c      5c

Wet:      20-27, 55-63
At 16:    the computer's dish[2] 8oz
At 44:    the computer's parfait[1] 5oz
At 54:    your parfait(4) 14oz
At 57:    the computer's boat[2] 9oz
At 60:    the computer's tulip[1] 6oz
At 63:    your mug(2) 22oz
You have: empty
It has:   empty
Tips:     you 32c, the computer 60c

The glasses are cleared, the counter is wiped and the trays are filled.

--- Round 2 of 2 ---

  ===============|============~~~~~~~~~~====~~~~===================
                     .....O..***..O..***..O..***..O..***..O.....
  0              15       24      32      40      48      56      64
                         Ada     Bert    Cleo    Dot     Earl
                          3c      3c      4c      4c      5c

Wet:      28-37, 42-45
You have: dish(2) 8oz  mug(3) 25oz  tulip(4) 15oz  parfait(5) 17oz  boat(7) 24oz
It has:   dish[2] 8oz  mug[3] 25oz  tulip[4] 15oz  parfait[5] 17oz  boat[7] 24oz
Tips:     you 32c, the computer 60c

The computer pushes the mug at 44, and it comes out just right.
  The computer's mug stops at 51.
  Dot eats from the computer's mug, and tips 4c.
  Earl eats from the computer's mug, and tips 5c.

                                                    [1]
  ===============|============~~~~~~~~~~====~~~~===================
                     .....O..***..O..***..O..***..O..***..O.....
  0              15       24      32      40      48      56      64
                         Ada     Bert    Cleo    Dot     Earl
                          3c      3c      4c      4c      5c

Wet:      28-37, 42-45
At 51:    the computer's mug[1] 19oz
You have: dish(2) 8oz  mug(3) 25oz  tulip(4) 15oz  parfait(5) 17oz  boat(7) 24oz
It has:   dish[2] 8oz  tulip[4] 15oz  parfait[5] 17oz  boat[7] 24oz
Tips:     you 32c, the computer 69c

Your slide? (GLASS PUSH, aim GLASS PUSH, look, help or quit)
> level easy
The level is fixed once a glass has been slid.

Your slide? (GLASS PUSH, aim GLASS PUSH, look, help or quit)
> level
Level: hard

Your slide? (GLASS PUSH, aim GLASS PUSH, look, help or quit)
> mug 55

You push the mug at 55, and it comes out 3 too hard.
  Your mug stops at 49.
  The computer's mug takes a knock and sails off the end with 1 scoop. Crash!
  Dot eats from your mug, and tips 4c.

                                                  (2)
  ===============|============~~~~~~~~~~====~~~~===================
                     .....O..***..O..***..O..***..O..***..O.....
  0              15       24      32      40      48      56      64
                         Ada     Bert    Cleo    Dot     Earl
                          3c      3c      4c      4c      5c

Wet:      28-37, 42-45
At 49:    your mug(2) 22oz
You have: dish(2) 8oz  tulip(4) 15oz  parfait(5) 17oz  boat(7) 24oz
It has:   dish[2] 8oz  tulip[4] 15oz  parfait[5] 17oz  boat[7] 24oz
Tips:     you 36c, the computer 69c

The computer pushes the tulip at 67, and it comes out just right.
  The computer's tulip stops at 46.
  Your mug takes a knock and stops at 63.
  Dot eats from the computer's tulip, and tips 4c.

                                               [3]              (2)
  ===============|============~~~~~~~~~~====~~~~===================
                     .....O..***..O..***..O..***..O..***..O.....
  0              15       24      32      40      48      56      64
                         Ada     Bert    Cleo    Dot     Earl
                          3c      3c      4c      4c      5c

Wet:      28-37, 42-45
At 46:    the computer's tulip[3] 12oz
At 63:    your mug(2) 22oz
You have: dish(2) 8oz  tulip(4) 15oz  parfait(5) 17oz  boat(7) 24oz
It has:   dish[2] 8oz  parfait[5] 17oz  boat[7] 24oz
Tips:     you 36c, the computer 73c

Your slide? (GLASS PUSH, aim GLASS PUSH, look, help or quit)
> dish 56

You push the dish at 56, and it comes out 3 too hard.
  Your dish stops at 43.
  The computer's tulip takes a knock and stops at 57.
  Cleo eats from your dish, and tips 4c.
  Dot finishes your dish, and tips 4c.
  Earl eats from the computer's tulip, and tips 5c.

                                                          [2]   (2)
  ===============|============~~~~~~~~~~====~~~~===================
                     .....O..***..O..***..O..***..O..***..O.....
  0              15       24      32      40      48      56      64
                         Ada     Bert    Cleo    Dot     Earl
                          3c      3c      4c      4c      5c

Wet:      28-37, 42-45
At 57:    the computer's tulip[2] 9oz
At 63:    your mug(2) 22oz
You have: tulip(4) 15oz  parfait(5) 17oz  boat(7) 24oz
It has:   dish[2] 8oz  parfait[5] 17oz  boat[7] 24oz
Tips:     you 44c, the computer 78c

The computer pushes the boat at 19, and it comes out 1 too hard.
  The computer's boat stops at 20.
  Ada eats from the computer's boat, and tips 3c.
  Earl eats from the computer's tulip, and tips 5c.

                     [6]                                  [1]   (2)
  ===============|============~~~~~~~~~~====~~~~===================
                     .....O..***..O..***..O..***..O..***..O.....
  0              15       24      32      40      48      56      64
                         Ada     Bert    Cleo    Dot     Earl
                          3c      3c      4c      4c      5c

Wet:      28-37, 42-45
At 20:    the computer's boat[6] 21oz
At 57:    the computer's tulip[1] 6oz
At 63:    your mug(2) 22oz
You have: tulip(4) 15oz  parfait(5) 17oz  boat(7) 24oz
It has:   dish[2] 8oz  parfait[5] 17oz
Tips:     you 44c, the computer 86c

Your slide? (GLASS PUSH, aim GLASS PUSH, look, help or quit)
> boat 66

You push the boat at 66, and it comes out 1 too hard.
  Your boat stops at 19.
  The computer's boat takes a knock and stops at 56.
  The computer's tulip takes a knock and sails off the end with 1 scoop. Crash!
  Your mug takes a knock and sails off the end with 2 scoops. Crash!
  Ada eats from your boat, and tips 3c.
  Earl eats from the computer's boat, and tips 5c.

                    (6)                                  [5]
  ===============|============~~~~~~~~~~====~~~~===================
                     .....O..***..O..***..O..***..O..***..O.....
  0              15       24      32      40      48      56      64
                         Ada     Bert    Cleo    Dot     Earl
                          3c      3c      4c      4c      5c

Wet:      28-37, 42-45
At 19:    your boat(6) 21oz
At 56:    the computer's boat[5] 18oz
You have: tulip(4) 15oz  parfait(5) 17oz
It has:   dish[2] 8oz  parfait[5] 17oz
Tips:     you 47c, the computer 91c

The computer pushes the dish at 18, and it comes out just right.
  The computer's dish stops at 16.
  Ada eats from your boat, and tips 3c.
  Earl eats from the computer's boat, and tips 5c.

                 [2](5)                                  [4]
  ===============|============~~~~~~~~~~====~~~~===================
                     .....O..***..O..***..O..***..O..***..O.....
  0              15       24      32      40      48      56      64
                         Ada     Bert    Cleo    Dot     Earl
                          3c      3c      4c      4c      5c

Wet:      28-37, 42-45
At 16:    the computer's dish[2] 8oz
At 19:    your boat(5) 18oz
At 56:    the computer's boat[4] 15oz
You have: tulip(4) 15oz  parfait(5) 17oz
It has:   parfait[5] 17oz
Tips:     you 50c, the computer 96c

Your slide? (GLASS PUSH, aim GLASS PUSH, look, help or quit)
> tulip 33

You push the tulip at 33, and it comes out 1 too hard.
  Your tulip stops short of the line, so it's taken away.
  The computer's dish takes a knock and stops at 21.
  Your boat takes a knock and stops at 27.
  Ada eats from your boat, and tips 3c.
  Bert eats from your boat, and tips 3c.
  Earl eats from the computer's boat, and tips 5c.

                      [2]   (3)                          [3]
  ===============|============~~~~~~~~~~====~~~~===================
                     .....O..***..O..***..O..***..O..***..O.....
  0              15       24      32      40      48      56      64
                         Ada     Bert    Cleo    Dot     Earl
                          3c      3c      4c      4c      5c

Wet:      28-37, 42-45
At 21:    the computer's dish[2] 8oz
At 27:    your boat(3) 12oz
At 56:    the computer's boat[3] 12oz
You have: parfait(5) 17oz
It has:   parfait[5] 17oz
Tips:     you 56c, the computer 101c

The computer pushes the parfait at 23, and it comes out 3 too hard.
  The computer's parfait stops at 20.
  The computer's dish takes a knock and stops at 24.
  Your boat takes a knock and stops at 35.
  Ada eats from the computer's dish, and tips 3c.
  Bert eats from your boat, and tips 3c.
  Cleo eats from your boat, and tips 4c.
  Earl eats from the computer's boat, and tips 5c.

                     [5] [1]        (1)                  [2]
  ===============|============~~~~~~~~~~====~~~~===================
                     .....O..***..O..***..O..***..O..***..O.....
  0              15       24      32      40      48      56      64
                         Ada     Bert    Cleo    Dot     Earl
                          3c      3c      4c      4c      5c

Wet:      28-37, 42-45
At 20:    the computer's parfait[5] 17oz
At 24:    the computer's dish[1] 5oz
At 35:    your boat(1) 6oz
At 56:    the computer's boat[2] 9oz
You have: parfait(5) 17oz
It has:   empty
Tips:     you 63c, the computer 109c

Your slide? (GLASS PUSH, aim GLASS PUSH, look, help or quit)
> parfait 66

You push the parfait at 66, and it comes out 1 too soft.
  Your parfait stops at 18.
  The computer's parfait takes a knock and stops at 33.
  The computer's dish takes a knock and stops at 47.
  Your boat takes a knock and stops at 53.
  The computer's boat takes a knock and sails off the end with 2 scoops. Crash!
  Bert eats from the computer's parfait, and tips 3c.
  Dot finishes the computer's dish, and tips 4c.
  Earl finishes your boat, and tips 5c.

                   (5)            [4]
  ===============|============~~~~~~~~~~====~~~~===================
                     .....O..***..O..***..O..***..O..***..O.....
  0              15       24      32      40      48      56      64
                         Ada     Bert    Cleo    Dot     Earl
                          3c      3c      4c      4c      5c

Wet:      28-37, 42-45
At 18:    your parfait(5) 17oz
At 33:    the computer's parfait[4] 14oz
You have: empty
It has:   empty
Tips:     you 68c, the computer 116c

Closing time. The computer wins, and you wash the glasses.
For a gentler contest, try --level normal.
