# A whole contest at the default level.
$ sundaes --seed 7
SUNDAES DOWN THE COUNTER

Slide sundaes from the left, and earn more in tips than the computer does.
"tulip 44" sends your tulip about 44 inches, or farther if it crosses water.
"aim tulip 44" shows what might happen first.

  (4) your glass, with 4 scoops     [4] the computer's     ~ wet and fast
   O  a stool     . in one customer's reach     * in two customers' reach

Level: normal ("level easy", "level normal" or "level hard" changes it)

--- Round 1 of 2 ---

  ===============|====~~~~~~~~===========================~~~~~~~~~=
                     .....O..***..O..***..O..***..O..***..O.....
  0              15       24      32      40      48      56      64
                         Ada     Bert    Cleo    Dot     Earl
                          3c      3c      4c      4c      5c

Wet:      20-27, 55-63
You have: dish(2) 8oz  mug(3) 25oz  tulip(4) 15oz  parfait(5) 17oz  boat(7) 24oz
It has:   dish[2] 8oz  mug[3] 25oz  tulip[4] 15oz  parfait[5] 17oz  boat[7] 24oz
Tips:     you 0c, the computer 0c

Your slide? (GLASS PUSH, aim GLASS PUSH, look, help or quit)
> boat 44

You push the boat at 44, and it comes out 1 too hard.
  Your boat stops at 49.
  Dot eats from your boat, and tips 4c.

                                                  (6)
  ===============|====~~~~~~~~===========================~~~~~~~~~=
                     .....O..***..O..***..O..***..O..***..O.....
  0              15       24      32      40      48      56      64
                         Ada     Bert    Cleo    Dot     Earl
                          3c      3c      4c      4c      5c

Wet:      20-27, 55-63
At 49:    your boat(6) 21oz
You have: dish(2) 8oz  mug(3) 25oz  tulip(4) 15oz  parfait(5) 17oz
It has:   dish[2] 8oz  mug[3] 25oz  tulip[4] 15oz  parfait[5] 17oz  boat[7] 24oz
Tips:     you 4c, the computer 0c

The computer pushes the mug at 55, and it comes out just right.
  The computer's mug stops at 47.
  Your boat takes a knock and sails off the end with 6 scoops. Crash!
  Dot eats from the computer's mug, and tips 4c.

                                                [2]
  ===============|====~~~~~~~~===========================~~~~~~~~~=
                     .....O..***..O..***..O..***..O..***..O.....
  0              15       24      32      40      48      56      64
                         Ada     Bert    Cleo    Dot     Earl
                          3c      3c      4c      4c      5c

Wet:      20-27, 55-63
At 47:    the computer's mug[2] 22oz
You have: dish(2) 8oz  mug(3) 25oz  tulip(4) 15oz  parfait(5) 17oz
It has:   dish[2] 8oz  tulip[4] 15oz  parfait[5] 17oz  boat[7] 24oz
Tips:     you 4c, the computer 4c

Your slide? (GLASS PUSH, aim GLASS PUSH, look, help or quit)
> parfait 36

You push the parfait at 36, and it comes out just right.
  Your parfait stops at 40.
  Cleo eats from your parfait, and tips 4c.
  Dot eats from the computer's mug, and tips 4c.

                                         (4)    [1]
  ===============|====~~~~~~~~===========================~~~~~~~~~=
                     .....O..***..O..***..O..***..O..***..O.....
  0              15       24      32      40      48      56      64
                         Ada     Bert    Cleo    Dot     Earl
                          3c      3c      4c      4c      5c

Wet:      20-27, 55-63
At 40:    your parfait(4) 14oz
At 47:    the computer's mug[1] 19oz
You have: dish(2) 8oz  mug(3) 25oz  tulip(4) 15oz
It has:   dish[2] 8oz  tulip[4] 15oz  parfait[5] 17oz  boat[7] 24oz
Tips:     you 8c, the computer 8c

The computer pushes the parfait at 40, and it comes out 1 too soft.
  The computer's parfait stops at 37.
  Your parfait takes a knock and stops at 44.
  The computer's mug takes a knock and stops at 48.
  Bert eats from the computer's parfait, and tips 3c.
  Cleo eats from the computer's parfait, and tips 4c.
  Dot finishes the computer's mug, and tips 4c.

                                      [3]    (4)
  ===============|====~~~~~~~~===========================~~~~~~~~~=
                     .....O..***..O..***..O..***..O..***..O.....
  0              15       24      32      40      48      56      64
                         Ada     Bert    Cleo    Dot     Earl
                          3c      3c      4c      4c      5c

Wet:      20-27, 55-63
At 37:    the computer's parfait[3] 11oz
At 44:    your parfait(4) 14oz
You have: dish(2) 8oz  mug(3) 25oz  tulip(4) 15oz
It has:   dish[2] 8oz  tulip[4] 15oz  boat[7] 24oz
Tips:     you 8c, the computer 19c

Your slide? (GLASS PUSH, aim GLASS PUSH, look, help or quit)
> tulip 50

You push the tulip at 50, and it comes out just right.
  Your tulip stops at 35.
  The computer's parfait takes a knock and stops at 41.
  Your parfait takes a knock and stops at 54.
  Bert eats from your tulip, and tips 3c.
  Cleo eats from the computer's parfait, and tips 4c.
  Earl eats from your parfait, and tips 5c.

                                    (3)   [2]          (3)
  ===============|====~~~~~~~~===========================~~~~~~~~~=
                     .....O..***..O..***..O..***..O..***..O.....
  0              15       24      32      40      48      56      64
                         Ada     Bert    Cleo    Dot     Earl
                          3c      3c      4c      4c      5c

Wet:      20-27, 55-63
At 35:    your tulip(3) 12oz
At 41:    the computer's parfait[2] 8oz
At 54:    your parfait(3) 11oz
You have: dish(2) 8oz  mug(3) 25oz
It has:   dish[2] 8oz  tulip[4] 15oz  boat[7] 24oz
Tips:     you 16c, the computer 23c

The computer pushes the boat at 69, and it comes out 3 too hard.
  The computer's boat stops at 40.
  Your tulip takes a knock and stops at 43.
  The computer's parfait takes a knock and stops at 51.
  Your parfait takes a knock and sails off the end with 3 scoops. Crash!
  Cleo eats from the computer's boat, and tips 4c.
  Dot eats from the computer's parfait, and tips 4c.
  Earl finishes the computer's parfait, and tips 5c.

                                         [6](3)
  ===============|====~~~~~~~~===========================~~~~~~~~~=
                     .....O..***..O..***..O..***..O..***..O.....
  0              15       24      32      40      48      56      64
                         Ada     Bert    Cleo    Dot     Earl
                          3c      3c      4c      4c      5c

Wet:      20-27, 55-63
At 40:    the computer's boat[6] 21oz
At 43:    your tulip(3) 12oz
You have: dish(2) 8oz  mug(3) 25oz
It has:   dish[2] 8oz  tulip[4] 15oz
Tips:     you 16c, the computer 36c

Your slide? (GLASS PUSH, aim GLASS PUSH, look, help or quit)
> mug 28

You push the mug at 28, and it comes out just right.
  Your mug stops at 32.
  Bert eats from your mug, and tips 3c.
  Cleo eats from the computer's boat, and tips 4c.
  Dot eats from your tulip, and tips 4c.

                                 (2)     [5](2)
  ===============|====~~~~~~~~===========================~~~~~~~~~=
                     .....O..***..O..***..O..***..O..***..O.....
  0              15       24      32      40      48      56      64
                         Ada     Bert    Cleo    Dot     Earl
                          3c      3c      4c      4c      5c

Wet:      20-27, 55-63
At 32:    your mug(2) 22oz
At 40:    the computer's boat[5] 18oz
At 43:    your tulip(2) 9oz
You have: dish(2) 8oz
It has:   dish[2] 8oz  tulip[4] 15oz
Tips:     you 23c, the computer 40c

The computer pushes the tulip at 62, and it comes out 1 too hard.
  The computer's tulip stops at 29.
  Your mug takes a knock and stops at 38.
  The computer's boat takes a knock and stops at 42.
  Your tulip takes a knock and sails off the end with 2 scoops. Crash!
  Ada eats from the computer's tulip, and tips 3c.
  Bert eats from the computer's tulip, and tips 3c.
  Cleo eats from the computer's boat, and tips 4c.

                              [2]      (2) [4]
  ===============|====~~~~~~~~===========================~~~~~~~~~=
                     .....O..***..O..***..O..***..O..***..O.....
  0              15       24      32      40      48      56      64
                         Ada     Bert    Cleo    Dot     Earl
                          3c      3c      4c      4c      5c

Wet:      20-27, 55-63
At 29:    the computer's tulip[2] 9oz
At 38:    your mug(2) 22oz
At 42:    the computer's boat[4] 15oz
You have: dish(2) 8oz
It has:   dish[2] 8oz
Tips:     you 23c, the computer 50c

Your slide? (GLASS PUSH, aim GLASS PUSH, look, help or quit)
> dish 28

You push the dish at 28, and it comes out just right.
  Your dish stops at 26.
  The computer's tulip takes a knock and stops at 33.
  Ada eats from your dish, and tips 3c.
  Bert eats from the computer's tulip, and tips 3c.
  Cleo eats from the computer's boat, and tips 4c.

                           (1)    [1]  (2) [3]
  ===============|====~~~~~~~~===========================~~~~~~~~~=
                     .....O..***..O..***..O..***..O..***..O.....
  0              15       24      32      40      48      56      64
                         Ada     Bert    Cleo    Dot     Earl
                          3c      3c      4c      4c      5c

Wet:      20-27, 55-63
At 26:    your dish(1) 5oz
At 33:    the computer's tulip[1] 6oz
At 38:    your mug(2) 22oz
At 42:    the computer's boat[3] 12oz
You have: empty
It has:   dish[2] 8oz
Tips:     you 26c, the computer 57c

The computer pushes the dish at 24, and it comes out 1 too hard.
  The computer's dish stops at 24.
  Your dish takes a knock and stops at 30.
  The computer's tulip takes a knock and stops at 34.
  Ada eats from the computer's dish, and tips 3c.
  Bert finishes the computer's tulip, and tips 3c.
  Cleo eats from the computer's boat, and tips 4c.

                         [1]   (1)     (2) [2]
  ===============|====~~~~~~~~===========================~~~~~~~~~=
                     .....O..***..O..***..O..***..O..***..O.....
  0              15       24      32      40      48      56      64
                         Ada     Bert    Cleo    Dot     Earl
                          3c      3c      4c      4c      5c

Wet:      20-27, 55-63
At 24:    the computer's dish[1] 5oz
At 30:    your dish(1) 5oz
At 38:    your mug(2) 22oz
At 42:    the computer's boat[2] 9oz
You have: empty
It has:   empty
Tips:     you 26c, the computer 67c

The glasses are cleared, the counter is wiped and the trays are filled.

--- Round 2 of 2 ---

  ===============|============~~~~~~~~~~====~~~~===================
                     .....O..***..O..***..O..***..O..***..O.....
  0              15       24      32      40      48      56      64
                         Ada     Bert    Cleo    Dot     Earl
                          3c      3c      4c      4c      5c

Wet:      28-37, 42-45
You have: dish(2) 8oz  mug(3) 25oz  tulip(4) 15oz  parfait(5) 17oz  boat(7) 24oz
It has:   dish[2] 8oz  mug[3] 25oz  tulip[4] 15oz  parfait[5] 17oz  boat[7] 24oz
Tips:     you 26c, the computer 67c

The computer pushes the boat at 45, and it comes out just right.
  The computer's boat stops at 52.
  Dot eats from the computer's boat, and tips 4c.
  Earl eats from the computer's boat, and tips 5c.

                                                     [5]
  ===============|============~~~~~~~~~~====~~~~===================
                     .....O..***..O..***..O..***..O..***..O.....
  0              15       24      32      40      48      56      64
                         Ada     Bert    Cleo    Dot     Earl
                          3c      3c      4c      4c      5c

Wet:      28-37, 42-45
At 52:    the computer's boat[5] 18oz
You have: dish(2) 8oz  mug(3) 25oz  tulip(4) 15oz  parfait(5) 17oz  boat(7) 24oz
It has:   dish[2] 8oz  mug[3] 25oz  tulip[4] 15oz  parfait[5] 17oz
Tips:     you 26c, the computer 76c

Your slide? (GLASS PUSH, aim GLASS PUSH, look, help or quit)
> boat 28

You push the boat at 28, and it comes out 3 too hard.
  Your boat stops at 34.
  Bert eats from your boat, and tips 3c.
  Dot eats from the computer's boat, and tips 4c.
  Earl eats from the computer's boat, and tips 5c.

                                   (6)               [3]
  ===============|============~~~~~~~~~~====~~~~===================
                     .....O..***..O..***..O..***..O..***..O.....
  0              15       24      32      40      48      56      64
                         Ada     Bert    Cleo    Dot     Earl
                          3c      3c      4c      4c      5c

Wet:      28-37, 42-45
At 34:    your boat(6) 21oz
At 52:    the computer's boat[3] 12oz
You have: dish(2) 8oz  mug(3) 25oz  tulip(4) 15oz  parfait(5) 17oz
It has:   dish[2] 8oz  mug[3] 25oz  tulip[4] 15oz  parfait[5] 17oz
Tips:     you 29c, the computer 85c

The computer pushes the mug at 22, and it comes out just right.
  The computer's mug stops at 22.
  Ada eats from the computer's mug, and tips 3c.
  Bert eats from your boat, and tips 3c.
  Dot eats from the computer's boat, and tips 4c.
  Earl eats from the computer's boat, and tips 5c.

                       [2]         (5)               [1]
  ===============|============~~~~~~~~~~====~~~~===================
                     .....O..***..O..***..O..***..O..***..O.....
  0              15       24      32      40      48      56      64
                         Ada     Bert    Cleo    Dot     Earl
                          3c      3c      4c      4c      5c

Wet:      28-37, 42-45
At 22:    the computer's mug[2] 22oz
At 34:    your boat(5) 18oz
At 52:    the computer's boat[1] 6oz
You have: dish(2) 8oz  mug(3) 25oz  tulip(4) 15oz  parfait(5) 17oz
It has:   dish[2] 8oz  tulip[4] 15oz  parfait[5] 17oz
Tips:     you 32c, the computer 97c

Your slide? (GLASS PUSH, aim GLASS PUSH, look, help or quit)
> parfait 44

You push the parfait at 44, and it comes out 3 too hard.
  Your parfait stops at 19.
  The computer's mug takes a knock and stops at 32.
  Your boat takes a knock and stops at 46.
  Ada eats from your parfait, and tips 3c.
  Bert eats from the computer's mug, and tips 3c.
  Dot eats from your boat, and tips 4c.
  Earl finishes the computer's boat, and tips 5c.

                    (4)          [1]           (4)
  ===============|============~~~~~~~~~~====~~~~===================
                     .....O..***..O..***..O..***..O..***..O.....
  0              15       24      32      40      48      56      64
                         Ada     Bert    Cleo    Dot     Earl
                          3c      3c      4c      4c      5c

Wet:      28-37, 42-45
At 19:    your parfait(4) 14oz
At 32:    the computer's mug[1] 19oz
At 46:    your boat(4) 15oz
You have: dish(2) 8oz  mug(3) 25oz  tulip(4) 15oz
It has:   dish[2] 8oz  tulip[4] 15oz  parfait[5] 17oz
Tips:     you 39c, the computer 105c

The computer pushes the dish at 10, and it comes out 1 too hard.
  The computer's dish stops short of the line, so it's taken away.
  Ada eats from your parfait, and tips 3c.
  Bert finishes the computer's mug, and tips 3c.
  Dot eats from your boat, and tips 4c.

                    (3)                        (3)
  ===============|============~~~~~~~~~~====~~~~===================
                     .....O..***..O..***..O..***..O..***..O.....
  0              15       24      32      40      48      56      64
                         Ada     Bert    Cleo    Dot     Earl
                          3c      3c      4c      4c      5c

Wet:      28-37, 42-45
At 19:    your parfait(3) 11oz
At 46:    your boat(3) 12oz
You have: dish(2) 8oz  mug(3) 25oz  tulip(4) 15oz
It has:   tulip[4] 15oz  parfait[5] 17oz
Tips:     you 46c, the computer 108c

Your slide? (GLASS PUSH, aim GLASS PUSH, look, help or quit)
> tulip 28

You push the tulip at 28, and it comes out 1 too hard.
  Your tulip stops at 17.
  Your parfait takes a knock and stops at 37.
  Bert eats from your parfait, and tips 3c.
  Cleo eats from your parfait, and tips 4c.
  Dot eats from your boat, and tips 4c.

                  (4)                 (1)      (2)
  ===============|============~~~~~~~~~~====~~~~===================
                     .....O..***..O..***..O..***..O..***..O.....
  0              15       24      32      40      48      56      64
                         Ada     Bert    Cleo    Dot     Earl
                          3c      3c      4c      4c      5c

Wet:      28-37, 42-45
At 17:    your tulip(4) 15oz
At 37:    your parfait(1) 5oz
At 46:    your boat(2) 9oz
You have: dish(2) 8oz  mug(3) 25oz
It has:   tulip[4] 15oz  parfait[5] 17oz
Tips:     you 57c, the computer 108c

The computer pushes the tulip at 10, and it comes out just right.
  The computer's tulip stops short of the line, so it's taken away.
  Bert finishes your parfait, and tips 3c.
  Dot eats from your boat, and tips 4c.

                  (4)                          (1)
  ===============|============~~~~~~~~~~====~~~~===================
                     .....O..***..O..***..O..***..O..***..O.....
  0              15       24      32      40      48      56      64
                         Ada     Bert    Cleo    Dot     Earl
                          3c      3c      4c      4c      5c

Wet:      28-37, 42-45
At 17:    your tulip(4) 15oz
At 46:    your boat(1) 6oz
You have: dish(2) 8oz  mug(3) 25oz
It has:   parfait[5] 17oz
Tips:     you 64c, the computer 108c

Your slide? (GLASS PUSH, aim GLASS PUSH, look, help or quit)
> mug 36

You push the mug at 36, and it comes out 1 too hard.
  Your mug stops at 17.
  Your tulip takes a knock and stops at 46.
  Your boat takes a knock and stops at 57.
  Dot eats from your tulip, and tips 4c.
  Earl finishes your boat, and tips 5c.

                  (3)                          (3)
  ===============|============~~~~~~~~~~====~~~~===================
                     .....O..***..O..***..O..***..O..***..O.....
  0              15       24      32      40      48      56      64
                         Ada     Bert    Cleo    Dot     Earl
                          3c      3c      4c      4c      5c

Wet:      28-37, 42-45
At 17:    your mug(3) 25oz
At 46:    your tulip(3) 12oz
You have: dish(2) 8oz
It has:   parfait[5] 17oz
Tips:     you 73c, the computer 108c

The computer pushes the parfait at 10, and it comes out 3 too hard.
  The computer's parfait stops short of the line, so it's taken away.
  Dot eats from your tulip, and tips 4c.

                  (3)                          (2)
  ===============|============~~~~~~~~~~====~~~~===================
                     .....O..***..O..***..O..***..O..***..O.....
  0              15       24      32      40      48      56      64
                         Ada     Bert    Cleo    Dot     Earl
                          3c      3c      4c      4c      5c

Wet:      28-37, 42-45
At 17:    your mug(3) 25oz
At 46:    your tulip(2) 9oz
You have: dish(2) 8oz
It has:   empty
Tips:     you 77c, the computer 108c

Your slide? (GLASS PUSH, aim GLASS PUSH, look, help or quit)
> dish 28

You push the dish at 28, and it comes out 1 too soft.
  Your dish stops short of the line, so it's taken away.
  Your mug takes a knock and stops at 19.
  Ada eats from your mug, and tips 3c.
  Dot eats from your tulip, and tips 4c.

                    (2)                        (1)
  ===============|============~~~~~~~~~~====~~~~===================
                     .....O..***..O..***..O..***..O..***..O.....
  0              15       24      32      40      48      56      64
                         Ada     Bert    Cleo    Dot     Earl
                          3c      3c      4c      4c      5c

Wet:      28-37, 42-45
At 19:    your mug(2) 22oz
At 46:    your tulip(1) 6oz
You have: empty
It has:   empty
Tips:     you 84c, the computer 108c

Closing time. The computer wins, and you wash the glasses.
For a gentler contest, try --level easy.
