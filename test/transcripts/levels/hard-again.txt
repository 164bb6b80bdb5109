# Another whole contest at hard.
$ sundaes --seed 1 --level hard
SUNDAES DOWN THE COUNTER

Slide sundaes from the left, and earn more in tips than the computer does.
"tulip 44" sends your tulip about 44 inches, or farther if it crosses water.
"aim tulip 44" shows what might happen first.

  (4) your glass, with 4 scoops     [4] the computer's     ~ wet and fast
   O  a stool     . in one customer's reach     * in two customers' reach

Level: hard ("level easy", "level normal" or "level hard" changes it)

--- Round 1 of 2 ---

  ===============|========~~~~~~~~==============~~~~~~~~===========
                     .....O..***..O..***..O..***..O..***..O.....
  0              15       24      32      40      48      56      64
                         Ada     Bert    Cleo    Dot     Earl
                          3c      3c      4c      4c      5c

Wet:      24-31, 46-53
You have: dish(2) 8oz  mug(3) 25oz  tulip(4) 15oz  parfait(5) 17oz  boat(7) 24oz
It has:   dish[2] 8oz  mug[3] 25oz  tulip[4] 15oz  parfait[5] 17oz  boat[7] 24oz
Tips:     you 0c, the computer 0c

Your slide? (GLASS PUSH, aim GLASS PUSH, look, help or quit)
> dish 40

You push the dish at 40, and it comes out 1 too soft.
  Your dish stops at 43.
  Cleo eats from your dish, and tips 4c.
  Dot finishes your dish, and tips 4c.


  ===============|========~~~~~~~~==============~~~~~~~~===========
                     .....O..***..O..***..O..***..O..***..O.....
  0              15       24      32      40      48      56      64
                         Ada     Bert    Cleo    Dot     Earl
                          3c      3c      4c      4c      5c

Wet:      24-31, 46-53
You have: mug(3) 25oz  tulip(4) 15oz  parfait(5) 17oz  boat(7) 24oz
It has:   dish[2] 8oz  mug[3] 25oz  tulip[4] 15oz  parfait[5] 17oz  boat[7] 24oz
Tips:     you 8c, the computer 0c

The computer pushes the mug at 19, and it comes out 2 too hard.
  The computer's mug stops at 21.
  Ada eats from the computer's mug, and tips 3c.

                      [2]
  ===============|========~~~~~~~~==============~~~~~~~~===========
                     .....O..***..O..***..O..***..O..***..O.....
  0              15       24      32      40      48      56      64
                         Ada     Bert    Cleo    Dot     Earl
                          3c      3c      4c      4c      5c

Wet:      24-31, 46-53
At 21:    the computer's mug[2] 22oz
You have: mug(3) 25oz  tulip(4) 15oz  parfait(5) 17oz  boat(7) 24oz
It has:   dish[2] 8oz  tulip[4] 15oz  parfait[5] 17oz  boat[7] 24oz
Tips:     you 8c, the computer 3c

Your slide? (GLASS PUSH, aim GLASS PUSH, look, help or quit)
> mug 59

You push the mug at 59, and it comes out 2 too hard.
  Your mug stops at 19.
  The computer's mug takes a knock and sails off the end with 2 scoops. Crash!
  Ada eats from your mug, and tips 3c.

                    (2)
  ===============|========~~~~~~~~==============~~~~~~~~===========
                     .....O..***..O..***..O..***..O..***..O.....
  0              15       24      32      40      48      56      64
                         Ada     Bert    Cleo    Dot     Earl
                          3c      3c      4c      4c      5c

Wet:      24-31, 46-53
At 19:    your mug(2) 22oz
You have: tulip(4) 15oz  parfait(5) 17oz  boat(7) 24oz
It has:   dish[2] 8oz  tulip[4] 15oz  parfait[5] 17oz  boat[7] 24oz
Tips:     you 11c, the computer 3c

The computer pushes the boat at 61, and it comes out 2 too soft.
  The computer's boat stops at 17.
  Your mug takes a knock and stops at 63.
  Nobody can reach a glass.

                  [7]                                           (2)
  ===============|========~~~~~~~~==============~~~~~~~~===========
                     .....O..***..O..***..O..***..O..***..O.....
  0              15       24      32      40      48      56      64
                         Ada     Bert    Cleo    Dot     Earl
                          3c      3c      4c      4c      5c

Wet:      24-31, 46-53
At 17:    the computer's boat[7] 24oz
At 63:    your mug(2) 22oz
You have: tulip(4) 15oz  parfait(5) 17oz  boat(7) 24oz
It has:   dish[2] 8oz  tulip[4] 15oz  parfait[5] 17oz
Tips:     you 11c, the computer 3c

Your slide? (GLASS PUSH, aim GLASS PUSH, look, help or quit)
> tulip 10

You push the tulip at 10, and it comes out just right.
  Your tulip stops short of the line, so it's taken away.
  Nobody can reach a glass.

                  [7]                                           (2)
  ===============|========~~~~~~~~==============~~~~~~~~===========
                     .....O..***..O..***..O..***..O..***..O.....
  0              15       24      32      40      48      56      64
                         Ada     Bert    Cleo    Dot     Earl
                          3c      3c      4c      4c      5c

Wet:      24-31, 46-53
At 17:    the computer's boat[7] 24oz
At 63:    your mug(2) 22oz
You have: parfait(5) 17oz  boat(7) 24oz
It has:   dish[2] 8oz  tulip[4] 15oz  parfait[5] 17oz
Tips:     you 11c, the computer 3c

The computer pushes the tulip at 63, and it comes out 2 too hard.
  The computer's tulip stops short of the line, so it's taken away.
  The computer's boat takes a knock and stops at 44.
  Cleo eats from the computer's boat, and tips 4c.
  Dot eats from the computer's boat, and tips 4c.

                                             [5]                (2)
  ===============|========~~~~~~~~==============~~~~~~~~===========
                     .....O..***..O..***..O..***..O..***..O.....
  0              15       24      32      40      48      56      64
                         Ada     Bert    Cleo    Dot     Earl
                          3c      3c      4c      4c      5c

Wet:      24-31, 46-53
At 44:    the computer's boat[5] 18oz
At 63:    your mug(2) 22oz
You have: parfait(5) 17oz  boat(7) 24oz
It has:   dish[2] 8oz  parfait[5] 17oz
Tips:     you 11c, the computer 11c

Your slide? (GLASS PUSH, aim GLASS PUSH, look, help or quit)
> boat 65

You push the boat at 65, and it comes out 2 too soft.
  Your boat stops at 43.
  The computer's boat takes a knock and stops at 60.
  Your mug takes a knock and sails off the end with 2 scoops. Crash!
  Cleo eats from your boat, and tips 4c.
  Dot eats from your boat, and tips 4c.
  Earl eats from the computer's boat, and tips 5c.

                                            (5)              [4]
  ===============|========~~~~~~~~==============~~~~~~~~===========
                     .....O..***..O..***..O..***..O..***..O.....
  0              15       24      32      40      48      56      64
                         Ada     Bert    Cleo    Dot     Earl
                          3c      3c      4c      4c      5c

Wet:      24-31, 46-53
At 43:    your boat(5) 18oz
At 60:    the computer's boat[4] 15oz
You have: parfait(5) 17oz
It has:   dish[2] 8oz  parfait[5] 17oz
Tips:     you 19c, the computer 16c

The computer pushes the parfait at 37, and it comes out 2 too hard.
  The computer's parfait stops at 40.
  Your boat takes a knock and stops at 45.
  Cleo eats from the computer's parfait, and tips 4c.
  Dot eats from your boat, and tips 4c.
  Earl eats from the computer's boat, and tips 5c.

                                         [4]  (4)            [3]
  ===============|========~~~~~~~~==============~~~~~~~~===========
                     .....O..***..O..***..O..***..O..***..O.....
  0              15       24      32      40      48      56      64
                         Ada     Bert    Cleo    Dot     Earl
                          3c      3c      4c      4c      5c

Wet:      24-31, 46-53
At 40:    the computer's parfait[4] 14oz
At 45:    your boat(4) 15oz
At 60:    the computer's boat[3] 12oz
You have: parfait(5) 17oz
It has:   dish[2] 8oz
Tips:     you 23c, the computer 25c

Your slide? (GLASS PUSH, aim GLASS PUSH, look, help or quit)
> parfait 70

You push the parfait at 70, and it comes out 2 too soft.
  Your parfait stops at 39.
  The computer's parfait takes a knock and stops at 42.
  Your boat takes a knock and stops at 58.
  The computer's boat takes a knock and sails off the end with 3 scoops. Crash!
  Cleo eats from your parfait, and tips 4c.
  Earl eats from your boat, and tips 5c.

                                        (4)[4]             (3)
  ===============|========~~~~~~~~==============~~~~~~~~===========
                     .....O..***..O..***..O..***..O..***..O.....
  0              15       24      32      40      48      56      64
                         Ada     Bert    Cleo    Dot     Earl
                          3c      3c      4c      4c      5c

Wet:      24-31, 46-53
At 39:    your parfait(4) 14oz
At 42:    the computer's parfait[4] 14oz
At 58:    your boat(3) 12oz
You have: empty
It has:   dish[2] 8oz
Tips:     you 32c, the computer 25c

The computer pushes the dish at 63, and it comes out 2 too soft.
  The computer's dish stops at 36.
  The computer's parfait takes a knock and stops at 55.
  Bert eats from the computer's dish, and tips 3c.
  Cleo eats from your parfait, and tips 4c.
  Earl eats from the computer's parfait, and tips 5c.

                                     [1](3)             [3](3)
  ===============|========~~~~~~~~==============~~~~~~~~===========
                     .....O..***..O..***..O..***..O..***..O.....
  0              15       24      32      40      48      56      64
                         Ada     Bert    Cleo    Dot     Earl
                          3c      3c      4c      4c      5c

Wet:      24-31, 46-53
At 36:    the computer's dish[1] 5oz
At 39:    your parfait(3) 11oz
At 55:    the computer's parfait[3] 11oz
At 58:    your boat(3) 12oz
You have: empty
It has:   empty
Tips:     you 36c, the computer 33c

The glasses are cleared, the counter is wiped and the trays are filled.

--- Round 2 of 2 ---

  ===============|==~~~~~~~~======================~~~~=============
                     .....O..***..O..***..O..***..O..***..O.....
  0              15       24      32      40      48      56      64
                         Ada     Bert    Cleo    Dot     Earl
                          3c      3c      4c      4c      5c

Wet:      18-25, 48-51
You have: dish(2) 8oz  mug(3) 25oz  tulip(4) 15oz  parfait(5) 17oz  boat(7) 24oz
It has:   dish[2] 8oz  mug[3] 25oz  tulip[4] 15oz  parfait[5] 17oz  boat[7] 24oz
Tips:     you 36c, the computer 33c

The computer pushes the mug at 39, and it comes out 3 too hard.
  The computer's mug stops at 46.
  Dot eats from the computer's mug, and tips 4c.

                                               [2]
  ===============|==~~~~~~~~======================~~~~=============
                     .....O..***..O..***..O..***..O..***..O.....
  0              15       24      32      40      48      56      64
                         Ada     Bert    Cleo    Dot     Earl
                          3c      3c      4c      4c      5c

Wet:      18-25, 48-51
At 46:    the computer's mug[2] 22oz
You have: dish(2) 8oz  mug(3) 25oz  tulip(4) 15oz  parfait(5) 17oz  boat(7) 24oz
It has:   dish[2] 8oz  tulip[4] 15oz  parfait[5] 17oz  boat[7] 24oz
Tips:     you 36c, the computer 37c

Your slide? (GLASS PUSH, aim GLASS PUSH, look, help or quit)
> mug 58

You push the mug at 58, and it comes out 1 too soft.
  Your mug stops at 44.
  The computer's mug takes a knock and stops at 64.
  Cleo eats from your mug, and tips 4c.
  Dot eats from your mug, and tips 4c.

                                             (1)                 [2]
  ===============|==~~~~~~~~======================~~~~=============
                     .....O..***..O..***..O..***..O..***..O.....
  0              15       24      32      40      48      56      64
                         Ada     Bert    Cleo    Dot     Earl
                          3c      3c      4c      4c      5c

Wet:      18-25, 48-51
At 44:    your mug(1) 19oz
At 64:    the computer's mug[2] 22oz
You have: dish(2) 8oz  tulip(4) 15oz  parfait(5) 17oz  boat(7) 24oz
It has:   dish[2] 8oz  tulip[4] 15oz  parfait[5] 17oz  boat[7] 24oz
Tips:     you 44c, the computer 37c

The computer pushes the boat at 23, and it comes out 1 too hard.
  The computer's boat stops at 28.
  Ada eats from the computer's boat, and tips 3c.
  Bert eats from the computer's boat, and tips 3c.
  Cleo finishes your mug, and tips 4c.

                             [5]                                 [2]
  ===============|==~~~~~~~~======================~~~~=============
                     .....O..***..O..***..O..***..O..***..O.....
  0              15       24      32      40      48      56      64
                         Ada     Bert    Cleo    Dot     Earl
                          3c      3c      4c      4c      5c

Wet:      18-25, 48-51
At 28:    the computer's boat[5] 18oz
At 64:    the computer's mug[2] 22oz
You have: dish(2) 8oz  tulip(4) 15oz  parfait(5) 17oz  boat(7) 24oz
It has:   dish[2] 8oz  tulip[4] 15oz  parfait[5] 17oz
Tips:     you 48c, the computer 43c

Your slide? (GLASS PUSH, aim GLASS PUSH, look, help or quit)
> boat 48

You push the boat at 48, and it comes out 3 too soft.
  Your boat stops at 27.
  The computer's boat takes a knock and stops at 54.
  Ada eats from your boat, and tips 3c.
  Bert eats from your boat, and tips 3c.
  Earl eats from the computer's boat, and tips 5c.

                            (5)                        [4]       [2]
  ===============|==~~~~~~~~======================~~~~=============
                     .....O..***..O..***..O..***..O..***..O.....
  0              15       24      32      40      48      56      64
                         Ada     Bert    Cleo    Dot     Earl
                          3c      3c      4c      4c      5c

Wet:      18-25, 48-51
At 27:    your boat(5) 18oz
At 54:    the computer's boat[4] 15oz
At 64:    the computer's mug[2] 22oz
You have: dish(2) 8oz  tulip(4) 15oz  parfait(5) 17oz
It has:   dish[2] 8oz  tulip[4] 15oz  parfait[5] 17oz
Tips:     you 54c, the computer 48c

The computer pushes the dish at 60, and it comes out 1 too soft.
  The computer's dish stops at 21.
  Your boat takes a knock and stops at 38.
  Ada eats from the computer's dish, and tips 3c.
  Cleo eats from your boat, and tips 4c.
  Earl eats from the computer's boat, and tips 5c.

                      [1]              (4)             [3]       [2]
  ===============|==~~~~~~~~======================~~~~=============
                     .....O..***..O..***..O..***..O..***..O.....
  0              15       24      32      40      48      56      64
                         Ada     Bert    Cleo    Dot     Earl
                          3c      3c      4c      4c      5c

Wet:      18-25, 48-51
At 21:    the computer's dish[1] 5oz
At 38:    your boat(4) 15oz
At 54:    the computer's boat[3] 12oz
At 64:    the computer's mug[2] 22oz
You have: dish(2) 8oz  tulip(4) 15oz  parfait(5) 17oz
It has:   tulip[4] 15oz  parfait[5] 17oz
Tips:     you 58c, the computer 56c

Your slide? (GLASS PUSH, aim GLASS PUSH, look, help or quit)
> dish 52

You push the dish at 52, and it comes out 3 too hard.
  Your dish stops at 26.
  The computer's dish takes a knock and stops at 32.
  Your boat takes a knock and stops at 44.
  Ada eats from your dish, and tips 3c.
  Bert finishes the computer's dish, and tips 3c.
  Cleo eats from your boat, and tips 4c.
  Dot eats from your boat, and tips 4c.
  Earl eats from the computer's boat, and tips 5c.

                           (1)               (2)       [2]       [2]
  ===============|==~~~~~~~~======================~~~~=============
                     .....O..***..O..***..O..***..O..***..O.....
  0              15       24      32      40      48      56      64
                         Ada     Bert    Cleo    Dot     Earl
                          3c      3c      4c      4c      5c

Wet:      18-25, 48-51
At 26:    your dish(1) 5oz
At 44:    your boat(2) 9oz
At 54:    the computer's boat[2] 9oz
At 64:    the computer's mug[2] 22oz
You have: tulip(4) 15oz  parfait(5) 17oz
It has:   tulip[4] 15oz  parfait[5] 17oz
Tips:     you 69c, the computer 64c

The computer pushes the tulip at 31, and it comes out 1 too soft.
  The computer's tulip stops at 27.
  Your dish takes a knock and stops at 41.
  Your boat takes a knock and stops at 45.
  Ada eats from the computer's tulip, and tips 3c.
  Bert eats from the computer's tulip, and tips 3c.
  Cleo finishes your dish, and tips 4c.
  Dot eats from your boat, and tips 4c.
  Earl eats from the computer's boat, and tips 5c.

                            [2]               (1)      [1]       [2]
  ===============|==~~~~~~~~======================~~~~=============
                     .....O..***..O..***..O..***..O..***..O.....
  0              15       24      32      40      48      56      64
                         Ada     Bert    Cleo    Dot     Earl
                          3c      3c      4c      4c      5c

Wet:      18-25, 48-51
At 27:    the computer's tulip[2] 9oz
At 45:    your boat(1) 6oz
At 54:    the computer's boat[1] 6oz
At 64:    the computer's mug[2] 22oz
You have: tulip(4) 15oz  parfait(5) 17oz
It has:   parfait[5] 17oz
Tips:     you 77c, the computer 75c

Your slide? (GLASS PUSH, aim GLASS PUSH, look, help or quit)
> tulip 39

You push the tulip at 39, and it comes out 1 too soft.
  Your tulip stops at 27.
  The computer's tulip takes a knock and stops at 43.
  Your boat takes a knock and stops at 51.
  The computer's boat takes a knock and stops at 56.
  Ada eats from your tulip, and tips 3c.
  Bert eats from your tulip, and tips 3c.
  Cleo eats from the computer's tulip, and tips 4c.
  Dot finishes your boat, and tips 4c.
  Earl finishes the computer's boat, and tips 5c.

                            (2)             [1]                  [2]
  ===============|==~~~~~~~~======================~~~~=============
                     .....O..***..O..***..O..***..O..***..O.....
  0              15       24      32      40      48      56      64
                         Ada     Bert    Cleo    Dot     Earl
                          3c      3c      4c      4c      5c

Wet:      18-25, 48-51
At 27:    your tulip(2) 9oz
At 43:    the computer's tulip[1] 6oz
At 64:    the computer's mug[2] 22oz
You have: parfait(5) 17oz
It has:   parfait[5] 17oz
Tips:     you 87c, the computer 84c

The computer pushes the parfait at 48, and it comes out just right.
  The computer's parfait stops at 29.
  Your tulip takes a knock and stops at 42.
  The computer's tulip takes a knock and stops at 60.
  The computer's mug takes a knock and sails off the end with 2 scoops. Crash!
  Ada eats from the computer's parfait, and tips 3c.
  Bert eats from the computer's parfait, and tips 3c.
  Cleo eats from your tulip, and tips 4c.
  Earl finishes the computer's tulip, and tips 5c.

                              [3]          (1)
  ===============|==~~~~~~~~======================~~~~=============
                     .....O..***..O..***..O..***..O..***..O.....
  0              15       24      32      40      48      56      64
                         Ada     Bert    Cleo    Dot     Earl
                          3c      3c      4c      4c      5c

Wet:      18-25, 48-51
At 29:    the computer's parfait[3] 11oz
At 42:    your tulip(1) 6oz
You have: parfait(5) 17oz
It has:   empty
Tips:     you 91c, the computer 95c

Your slide? (GLASS PUSH, aim GLASS PUSH, look, help or quit)
> parfait 39

You push the parfait at 39, and it comes out 1 too hard.
  Your parfait stops at 28.
  The computer's parfait takes a knock and stops at 41.
  Your tulip takes a knock and stops at 57.
  Ada eats from your parfait, and tips 3c.
  Bert eats from your parfait, and tips 3c.
  Cleo eats from the computer's parfait, and tips 4c.
  Earl finishes your tulip, and tips 5c.

                             (3)          [2]
  ===============|==~~~~~~~~======================~~~~=============
                     .....O..***..O..***..O..***..O..***..O.....
  0              15       24      32      40      48      56      64
                         Ada     Bert    Cleo    Dot     Earl
                          3c      3c      4c      4c      5c

Wet:      18-25, 48-51
At 28:    your parfait(3) 11oz
At 41:    the computer's parfait[2] 8oz
You have: empty
It has:   empty
Tips:     you 102c, the computer 99c

Closing time. Your tip jar is fuller: you win!
