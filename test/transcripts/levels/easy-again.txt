# Another whole contest at easy.
$ sundaes --seed 1 --level easy
SUNDAES DOWN THE COUNTER

Slide sundaes from the left, and earn more in tips than the computer does.
"tulip 44" sends your tulip about 44 inches, or farther if it crosses water.
"aim tulip 44" shows what might happen first.

  (4) your glass, with 4 scoops     [4] the computer's     ~ wet and fast
   O  a stool     . in one customer's reach     * in two customers' reach

Level: easy ("level easy", "level normal" or "level hard" changes it)

--- Round 1 of 2 ---

  ===============|========~~~~~~~~==============~~~~~~~~===========
                     .....O..***..O..***..O..***..O..***..O.....
  0              15       24      32      40      48      56      64
                         Ada     Bert    Cleo    Dot     Earl
                          3c      3c      4c      4c      5c

Wet:      24-31, 46-53
You have: dish(2) 8oz  mug(3) 25oz  tulip(4) 15oz  parfait(5) 17oz  boat(7) 24oz
It has:   dish[2] 8oz  mug[3] 25oz  tulip[4] 15oz  parfait[5] 17oz  boat[7] 24oz
Tips:     you 0c, the computer 0c

Your slide? (GLASS PUSH, aim GLASS PUSH, look, help or quit)
> mug 46

You push the mug at 46, and it comes out 1 too soft.
  Your mug stops at 52.
  Dot eats from your mug, and tips 4c.
  Earl eats from your mug, and tips 5c.

                                                     (1)
  ===============|========~~~~~~~~==============~~~~~~~~===========
                     .....O..***..O..***..O..***..O..***..O.....
  0              15       24      32      40      48      56      64
                         Ada     Bert    Cleo    Dot     Earl
                          3c      3c      4c      4c      5c

Wet:      24-31, 46-53
At 52:    your mug(1) 19oz
You have: dish(2) 8oz  tulip(4) 15oz  parfait(5) 17oz  boat(7) 24oz
It has:   dish[2] 8oz  mug[3] 25oz  tulip[4] 15oz  parfait[5] 17oz  boat[7] 24oz
Tips:     you 9c, the computer 0c

The computer pushes the boat at 40, and it comes out 2 too hard.
  The computer's boat stops at 46.
  Dot eats from the computer's boat, and tips 4c.
  Earl finishes your mug, and tips 5c.

                                               [6]
  ===============|========~~~~~~~~==============~~~~~~~~===========
                     .....O..***..O..***..O..***..O..***..O.....
  0              15       24      32      40      48      56      64
                         Ada     Bert    Cleo    Dot     Earl
                          3c      3c      4c      4c      5c

Wet:      24-31, 46-53
At 46:    the computer's boat[6] 21oz
You have: dish(2) 8oz  tulip(4) 15oz  parfait(5) 17oz  boat(7) 24oz
It has:   dish[2] 8oz  mug[3] 25oz  tulip[4] 15oz  parfait[5] 17oz
Tips:     you 14c, the computer 4c

Your slide? (GLASS PUSH, aim GLASS PUSH, look, help or quit)
> dish 26

You push the dish at 26, and it comes out 2 too hard.
  Your dish stops at 32.
  Bert eats from your dish, and tips 3c.
  Dot eats from the computer's boat, and tips 4c.

                                 (1)           [5]
  ===============|========~~~~~~~~==============~~~~~~~~===========
                     .....O..***..O..***..O..***..O..***..O.....
  0              15       24      32      40      48      56      64
                         Ada     Bert    Cleo    Dot     Earl
                          3c      3c      4c      4c      5c

Wet:      24-31, 46-53
At 32:    your dish(1) 5oz
At 46:    the computer's boat[5] 18oz
You have: tulip(4) 15oz  parfait(5) 17oz  boat(7) 24oz
It has:   dish[2] 8oz  mug[3] 25oz  tulip[4] 15oz  parfait[5] 17oz
Tips:     you 17c, the computer 8c

The computer pushes the parfait at 40, and it comes out 2 too soft.
  The computer's parfait stops at 35.
  Your dish takes a knock and stops at 42.
  The computer's boat takes a knock and stops at 49.
  Bert eats from the computer's parfait, and tips 3c.
  Cleo finishes your dish, and tips 4c.
  Dot eats from the computer's boat, and tips 4c.

                                    [4]           [4]
  ===============|========~~~~~~~~==============~~~~~~~~===========
                     .....O..***..O..***..O..***..O..***..O.....
  0              15       24      32      40      48      56      64
                         Ada     Bert    Cleo    Dot     Earl
                          3c      3c      4c      4c      5c

Wet:      24-31, 46-53
At 35:    the computer's parfait[4] 14oz
At 49:    the computer's boat[4] 15oz
You have: tulip(4) 15oz  parfait(5) 17oz  boat(7) 24oz
It has:   dish[2] 8oz  mug[3] 25oz  tulip[4] 15oz
Tips:     you 21c, the computer 15c

Your slide? (GLASS PUSH, aim GLASS PUSH, look, help or quit)
> tulip 41

You push the tulip at 41, and it comes out just right.
  Your tulip stops at 32.
  The computer's parfait takes a knock and stops at 46.
  Bert eats from your tulip, and tips 3c.
  Dot eats from the computer's boat, and tips 4c.

                                 (3)           [4][3]
  ===============|========~~~~~~~~==============~~~~~~~~===========
                     .....O..***..O..***..O..***..O..***..O.....
  0              15       24      32      40      48      56      64
                         Ada     Bert    Cleo    Dot     Earl
                          3c      3c      4c      4c      5c

Wet:      24-31, 46-53
At 32:    your tulip(3) 12oz
At 46:    the computer's parfait[4] 14oz
At 49:    the computer's boat[3] 12oz
You have: parfait(5) 17oz  boat(7) 24oz
It has:   dish[2] 8oz  mug[3] 25oz  tulip[4] 15oz
Tips:     you 24c, the computer 19c

The computer pushes the tulip at 47, and it comes out 2 too hard.
  The computer's tulip stops at 31.
  Your tulip takes a knock and stops at 43.
  The computer's parfait takes a knock and stops at 47.
  The computer's boat takes a knock and stops at 57.
  Bert eats from the computer's tulip, and tips 3c.
  Cleo eats from your tulip, and tips 4c.
  Dot eats from the computer's parfait, and tips 4c.
  Earl eats from the computer's boat, and tips 5c.

                                [3]         (2) [3]       [2]
  ===============|========~~~~~~~~==============~~~~~~~~===========
                     .....O..***..O..***..O..***..O..***..O.....
  0              15       24      32      40      48      56      64
                         Ada     Bert    Cleo    Dot     Earl
                          3c      3c      4c      4c      5c

Wet:      24-31, 46-53
At 31:    the computer's tulip[3] 12oz
At 43:    your tulip(2) 9oz
At 47:    the computer's parfait[3] 11oz
At 57:    the computer's boat[2] 9oz
You have: parfait(5) 17oz  boat(7) 24oz
It has:   dish[2] 8oz  mug[3] 25oz
Tips:     you 28c, the computer 31c

Your slide? (GLASS PUSH, aim GLASS PUSH, look, help or quit)
> boat 40

You push the boat at 40, and it comes out 2 too soft.
  Your boat stops at 32.
  The computer's tulip takes a knock and stops at 40.
  Your tulip takes a knock and stops at 44.
  The computer's parfait takes a knock and stops at 54.
  The computer's boat takes a knock and stops at 58.
  Bert eats from your boat, and tips 3c.
  Cleo eats from the computer's tulip, and tips 4c.
  Dot eats from your tulip, and tips 4c.
  Earl eats from the computer's boat, and tips 5c.

                                 (6)     [2] (1)       [3] [1]
  ===============|========~~~~~~~~==============~~~~~~~~===========
                     .....O..***..O..***..O..***..O..***..O.....
  0              15       24      32      40      48      56      64
                         Ada     Bert    Cleo    Dot     Earl
                          3c      3c      4c      4c      5c

Wet:      24-31, 46-53
At 32:    your boat(6) 21oz
At 40:    the computer's tulip[2] 9oz
At 44:    your tulip(1) 6oz
At 54:    the computer's parfait[3] 11oz
At 58:    the computer's boat[1] 6oz
You have: parfait(5) 17oz
It has:   dish[2] 8oz  mug[3] 25oz
Tips:     you 35c, the computer 40c

The computer pushes the mug at 49, and it comes out 2 too hard.
  The computer's mug stops at 31.
  Your boat takes a knock and stops at 41.
  The computer's tulip takes a knock and stops at 44.
  Your tulip takes a knock and stops at 50.
  The computer's parfait takes a knock and stops at 56.
  The computer's boat takes a knock and sails off the end with 1 scoop. Crash!
  Bert eats from the computer's mug, and tips 3c.
  Cleo eats from your boat, and tips 4c.
  Dot finishes your tulip, and tips 4c.
  Earl eats from the computer's parfait, and tips 5c.

                                [2]       (5)[2]         [2]
  ===============|========~~~~~~~~==============~~~~~~~~===========
                     .....O..***..O..***..O..***..O..***..O.....
  0              15       24      32      40      48      56      64
                         Ada     Bert    Cleo    Dot     Earl
                          3c      3c      4c      4c      5c

Wet:      24-31, 46-53
At 31:    the computer's mug[2] 22oz
At 41:    your boat(5) 18oz
At 44:    the computer's tulip[2] 9oz
At 56:    the computer's parfait[2] 8oz
You have: parfait(5) 17oz
It has:   dish[2] 8oz
Tips:     you 43c, the computer 48c

Your slide? (GLASS PUSH, aim GLASS PUSH, look, help or quit)
> parfait 60

You push the parfait at 60, and it comes out 2 too soft.
  Your parfait stops at 28.
  The computer's mug takes a knock and stops at 39.
  Your boat takes a knock and stops at 43.
  The computer's tulip takes a knock and stops at 54.
  The computer's parfait takes a knock and stops at 64.
  Ada eats from your parfait, and tips 3c.
  Bert eats from your parfait, and tips 3c.
  Cleo eats from the computer's mug, and tips 4c.
  Dot eats from your boat, and tips 4c.
  Earl eats from the computer's tulip, and tips 5c.

                             (3)        [1] (4)        [1]       [2]
  ===============|========~~~~~~~~==============~~~~~~~~===========
                     .....O..***..O..***..O..***..O..***..O.....
  0              15       24      32      40      48      56      64
                         Ada     Bert    Cleo    Dot     Earl
                          3c      3c      4c      4c      5c

Wet:      24-31, 46-53
At 28:    your parfait(3) 11oz
At 39:    the computer's mug[1] 19oz
At 43:    your boat(4) 15oz
At 54:    the computer's tulip[1] 6oz
At 64:    the computer's parfait[2] 8oz
You have: empty
It has:   dish[2] 8oz
Tips:     you 53c, the computer 57c

The computer pushes the dish at 40, and it comes out 2 too soft.
  The computer's dish stops at 25.
  Your parfait takes a knock and stops at 36.
  The computer's mug takes a knock and stops at 40.
  Ada eats from the computer's dish, and tips 3c.
  Bert eats from your parfait, and tips 3c.
  Cleo finishes the computer's mug, and tips 4c.
  Dot eats from your boat, and tips 4c.
  Earl finishes the computer's tulip, and tips 5c.

                          [1]        (2)    (3)                  [2]
  ===============|========~~~~~~~~==============~~~~~~~~===========
                     .....O..***..O..***..O..***..O..***..O.....
  0              15       24      32      40      48      56      64
                         Ada     Bert    Cleo    Dot     Earl
                          3c      3c      4c      4c      5c

Wet:      24-31, 46-53
At 25:    the computer's dish[1] 5oz
At 36:    your parfait(2) 8oz
At 43:    your boat(3) 12oz
At 64:    the computer's parfait[2] 8oz
You have: empty
It has:   empty
Tips:     you 60c, the computer 69c

The glasses are cleared, the counter is wiped and the trays are filled.

--- Round 2 of 2 ---

  ===============|==~~~~~~~~======================~~~~=============
                     .....O..***..O..***..O..***..O..***..O.....
  0              15       24      32      40      48      56      64
                         Ada     Bert    Cleo    Dot     Earl
                          3c      3c      4c      4c      5c

Wet:      18-25, 48-51
You have: dish(2) 8oz  mug(3) 25oz  tulip(4) 15oz  parfait(5) 17oz  boat(7) 24oz
It has:   dish[2] 8oz  mug[3] 25oz  tulip[4] 15oz  parfait[5] 17oz  boat[7] 24oz
Tips:     you 60c, the computer 69c

The computer pushes the boat at 47, and it comes out 3 too hard.
  The computer's boat stops at 56.
  Earl eats from the computer's boat, and tips 5c.

                                                         [6]
  ===============|==~~~~~~~~======================~~~~=============
                     .....O..***..O..***..O..***..O..***..O.....
  0              15       24      32      40      48      56      64
                         Ada     Bert    Cleo    Dot     Earl
                          3c      3c      4c      4c      5c

Wet:      18-25, 48-51
At 56:    the computer's boat[6] 21oz
You have: dish(2) 8oz  mug(3) 25oz  tulip(4) 15oz  parfait(5) 17oz  boat(7) 24oz
It has:   dish[2] 8oz  mug[3] 25oz  tulip[4] 15oz  parfait[5] 17oz
Tips:     you 60c, the computer 74c

Your slide? (GLASS PUSH, aim GLASS PUSH, look, help or quit)
> mug 16

You push the mug at 16, and it comes out 1 too soft.
  Your mug stops at 15.
  Earl eats from the computer's boat, and tips 5c.

                (3)                                      [5]
  ===============|==~~~~~~~~======================~~~~=============
                     .....O..***..O..***..O..***..O..***..O.....
  0              15       24      32      40      48      56      64
                         Ada     Bert    Cleo    Dot     Earl
                          3c      3c      4c      4c      5c

Wet:      18-25, 48-51
At 15:    your mug(3) 25oz
At 56:    the computer's boat[5] 18oz
You have: dish(2) 8oz  tulip(4) 15oz  parfait(5) 17oz  boat(7) 24oz
It has:   dish[2] 8oz  mug[3] 25oz  tulip[4] 15oz  parfait[5] 17oz
Tips:     you 60c, the computer 79c

The computer pushes the parfait at 47, and it comes out 1 too hard.
  The computer's parfait stops short of the line, so it's taken away.
  Your mug takes a knock and stops at 37.
  Bert eats from your mug, and tips 3c.
  Cleo eats from your mug, and tips 4c.
  Earl eats from the computer's boat, and tips 5c.

                                      (1)                [4]
  ===============|==~~~~~~~~======================~~~~=============
                     .....O..***..O..***..O..***..O..***..O.....
  0              15       24      32      40      48      56      64
                         Ada     Bert    Cleo    Dot     Earl
                          3c      3c      4c      4c      5c

Wet:      18-25, 48-51
At 37:    your mug(1) 19oz
At 56:    the computer's boat[4] 15oz
You have: dish(2) 8oz  tulip(4) 15oz  parfait(5) 17oz  boat(7) 24oz
It has:   dish[2] 8oz  mug[3] 25oz  tulip[4] 15oz
Tips:     you 67c, the computer 84c

Your slide? (GLASS PUSH, aim GLASS PUSH, look, help or quit)
> boat 11

You push the boat at 11, and it comes out 3 too soft.
  Your boat stops short of the line, so it's taken away.
  Bert finishes your mug, and tips 3c.
  Earl eats from the computer's boat, and tips 5c.

                                                         [3]
  ===============|==~~~~~~~~======================~~~~=============
                     .....O..***..O..***..O..***..O..***..O.....
  0              15       24      32      40      48      56      64
                         Ada     Bert    Cleo    Dot     Earl
                          3c      3c      4c      4c      5c

Wet:      18-25, 48-51
At 56:    the computer's boat[3] 12oz
You have: dish(2) 8oz  tulip(4) 15oz  parfait(5) 17oz
It has:   dish[2] 8oz  mug[3] 25oz  tulip[4] 15oz
Tips:     you 70c, the computer 89c

The computer pushes the tulip at 47, and it comes out 1 too soft.
  The computer's tulip stops at 52.
  Dot eats from the computer's tulip, and tips 4c.
  Earl eats from the computer's boat, and tips 5c.

                                                     [3] [2]
  ===============|==~~~~~~~~======================~~~~=============
                     .....O..***..O..***..O..***..O..***..O.....
  0              15       24      32      40      48      56      64
                         Ada     Bert    Cleo    Dot     Earl
                          3c      3c      4c      4c      5c

Wet:      18-25, 48-51
At 52:    the computer's tulip[3] 12oz
At 56:    the computer's boat[2] 9oz
You have: dish(2) 8oz  tulip(4) 15oz  parfait(5) 17oz
It has:   dish[2] 8oz  mug[3] 25oz
Tips:     you 70c, the computer 98c

Your slide? (GLASS PUSH, aim GLASS PUSH, look, help or quit)
> tulip 37

You push the tulip at 37, and it comes out 3 too hard.
  Your tulip stops at 44.
  Cleo eats from your tulip, and tips 4c.
  Dot eats from the computer's tulip, and tips 4c.
  Earl eats from the computer's boat, and tips 5c.

                                             (3)     [2] [1]
  ===============|==~~~~~~~~======================~~~~=============
                     .....O..***..O..***..O..***..O..***..O.....
  0              15       24      32      40      48      56      64
                         Ada     Bert    Cleo    Dot     Earl
                          3c      3c      4c      4c      5c

Wet:      18-25, 48-51
At 44:    your tulip(3) 12oz
At 52:    the computer's tulip[2] 9oz
At 56:    the computer's boat[1] 6oz
You have: dish(2) 8oz  parfait(5) 17oz
It has:   dish[2] 8oz  mug[3] 25oz
Tips:     you 74c, the computer 107c

The computer pushes the mug at 51, and it comes out 1 too soft.
  The computer's mug stops at 43.
  Your tulip takes a knock and stops at 51.
  The computer's tulip takes a knock and stops at 54.
  The computer's boat takes a knock and sails off the end with 1 scoop. Crash!
  Cleo eats from the computer's mug, and tips 4c.
  Dot eats from your tulip, and tips 4c.
  Earl eats from the computer's tulip, and tips 5c.

                                            [2]     (2)[1]
  ===============|==~~~~~~~~======================~~~~=============
                     .....O..***..O..***..O..***..O..***..O.....
  0              15       24      32      40      48      56      64
                         Ada     Bert    Cleo    Dot     Earl
                          3c      3c      4c      4c      5c

Wet:      18-25, 48-51
At 43:    the computer's mug[2] 22oz
At 51:    your tulip(2) 9oz
At 54:    the computer's tulip[1] 6oz
You have: dish(2) 8oz  parfait(5) 17oz
It has:   dish[2] 8oz
Tips:     you 78c, the computer 116c

Your slide? (GLASS PUSH, aim GLASS PUSH, look, help or quit)
> dish 54

You push the dish at 54, and it comes out 1 too soft.
  Your dish stops at 39.
  The computer's mug takes a knock and stops at 47.
  Cleo eats from your dish, and tips 4c.
  Dot eats from the computer's mug, and tips 4c.
  Earl finishes the computer's tulip, and tips 5c.

                                        (1)     [1] (2)
  ===============|==~~~~~~~~======================~~~~=============
                     .....O..***..O..***..O..***..O..***..O.....
  0              15       24      32      40      48      56      64
                         Ada     Bert    Cleo    Dot     Earl
                          3c      3c      4c      4c      5c

Wet:      18-25, 48-51
At 39:    your dish(1) 5oz
At 47:    the computer's mug[1] 19oz
At 51:    your tulip(2) 9oz
You have: parfait(5) 17oz
It has:   dish[2] 8oz
Tips:     you 82c, the computer 125c

The computer pushes the dish at 51, and it comes out just right.
  The computer's dish stops at 38.
  Your dish takes a knock and stops at 41.
  The computer's mug takes a knock and stops at 49.
  Your tulip takes a knock and stops at 53.
  Cleo finishes your dish, and tips 4c.
  Dot finishes the computer's mug, and tips 4c.
  Earl eats from your tulip, and tips 5c.

                                       [2]            (1)
  ===============|==~~~~~~~~======================~~~~=============
                     .....O..***..O..***..O..***..O..***..O.....
  0              15       24      32      40      48      56      64
                         Ada     Bert    Cleo    Dot     Earl
                          3c      3c      4c      4c      5c

Wet:      18-25, 48-51
At 38:    the computer's dish[2] 8oz
At 53:    your tulip(1) 6oz
You have: parfait(5) 17oz
It has:   empty
Tips:     you 91c, the computer 129c

Your slide? (GLASS PUSH, aim GLASS PUSH, look, help or quit)
> parfait 27

You push the parfait at 27, and it comes out 1 too hard.
  Your parfait stops at 32.
  Bert eats from your parfait, and tips 3c.
  Cleo eats from the computer's dish, and tips 4c.
  Dot finishes your tulip, and tips 4c.

                                 (4)   [1]
  ===============|==~~~~~~~~======================~~~~=============
                     .....O..***..O..***..O..***..O..***..O.....
  0              15       24      32      40      48      56      64
                         Ada     Bert    Cleo    Dot     Earl
                          3c      3c      4c      4c      5c

Wet:      18-25, 48-51
At 32:    your parfait(4) 14oz
At 38:    the computer's dish[1] 5oz
You have: empty
It has:   empty
Tips:     you 98c, the computer 133c

Closing time. The computer wins, and you wash the glasses.
