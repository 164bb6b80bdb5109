# The last line aims at a line of glasses, whose stops don't jump about from push to push.
$ sundaes --seed 668
SUNDAES DOWN THE COUNTER

Slide sundaes from the left, and earn more in tips than the computer does.
"tulip 44" sends your tulip about 44 inches, or farther if it crosses water.
"aim tulip 44" shows what might happen first.

  (4) your glass, with 4 scoops     [4] the computer's     ~ wet and fast
   O  a stool     . in one customer's reach     * in two customers' reach

Level: normal ("level easy", "level normal" or "level hard" changes it)

--- Round 1 of 2 ---

  ===============|=============~~~~~~~~~====~~~~===================
                     .....O..***..O..***..O..***..O..***..O.....
  0              15       24      32      40      48      56      64
                         Ada     Bert    Cleo    Dot     Earl
                          3c      3c      4c      4c      5c

Wet:      29-37, 42-45
You have: dish(2) 8oz  mug(3) 25oz  tulip(4) 15oz  parfait(5) 17oz  boat(7) 24oz
It has:   dish[2] 8oz  mug[3] 25oz  tulip[4] 15oz  parfait[5] 17oz  boat[7] 24oz
Tips:     you 0c, the computer 0c

Your slide? (GLASS PUSH, aim GLASS PUSH, look, help or quit)
> tulip 52

You push the tulip at 52, and it comes out just right.
  Your tulip stops at 58.
  Earl eats from your tulip, and tips 5c.

                                                           (3)
  ===============|=============~~~~~~~~~====~~~~===================
                     .....O..***..O..***..O..***..O..***..O.....
  0              15       24      32      40      48      56      64
                         Ada     Bert    Cleo    Dot     Earl
                          3c      3c      4c      4c      5c

Wet:      29-37, 42-45
At 58:    your tulip(3) 12oz
You have: dish(2) 8oz  mug(3) 25oz  parfait(5) 17oz  boat(7) 24oz
It has:   dish[2] 8oz  mug[3] 25oz  tulip[4] 15oz  parfait[5] 17oz  boat[7] 24oz
Tips:     you 5c, the computer 0c

The computer pushes the mug at 52, and it comes out 2 too hard.
  The computer's mug stops at 56.
  Your tulip takes a knock and sails off the end with 3 scoops. Crash!
  Earl eats from the computer's mug, and tips 5c.

                                                         [2]
  ===============|=============~~~~~~~~~====~~~~===================
                     .....O..***..O..***..O..***..O..***..O.....
  0              15       24      32      40      48      56      64
                         Ada     Bert    Cleo    Dot     Earl
                          3c      3c      4c      4c      5c

Wet:      29-37, 42-45
At 56:    the computer's mug[2] 22oz
You have: dish(2) 8oz  mug(3) 25oz  parfait(5) 17oz  boat(7) 24oz
It has:   dish[2] 8oz  tulip[4] 15oz  parfait[5] 17oz  boat[7] 24oz
Tips:     you 5c, the computer 5c

Your slide? (GLASS PUSH, aim GLASS PUSH, look, help or quit)
> parfait 40

You push the parfait at 40, and it comes out 2 too hard.
  Your parfait stops at 48.
  Dot eats from your parfait, and tips 4c.
  Earl eats from the computer's mug, and tips 5c.

                                                 (4)     [1]
  ===============|=============~~~~~~~~~====~~~~===================
                     .....O..***..O..***..O..***..O..***..O.....
  0              15       24      32      40      48      56      64
                         Ada     Bert    Cleo    Dot     Earl
                          3c      3c      4c      4c      5c

Wet:      29-37, 42-45
At 48:    your parfait(4) 14oz
At 56:    the computer's mug[1] 19oz
You have: dish(2) 8oz  mug(3) 25oz  boat(7) 24oz
It has:   dish[2] 8oz  tulip[4] 15oz  parfait[5] 17oz  boat[7] 24oz
Tips:     you 9c, the computer 10c

The computer pushes the boat at 32, and it comes out 3 too soft.
  The computer's boat stops at 29.
  Ada eats from the computer's boat, and tips 3c.
  Bert eats from the computer's boat, and tips 3c.
  Dot eats from your parfait, and tips 4c.
  Earl finishes the computer's mug, and tips 5c.

                              [5]                (3)
  ===============|=============~~~~~~~~~====~~~~===================
                     .....O..***..O..***..O..***..O..***..O.....
  0              15       24      32      40      48      56      64
                         Ada     Bert    Cleo    Dot     Earl
                          3c      3c      4c      4c      5c

Wet:      29-37, 42-45
At 29:    the computer's boat[5] 18oz
At 48:    your parfait(3) 11oz
You have: dish(2) 8oz  mug(3) 25oz  boat(7) 24oz
It has:   dish[2] 8oz  tulip[4] 15oz  parfait[5] 17oz
Tips:     you 13c, the computer 21c

Your slide? (GLASS PUSH, aim GLASS PUSH, look, help or quit)
> mug 59

You push the mug at 59, and it comes out 2 too soft.
  Your mug stops at 28.
  The computer's boat takes a knock and stops at 48.
  Your parfait takes a knock and sails off the end with 3 scoops. Crash!
  Ada eats from your mug, and tips 3c.
  Bert eats from your mug, and tips 3c.
  Dot eats from the computer's boat, and tips 4c.

                             (1)                 [4]
  ===============|=============~~~~~~~~~====~~~~===================
                     .....O..***..O..***..O..***..O..***..O.....
  0              15       24      32      40      48      56      64
                         Ada     Bert    Cleo    Dot     Earl
                          3c      3c      4c      4c      5c

Wet:      29-37, 42-45
At 28:    your mug(1) 19oz
At 48:    the computer's boat[4] 15oz
You have: dish(2) 8oz  boat(7) 24oz
It has:   dish[2] 8oz  tulip[4] 15oz  parfait[5] 17oz
Tips:     you 19c, the computer 25c

The computer pushes the tulip at 50, and it comes out 2 too hard.
  The computer's tulip stops at 25.
  Your mug takes a knock and stops at 46.
  The computer's boat takes a knock and stops at 53.
  Ada eats from the computer's tulip, and tips 3c.
  Dot finishes your mug, and tips 4c.
  Earl eats from the computer's boat, and tips 5c.

                          [3]                         [3]
  ===============|=============~~~~~~~~~====~~~~===================
                     .....O..***..O..***..O..***..O..***..O.....
  0              15       24      32      40      48      56      64
                         Ada     Bert    Cleo    Dot     Earl
                          3c      3c      4c      4c      5c

Wet:      29-37, 42-45
At 25:    the computer's tulip[3] 12oz
At 53:    the computer's boat[3] 12oz
You have: dish(2) 8oz  boat(7) 24oz
It has:   dish[2] 8oz  parfait[5] 17oz
Tips:     you 23c, the computer 33c

Your slide? (GLASS PUSH, aim GLASS PUSH, look, help or quit)
> boat 52

You push the boat at 52, and it comes out 2 too soft.
  Your boat stops at 27.
  The computer's tulip takes a knock and stops at 50.
  The computer's boat takes a knock and sails off the end with 3 scoops. Crash!
  Ada eats from your boat, and tips 3c.
  Bert eats from your boat, and tips 3c.
  Dot eats from the computer's tulip, and tips 4c.

                            (5)                    [2]
  ===============|=============~~~~~~~~~====~~~~===================
                     .....O..***..O..***..O..***..O..***..O.....
  0              15       24      32      40      48      56      64
                         Ada     Bert    Cleo    Dot     Earl
                          3c      3c      4c      4c      5c

Wet:      29-37, 42-45
At 27:    your boat(5) 18oz
At 50:    the computer's tulip[2] 9oz
You have: dish(2) 8oz
It has:   dish[2] 8oz  parfait[5] 17oz
Tips:     you 29c, the computer 37c

The computer pushes the parfait at 25, and it comes out just right.
  The computer's parfait stops at 24.
  Your boat takes a knock and stops at 28.
  Ada eats from the computer's parfait, and tips 3c.
  Bert eats from your boat, and tips 3c.
  Dot eats from the computer's tulip, and tips 4c.

                         [4] (4)                   [1]
  ===============|=============~~~~~~~~~====~~~~===================
                     .....O..***..O..***..O..***..O..***..O.....
  0              15       24      32      40      48      56      64
                         Ada     Bert    Cleo    Dot     Earl
                          3c      3c      4c      4c      5c

Wet:      29-37, 42-45
At 24:    the computer's parfait[4] 14oz
At 28:    your boat(4) 15oz
At 50:    the computer's tulip[1] 6oz
You have: dish(2) 8oz
It has:   dish[2] 8oz
Tips:     you 32c, the computer 44c

Your slide? (GLASS PUSH, aim GLASS PUSH, look, help or quit)
> dish 56

You push the dish at 56, and it comes out 1 too soft.
  Your dish stops at 21.
  The computer's parfait takes a knock and stops at 25.
  Your boat takes a knock and stops at 42.
  Ada eats from the computer's parfait, and tips 3c.
  Cleo eats from your boat, and tips 4c.
  Dot finishes the computer's tulip, and tips 4c.

                      (2) [3]              (3)
  ===============|=============~~~~~~~~~====~~~~===================
                     .....O..***..O..***..O..***..O..***..O.....
  0              15       24      32      40      48      56      64
                         Ada     Bert    Cleo    Dot     Earl
                          3c      3c      4c      4c      5c

Wet:      29-37, 42-45
At 21:    your dish(2) 8oz
At 25:    the computer's parfait[3] 11oz
At 42:    your boat(3) 12oz
You have: empty
It has:   dish[2] 8oz
Tips:     you 36c, the computer 51c

The computer pushes the dish at 10, and it comes out 1 too hard.
  The computer's dish stops short of the line, so it's taken away.
  Ada eats from the computer's parfait, and tips 3c.
  Cleo eats from your boat, and tips 4c.

                      (2) [2]              (2)
  ===============|=============~~~~~~~~~====~~~~===================
                     .....O..***..O..***..O..***..O..***..O.....
  0              15       24      32      40      48      56      64
                         Ada     Bert    Cleo    Dot     Earl
                          3c      3c      4c      4c      5c

Wet:      29-37, 42-45
At 21:    your dish(2) 8oz
At 25:    the computer's parfait[2] 8oz
At 42:    your boat(2) 9oz
You have: empty
It has:   empty
Tips:     you 40c, the computer 54c

The glasses are cleared, the counter is wiped and the trays are filled.

--- Round 2 of 2 ---

  ===============|=============~~~~~=======~~~~~~~=================
                     .....O..***..O..***..O..***..O..***..O.....
  0              15       24      32      40      48      56      64
                         Ada     Bert    Cleo    Dot     Earl
                          3c      3c      4c      4c      5c

Wet:      29-33, 41-47
You have: dish(2) 8oz  mug(3) 25oz  tulip(4) 15oz  parfait(5) 17oz  boat(7) 24oz
It has:   dish[2] 8oz  mug[3] 25oz  tulip[4] 15oz  parfait[5] 17oz  boat[7] 24oz
Tips:     you 40c, the computer 54c

The computer pushes the boat at 46, and it comes out 2 too hard.
  The computer's boat stops at 54.
  Earl eats from the computer's boat, and tips 5c.

                                                       [6]
  ===============|=============~~~~~=======~~~~~~~=================
                     .....O..***..O..***..O..***..O..***..O.....
  0              15       24      32      40      48      56      64
                         Ada     Bert    Cleo    Dot     Earl
                          3c      3c      4c      4c      5c

Wet:      29-33, 41-47
At 54:    the computer's boat[6] 21oz
You have: dish(2) 8oz  mug(3) 25oz  tulip(4) 15oz  parfait(5) 17oz  boat(7) 24oz
It has:   dish[2] 8oz  mug[3] 25oz  tulip[4] 15oz  parfait[5] 17oz
Tips:     you 40c, the computer 59c

Your slide? (GLASS PUSH, aim GLASS PUSH, look, help or quit)
> dish 29

You push the dish at 29, and it comes out 2 too soft.
  Your dish stops at 27.
  Ada eats from your dish, and tips 3c.
  Bert finishes your dish, and tips 3c.
  Earl eats from the computer's boat, and tips 5c.

                                                       [5]
  ===============|=============~~~~~=======~~~~~~~=================
                     .....O..***..O..***..O..***..O..***..O.....
  0              15       24      32      40      48      56      64
                         Ada     Bert    Cleo    Dot     Earl
                          3c      3c      4c      4c      5c

Wet:      29-33, 41-47
At 54:    the computer's boat[5] 18oz
You have: mug(3) 25oz  tulip(4) 15oz  parfait(5) 17oz  boat(7) 24oz
It has:   dish[2] 8oz  mug[3] 25oz  tulip[4] 15oz  parfait[5] 17oz
Tips:     you 46c, the computer 64c

The computer pushes the parfait at 35, and it comes out just right.
  The computer's parfait stops at 37.
  Bert eats from the computer's parfait, and tips 3c.
  Cleo eats from the computer's parfait, and tips 4c.
  Earl eats from the computer's boat, and tips 5c.

                                      [3]              [4]
  ===============|=============~~~~~=======~~~~~~~=================
                     .....O..***..O..***..O..***..O..***..O.....
  0              15       24      32      40      48      56      64
                         Ada     Bert    Cleo    Dot     Earl
                          3c      3c      4c      4c      5c

Wet:      29-33, 41-47
At 37:    the computer's parfait[3] 11oz
At 54:    the computer's boat[4] 15oz
You have: mug(3) 25oz  tulip(4) 15oz  parfait(5) 17oz  boat(7) 24oz
It has:   dish[2] 8oz  mug[3] 25oz  tulip[4] 15oz
Tips:     you 46c, the computer 76c

Your slide? (GLASS PUSH, aim GLASS PUSH, look, help or quit)
> tulip 30

You push the tulip at 30, and it comes out 1 too hard.
  Your tulip stops at 33.
  Bert eats from your tulip, and tips 3c.
  Cleo eats from the computer's parfait, and tips 4c.
  Earl eats from the computer's boat, and tips 5c.

                                  (3) [2]              [3]
  ===============|=============~~~~~=======~~~~~~~=================
                     .....O..***..O..***..O..***..O..***..O.....
  0              15       24      32      40      48      56      64
                         Ada     Bert    Cleo    Dot     Earl
                          3c      3c      4c      4c      5c

Wet:      29-33, 41-47
At 33:    your tulip(3) 12oz
At 37:    the computer's parfait[2] 8oz
At 54:    the computer's boat[3] 12oz
You have: mug(3) 25oz  parfait(5) 17oz  boat(7) 24oz
It has:   dish[2] 8oz  mug[3] 25oz  tulip[4] 15oz
Tips:     you 49c, the computer 85c

The computer pushes the mug at 32, and it comes out 1 too hard.
  The computer's mug stops at 31.
  Your tulip takes a knock and stops at 34.
  The computer's parfait takes a knock and stops at 43.
  Bert eats from the computer's mug, and tips 3c.
  Cleo eats from the computer's parfait, and tips 4c.
  Dot finishes the computer's parfait, and tips 4c.
  Earl eats from the computer's boat, and tips 5c.

                                [2](3)                 [2]
  ===============|=============~~~~~=======~~~~~~~=================
                     .....O..***..O..***..O..***..O..***..O.....
  0              15       24      32      40      48      56      64
                         Ada     Bert    Cleo    Dot     Earl
                          3c      3c      4c      4c      5c

Wet:      29-33, 41-47
At 31:    the computer's mug[2] 22oz
At 34:    your tulip(3) 12oz
At 54:    the computer's boat[2] 9oz
You have: mug(3) 25oz  parfait(5) 17oz  boat(7) 24oz
It has:   dish[2] 8oz  tulip[4] 15oz
Tips:     you 49c, the computer 101c

Your slide? (GLASS PUSH, aim GLASS PUSH, look, help or quit)
> mug 57

You push the mug at 57, and it comes out 1 too soft.
  Your mug stops at 29.
  The computer's mug takes a knock and stops at 36.
  Your tulip takes a knock and stops at 52.
  The computer's boat takes a knock and sails off the end with 2 scoops. Crash!
  Ada eats from your mug, and tips 3c.
  Bert eats from your mug, and tips 3c.
  Cleo eats from the computer's mug, and tips 4c.
  Dot eats from your tulip, and tips 4c.
  Earl eats from your tulip, and tips 5c.

                              (1)    [1]             (1)
  ===============|=============~~~~~=======~~~~~~~=================
                     .....O..***..O..***..O..***..O..***..O.....
  0              15       24      32      40      48      56      64
                         Ada     Bert    Cleo    Dot     Earl
                          3c      3c      4c      4c      5c

Wet:      29-33, 41-47
At 29:    your mug(1) 19oz
At 36:    the computer's mug[1] 19oz
At 52:    your tulip(1) 6oz
You have: parfait(5) 17oz  boat(7) 24oz
It has:   dish[2] 8oz  tulip[4] 15oz
Tips:     you 64c, the computer 105c

The computer pushes the tulip at 65, and it comes out 1 too soft.
  The computer's tulip stops at 26.
  Your mug takes a knock and stops at 34.
  The computer's mug takes a knock and stops at 51.
  Your tulip takes a knock and stops at 63.
  Ada eats from the computer's tulip, and tips 3c.
  Bert finishes your mug, and tips 3c.
  Dot finishes the computer's mug, and tips 4c.

                           [3]                                  (1)
  ===============|=============~~~~~=======~~~~~~~=================
                     .....O..***..O..***..O..***..O..***..O.....
  0              15       24      32      40      48      56      64
                         Ada     Bert    Cleo    Dot     Earl
                          3c      3c      4c      4c      5c

Wet:      29-33, 41-47
At 26:    the computer's tulip[3] 12oz
At 63:    your tulip(1) 6oz
You have: parfait(5) 17oz  boat(7) 24oz
It has:   dish[2] 8oz
Tips:     you 67c, the computer 112c

Your slide? (GLASS PUSH, aim GLASS PUSH, look, help or quit)
> parfait 31

You push the parfait at 31, and it comes out 2 too hard.
  Your parfait stops at 24.
  The computer's tulip takes a knock and stops at 39.
  Ada eats from your parfait, and tips 3c.
  Cleo eats from the computer's tulip, and tips 4c.

                         (4)            [2]                     (1)
  ===============|=============~~~~~=======~~~~~~~=================
                     .....O..***..O..***..O..***..O..***..O.....
  0              15       24      32      40      48      56      64
                         Ada     Bert    Cleo    Dot     Earl
                          3c      3c      4c      4c      5c

Wet:      29-33, 41-47
At 24:    your parfait(4) 14oz
At 39:    the computer's tulip[2] 9oz
At 63:    your tulip(1) 6oz
You have: boat(7) 24oz
It has:   dish[2] 8oz
Tips:     you 70c, the computer 116c

The computer pushes the dish at 33, and it comes out 2 too soft.
  The computer's dish stops at 21.
  Your parfait takes a knock and stops at 28.
  Ada eats from the computer's dish, and tips 3c.
  Bert eats from your parfait, and tips 3c.
  Cleo eats from the computer's tulip, and tips 4c.

                      [1]    (3)        [1]                     (1)
  ===============|=============~~~~~=======~~~~~~~=================
                     .....O..***..O..***..O..***..O..***..O.....
  0              15       24      32      40      48      56      64
                         Ada     Bert    Cleo    Dot     Earl
                          3c      3c      4c      4c      5c

Wet:      29-33, 41-47
At 21:    the computer's dish[1] 5oz
At 28:    your parfait(3) 11oz
At 39:    the computer's tulip[1] 6oz
At 63:    your tulip(1) 6oz
You have: boat(7) 24oz
It has:   empty
Tips:     you 73c, the computer 123c

Your slide? (GLASS PUSH, aim GLASS PUSH, look, help or quit)
> aim boat 62
  push  chance  you   it  glasses
    59    1/16   8c   3c  boat(7) to 27, dish[1] to 34, parfait(3) to 56, tulip[1] to 60, tulip(1) falls
    60    2/16   8c   3c  boat(7) to 27, dish[1] to 34, parfait(3) to 57, tulip[1] to 60, tulip(1) falls
    61    3/16   8c   3c  boat(7) to 27, dish[1] to 34, parfait(3) to 57, tulip[1] to 61, tulip(1) falls
    62    4/16   7c   8c  boat(7) to 27, dish[1] to 36, parfait(3) to 50, tulip[1] to 60, tulip(1) falls
    63    3/16   7c   8c  boat(7) to 28, dish[1] to 36, parfait(3) to 50, tulip[1] to 60, tulip(1) falls
    64    2/16   7c   8c  boat(7) to 28, dish[1] to 36, parfait(3) to 51, tulip[1] to 60, tulip(1) falls
    65    1/16   7c   8c  boat(7) to 28, dish[1] to 36, parfait(3) to 51, tulip[1] to 60, tulip(1) falls

Your slide? (GLASS PUSH, aim GLASS PUSH, look, help or quit)
You hang up your apron.
