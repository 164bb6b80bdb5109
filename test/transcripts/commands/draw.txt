# Equal tips are a draw, after which no level is suggested.
$ sundaes --seed 107 --level hard
SUNDAES DOWN THE COUNTER

Slide sundaes from the left, and earn more in tips than the computer does.
"tulip 44" sends your tulip about 44 inches, or farther if it crosses water.
"aim tulip 44" shows what might happen first.

  (4) your glass, with 4 scoops     [4] the computer's     ~ wet and fast
   O  a stool     . in one customer's reach     * in two customers' reach

Level: hard ("level easy", "level normal" or "level hard" changes it)

--- Round 1 of 2 ---

  ===============|~~~~~~~==================================~~~~~===
                     .....O..***..O..***..O..***..O..***..O.....
  0              15       24      32      40      48      56      64
                         Ada     Bert    Cleo    Dot     Earl
                          3c      3c      4c      4c      5c

Wet:      16-22, 57-61
You have: dish(2) 8oz  mug(3) 25oz  tulip(4) 15oz  parfait(5) 17oz  boat(7) 24oz
It has:   dish[2] 8oz  mug[3] 25oz  tulip[4] 15oz  parfait[5] 17oz  boat[7] 24oz
Tips:     you 0c, the computer 0c

Your slide? (GLASS PUSH, aim GLASS PUSH, look, help or quit)
> dish 49

You push the dish at 49, and it comes out 1 too soft.
  Your dish stops at 51.
  Dot eats from your dish, and tips 4c.
  Earl finishes your dish, and tips 5c.


  ===============|~~~~~~~==================================~~~~~===
                     .....O..***..O..***..O..***..O..***..O.....
  0              15       24      32      40      48      56      64
                         Ada     Bert    Cleo    Dot     Earl
                          3c      3c      4c      4c      5c

Wet:      16-22, 57-61
You have: mug(3) 25oz  tulip(4) 15oz  parfait(5) 17oz  boat(7) 24oz
It has:   dish[2] 8oz  mug[3] 25oz  tulip[4] 15oz  parfait[5] 17oz  boat[7] 24oz
Tips:     you 9c, the computer 0c

The computer pushes the mug at 48, and it comes out 1 too hard.
  The computer's mug stops at 52.
  Dot eats from the computer's mug, and tips 4c.
  Earl eats from the computer's mug, and tips 5c.

                                                     [1]
  ===============|~~~~~~~==================================~~~~~===
                     .....O..***..O..***..O..***..O..***..O.....
  0              15       24      32      40      48      56      64
                         Ada     Bert    Cleo    Dot     Earl
                          3c      3c      4c      4c      5c

Wet:      16-22, 57-61
At 52:    the computer's mug[1] 19oz
You have: mug(3) 25oz  tulip(4) 15oz  parfait(5) 17oz  boat(7) 24oz
It has:   dish[2] 8oz  tulip[4] 15oz  parfait[5] 17oz  boat[7] 24oz
Tips:     you 9c, the computer 9c

Your slide? (GLASS PUSH, aim GLASS PUSH, look, help or quit)
> mug 70

You push the mug at 70, and it comes out 2 too soft.
  Your mug stops at 50.
  The computer's mug takes a knock and sails off the end with 1 scoop. Crash!
  Dot eats from your mug, and tips 4c.

                                                   (2)
  ===============|~~~~~~~==================================~~~~~===
                     .....O..***..O..***..O..***..O..***..O.....
  0              15       24      32      40      48      56      64
                         Ada     Bert    Cleo    Dot     Earl
                          3c      3c      4c      4c      5c

Wet:      16-22, 57-61
At 50:    your mug(2) 22oz
You have: tulip(4) 15oz  parfait(5) 17oz  boat(7) 24oz
It has:   dish[2] 8oz  tulip[4] 15oz  parfait[5] 17oz  boat[7] 24oz
Tips:     you 13c, the computer 9c

The computer pushes the tulip at 65, and it comes out just right.
  The computer's tulip stops at 47.
  Your mug takes a knock and stops at 63.
  Dot eats from the computer's tulip, and tips 4c.

                                                [3]             (2)
  ===============|~~~~~~~==================================~~~~~===
                     .....O..***..O..***..O..***..O..***..O.....
  0              15       24      32      40      48      56      64
                         Ada     Bert    Cleo    Dot     Earl
                          3c      3c      4c      4c      5c

Wet:      16-22, 57-61
At 47:    the computer's tulip[3] 12oz
At 63:    your mug(2) 22oz
You have: tulip(4) 15oz  parfait(5) 17oz  boat(7) 24oz
It has:   dish[2] 8oz  parfait[5] 17oz  boat[7] 24oz
Tips:     you 13c, the computer 13c

Your slide? (GLASS PUSH, aim GLASS PUSH, look, help or quit)
> tulip 50

You push the tulip at 50, and it comes out 3 too hard.
  Your tulip stops at 45.
  The computer's tulip takes a knock and stops at 60.
  Cleo eats from your tulip, and tips 4c.
  Dot eats from your tulip, and tips 4c.
  Earl eats from the computer's tulip, and tips 5c.

                                              (2)            [2](2)
  ===============|~~~~~~~==================================~~~~~===
                     .....O..***..O..***..O..***..O..***..O.....
  0              15       24      32      40      48      56      64
                         Ada     Bert    Cleo    Dot     Earl
                          3c      3c      4c      4c      5c

Wet:      16-22, 57-61
At 45:    your tulip(2) 9oz
At 60:    the computer's tulip[2] 9oz
At 63:    your mug(2) 22oz
You have: parfait(5) 17oz  boat(7) 24oz
It has:   dish[2] 8oz  parfait[5] 17oz  boat[7] 24oz
Tips:     you 21c, the computer 18c

The computer pushes the boat at 18, and it comes out 3 too hard.
  The computer's boat stops at 24.
  Ada eats from the computer's boat, and tips 3c.
  Cleo eats from your tulip, and tips 4c.
  Dot finishes your tulip, and tips 4c.
  Earl eats from the computer's tulip, and tips 5c.

                         [6]                                 [1](2)
  ===============|~~~~~~~==================================~~~~~===
                     .....O..***..O..***..O..***..O..***..O.....
  0              15       24      32      40      48      56      64
                         Ada     Bert    Cleo    Dot     Earl
                          3c      3c      4c      4c      5c

Wet:      16-22, 57-61
At 24:    the computer's boat[6] 21oz
At 60:    the computer's tulip[1] 6oz
At 63:    your mug(2) 22oz
You have: parfait(5) 17oz  boat(7) 24oz
It has:   dish[2] 8oz  parfait[5] 17oz
Tips:     you 29c, the computer 26c

Your slide? (GLASS PUSH, aim GLASS PUSH, look, help or quit)
> parfait 70

You push the parfait at 70, and it comes out 1 too hard.
  Your parfait stops at 21.
  The computer's boat takes a knock and stops at 56.
  Ada eats from your parfait, and tips 3c.
  Earl eats from the computer's boat, and tips 5c.

                      (4)                                [5] [1](2)
  ===============|~~~~~~~==================================~~~~~===
                     .....O..***..O..***..O..***..O..***..O.....
  0              15       24      32      40      48      56      64
                         Ada     Bert    Cleo    Dot     Earl
                          3c      3c      4c      4c      5c

Wet:      16-22, 57-61
At 21:    your parfait(4) 14oz
At 56:    the computer's boat[5] 18oz
At 60:    the computer's tulip[1] 6oz
At 63:    your mug(2) 22oz
You have: boat(7) 24oz
It has:   dish[2] 8oz  parfait[5] 17oz
Tips:     you 32c, the computer 31c

The computer pushes the parfait at 46, and it comes out 2 too soft.
  The computer's parfait stops at 20.
  Your parfait takes a knock and stops at 47.
  Ada eats from the computer's parfait, and tips 3c.
  Dot eats from your parfait, and tips 4c.
  Earl eats from the computer's boat, and tips 5c.

                     [4]                        (3)      [4] [1](2)
  ===============|~~~~~~~==================================~~~~~===
                     .....O..***..O..***..O..***..O..***..O.....
  0              15       24      32      40      48      56      64
                         Ada     Bert    Cleo    Dot     Earl
                          3c      3c      4c      4c      5c

Wet:      16-22, 57-61
At 20:    the computer's parfait[4] 14oz
At 47:    your parfait(3) 11oz
At 56:    the computer's boat[4] 15oz
At 60:    the computer's tulip[1] 6oz
At 63:    your mug(2) 22oz
You have: boat(7) 24oz
It has:   dish[2] 8oz
Tips:     you 36c, the computer 39c

Your slide? (GLASS PUSH, aim GLASS PUSH, look, help or quit)
> boat 33

You push the boat at 33, and it comes out 1 too hard.
  Your boat stops at 21.
  The computer's parfait takes a knock and stops at 43.
  Ada eats from your boat, and tips 3c.
  Cleo eats from the computer's parfait, and tips 4c.
  Dot eats from your parfait, and tips 4c.
  Earl eats from the computer's boat, and tips 5c.

                      (6)                   [3] (2)      [3] [1](2)
  ===============|~~~~~~~==================================~~~~~===
                     .....O..***..O..***..O..***..O..***..O.....
  0              15       24      32      40      48      56      64
                         Ada     Bert    Cleo    Dot     Earl
                          3c      3c      4c      4c      5c

Wet:      16-22, 57-61
At 21:    your boat(6) 21oz
At 43:    the computer's parfait[3] 11oz
At 47:    your parfait(2) 8oz
At 56:    the computer's boat[3] 12oz
At 60:    the computer's tulip[1] 6oz
At 63:    your mug(2) 22oz
You have: empty
It has:   dish[2] 8oz
Tips:     you 43c, the computer 48c

The computer pushes the dish at 15, and it comes out 2 too soft.
  The computer's dish stops short of the line, so it's taken away.
  Ada eats from your boat, and tips 3c.
  Cleo eats from the computer's parfait, and tips 4c.
  Dot eats from your parfait, and tips 4c.
  Earl eats from the computer's boat, and tips 5c.

                      (5)                   [2] (1)      [2] [1](2)
  ===============|~~~~~~~==================================~~~~~===
                     .....O..***..O..***..O..***..O..***..O.....
  0              15       24      32      40      48      56      64
                         Ada     Bert    Cleo    Dot     Earl
                          3c      3c      4c      4c      5c

Wet:      16-22, 57-61
At 21:    your boat(5) 18oz
At 43:    the computer's parfait[2] 8oz
At 47:    your parfait(1) 5oz
At 56:    the computer's boat[2] 9oz
At 60:    the computer's tulip[1] 6oz
At 63:    your mug(2) 22oz
You have: empty
It has:   empty
Tips:     you 50c, the computer 57c

The glasses are cleared, the counter is wiped and the trays are filled.

--- Round 2 of 2 ---

  ===============|==================~~~~==========~~~~~~~~~~=======
                     .....O..***..O..***..O..***..O..***..O.....
  0              15       24      32      40      48      56      64
                         Ada     Bert    Cleo    Dot     Earl
                          3c      3c      4c      4c      5c

Wet:      34-37, 48-57
You have: dish(2) 8oz  mug(3) 25oz  tulip(4) 15oz  parfait(5) 17oz  boat(7) 24oz
It has:   dish[2] 8oz  mug[3] 25oz  tulip[4] 15oz  parfait[5] 17oz  boat[7] 24oz
Tips:     you 50c, the computer 57c

The computer pushes the mug at 19, and it comes out just right.
  The computer's mug stops at 19.
  Ada eats from the computer's mug, and tips 3c.

                    [2]
  ===============|==================~~~~==========~~~~~~~~~~=======
                     .....O..***..O..***..O..***..O..***..O.....
  0              15       24      32      40      48      56      64
                         Ada     Bert    Cleo    Dot     Earl
                          3c      3c      4c      4c      5c

Wet:      34-37, 48-57
At 19:    the computer's mug[2] 22oz
You have: dish(2) 8oz  mug(3) 25oz  tulip(4) 15oz  parfait(5) 17oz  boat(7) 24oz
It has:   dish[2] 8oz  tulip[4] 15oz  parfait[5] 17oz  boat[7] 24oz
Tips:     you 50c, the computer 60c

Your slide? (GLASS PUSH, aim GLASS PUSH, look, help or quit)
> mug 60

You push the mug at 60, and it comes out 1 too soft.
  Your mug stops at 17.
  The computer's mug takes a knock and stops at 63.
  Nobody can reach a glass.

                  (3)                                           [2]
  ===============|==================~~~~==========~~~~~~~~~~=======
                     .....O..***..O..***..O..***..O..***..O.....
  0              15       24      32      40      48      56      64
                         Ada     Bert    Cleo    Dot     Earl
                          3c      3c      4c      4c      5c

Wet:      34-37, 48-57
At 17:    your mug(3) 25oz
At 63:    the computer's mug[2] 22oz
You have: dish(2) 8oz  tulip(4) 15oz  parfait(5) 17oz  boat(7) 24oz
It has:   dish[2] 8oz  tulip[4] 15oz  parfait[5] 17oz  boat[7] 24oz
Tips:     you 50c, the computer 60c

The computer pushes the boat at 61, and it comes out 1 too soft.
  The computer's boat stops at 15.
  Your mug takes a knock and stops at 58.
  Earl eats from your mug, and tips 5c.

                [7]                                        (2)  [2]
  ===============|==================~~~~==========~~~~~~~~~~=======
                     .....O..***..O..***..O..***..O..***..O.....
  0              15       24      32      40      48      56      64
                         Ada     Bert    Cleo    Dot     Earl
                          3c      3c      4c      4c      5c

Wet:      34-37, 48-57
At 15:    the computer's boat[7] 24oz
At 58:    your mug(2) 22oz
At 63:    the computer's mug[2] 22oz
You have: dish(2) 8oz  tulip(4) 15oz  parfait(5) 17oz  boat(7) 24oz
It has:   dish[2] 8oz  tulip[4] 15oz  parfait[5] 17oz
Tips:     you 55c, the computer 60c

Your slide? (GLASS PUSH, aim GLASS PUSH, look, help or quit)
> dish 10

You push the dish at 10, and it comes out 2 too hard.
  Your dish stops short of the line, so it's taken away.
  Earl eats from your mug, and tips 5c.

                [7]                                        (1)  [2]
  ===============|==================~~~~==========~~~~~~~~~~=======
                     .....O..***..O..***..O..***..O..***..O.....
  0              15       24      32      40      48      56      64
                         Ada     Bert    Cleo    Dot     Earl
                          3c      3c      4c      4c      5c

Wet:      34-37, 48-57
At 15:    the computer's boat[7] 24oz
At 58:    your mug(1) 19oz
At 63:    the computer's mug[2] 22oz
You have: tulip(4) 15oz  parfait(5) 17oz  boat(7) 24oz
It has:   dish[2] 8oz  tulip[4] 15oz  parfait[5] 17oz
Tips:     you 60c, the computer 60c

The computer pushes the tulip at 70, and it comes out 1 too soft.
  The computer's tulip stops short of the line, so it's taken away.
  The computer's boat takes a knock and stops at 43.
  Cleo eats from the computer's boat, and tips 4c.
  Dot eats from the computer's boat, and tips 4c.
  Earl finishes your mug, and tips 5c.

                                            [5]                 [2]
  ===============|==================~~~~==========~~~~~~~~~~=======
                     .....O..***..O..***..O..***..O..***..O.....
  0              15       24      32      40      48      56      64
                         Ada     Bert    Cleo    Dot     Earl
                          3c      3c      4c      4c      5c

Wet:      34-37, 48-57
At 43:    the computer's boat[5] 18oz
At 63:    the computer's mug[2] 22oz
You have: tulip(4) 15oz  parfait(5) 17oz  boat(7) 24oz
It has:   dish[2] 8oz  parfait[5] 17oz
Tips:     you 65c, the computer 68c

Your slide? (GLASS PUSH, aim GLASS PUSH, look, help or quit)
> tulip 39

You push the tulip at 39, and it comes out 1 too hard.
  Your tulip stops at 40.
  The computer's boat takes a knock and stops at 44.
  Cleo eats from your tulip, and tips 4c.
  Dot eats from the computer's boat, and tips 4c.

                                         (3) [4]                [2]
  ===============|==================~~~~==========~~~~~~~~~~=======
                     .....O..***..O..***..O..***..O..***..O.....
  0              15       24      32      40      48      56      64
                         Ada     Bert    Cleo    Dot     Earl
                          3c      3c      4c      4c      5c

Wet:      34-37, 48-57
At 40:    your tulip(3) 12oz
At 44:    the computer's boat[4] 15oz
At 63:    the computer's mug[2] 22oz
You have: parfait(5) 17oz  boat(7) 24oz
It has:   dish[2] 8oz  parfait[5] 17oz
Tips:     you 69c, the computer 72c

The computer pushes the dish at 57, and it comes out just right.
  The computer's dish stops at 37.
  Your tulip takes a knock and stops at 41.
  The computer's boat takes a knock and stops at 52.
  Bert eats from the computer's dish, and tips 3c.
  Cleo eats from your tulip, and tips 4c.
  Dot eats from the computer's boat, and tips 4c.
  Earl eats from the computer's boat, and tips 5c.

                                      [1] (2)        [2]        [2]
  ===============|==================~~~~==========~~~~~~~~~~=======
                     .....O..***..O..***..O..***..O..***..O.....
  0              15       24      32      40      48      56      64
                         Ada     Bert    Cleo    Dot     Earl
                          3c      3c      4c      4c      5c

Wet:      34-37, 48-57
At 37:    the computer's dish[1] 5oz
At 41:    your tulip(2) 9oz
At 52:    the computer's boat[2] 9oz
At 63:    the computer's mug[2] 22oz
You have: parfait(5) 17oz  boat(7) 24oz
It has:   parfait[5] 17oz
Tips:     you 73c, the computer 84c

Your slide? (GLASS PUSH, aim GLASS PUSH, look, help or quit)
> parfait 46

You push the parfait at 46, and it comes out 1 too soft.
  Your parfait stops at 37.
  The computer's dish takes a knock and stops at 45.
  Your tulip takes a knock and stops at 49.
  The computer's boat takes a knock and stops at 53.
  Bert eats from your parfait, and tips 3c.
  Cleo eats from your parfait, and tips 4c.
  Dot eats from your tulip, and tips 4c.
  Earl eats from the computer's boat, and tips 5c.

                                      (3)     [1] (1) [1]       [2]
  ===============|==================~~~~==========~~~~~~~~~~=======
                     .....O..***..O..***..O..***..O..***..O.....
  0              15       24      32      40      48      56      64
                         Ada     Bert    Cleo    Dot     Earl
                          3c      3c      4c      4c      5c

Wet:      34-37, 48-57
At 37:    your parfait(3) 11oz
At 45:    the computer's dish[1] 5oz
At 49:    your tulip(1) 6oz
At 53:    the computer's boat[1] 6oz
At 63:    the computer's mug[2] 22oz
You have: boat(7) 24oz
It has:   parfait[5] 17oz
Tips:     you 84c, the computer 89c

The computer pushes the parfait at 52, and it comes out 2 too soft.
  The computer's parfait stops at 37.
  Your parfait takes a knock and stops at 43.
  The computer's dish takes a knock and stops at 47.
  Your tulip takes a knock and stops at 52.
  The computer's boat takes a knock and stops at 59.
  The computer's mug takes a knock and stops at 64.
  Bert eats from the computer's parfait, and tips 3c.
  Cleo eats from your parfait, and tips 4c.
  Dot finishes the computer's dish, and tips 4c.
  Earl finishes the computer's boat, and tips 5c.

                                      [4]   (2)      (1)         [2]
  ===============|==================~~~~==========~~~~~~~~~~=======
                     .....O..***..O..***..O..***..O..***..O.....
  0              15       24      32      40      48      56      64
                         Ada     Bert    Cleo    Dot     Earl
                          3c      3c      4c      4c      5c

Wet:      34-37, 48-57
At 37:    the computer's parfait[4] 14oz
At 43:    your parfait(2) 8oz
At 52:    your tulip(1) 6oz
At 64:    the computer's mug[2] 22oz
You have: boat(7) 24oz
It has:   empty
Tips:     you 88c, the computer 101c

Your slide? (GLASS PUSH, aim GLASS PUSH, look, help or quit)
> boat 54

You push the boat at 54, and it comes out 1 too soft.
  Your boat stops at 38.
  The computer's parfait takes a knock and stops at 43.
  Your parfait takes a knock and stops at 52.
  Your tulip takes a knock and stops at 59.
  The computer's mug takes a knock and sails off the end with 2 scoops. Crash!
  Cleo eats from your boat, and tips 4c.
  Dot eats from your parfait, and tips 4c.
  Earl finishes your tulip, and tips 5c.

                                       (6)  [4]      (1)
  ===============|==================~~~~==========~~~~~~~~~~=======
                     .....O..***..O..***..O..***..O..***..O.....
  0              15       24      32      40      48      56      64
                         Ada     Bert    Cleo    Dot     Earl
                          3c      3c      4c      4c      5c

Wet:      34-37, 48-57
At 38:    your boat(6) 21oz
At 43:    the computer's parfait[4] 14oz
At 52:    your parfait(1) 5oz
You have: empty
It has:   empty
Tips:     you 101c, the computer 101c

Closing time. It's a draw, so you split a banana split.
