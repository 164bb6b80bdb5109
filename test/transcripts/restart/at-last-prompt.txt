# A restart at the very last prompt, and then a whole contest at another level.
$ sundaes --seed 9
SUNDAES DOWN THE COUNTER

Slide sundaes from the left, and earn more in tips than the computer does.
"tulip 44" sends your tulip about 44 inches, or farther if it crosses water.
"aim tulip 44" shows what might happen first.

  (4) your glass, with 4 scoops     [4] the computer's     ~ wet and fast
   O  a stool     . in one customer's reach     * in two customers' reach

Level: normal ("level easy", "level normal" or "level hard" changes it)

--- Round 1 of 2 ---

  ===============|=====~~~~==============================~~~~======
                     .....O..***..O..***..O..***..O..***..O.....
  0              15       24      32      40      48      56      64
                         Ada     Bert    Cleo    Dot     Earl
                          3c      3c      4c      4c      5c

Wet:      21-24, 55-58
You have: dish(2) 8oz  mug(3) 25oz  tulip(4) 15oz  parfait(5) 17oz  boat(7) 24oz
It has:   dish[2] 8oz  mug[3] 25oz  tulip[4] 15oz  parfait[5] 17oz  boat[7] 24oz
Tips:     you 0c, the computer 0c

Your slide? (GLASS PUSH, aim GLASS PUSH, look, help or quit)
> boat 50

You push the boat at 50, and it comes out 2 too soft.
  Your boat stops at 50.
  Dot eats from your boat, and tips 4c.

                                                   (6)
  ===============|=====~~~~==============================~~~~======
                     .....O..***..O..***..O..***..O..***..O.....
  0              15       24      32      40      48      56      64
                         Ada     Bert    Cleo    Dot     Earl
                          3c      3c      4c      4c      5c

Wet:      21-24, 55-58
At 50:    your boat(6) 21oz
You have: dish(2) 8oz  mug(3) 25oz  tulip(4) 15oz  parfait(5) 17oz
It has:   dish[2] 8oz  mug[3] 25oz  tulip[4] 15oz  parfait[5] 17oz  boat[7] 24oz
Tips:     you 4c, the computer 0c

The computer pushes the mug at 59, and it comes out 2 too soft.
  The computer's mug stops at 47.
  Your boat takes a knock and stops at 63.
  Dot eats from the computer's mug, and tips 4c.

                                                [2]             (6)
  ===============|=====~~~~==============================~~~~======
                     .....O..***..O..***..O..***..O..***..O.....
  0              15       24      32      40      48      56      64
                         Ada     Bert    Cleo    Dot     Earl
                          3c      3c      4c      4c      5c

Wet:      21-24, 55-58
At 47:    the computer's mug[2] 22oz
At 63:    your boat(6) 21oz
You have: dish(2) 8oz  mug(3) 25oz  tulip(4) 15oz  parfait(5) 17oz
It has:   dish[2] 8oz  tulip[4] 15oz  parfait[5] 17oz  boat[7] 24oz
Tips:     you 4c, the computer 4c

Your slide? (GLASS PUSH, aim GLASS PUSH, look, help or quit)
> parfait 44

You push the parfait at 44, and it comes out 1 too soft.
  Your parfait stops at 44.
  The computer's mug takes a knock and stops at 48.
  Cleo eats from your parfait, and tips 4c.
  Dot eats from the computer's mug, and tips 4c.

                                             (4) [1]            (6)
  ===============|=====~~~~==============================~~~~======
                     .....O..***..O..***..O..***..O..***..O.....
  0              15       24      32      40      48      56      64
                         Ada     Bert    Cleo    Dot     Earl
                          3c      3c      4c      4c      5c

Wet:      21-24, 55-58
At 44:    your parfait(4) 14oz
At 48:    the computer's mug[1] 19oz
At 63:    your boat(6) 21oz
You have: dish(2) 8oz  mug(3) 25oz  tulip(4) 15oz
It has:   dish[2] 8oz  tulip[4] 15oz  parfait[5] 17oz  boat[7] 24oz
Tips:     you 8c, the computer 8c

The computer pushes the boat at 38, and it comes out just right.
  The computer's boat stops at 40.
  Cleo eats from the computer's boat, and tips 4c.
  Dot finishes the computer's mug, and tips 4c.

                                         [6] (4)                (6)
  ===============|=====~~~~==============================~~~~======
                     .....O..***..O..***..O..***..O..***..O.....
  0              15       24      32      40      48      56      64
                         Ada     Bert    Cleo    Dot     Earl
                          3c      3c      4c      4c      5c

Wet:      21-24, 55-58
At 40:    the computer's boat[6] 21oz
At 44:    your parfait(4) 14oz
At 63:    your boat(6) 21oz
You have: dish(2) 8oz  mug(3) 25oz  tulip(4) 15oz
It has:   dish[2] 8oz  tulip[4] 15oz  parfait[5] 17oz
Tips:     you 8c, the computer 16c

Your slide? (GLASS PUSH, aim GLASS PUSH, look, help or quit)
> tulip 44

You push the tulip at 44, and it comes out 1 too hard.
  Your tulip stops at 37.
  The computer's boat takes a knock and stops at 41.
  Your parfait takes a knock and stops at 49.
  Bert eats from your tulip, and tips 3c.
  Cleo eats from the computer's boat, and tips 4c.
  Dot eats from your parfait, and tips 4c.

                                      (3) [5]     (3)           (6)
  ===============|=====~~~~==============================~~~~======
                     .....O..***..O..***..O..***..O..***..O.....
  0              15       24      32      40      48      56      64
                         Ada     Bert    Cleo    Dot     Earl
                          3c      3c      4c      4c      5c

Wet:      21-24, 55-58
At 37:    your tulip(3) 12oz
At 41:    the computer's boat[5] 18oz
At 49:    your parfait(3) 11oz
At 63:    your boat(6) 21oz
You have: dish(2) 8oz  mug(3) 25oz
It has:   dish[2] 8oz  tulip[4] 15oz  parfait[5] 17oz
Tips:     you 15c, the computer 20c

The computer pushes the parfait at 29, and it comes out just right.
  The computer's parfait stops at 31.
  Bert eats from the computer's parfait, and tips 3c.
  Cleo eats from the computer's boat, and tips 4c.
  Dot eats from your parfait, and tips 4c.

                                [4]   (3) [4]     (2)           (6)
  ===============|=====~~~~==============================~~~~======
                     .....O..***..O..***..O..***..O..***..O.....
  0              15       24      32      40      48      56      64
                         Ada     Bert    Cleo    Dot     Earl
                          3c      3c      4c      4c      5c

Wet:      21-24, 55-58
At 31:    the computer's parfait[4] 14oz
At 37:    your tulip(3) 12oz
At 41:    the computer's boat[4] 15oz
At 49:    your parfait(2) 8oz
At 63:    your boat(6) 21oz
You have: dish(2) 8oz  mug(3) 25oz
It has:   dish[2] 8oz  tulip[4] 15oz
Tips:     you 19c, the computer 27c

Your slide? (GLASS PUSH, aim GLASS PUSH, look, help or quit)
> mug 36

You push the mug at 36, and it comes out 1 too hard.
  Your mug stops at 30.
  The computer's parfait takes a knock and stops at 34.
  Your tulip takes a knock and stops at 38.
  The computer's boat takes a knock and stops at 46.
  Bert eats from the computer's parfait, and tips 3c.
  Cleo eats from your tulip, and tips 4c.
  Dot eats from your parfait, and tips 4c.

                               (3) [3] (2)     [4](1)           (6)
  ===============|=====~~~~==============================~~~~======
                     .....O..***..O..***..O..***..O..***..O.....
  0              15       24      32      40      48      56      64
                         Ada     Bert    Cleo    Dot     Earl
                          3c      3c      4c      4c      5c

Wet:      21-24, 55-58
At 30:    your mug(3) 25oz
At 34:    the computer's parfait[3] 11oz
At 38:    your tulip(2) 9oz
At 46:    the computer's boat[4] 15oz
At 49:    your parfait(1) 5oz
At 63:    your boat(6) 21oz
You have: dish(2) 8oz
It has:   dish[2] 8oz  tulip[4] 15oz
Tips:     you 27c, the computer 30c

The computer pushes the tulip at 64, and it comes out just right.
  The computer's tulip stops at 27.
  Your mug takes a knock and stops at 34.
  The computer's parfait takes a knock and stops at 38.
  Your tulip takes a knock and stops at 43.
  The computer's boat takes a knock and stops at 48.
  Your parfait takes a knock and stops at 60.
  Ada eats from the computer's tulip, and tips 3c.
  Bert eats from your mug, and tips 3c.
  Cleo eats from the computer's parfait, and tips 4c.
  Dot eats from the computer's boat, and tips 4c.
  Earl finishes your parfait, and tips 5c.

                            [3]    (2) [2]  (2)  [3]            (6)
  ===============|=====~~~~==============================~~~~======
                     .....O..***..O..***..O..***..O..***..O.....
  0              15       24      32      40      48      56      64
                         Ada     Bert    Cleo    Dot     Earl
                          3c      3c      4c      4c      5c

Wet:      21-24, 55-58
At 27:    the computer's tulip[3] 12oz
At 34:    your mug(2) 22oz
At 38:    the computer's parfait[2] 8oz
At 43:    your tulip(2) 9oz
At 48:    the computer's boat[3] 12oz
At 63:    your boat(6) 21oz
You have: dish(2) 8oz
It has:   dish[2] 8oz
Tips:     you 35c, the computer 41c

Your slide? (GLASS PUSH, aim GLASS PUSH, look, help or quit)
> dish 36

You push the dish at 36, and it comes out 2 too hard.
  Your dish stops at 24.
  The computer's tulip takes a knock and stops at 31.
  Your mug takes a knock and stops at 35.
  The computer's parfait takes a knock and stops at 39.
  Ada eats from your dish, and tips 3c.
  Bert eats from the computer's tulip, and tips 3c.
  Cleo eats from the computer's parfait, and tips 4c.
  Dot eats from the computer's boat, and tips 4c.

                         (1)    [2] (2) [1] (2)  [2]            (6)
  ===============|=====~~~~==============================~~~~======
                     .....O..***..O..***..O..***..O..***..O.....
  0              15       24      32      40      48      56      64
                         Ada     Bert    Cleo    Dot     Earl
                          3c      3c      4c      4c      5c

Wet:      21-24, 55-58
At 24:    your dish(1) 5oz
At 31:    the computer's tulip[2] 9oz
At 35:    your mug(2) 22oz
At 39:    the computer's parfait[1] 5oz
At 43:    your tulip(2) 9oz
At 48:    the computer's boat[2] 9oz
At 63:    your boat(6) 21oz
You have: empty
It has:   dish[2] 8oz
Tips:     you 38c, the computer 52c

The computer pushes the dish at 27, and it comes out just right.
  The computer's dish stops at 22.
  Your dish takes a knock and stops at 28.
  The computer's tulip takes a knock and stops at 32.
  Ada eats from the computer's dish, and tips 3c.
  Bert eats from the computer's tulip, and tips 3c.
  Cleo finishes the computer's parfait, and tips 4c.
  Dot eats from the computer's boat, and tips 4c.

                       [1]   (1) [1](2)     (2)  [1]            (6)
  ===============|=====~~~~==============================~~~~======
                     .....O..***..O..***..O..***..O..***..O.....
  0              15       24      32      40      48      56      64
                         Ada     Bert    Cleo    Dot     Earl
                          3c      3c      4c      4c      5c

Wet:      21-24, 55-58
At 22:    the computer's dish[1] 5oz
At 28:    your dish(1) 5oz
At 32:    the computer's tulip[1] 6oz
At 35:    your mug(2) 22oz
At 43:    your tulip(2) 9oz
At 48:    the computer's boat[1] 6oz
At 63:    your boat(6) 21oz
You have: empty
It has:   empty
Tips:     you 38c, the computer 66c

The glasses are cleared, the counter is wiped and the trays are filled.

--- Round 2 of 2 ---

  ===============|==========~~~~~~~~~~============~~~~~~~~=========
                     .....O..***..O..***..O..***..O..***..O.....
  0              15       24      32      40      48      56      64
                         Ada     Bert    Cleo    Dot     Earl
                          3c      3c      4c      4c      5c

Wet:      26-35, 48-55
You have: dish(2) 8oz  mug(3) 25oz  tulip(4) 15oz  parfait(5) 17oz  boat(7) 24oz
It has:   dish[2] 8oz  mug[3] 25oz  tulip[4] 15oz  parfait[5] 17oz  boat[7] 24oz
Tips:     you 38c, the computer 66c

The computer pushes the boat at 39, and it comes out just right.
  The computer's boat stops at 44.
  Cleo eats from the computer's boat, and tips 4c.
  Dot eats from the computer's boat, and tips 4c.

                                             [5]
  ===============|==========~~~~~~~~~~============~~~~~~~~=========
                     .....O..***..O..***..O..***..O..***..O.....
  0              15       24      32      40      48      56      64
                         Ada     Bert    Cleo    Dot     Earl
                          3c      3c      4c      4c      5c

Wet:      26-35, 48-55
At 44:    the computer's boat[5] 18oz
You have: dish(2) 8oz  mug(3) 25oz  tulip(4) 15oz  parfait(5) 17oz  boat(7) 24oz
It has:   dish[2] 8oz  mug[3] 25oz  tulip[4] 15oz  parfait[5] 17oz
Tips:     you 38c, the computer 74c

Your slide? (GLASS PUSH, aim GLASS PUSH, look, help or quit)
> boat 28

You push the boat at 28, and it comes out 1 too hard.
  Your boat stops at 32.
  Bert eats from your boat, and tips 3c.
  Cleo eats from the computer's boat, and tips 4c.
  Dot eats from the computer's boat, and tips 4c.

                                 (6)         [3]
  ===============|==========~~~~~~~~~~============~~~~~~~~=========
                     .....O..***..O..***..O..***..O..***..O.....
  0              15       24      32      40      48      56      64
                         Ada     Bert    Cleo    Dot     Earl
                          3c      3c      4c      4c      5c

Wet:      26-35, 48-55
At 32:    your boat(6) 21oz
At 44:    the computer's boat[3] 12oz
You have: dish(2) 8oz  mug(3) 25oz  tulip(4) 15oz  parfait(5) 17oz
It has:   dish[2] 8oz  mug[3] 25oz  tulip[4] 15oz  parfait[5] 17oz
Tips:     you 41c, the computer 82c

The computer pushes the parfait at 51, and it comes out 3 too hard.
  The computer's parfait stops at 29.
  Your boat takes a knock and stops at 42.
  The computer's boat takes a knock and stops at 59.
  Ada eats from the computer's parfait, and tips 3c.
  Bert eats from the computer's parfait, and tips 3c.
  Cleo eats from your boat, and tips 4c.
  Earl eats from the computer's boat, and tips 5c.

                              [3]          (5)              [2]
  ===============|==========~~~~~~~~~~============~~~~~~~~=========
                     .....O..***..O..***..O..***..O..***..O.....
  0              15       24      32      40      48      56      64
                         Ada     Bert    Cleo    Dot     Earl
                          3c      3c      4c      4c      5c

Wet:      26-35, 48-55
At 29:    the computer's parfait[3] 11oz
At 42:    your boat(5) 18oz
At 59:    the computer's boat[2] 9oz
You have: dish(2) 8oz  mug(3) 25oz  tulip(4) 15oz  parfait(5) 17oz
It has:   dish[2] 8oz  mug[3] 25oz  tulip[4] 15oz
Tips:     you 45c, the computer 93c

Your slide? (GLASS PUSH, aim GLASS PUSH, look, help or quit)
> parfait 44

You push the parfait at 44, and it comes out 3 too hard.
  Your parfait stops at 30.
  The computer's parfait takes a knock and stops at 39.
  Your boat takes a knock and stops at 52.
  Bert eats from your parfait, and tips 3c.
  Cleo eats from the computer's parfait, and tips 4c.
  Dot eats from your boat, and tips 4c.
  Earl eats from the computer's boat, and tips 5c.

                               (4)      [2]          (4)    [1]
  ===============|==========~~~~~~~~~~============~~~~~~~~=========
                     .....O..***..O..***..O..***..O..***..O.....
  0              15       24      32      40      48      56      64
                         Ada     Bert    Cleo    Dot     Earl
                          3c      3c      4c      4c      5c

Wet:      26-35, 48-55
At 30:    your parfait(4) 14oz
At 39:    the computer's parfait[2] 8oz
At 52:    your boat(4) 15oz
At 59:    the computer's boat[1] 6oz
You have: dish(2) 8oz  mug(3) 25oz  tulip(4) 15oz
It has:   dish[2] 8oz  mug[3] 25oz  tulip[4] 15oz
Tips:     you 52c, the computer 102c

The computer pushes the mug at 22, and it comes out 3 too hard.
  The computer's mug stops at 25.
  Ada eats from the computer's mug, and tips 3c.
  Bert eats from your parfait, and tips 3c.
  Cleo eats from the computer's parfait, and tips 4c.
  Dot eats from your boat, and tips 4c.
  Earl finishes the computer's boat, and tips 5c.

                          [2]  (3)      [1]          (3)
  ===============|==========~~~~~~~~~~============~~~~~~~~=========
                     .....O..***..O..***..O..***..O..***..O.....
  0              15       24      32      40      48      56      64
                         Ada     Bert    Cleo    Dot     Earl
                          3c      3c      4c      4c      5c

Wet:      26-35, 48-55
At 25:    the computer's mug[2] 22oz
At 30:    your parfait(3) 11oz
At 39:    the computer's parfait[1] 5oz
At 52:    your boat(3) 12oz
You have: dish(2) 8oz  mug(3) 25oz  tulip(4) 15oz
It has:   dish[2] 8oz  tulip[4] 15oz
Tips:     you 59c, the computer 114c

Your slide? (GLASS PUSH, aim GLASS PUSH, look, help or quit)
> tulip 50

You push the tulip at 50, and it comes out 1 too hard.
  Your tulip stops at 22.
  The computer's mug takes a knock and stops at 32.
  Your parfait takes a knock and stops at 39.
  The computer's parfait takes a knock and stops at 48.
  Your boat takes a knock and stops at 57.
  Ada eats from your tulip, and tips 3c.
  Bert eats from the computer's mug, and tips 3c.
  Cleo eats from your parfait, and tips 4c.
  Dot finishes the computer's parfait, and tips 4c.
  Earl eats from your boat, and tips 5c.

                       (3)       [1]    (2)               (2)
  ===============|==========~~~~~~~~~~============~~~~~~~~=========
                     .....O..***..O..***..O..***..O..***..O.....
  0              15       24      32      40      48      56      64
                         Ada     Bert    Cleo    Dot     Earl
                          3c      3c      4c      4c      5c

Wet:      26-35, 48-55
At 22:    your tulip(3) 12oz
At 32:    the computer's mug[1] 19oz
At 39:    your parfait(2) 8oz
At 57:    your boat(2) 9oz
You have: dish(2) 8oz  mug(3) 25oz
It has:   dish[2] 8oz  tulip[4] 15oz
Tips:     you 71c, the computer 121c

The computer pushes the tulip at 61, and it comes out 2 too hard.
  The computer's tulip stops at 21.
  Your tulip takes a knock and stops at 29.
  The computer's mug takes a knock and stops at 39.
  Your parfait takes a knock and stops at 54.
  Your boat takes a knock and stops at 64.
  Ada eats from the computer's tulip, and tips 3c.
  Bert eats from your tulip, and tips 3c.
  Cleo finishes the computer's mug, and tips 4c.
  Earl eats from your parfait, and tips 5c.

                      [3]     (2)                      (1)       (2)
  ===============|==========~~~~~~~~~~============~~~~~~~~=========
                     .....O..***..O..***..O..***..O..***..O.....
  0              15       24      32      40      48      56      64
                         Ada     Bert    Cleo    Dot     Earl
                          3c      3c      4c      4c      5c

Wet:      26-35, 48-55
At 21:    the computer's tulip[3] 12oz
At 29:    your tulip(2) 9oz
At 54:    your parfait(1) 5oz
At 64:    your boat(2) 9oz
You have: dish(2) 8oz  mug(3) 25oz
It has:   dish[2] 8oz
Tips:     you 79c, the computer 128c

Your slide? (GLASS PUSH, aim GLASS PUSH, look, help or quit)
> mug 28

You push the mug at 28, and it comes out just right.
  Your mug stops at 20.
  The computer's tulip takes a knock and stops at 27.
  Your tulip takes a knock and stops at 41.
  Ada eats from the computer's tulip, and tips 3c.
  Bert eats from the computer's tulip, and tips 3c.
  Cleo eats from your tulip, and tips 4c.
  Earl finishes your parfait, and tips 5c.

                     (3)    [1]           (1)                    (2)
  ===============|==========~~~~~~~~~~============~~~~~~~~=========
                     .....O..***..O..***..O..***..O..***..O.....
  0              15       24      32      40      48      56      64
                         Ada     Bert    Cleo    Dot     Earl
                          3c      3c      4c      4c      5c

Wet:      26-35, 48-55
At 20:    your mug(3) 25oz
At 27:    the computer's tulip[1] 6oz
At 41:    your tulip(1) 6oz
At 64:    your boat(2) 9oz
You have: dish(2) 8oz
It has:   dish[2] 8oz
Tips:     you 88c, the computer 134c

The computer pushes the dish at 10, and it comes out 1 too soft.
  The computer's dish stops short of the line, so it's taken away.
  Ada finishes the computer's tulip, and tips 3c.
  Cleo finishes your tulip, and tips 4c.

                     (3)                                         (2)
  ===============|==========~~~~~~~~~~============~~~~~~~~=========
                     .....O..***..O..***..O..***..O..***..O.....
  0              15       24      32      40      48      56      64
                         Ada     Bert    Cleo    Dot     Earl
                          3c      3c      4c      4c      5c

Wet:      26-35, 48-55
At 20:    your mug(3) 25oz
At 64:    your boat(2) 9oz
You have: dish(2) 8oz
It has:   empty
Tips:     you 92c, the computer 137c

Your slide? (GLASS PUSH, aim GLASS PUSH, look, help or quit)
> restart
You wipe the counter and start over.

--- Round 1 of 2 ---

  ===============|=====~~~~==============================~~~~======
                     .....O..***..O..***..O..***..O..***..O.....
  0              15       24      32      40      48      56      64
                         Ada     Bert    Cleo    Dot     Earl
                          3c      3c      4c      4c      5c

Wet:      21-24, 55-58
You have: dish(2) 8oz  mug(3) 25oz  tulip(4) 15oz  parfait(5) 17oz  boat(7) 24oz
It has:   dish[2] 8oz  mug[3] 25oz  tulip[4] 15oz  parfait[5] 17oz  boat[7] 24oz
Tips:     you 0c, the computer 0c

Your slide? (GLASS PUSH, aim GLASS PUSH, look, help or quit)
> level easy
Level: easy

Your slide? (GLASS PUSH, aim GLASS PUSH, look, help or quit)
> dish 50

You push the dish at 50, and it comes out 2 too soft.
  Your dish stops at 50.
  Dot eats from your dish, and tips 4c.

                                                   (1)
  ===============|=====~~~~==============================~~~~======
                     .....O..***..O..***..O..***..O..***..O.....
  0              15       24      32      40      48      56      64
                         Ada     Bert    Cleo    Dot     Earl
                          3c      3c      4c      4c      5c

Wet:      21-24, 55-58
At 50:    your dish(1) 5oz
You have: mug(3) 25oz  tulip(4) 15oz  parfait(5) 17oz  boat(7) 24oz
It has:   dish[2] 8oz  mug[3] 25oz  tulip[4] 15oz  parfait[5] 17oz  boat[7] 24oz
Tips:     you 4c, the computer 0c

The computer pushes the boat at 50, and it comes out 2 too soft.
  The computer's boat stops at 48.
  Your dish takes a knock and stops at 58.
  Dot eats from the computer's boat, and tips 4c.
  Earl finishes your dish, and tips 5c.

                                                 [6]
  ===============|=====~~~~==============================~~~~======
                     .....O..***..O..***..O..***..O..***..O.....
  0              15       24      32      40      48      56      64
                         Ada     Bert    Cleo    Dot     Earl
                          3c      3c      4c      4c      5c

Wet:      21-24, 55-58
At 48:    the computer's boat[6] 21oz
You have: mug(3) 25oz  tulip(4) 15oz  parfait(5) 17oz  boat(7) 24oz
It has:   dish[2] 8oz  mug[3] 25oz  tulip[4] 15oz  parfait[5] 17oz
Tips:     you 9c, the computer 4c

Your slide? (GLASS PUSH, aim GLASS PUSH, look, help or quit)
> tulip 68

You push the tulip at 68, and it comes out 1 too soft.
  Your tulip stops at 45.
  The computer's boat takes a knock and stops at 63.
  Cleo eats from your tulip, and tips 4c.
  Dot eats from your tulip, and tips 4c.

                                              (2)               [6]
  ===============|=====~~~~==============================~~~~======
                     .....O..***..O..***..O..***..O..***..O.....
  0              15       24      32      40      48      56      64
                         Ada     Bert    Cleo    Dot     Earl
                          3c      3c      4c      4c      5c

Wet:      21-24, 55-58
At 45:    your tulip(2) 9oz
At 63:    the computer's boat[6] 21oz
You have: mug(3) 25oz  parfait(5) 17oz  boat(7) 24oz
It has:   dish[2] 8oz  mug[3] 25oz  tulip[4] 15oz  parfait[5] 17oz
Tips:     you 17c, the computer 4c

The computer pushes the parfait at 50, and it comes out just right.
  The computer's parfait stops at 44.
  Your tulip takes a knock and stops at 60.
  Cleo eats from the computer's parfait, and tips 4c.
  Dot eats from the computer's parfait, and tips 4c.
  Earl eats from your tulip, and tips 5c.

                                             [3]             (1)[6]
  ===============|=====~~~~==============================~~~~======
                     .....O..***..O..***..O..***..O..***..O.....
  0              15       24      32      40      48      56      64
                         Ada     Bert    Cleo    Dot     Earl
                          3c      3c      4c      4c      5c

Wet:      21-24, 55-58
At 44:    the computer's parfait[3] 11oz
At 60:    your tulip(1) 6oz
At 63:    the computer's boat[6] 21oz
You have: mug(3) 25oz  parfait(5) 17oz  boat(7) 24oz
It has:   dish[2] 8oz  mug[3] 25oz  tulip[4] 15oz
Tips:     you 22c, the computer 12c

Your slide? (GLASS PUSH, aim GLASS PUSH, look, help or quit)
> mug 38

You push the mug at 38, and it comes out 1 too hard.
  Your mug stops at 41.
  Cleo eats from your mug, and tips 4c.
  Dot eats from the computer's parfait, and tips 4c.
  Earl finishes your tulip, and tips 5c.

                                          (2)[2]                [6]
  ===============|=====~~~~==============================~~~~======
                     .....O..***..O..***..O..***..O..***..O.....
  0              15       24      32      40      48      56      64
                         Ada     Bert    Cleo    Dot     Earl
                          3c      3c      4c      4c      5c

Wet:      21-24, 55-58
At 41:    your mug(2) 22oz
At 44:    the computer's parfait[2] 8oz
At 63:    the computer's boat[6] 21oz
You have: parfait(5) 17oz  boat(7) 24oz
It has:   dish[2] 8oz  mug[3] 25oz  tulip[4] 15oz
Tips:     you 31c, the computer 16c

The computer pushes the tulip at 51, and it comes out just right.
  The computer's tulip stops at 38.
  Your mug takes a knock and stops at 43.
  The computer's parfait takes a knock and stops at 58.
  Cleo eats from the computer's tulip, and tips 4c.
  Dot eats from your mug, and tips 4c.
  Earl eats from the computer's parfait, and tips 5c.

                                       [3]  (1)            [1]  [6]
  ===============|=====~~~~==============================~~~~======
                     .....O..***..O..***..O..***..O..***..O.....
  0              15       24      32      40      48      56      64
                         Ada     Bert    Cleo    Dot     Earl
                          3c      3c      4c      4c      5c

Wet:      21-24, 55-58
At 38:    the computer's tulip[3] 12oz
At 43:    your mug(1) 19oz
At 58:    the computer's parfait[1] 5oz
At 63:    the computer's boat[6] 21oz
You have: parfait(5) 17oz  boat(7) 24oz
It has:   dish[2] 8oz  mug[3] 25oz
Tips:     you 35c, the computer 25c

Your slide? (GLASS PUSH, aim GLASS PUSH, look, help or quit)
> boat 63

You push the boat at 63, and it comes out 1 too hard.
  Your boat stops at 37.
  The computer's tulip takes a knock and stops at 45.
  Your mug takes a knock and stops at 57.
  The computer's parfait takes a knock and stops at 61.
  The computer's boat takes a knock and sails off the end with 6 scoops. Crash!
  Bert eats from your boat, and tips 3c.
  Cleo eats from your boat, and tips 4c.
  Dot eats from the computer's tulip, and tips 4c.
  Earl finishes your mug, and tips 5c.

                                      (5)     [2]             [1]
  ===============|=====~~~~==============================~~~~======
                     .....O..***..O..***..O..***..O..***..O.....
  0              15       24      32      40      48      56      64
                         Ada     Bert    Cleo    Dot     Earl
                          3c      3c      4c      4c      5c

Wet:      21-24, 55-58
At 37:    your boat(5) 18oz
At 45:    the computer's tulip[2] 9oz
At 61:    the computer's parfait[1] 5oz
You have: parfait(5) 17oz
It has:   dish[2] 8oz  mug[3] 25oz
Tips:     you 47c, the computer 29c

The computer pushes the mug at 54, and it comes out just right.
  The computer's mug stops at 36.
  Your boat takes a knock and stops at 45.
  The computer's tulip takes a knock and stops at 60.
  The computer's parfait takes a knock and sails off the end with 1 scoop. Crash!
  Bert eats from the computer's mug, and tips 3c.
  Cleo eats from the computer's mug, and tips 4c.
  Dot eats from your boat, and tips 4c.
  Earl eats from the computer's tulip, and tips 5c.

                                     [1]      (4)            [1]
  ===============|=====~~~~==============================~~~~======
                     .....O..***..O..***..O..***..O..***..O.....
  0              15       24      32      40      48      56      64
                         Ada     Bert    Cleo    Dot     Earl
                          3c      3c      4c      4c      5c

Wet:      21-24, 55-58
At 36:    the computer's mug[1] 19oz
At 45:    your boat(4) 15oz
At 60:    the computer's tulip[1] 6oz
You have: parfait(5) 17oz
It has:   dish[2] 8oz
Tips:     you 51c, the computer 41c

Your slide? (GLASS PUSH, aim GLASS PUSH, look, help or quit)
> parfait 54

You push the parfait at 54, and it comes out 2 too hard.
  Your parfait stops at 33.
  The computer's mug takes a knock and stops at 43.
  Your boat takes a knock and stops at 57.
  Bert eats from your parfait, and tips 3c.
  Cleo finishes the computer's mug, and tips 4c.
  Earl eats from your boat, and tips 5c.

                                  (4)                     (3)[1]
  ===============|=====~~~~==============================~~~~======
                     .....O..***..O..***..O..***..O..***..O.....
  0              15       24      32      40      48      56      64
                         Ada     Bert    Cleo    Dot     Earl
                          3c      3c      4c      4c      5c

Wet:      21-24, 55-58
At 33:    your parfait(4) 14oz
At 57:    your boat(3) 12oz
At 60:    the computer's tulip[1] 6oz
You have: empty
It has:   dish[2] 8oz
Tips:     you 59c, the computer 45c

The computer pushes the dish at 50, and it comes out just right.
  The computer's dish stops at 30.
  Your parfait takes a knock and stops at 42.
  Bert eats from the computer's dish, and tips 3c.
  Cleo eats from your parfait, and tips 4c.
  Earl eats from your boat, and tips 5c.

                               [1]         (3)            (2)[1]
  ===============|=====~~~~==============================~~~~======
                     .....O..***..O..***..O..***..O..***..O.....
  0              15       24      32      40      48      56      64
                         Ada     Bert    Cleo    Dot     Earl
                          3c      3c      4c      4c      5c

Wet:      21-24, 55-58
At 30:    the computer's dish[1] 5oz
At 42:    your parfait(3) 11oz
At 57:    your boat(2) 9oz
At 60:    the computer's tulip[1] 6oz
You have: empty
It has:   empty
Tips:     you 68c, the computer 48c

The glasses are cleared, the counter is wiped and the trays are filled.

--- Round 2 of 2 ---

  ===============|==========~~~~~~~~~~============~~~~~~~~=========
                     .....O..***..O..***..O..***..O..***..O.....
  0              15       24      32      40      48      56      64
                         Ada     Bert    Cleo    Dot     Earl
                          3c      3c      4c      4c      5c

Wet:      26-35, 48-55
You have: dish(2) 8oz  mug(3) 25oz  tulip(4) 15oz  parfait(5) 17oz  boat(7) 24oz
It has:   dish[2] 8oz  mug[3] 25oz  tulip[4] 15oz  parfait[5] 17oz  boat[7] 24oz
Tips:     you 68c, the computer 48c

The computer pushes the boat at 39, and it comes out just right.
  The computer's boat stops at 44.
  Cleo eats from the computer's boat, and tips 4c.
  Dot eats from the computer's boat, and tips 4c.

                                             [5]
  ===============|==========~~~~~~~~~~============~~~~~~~~=========
                     .....O..***..O..***..O..***..O..***..O.....
  0              15       24      32      40      48      56      64
                         Ada     Bert    Cleo    Dot     Earl
                          3c      3c      4c      4c      5c

Wet:      26-35, 48-55
At 44:    the computer's boat[5] 18oz
You have: dish(2) 8oz  mug(3) 25oz  tulip(4) 15oz  parfait(5) 17oz  boat(7) 24oz
It has:   dish[2] 8oz  mug[3] 25oz  tulip[4] 15oz  parfait[5] 17oz
Tips:     you 68c, the computer 56c

Your slide? (GLASS PUSH, aim GLASS PUSH, look, help or quit)
> mug 61

You push the mug at 61, and it comes out 1 too hard.
  Your mug stops at 43.
  The computer's boat takes a knock and sails off the end with 5 scoops. Crash!
  Cleo eats from your mug, and tips 4c.
  Dot eats from your mug, and tips 4c.

                                            (1)
  ===============|==========~~~~~~~~~~============~~~~~~~~=========
                     .....O..***..O..***..O..***..O..***..O.....
  0              15       24      32      40      48      56      64
                         Ada     Bert    Cleo    Dot     Earl
                          3c      3c      4c      4c      5c

Wet:      26-35, 48-55
At 43:    your mug(1) 19oz
You have: dish(2) 8oz  tulip(4) 15oz  parfait(5) 17oz  boat(7) 24oz
It has:   dish[2] 8oz  mug[3] 25oz  tulip[4] 15oz  parfait[5] 17oz
Tips:     you 76c, the computer 56c

The computer pushes the parfait at 39, and it comes out 3 too hard.
  The computer's parfait stops at 40.
  Your mug takes a knock and stops at 48.
  Cleo eats from the computer's parfait, and tips 4c.
  Dot finishes your mug, and tips 4c.

                                         [4]
  ===============|==========~~~~~~~~~~============~~~~~~~~=========
                     .....O..***..O..***..O..***..O..***..O.....
  0              15       24      32      40      48      56      64
                         Ada     Bert    Cleo    Dot     Earl
                          3c      3c      4c      4c      5c

Wet:      26-35, 48-55
At 40:    the computer's parfait[4] 14oz
You have: dish(2) 8oz  tulip(4) 15oz  parfait(5) 17oz  boat(7) 24oz
It has:   dish[2] 8oz  mug[3] 25oz  tulip[4] 15oz
Tips:     you 80c, the computer 60c

Your slide? (GLASS PUSH, aim GLASS PUSH, look, help or quit)
> tulip 57

You push the tulip at 57, and it comes out 3 too hard.
  Your tulip stops at 38.
  The computer's parfait takes a knock and sails off the end with 4 scoops. Crash!
  Cleo eats from your tulip, and tips 4c.

                                       (3)
  ===============|==========~~~~~~~~~~============~~~~~~~~=========
                     .....O..***..O..***..O..***..O..***..O.....
  0              15       24      32      40      48      56      64
                         Ada     Bert    Cleo    Dot     Earl
                          3c      3c      4c      4c      5c

Wet:      26-35, 48-55
At 38:    your tulip(3) 12oz
You have: dish(2) 8oz  parfait(5) 17oz  boat(7) 24oz
It has:   dish[2] 8oz  mug[3] 25oz  tulip[4] 15oz
Tips:     you 84c, the computer 60c

The computer pushes the tulip at 47, and it comes out 3 too hard.
  The computer's tulip stops at 36.
  Your tulip takes a knock and stops at 61.
  Bert eats from the computer's tulip, and tips 3c.
  Cleo eats from the computer's tulip, and tips 4c.
  Earl eats from your tulip, and tips 5c.

                                     [2]                      (2)
  ===============|==========~~~~~~~~~~============~~~~~~~~=========
                     .....O..***..O..***..O..***..O..***..O.....
  0              15       24      32      40      48      56      64
                         Ada     Bert    Cleo    Dot     Earl
                          3c      3c      4c      4c      5c

Wet:      26-35, 48-55
At 36:    the computer's tulip[2] 9oz
At 61:    your tulip(2) 9oz
You have: dish(2) 8oz  parfait(5) 17oz  boat(7) 24oz
It has:   dish[2] 8oz  mug[3] 25oz
Tips:     you 89c, the computer 67c

Your slide? (GLASS PUSH, aim GLASS PUSH, look, help or quit)
> boat 35

You push the boat at 35, and it comes out 1 too hard.
  Your boat stops at 36.
  The computer's tulip takes a knock and stops at 47.
  Bert eats from your boat, and tips 3c.
  Cleo eats from your boat, and tips 4c.
  Dot eats from the computer's tulip, and tips 4c.
  Earl eats from your tulip, and tips 5c.

                                     (5)        [1]           (1)
  ===============|==========~~~~~~~~~~============~~~~~~~~=========
                     .....O..***..O..***..O..***..O..***..O.....
  0              15       24      32      40      48      56      64
                         Ada     Bert    Cleo    Dot     Earl
                          3c      3c      4c      4c      5c

Wet:      26-35, 48-55
At 36:    your boat(5) 18oz
At 47:    the computer's tulip[1] 6oz
At 61:    your tulip(1) 6oz
You have: dish(2) 8oz  parfait(5) 17oz
It has:   dish[2] 8oz  mug[3] 25oz
Tips:     you 101c, the computer 71c

The computer pushes the mug at 49, and it comes out 2 too hard.
  The computer's mug stops at 36.
  Your boat takes a knock and stops at 50.
  The computer's tulip takes a knock and stops at 58.
  Your tulip takes a knock and sails off the end with 1 scoop. Crash!
  Bert eats from the computer's mug, and tips 3c.
  Cleo eats from the computer's mug, and tips 4c.
  Dot eats from your boat, and tips 4c.
  Earl finishes the computer's tulip, and tips 5c.

                                     [1]           (4)
  ===============|==========~~~~~~~~~~============~~~~~~~~=========
                     .....O..***..O..***..O..***..O..***..O.....
  0              15       24      32      40      48      56      64
                         Ada     Bert    Cleo    Dot     Earl
                          3c      3c      4c      4c      5c

Wet:      26-35, 48-55
At 36:    the computer's mug[1] 19oz
At 50:    your boat(4) 15oz
You have: dish(2) 8oz  parfait(5) 17oz
It has:   dish[2] 8oz
Tips:     you 105c, the computer 83c

Your slide? (GLASS PUSH, aim GLASS PUSH, look, help or quit)
> dish 66

You push the dish at 66, and it comes out just right.
  Your dish stops at 29.
  The computer's mug takes a knock and stops at 46.
  Ada eats from your dish, and tips 3c.
  Bert finishes your dish, and tips 3c.
  Dot eats from your boat, and tips 4c.

                                               [1] (3)
  ===============|==========~~~~~~~~~~============~~~~~~~~=========
                     .....O..***..O..***..O..***..O..***..O.....
  0              15       24      32      40      48      56      64
                         Ada     Bert    Cleo    Dot     Earl
                          3c      3c      4c      4c      5c

Wet:      26-35, 48-55
At 46:    the computer's mug[1] 19oz
At 50:    your boat(3) 12oz
You have: parfait(5) 17oz
It has:   dish[2] 8oz
Tips:     you 115c, the computer 83c

The computer pushes the dish at 49, and it comes out 1 too soft.
  The computer's dish stops at 42.
  The computer's mug takes a knock and stops at 47.
  Your boat takes a knock and stops at 54.
  Cleo eats from the computer's dish, and tips 4c.
  Dot finishes the computer's mug, and tips 4c.
  Earl eats from your boat, and tips 5c.

                                           [1]         (2)
  ===============|==========~~~~~~~~~~============~~~~~~~~=========
                     .....O..***..O..***..O..***..O..***..O.....
  0              15       24      32      40      48      56      64
                         Ada     Bert    Cleo    Dot     Earl
                          3c      3c      4c      4c      5c

Wet:      26-35, 48-55
At 42:    the computer's dish[1] 5oz
At 54:    your boat(2) 9oz
You have: parfait(5) 17oz
It has:   empty
Tips:     you 120c, the computer 91c

Your slide? (GLASS PUSH, aim GLASS PUSH, look, help or quit)
> parfait 36

You push the parfait at 36, and it comes out 1 too hard.
  Your parfait stops at 40.
  The computer's dish takes a knock and stops at 47.
  Cleo eats from your parfait, and tips 4c.
  Dot finishes the computer's dish, and tips 4c.
  Earl eats from your boat, and tips 5c.

                                         (4)           (1)
  ===============|==========~~~~~~~~~~============~~~~~~~~=========
                     .....O..***..O..***..O..***..O..***..O.....
  0              15       24      32      40      48      56      64
                         Ada     Bert    Cleo    Dot     Earl
                          3c      3c      4c      4c      5c

Wet:      26-35, 48-55
At 40:    your parfait(4) 14oz
At 54:    your boat(1) 6oz
You have: empty
It has:   empty
Tips:     you 129c, the computer 95c

Closing time. Your tip jar is fuller: you win!
For a tougher contest, try --level normal.
