# The computer's mug starts a knock that passes back and forth down a line of four.
$ sundaes --seed 2671 --level easy
SUNDAES DOWN THE COUNTER

Slide sundaes from the left, and earn more in tips than the computer does.
"tulip 44" sends your tulip about 44 inches, or farther if it crosses water.
"aim tulip 44" shows what might happen first.

  (4) your glass, with 4 scoops     [4] the computer's     ~ wet and fast
   O  a stool     . in one customer's reach     * in two customers' reach

Level: easy ("level easy", "level normal" or "level hard" changes it)

--- Round 1 of 2 ---

  ===============|======~~~~===============~~~~~~==================
                     .....O..***..O..***..O..***..O..***..O.....
  0              15       24      32      40      48      56      64
                         Ada     Bert    Cleo    Dot     Earl
                          3c      3c      4c      4c      5c

Wet:      22-25, 41-46
You have: dish(2) 8oz  mug(3) 25oz  tulip(4) 15oz  parfait(5) 17oz  boat(7) 24oz
It has:   dish[2] 8oz  mug[3] 25oz  tulip[4] 15oz  parfait[5] 17oz  boat[7] 24oz
Tips:     you 0c, the computer 0c

Your slide? (GLASS PUSH, aim GLASS PUSH, look, help or quit)
> mug 27

You push the mug at 27, and it comes out just right.
  Your mug stops at 29.
  Ada eats from your mug, and tips 3c.
  Bert eats from your mug, and tips 3c.

                              (1)
  ===============|======~~~~===============~~~~~~==================
                     .....O..***..O..***..O..***..O..***..O.....
  0              15       24      32      40      48      56      64
                         Ada     Bert    Cleo    Dot     Earl
                          3c      3c      4c      4c      5c

Wet:      22-25, 41-46
At 29:    your mug(1) 19oz
You have: dish(2) 8oz  tulip(4) 15oz  parfait(5) 17oz  boat(7) 24oz
It has:   dish[2] 8oz  mug[3] 25oz  tulip[4] 15oz  parfait[5] 17oz  boat[7] 24oz
Tips:     you 6c, the computer 0c

The computer pushes the boat at 47, and it comes out 2 too hard.
  The computer's boat stops at 27.
  Your mug takes a knock and stops at 56.
  Ada eats from the computer's boat, and tips 3c.
  Bert eats from the computer's boat, and tips 3c.
  Earl finishes your mug, and tips 5c.

                            [5]
  ===============|======~~~~===============~~~~~~==================
                     .....O..***..O..***..O..***..O..***..O.....
  0              15       24      32      40      48      56      64
                         Ada     Bert    Cleo    Dot     Earl
                          3c      3c      4c      4c      5c

Wet:      22-25, 41-46
At 27:    the computer's boat[5] 18oz
You have: dish(2) 8oz  tulip(4) 15oz  parfait(5) 17oz  boat(7) 24oz
It has:   dish[2] 8oz  mug[3] 25oz  tulip[4] 15oz  parfait[5] 17oz
Tips:     you 11c, the computer 6c

Your slide? (GLASS PUSH, aim GLASS PUSH, look, help or quit)
> boat 24

You push the boat at 24, and it comes out 1 too soft.
  Your boat stops at 24.
  Ada eats from your boat, and tips 3c.
  Bert eats from the computer's boat, and tips 3c.

                         (6)[4]
  ===============|======~~~~===============~~~~~~==================
                     .....O..***..O..***..O..***..O..***..O.....
  0              15       24      32      40      48      56      64
                         Ada     Bert    Cleo    Dot     Earl
                          3c      3c      4c      4c      5c

Wet:      22-25, 41-46
At 24:    your boat(6) 21oz
At 27:    the computer's boat[4] 15oz
You have: dish(2) 8oz  tulip(4) 15oz  parfait(5) 17oz
It has:   dish[2] 8oz  mug[3] 25oz  tulip[4] 15oz  parfait[5] 17oz
Tips:     you 14c, the computer 9c

The computer pushes the parfait at 47, and it comes out 1 too hard.
  The computer's parfait stops at 21.
  Your boat takes a knock and stops at 26.
  The computer's boat takes a knock and stops at 47.
  Ada eats from your boat, and tips 3c.
  Dot eats from the computer's boat, and tips 4c.

                      [5]  (5)                  [3]
  ===============|======~~~~===============~~~~~~==================
                     .....O..***..O..***..O..***..O..***..O.....
  0              15       24      32      40      48      56      64
                         Ada     Bert    Cleo    Dot     Earl
                          3c      3c      4c      4c      5c

Wet:      22-25, 41-46
At 21:    the computer's parfait[5] 17oz
At 26:    your boat(5) 18oz
At 47:    the computer's boat[3] 12oz
You have: dish(2) 8oz  tulip(4) 15oz  parfait(5) 17oz
It has:   dish[2] 8oz  mug[3] 25oz  tulip[4] 15oz
Tips:     you 17c, the computer 13c

Your slide? (GLASS PUSH, aim GLASS PUSH, look, help or quit)
> dish 21

You push the dish at 21, and it comes out 1 too hard.
  Your dish stops at 18.
  The computer's parfait takes a knock and stops at 23.
  Ada eats from the computer's parfait, and tips 3c.
  Dot eats from the computer's boat, and tips 4c.

                   (2)  [4](5)                  [2]
  ===============|======~~~~===============~~~~~~==================
                     .....O..***..O..***..O..***..O..***..O.....
  0              15       24      32      40      48      56      64
                         Ada     Bert    Cleo    Dot     Earl
                          3c      3c      4c      4c      5c

Wet:      22-25, 41-46
At 18:    your dish(2) 8oz
At 23:    the computer's parfait[4] 14oz
At 26:    your boat(5) 18oz
At 47:    the computer's boat[2] 9oz
You have: tulip(4) 15oz  parfait(5) 17oz
It has:   dish[2] 8oz  mug[3] 25oz  tulip[4] 15oz
Tips:     you 17c, the computer 20c

The computer pushes the tulip at 48, and it comes out 3 too soft.
  The computer's tulip stops at 17.
  Your dish takes a knock and stops at 20.
  The computer's parfait takes a knock and stops at 26.
  Your boat takes a knock and stops at 35.
  Ada eats from the computer's parfait, and tips 3c.
  Bert eats from your boat, and tips 3c.
  Cleo eats from your boat, and tips 4c.
  Dot eats from the computer's boat, and tips 4c.

                  [4](2)   [3]      (3)         [1]
  ===============|======~~~~===============~~~~~~==================
                     .....O..***..O..***..O..***..O..***..O.....
  0              15       24      32      40      48      56      64
                         Ada     Bert    Cleo    Dot     Earl
                          3c      3c      4c      4c      5c

Wet:      22-25, 41-46
At 17:    the computer's tulip[4] 15oz
At 20:    your dish(2) 8oz
At 26:    the computer's parfait[3] 11oz
At 35:    your boat(3) 12oz
At 47:    the computer's boat[1] 6oz
You have: tulip(4) 15oz  parfait(5) 17oz
It has:   dish[2] 8oz  mug[3] 25oz
Tips:     you 24c, the computer 27c

Your slide? (GLASS PUSH, aim GLASS PUSH, look, help or quit)
> tulip 18

You push the tulip at 18, and it comes out 1 too hard.
  Your tulip stops short of the line, so it's taken away.
  The computer's tulip takes a knock and stops at 18.
  Your dish takes a knock and stops at 23.
  The computer's parfait takes a knock and stops at 27.
  Ada eats from your dish, and tips 3c.
  Bert eats from your boat, and tips 3c.
  Cleo eats from your boat, and tips 4c.
  Dot finishes the computer's boat, and tips 4c.

                   [4]  (1) [3]     (1)
  ===============|======~~~~===============~~~~~~==================
                     .....O..***..O..***..O..***..O..***..O.....
  0              15       24      32      40      48      56      64
                         Ada     Bert    Cleo    Dot     Earl
                          3c      3c      4c      4c      5c

Wet:      22-25, 41-46
At 18:    the computer's tulip[4] 15oz
At 23:    your dish(1) 5oz
At 27:    the computer's parfait[3] 11oz
At 35:    your boat(1) 6oz
You have: parfait(5) 17oz
It has:   dish[2] 8oz  mug[3] 25oz
Tips:     you 34c, the computer 31c

The computer pushes the mug at 52, and it comes out 1 too hard.
  The computer's mug stops at 19.
  The computer's tulip takes a knock and stops at 23.
  Your dish takes a knock and stops at 30.
  The computer's parfait takes a knock and stops at 46.
  Your boat takes a knock and stops at 60.
  Ada eats from the computer's tulip, and tips 3c.
  Bert finishes your dish, and tips 3c.
  Dot eats from the computer's parfait, and tips 4c.
  Earl finishes your boat, and tips 5c.

                    [3] [3]                    [2]
  ===============|======~~~~===============~~~~~~==================
                     .....O..***..O..***..O..***..O..***..O.....
  0              15       24      32      40      48      56      64
                         Ada     Bert    Cleo    Dot     Earl
                          3c      3c      4c      4c      5c

Wet:      22-25, 41-46
At 19:    the computer's mug[3] 25oz
At 23:    the computer's tulip[3] 12oz
At 46:    the computer's parfait[2] 8oz
You have: parfait(5) 17oz
It has:   dish[2] 8oz
Tips:     you 42c, the computer 38c

Your slide? (GLASS PUSH, aim GLASS PUSH, look, help or quit)
You hang up your apron.
