# Glasses on water press on those that have left it.
$ sundaes --seed 185 --level easy
SUNDAES DOWN THE COUNTER

Slide sundaes from the left, and earn more in tips than the computer does.
"tulip 44" sends your tulip about 44 inches, or farther if it crosses water.
"aim tulip 44" shows what might happen first.

  (4) your glass, with 4 scoops     [4] the computer's     ~ wet and fast
   O  a stool     . in one customer's reach     * in two customers' reach

Level: easy ("level easy", "level normal" or "level hard" changes it)

--- Round 1 of 2 ---

  ===============|=============~~~~~~~=====================~~~~~===
                     .....O..***..O..***..O..***..O..***..O.....
  0              15       24      32      40      48      56      64
                         Ada     Bert    Cleo    Dot     Earl
                          3c      3c      4c      4c      5c

Wet:      29-35, 57-61
You have: dish(2) 8oz  mug(3) 25oz  tulip(4) 15oz  parfait(5) 17oz  boat(7) 24oz
It has:   dish[2] 8oz  mug[3] 25oz  tulip[4] 15oz  parfait[5] 17oz  boat[7] 24oz
Tips:     you 0c, the computer 0c

Your slide? (GLASS PUSH, aim GLASS PUSH, look, help or quit)
> dish 24

You push the dish at 24, and it comes out 1 too hard.
  Your dish stops at 25.
  Ada eats from your dish, and tips 3c.

                          (1)
  ===============|=============~~~~~~~=====================~~~~~===
                     .....O..***..O..***..O..***..O..***..O.....
  0              15       24      32      40      48      56      64
                         Ada     Bert    Cleo    Dot     Earl
                          3c      3c      4c      4c      5c

Wet:      29-35, 57-61
At 25:    your dish(1) 5oz
You have: mug(3) 25oz  tulip(4) 15oz  parfait(5) 17oz  boat(7) 24oz
It has:   dish[2] 8oz  mug[3] 25oz  tulip[4] 15oz  parfait[5] 17oz  boat[7] 24oz
Tips:     you 3c, the computer 0c

The computer pushes the boat at 49, and it comes out 2 too soft.
  The computer's boat stops at 38.
  Your dish takes a knock and sails off the end with 1 scoop. Crash!
  Cleo eats from the computer's boat, and tips 4c.

                                       [6]
  ===============|=============~~~~~~~=====================~~~~~===
                     .....O..***..O..***..O..***..O..***..O.....
  0              15       24      32      40      48      56      64
                         Ada     Bert    Cleo    Dot     Earl
                          3c      3c      4c      4c      5c

Wet:      29-35, 57-61
At 38:    the computer's boat[6] 21oz
You have: mug(3) 25oz  tulip(4) 15oz  parfait(5) 17oz  boat(7) 24oz
It has:   dish[2] 8oz  mug[3] 25oz  tulip[4] 15oz  parfait[5] 17oz
Tips:     you 3c, the computer 4c

Your slide? (GLASS PUSH, aim GLASS PUSH, look, help or quit)
> tulip 34

You push the tulip at 34, and it comes out 1 too hard.
  Your tulip stops at 35.
  The computer's boat takes a knock and stops at 40.
  Bert eats from your tulip, and tips 3c.
  Cleo eats from the computer's boat, and tips 4c.

                                    (3)  [5]
  ===============|=============~~~~~~~=====================~~~~~===
                     .....O..***..O..***..O..***..O..***..O.....
  0              15       24      32      40      48      56      64
                         Ada     Bert    Cleo    Dot     Earl
                          3c      3c      4c      4c      5c

Wet:      29-35, 57-61
At 35:    your tulip(3) 12oz
At 40:    the computer's boat[5] 18oz
You have: mug(3) 25oz  parfait(5) 17oz  boat(7) 24oz
It has:   dish[2] 8oz  mug[3] 25oz  tulip[4] 15oz  parfait[5] 17oz
Tips:     you 6c, the computer 8c

The computer pushes the parfait at 49, and it comes out 1 too soft.
  The computer's parfait stops at 34.
  Your tulip takes a knock and stops at 37.
  The computer's boat takes a knock and stops at 48.
  Bert eats from the computer's parfait, and tips 3c.
  Cleo eats from your tulip, and tips 4c.
  Dot eats from the computer's boat, and tips 4c.

                                   [4](2)        [4]
  ===============|=============~~~~~~~=====================~~~~~===
                     .....O..***..O..***..O..***..O..***..O.....
  0              15       24      32      40      48      56      64
                         Ada     Bert    Cleo    Dot     Earl
                          3c      3c      4c      4c      5c

Wet:      29-35, 57-61
At 34:    the computer's parfait[4] 14oz
At 37:    your tulip(2) 9oz
At 48:    the computer's boat[4] 15oz
You have: mug(3) 25oz  parfait(5) 17oz  boat(7) 24oz
It has:   dish[2] 8oz  mug[3] 25oz  tulip[4] 15oz
Tips:     you 10c, the computer 15c

Your slide? (GLASS PUSH, aim GLASS PUSH, look, help or quit)
> aim boat 46
  push  chance  you   it  glasses
    43    1/16   7c   9c  boat(7) to 34, parfait[4] to 37, tulip(2) to 45, boat[4] to 52
    44    2/16   7c   9c  boat(7) to 34, parfait[4] to 37, tulip(2) to 45, boat[4] to 53
    45    3/16   7c   9c  boat(7) to 34, parfait[4] to 37, tulip(2) to 45, boat[4] to 54
    46    4/16   7c   9c  boat(7) to 34, parfait[4] to 37, tulip(2) to 45, boat[4] to 54
    47    3/16   7c   9c  boat(7) to 35, parfait[4] to 38, tulip(2) to 45, boat[4] to 55
    48    2/16   7c   9c  boat(7) to 35, parfait[4] to 38, tulip(2) to 45, boat[4] to 55
    49    1/16   7c   9c  boat(7) to 35, parfait[4] to 38, tulip(2) to 45, boat[4] to 56

Your slide? (GLASS PUSH, aim GLASS PUSH, look, help or quit)
> boat 46

You push the boat at 46, and it comes out 1 too soft.
  Your boat stops at 34.
  The computer's parfait takes a knock and stops at 37.
  Your tulip takes a knock and stops at 45.
  The computer's boat takes a knock and stops at 54.
  Bert eats from your boat, and tips 3c.
  Cleo eats from the computer's parfait, and tips 4c.
  Dot eats from your tulip, and tips 4c.
  Earl eats from the computer's boat, and tips 5c.

                                   (6)[3]     (1)      [3]
  ===============|=============~~~~~~~=====================~~~~~===
                     .....O..***..O..***..O..***..O..***..O.....
  0              15       24      32      40      48      56      64
                         Ada     Bert    Cleo    Dot     Earl
                          3c      3c      4c      4c      5c

Wet:      29-35, 57-61
At 34:    your boat(6) 21oz
At 37:    the computer's parfait[3] 11oz
At 45:    your tulip(1) 6oz
At 54:    the computer's boat[3] 12oz
You have: mug(3) 25oz  parfait(5) 17oz
It has:   dish[2] 8oz  mug[3] 25oz  tulip[4] 15oz
Tips:     you 17c, the computer 24c

The computer pushes the tulip at 50, and it comes out just right.
  The computer's tulip stops at 31.
  Your boat takes a knock and stops at 36.
  The computer's parfait takes a knock and stops at 43.
  Your tulip takes a knock and stops at 51.
  The computer's boat takes a knock and stops at 56.
  Bert eats from the computer's tulip, and tips 3c.
  Cleo eats from the computer's parfait, and tips 4c.
  Dot finishes your tulip, and tips 4c.
  Earl eats from the computer's boat, and tips 5c.

                                [3]  (6)    [2]          [2]
  ===============|=============~~~~~~~=====================~~~~~===
                     .....O..***..O..***..O..***..O..***..O.....
  0              15       24      32      40      48      56      64
                         Ada     Bert    Cleo    Dot     Earl
                          3c      3c      4c      4c      5c

Wet:      29-35, 57-61
At 31:    the computer's tulip[3] 12oz
At 36:    your boat(6) 21oz
At 43:    the computer's parfait[2] 8oz
At 56:    the computer's boat[2] 9oz
You have: mug(3) 25oz  parfait(5) 17oz
It has:   dish[2] 8oz  mug[3] 25oz
Tips:     you 21c, the computer 36c

Your slide? (GLASS PUSH, aim GLASS PUSH, look, help or quit)
> q
You hang up your apron.
