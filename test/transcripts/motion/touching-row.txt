# A knock into a row of touching glasses.
$ sundaes --seed 22 --level easy
SUNDAES DOWN THE COUNTER

Slide sundaes from the left, and earn more in tips than the computer does.
"tulip 44" sends your tulip about 44 inches, or farther if it crosses water.
"aim tulip 44" shows what might happen first.

  (4) your glass, with 4 scoops     [4] the computer's     ~ wet and fast
   O  a stool     . in one customer's reach     * in two customers' reach

Level: easy ("level easy", "level normal" or "level hard" changes it)

--- Round 1 of 2 ---

  ===============|=~~~~~~~~~~===============~~~~===================
                     .....O..***..O..***..O..***..O..***..O.....
  0              15       24      32      40      48      56      64
                         Ada     Bert    Cleo    Dot     Earl
                          3c      3c      4c      4c      5c

Wet:      17-26, 42-45
You have: dish(2) 8oz  mug(3) 25oz  tulip(4) 15oz  parfait(5) 17oz  boat(7) 24oz
It has:   dish[2] 8oz  mug[3] 25oz  tulip[4] 15oz  parfait[5] 17oz  boat[7] 24oz
Tips:     you 0c, the computer 0c

Your slide? (GLASS PUSH, aim GLASS PUSH, look, help or quit)
> mug 54

You push the mug at 54, and it comes out 3 too soft.
  Your mug stops at 58.
  Earl eats from your mug, and tips 5c.

                                                           (2)
  ===============|=~~~~~~~~~~===============~~~~===================
                     .....O..***..O..***..O..***..O..***..O.....
  0              15       24      32      40      48      56      64
                         Ada     Bert    Cleo    Dot     Earl
                          3c      3c      4c      4c      5c

Wet:      17-26, 42-45
At 58:    your mug(2) 22oz
You have: dish(2) 8oz  tulip(4) 15oz  parfait(5) 17oz  boat(7) 24oz
It has:   dish[2] 8oz  mug[3] 25oz  tulip[4] 15oz  parfait[5] 17oz  boat[7] 24oz
Tips:     you 5c, the computer 0c

The computer pushes the boat at 45, and it comes out 3 too hard.
  The computer's boat stops at 55.
  Earl eats from the computer's boat, and tips 5c.

                                                        [6](2)
  ===============|=~~~~~~~~~~===============~~~~===================
                     .....O..***..O..***..O..***..O..***..O.....
  0              15       24      32      40      48      56      64
                         Ada     Bert    Cleo    Dot     Earl
                          3c      3c      4c      4c      5c

Wet:      17-26, 42-45
At 55:    the computer's boat[6] 21oz
At 58:    your mug(2) 22oz
You have: dish(2) 8oz  tulip(4) 15oz  parfait(5) 17oz  boat(7) 24oz
It has:   dish[2] 8oz  mug[3] 25oz  tulip[4] 15oz  parfait[5] 17oz
Tips:     you 5c, the computer 5c

Your slide? (GLASS PUSH, aim GLASS PUSH, look, help or quit)
> tulip 45

You push the tulip at 45, and it comes out just right.
  Your tulip stops at 52.
  Dot eats from your tulip, and tips 4c.
  Earl eats from the computer's boat, and tips 5c.

                                                     (3)[5](2)
  ===============|=~~~~~~~~~~===============~~~~===================
                     .....O..***..O..***..O..***..O..***..O.....
  0              15       24      32      40      48      56      64
                         Ada     Bert    Cleo    Dot     Earl
                          3c      3c      4c      4c      5c

Wet:      17-26, 42-45
At 52:    your tulip(3) 12oz
At 55:    the computer's boat[5] 18oz
At 58:    your mug(2) 22oz
You have: dish(2) 8oz  parfait(5) 17oz  boat(7) 24oz
It has:   dish[2] 8oz  mug[3] 25oz  tulip[4] 15oz  parfait[5] 17oz
Tips:     you 9c, the computer 10c

The computer pushes the parfait at 45, and it comes out 2 too soft.
  The computer's parfait stops at 49.
  Dot eats from the computer's parfait, and tips 4c.
  Earl eats from the computer's boat, and tips 5c.

                                                  [4](3)[4](2)
  ===============|=~~~~~~~~~~===============~~~~===================
                     .....O..***..O..***..O..***..O..***..O.....
  0              15       24      32      40      48      56      64
                         Ada     Bert    Cleo    Dot     Earl
                          3c      3c      4c      4c      5c

Wet:      17-26, 42-45
At 49:    the computer's parfait[4] 14oz
At 52:    your tulip(3) 12oz
At 55:    the computer's boat[4] 15oz
At 58:    your mug(2) 22oz
You have: dish(2) 8oz  parfait(5) 17oz  boat(7) 24oz
It has:   dish[2] 8oz  mug[3] 25oz  tulip[4] 15oz
Tips:     you 9c, the computer 19c

Your slide? (GLASS PUSH, aim GLASS PUSH, look, help or quit)
> aim parfait 62
  push  chance  you   it  glasses
    59    1/16   0c   9c  parfait(5) to 46, boat[4] to 56, mug(2) to 63
    60    2/16   0c   9c  parfait(5) to 46, boat[4] to 56, mug(2) to 63
    61    3/16   0c   9c  parfait(5) to 46, boat[4] to 56, mug(2) to 63
    62    4/16   0c   9c  parfait(5) to 46, boat[4] to 56, mug(2) to 64
    63    3/16   0c   9c  parfait(5) to 46, boat[4] to 56, mug(2) to 64
    64    2/16   0c   9c  parfait(5) to 46, boat[4] to 56, mug(2) to 64
    65    1/16   0c   9c  parfait(5) to 46, boat[4] to 56, mug(2) to 64

Your slide? (GLASS PUSH, aim GLASS PUSH, look, help or quit)
> parfait 62

You push the parfait at 62, and it comes out 1 too soft.
  Your parfait stops at 46.
  The computer's boat takes a knock and stops at 56.
  Your mug takes a knock and stops at 63.
  Dot eats from the computer's parfait, and tips 4c.
  Earl eats from the computer's boat, and tips 5c.

                                               (5)[3](3) [3]    (2)
  ===============|=~~~~~~~~~~===============~~~~===================
                     .....O..***..O..***..O..***..O..***..O.....
  0              15       24      32      40      48      56      64
                         Ada     Bert    Cleo    Dot     Earl
                          3c      3c      4c      4c      5c

Wet:      17-26, 42-45
At 46:    your parfait(5) 17oz
At 49:    the computer's parfait[3] 11oz
At 52:    your tulip(3) 12oz
At 56:    the computer's boat[3] 12oz
At 63:    your mug(2) 22oz
You have: dish(2) 8oz  boat(7) 24oz
It has:   dish[2] 8oz  mug[3] 25oz  tulip[4] 15oz
Tips:     you 9c, the computer 28c

The computer pushes the tulip at 46, and it comes out 1 too hard.
  The computer's tulip stops at 43.
  The computer's parfait takes a knock and stops at 50.
  Your tulip takes a knock and stops at 53.
  The computer's boat takes a knock and stops at 59.
  Cleo eats from the computer's tulip, and tips 4c.
  Dot eats from the computer's parfait, and tips 4c.
  Earl eats from the computer's boat, and tips 5c.

                                            [3](5) [2](3)   [2] (2)
  ===============|=~~~~~~~~~~===============~~~~===================
                     .....O..***..O..***..O..***..O..***..O.....
  0              15       24      32      40      48      56      64
                         Ada     Bert    Cleo    Dot     Earl
                          3c      3c      4c      4c      5c

Wet:      17-26, 42-45
At 43:    the computer's tulip[3] 12oz
At 46:    your parfait(5) 17oz
At 50:    the computer's parfait[2] 8oz
At 53:    your tulip(3) 12oz
At 59:    the computer's boat[2] 9oz
At 63:    your mug(2) 22oz
You have: dish(2) 8oz  boat(7) 24oz
It has:   dish[2] 8oz  mug[3] 25oz
Tips:     you 9c, the computer 41c

Your slide? (GLASS PUSH, aim GLASS PUSH, look, help or quit)
> q
You hang up your apron.
