# Hard doesn't give up its dish just to nudge a glass that nobody can reach.
$ sundaes --seed 154 --level hard
SUNDAES DOWN THE COUNTER

Slide sundaes from the left, and earn more in tips than the computer does.
"tulip 44" sends your tulip about 44 inches, or farther if it crosses water.
"aim tulip 44" shows what might happen first.

  (4) your glass, with 4 scoops     [4] the computer's     ~ wet and fast
   O  a stool     . in one customer's reach     * in two customers' reach

Level: hard ("level easy", "level normal" or "level hard" changes it)

--- Round 1 of 2 ---

  ===============|=====~~~~===================~~~~~~~~~============
                     .....O..***..O..***..O..***..O..***..O.....
  0              15       24      32      40      48      56      64
                         Ada     Bert    Cleo    Dot     Earl
                          3c      3c      4c      4c      5c

Wet:      21-24, 44-52
You have: dish(2) 8oz  mug(3) 25oz  tulip(4) 15oz  parfait(5) 17oz  boat(7) 24oz
It has:   dish[2] 8oz  mug[3] 25oz  tulip[4] 15oz  parfait[5] 17oz  boat[7] 24oz
Tips:     you 0c, the computer 0c

Your slide? (GLASS PUSH, aim GLASS PUSH, look, help or quit)
> mug 47

You push the mug at 47, and it comes out 1 too hard.
  Your mug stops at 54.
  Earl eats from your mug, and tips 5c.

                                                       (2)
  ===============|=====~~~~===================~~~~~~~~~============
                     .....O..***..O..***..O..***..O..***..O.....
  0              15       24      32      40      48      56      64
                         Ada     Bert    Cleo    Dot     Earl
                          3c      3c      4c      4c      5c

Wet:      21-24, 44-52
At 54:    your mug(2) 22oz
You have: dish(2) 8oz  tulip(4) 15oz  parfait(5) 17oz  boat(7) 24oz
It has:   dish[2] 8oz  mug[3] 25oz  tulip[4] 15oz  parfait[5] 17oz  boat[7] 24oz
Tips:     you 5c, the computer 0c

The computer pushes the mug at 56, and it comes out 1 too soft.
  The computer's mug stops at 52.
  Your mug takes a knock and stops at 62.
  Dot eats from the computer's mug, and tips 4c.
  Earl eats from the computer's mug, and tips 5c.

                                                     [1]       (2)
  ===============|=====~~~~===================~~~~~~~~~============
                     .....O..***..O..***..O..***..O..***..O.....
  0              15       24      32      40      48      56      64
                         Ada     Bert    Cleo    Dot     Earl
                          3c      3c      4c      4c      5c

Wet:      21-24, 44-52
At 52:    the computer's mug[1] 19oz
At 62:    your mug(2) 22oz
You have: dish(2) 8oz  tulip(4) 15oz  parfait(5) 17oz  boat(7) 24oz
It has:   dish[2] 8oz  tulip[4] 15oz  parfait[5] 17oz  boat[7] 24oz
Tips:     you 5c, the computer 9c

Your slide? (GLASS PUSH, aim GLASS PUSH, look, help or quit)
> parfait 15

You push the parfait at 15, and it comes out 2 too hard.
  Your parfait stops at 17.
  Dot finishes the computer's mug, and tips 4c.

                  (5)                                          (2)
  ===============|=====~~~~===================~~~~~~~~~============
                     .....O..***..O..***..O..***..O..***..O.....
  0              15       24      32      40      48      56      64
                         Ada     Bert    Cleo    Dot     Earl
                          3c      3c      4c      4c      5c

Wet:      21-24, 44-52
At 17:    your parfait(5) 17oz
At 62:    your mug(2) 22oz
You have: dish(2) 8oz  tulip(4) 15oz  boat(7) 24oz
It has:   dish[2] 8oz  tulip[4] 15oz  parfait[5] 17oz  boat[7] 24oz
Tips:     you 5c, the computer 13c

The computer pushes the boat at 34, and it comes out just right.
  The computer's boat stops at 16.
  Your parfait takes a knock and stops at 40.
  Cleo eats from your parfait, and tips 4c.

                 [7]                     (4)                   (2)
  ===============|=====~~~~===================~~~~~~~~~============
                     .....O..***..O..***..O..***..O..***..O.....
  0              15       24      32      40      48      56      64
                         Ada     Bert    Cleo    Dot     Earl
                          3c      3c      4c      4c      5c

Wet:      21-24, 44-52
At 16:    the computer's boat[7] 24oz
At 40:    your parfait(4) 14oz
At 62:    your mug(2) 22oz
You have: dish(2) 8oz  tulip(4) 15oz  boat(7) 24oz
It has:   dish[2] 8oz  tulip[4] 15oz  parfait[5] 17oz
Tips:     you 9c, the computer 13c

Your slide? (GLASS PUSH, aim GLASS PUSH, look, help or quit)
You hang up your apron.
