# Hard gives up its glass for a tip.
$ sundaes --seed 61 --level hard
SUNDAES DOWN THE COUNTER

Slide sundaes from the left, and earn more in tips than the computer does.
"tulip 44" sends your tulip about 44 inches, or farther if it crosses water.
"aim tulip 44" shows what might happen first.

  (4) your glass, with 4 scoops     [4] the computer's     ~ wet and fast
   O  a stool     . in one customer's reach     * in two customers' reach

Level: hard ("level easy", "level normal" or "level hard" changes it)

--- Round 1 of 2 ---

  ===============|=======~~~~~~~~~~===========~~~~~~~~~============
                     .....O..***..O..***..O..***..O..***..O.....
  0              15       24      32      40      48      56      64
                         Ada     Bert    Cleo    Dot     Earl
                          3c      3c      4c      4c      5c

Wet:      23-32, 44-52
You have: dish(2) 8oz  mug(3) 25oz  tulip(4) 15oz  parfait(5) 17oz  boat(7) 24oz
It has:   dish[2] 8oz  mug[3] 25oz  tulip[4] 15oz  parfait[5] 17oz  boat[7] 24oz
Tips:     you 0c, the computer 0c

Your slide? (GLASS PUSH, aim GLASS PUSH, look, help or quit)
> dish 44

You push the dish at 44, and it comes out just right.
  Your dish stops at 53.
  Dot eats from your dish, and tips 4c.
  Earl finishes your dish, and tips 5c.


  ===============|=======~~~~~~~~~~===========~~~~~~~~~============
                     .....O..***..O..***..O..***..O..***..O.....
  0              15       24      32      40      48      56      64
                         Ada     Bert    Cleo    Dot     Earl
                          3c      3c      4c      4c      5c

Wet:      23-32, 44-52
You have: mug(3) 25oz  tulip(4) 15oz  parfait(5) 17oz  boat(7) 24oz
It has:   dish[2] 8oz  mug[3] 25oz  tulip[4] 15oz  parfait[5] 17oz  boat[7] 24oz
Tips:     you 9c, the computer 0c

The computer pushes the mug at 19, and it comes out 3 too soft.
  The computer's mug stops at 16.
  Nobody can reach a glass.

                 [3]
  ===============|=======~~~~~~~~~~===========~~~~~~~~~============
                     .....O..***..O..***..O..***..O..***..O.....
  0              15       24      32      40      48      56      64
                         Ada     Bert    Cleo    Dot     Earl
                          3c      3c      4c      4c      5c

Wet:      23-32, 44-52
At 16:    the computer's mug[3] 25oz
You have: mug(3) 25oz  tulip(4) 15oz  parfait(5) 17oz  boat(7) 24oz
It has:   dish[2] 8oz  tulip[4] 15oz  parfait[5] 17oz  boat[7] 24oz
Tips:     you 9c, the computer 0c

Your slide? (GLASS PUSH, aim GLASS PUSH, look, help or quit)
> mug 10

You push the mug at 10, and it comes out 3 too hard.
  Your mug stops short of the line, so it's taken away.
  Nobody can reach a glass.

                 [3]
  ===============|=======~~~~~~~~~~===========~~~~~~~~~============
                     .....O..***..O..***..O..***..O..***..O.....
  0              15       24      32      40      48      56      64
                         Ada     Bert    Cleo    Dot     Earl
                          3c      3c      4c      4c      5c

Wet:      23-32, 44-52
At 16:    the computer's mug[3] 25oz
You have: tulip(4) 15oz  parfait(5) 17oz  boat(7) 24oz
It has:   dish[2] 8oz  tulip[4] 15oz  parfait[5] 17oz  boat[7] 24oz
Tips:     you 9c, the computer 0c

The computer pushes the dish at 30, and it comes out just right.
  The computer's dish stops short of the line, so it's taken away.
  The computer's mug takes a knock and stops at 19.
  Ada eats from the computer's mug, and tips 3c.

                    [2]
  ===============|=======~~~~~~~~~~===========~~~~~~~~~============
                     .....O..***..O..***..O..***..O..***..O.....
  0              15       24      32      40      48      56      64
                         Ada     Bert    Cleo    Dot     Earl
                          3c      3c      4c      4c      5c

Wet:      23-32, 44-52
At 19:    the computer's mug[2] 22oz
You have: tulip(4) 15oz  parfait(5) 17oz  boat(7) 24oz
It has:   tulip[4] 15oz  parfait[5] 17oz  boat[7] 24oz
Tips:     you 9c, the computer 3c

Your slide? (GLASS PUSH, aim GLASS PUSH, look, help or quit)
You hang up your apron.
