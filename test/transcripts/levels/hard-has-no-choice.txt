# Hard loses its glass for nothing, since it has no other shot.
$ sundaes --seed 52 --level hard
SUNDAES DOWN THE COUNTER

Slide sundaes from the left, and earn more in tips than the computer does.
"tulip 44" sends your tulip about 44 inches, or farther if it crosses water.
"aim tulip 44" shows what might happen first.

  (4) your glass, with 4 scoops     [4] the computer's     ~ wet and fast
   O  a stool     . in one customer's reach     * in two customers' reach

Level: hard ("level easy", "level normal" or "level hard" changes it)

--- Round 1 of 2 ---

  ===============|========~~~~~~~====================~~~~==========
                     .....O..***..O..***..O..***..O..***..O.....
  0              15       24      32      40      48      56      64
                         Ada     Bert    Cleo    Dot     Earl
                          3c      3c      4c      4c      5c

Wet:      24-30, 51-54
You have: dish(2) 8oz  mug(3) 25oz  tulip(4) 15oz  parfait(5) 17oz  boat(7) 24oz
It has:   dish[2] 8oz  mug[3] 25oz  tulip[4] 15oz  parfait[5] 17oz  boat[7] 24oz
Tips:     you 0c, the computer 0c

Your slide? (GLASS PUSH, aim GLASS PUSH, look, help or quit)
> tulip 13

You push the tulip at 13, and it comes out 1 too soft.
  Your tulip stops short of the line, so it's taken away.
  Nobody can reach a glass.


  ===============|========~~~~~~~====================~~~~==========
                     .....O..***..O..***..O..***..O..***..O.....
  0              15       24      32      40      48      56      64
                         Ada     Bert    Cleo    Dot     Earl
                          3c      3c      4c      4c      5c

Wet:      24-30, 51-54
You have: dish(2) 8oz  mug(3) 25oz  parfait(5) 17oz  boat(7) 24oz
It has:   dish[2] 8oz  mug[3] 25oz  tulip[4] 15oz  parfait[5] 17oz  boat[7] 24oz
Tips:     you 0c, the computer 0c

The computer pushes the mug at 19, and it comes out 1 too soft.
  The computer's mug stops at 18.
  Nobody can reach a glass.

                   [3]
  ===============|========~~~~~~~====================~~~~==========
                     .....O..***..O..***..O..***..O..***..O.....
  0              15       24      32      40      48      56      64
                         Ada     Bert    Cleo    Dot     Earl
                          3c      3c      4c      4c      5c

Wet:      24-30, 51-54
At 18:    the computer's mug[3] 25oz
You have: dish(2) 8oz  mug(3) 25oz  parfait(5) 17oz  boat(7) 24oz
It has:   dish[2] 8oz  tulip[4] 15oz  parfait[5] 17oz  boat[7] 24oz
Tips:     you 0c, the computer 0c

Your slide? (GLASS PUSH, aim GLASS PUSH, look, help or quit)
> boat 64

You push the boat at 64, and it comes out 1 too soft.
  Your boat stops at 16.
  The computer's mug takes a knock and stops at 59.
  Earl eats from the computer's mug, and tips 5c.

                 (7)                                        [2]
  ===============|========~~~~~~~====================~~~~==========
                     .....O..***..O..***..O..***..O..***..O.....
  0              15       24      32      40      48      56      64
                         Ada     Bert    Cleo    Dot     Earl
                          3c      3c      4c      4c      5c

Wet:      24-30, 51-54
At 16:    your boat(7) 24oz
At 59:    the computer's mug[2] 22oz
You have: dish(2) 8oz  mug(3) 25oz  parfait(5) 17oz
It has:   dish[2] 8oz  tulip[4] 15oz  parfait[5] 17oz  boat[7] 24oz
Tips:     you 0c, the computer 5c

The computer pushes the dish at 16, and it comes out 3 too hard.
  The computer's dish stops short of the line, so it's taken away.
  Your boat takes a knock and stops at 17.
  Earl eats from the computer's mug, and tips 5c.

                  (7)                                       [1]
  ===============|========~~~~~~~====================~~~~==========
                     .....O..***..O..***..O..***..O..***..O.....
  0              15       24      32      40      48      56      64
                         Ada     Bert    Cleo    Dot     Earl
                          3c      3c      4c      4c      5c

Wet:      24-30, 51-54
At 17:    your boat(7) 24oz
At 59:    the computer's mug[1] 19oz
You have: dish(2) 8oz  mug(3) 25oz  parfait(5) 17oz
It has:   tulip[4] 15oz  parfait[5] 17oz  boat[7] 24oz
Tips:     you 0c, the computer 10c

Your slide? (GLASS PUSH, aim GLASS PUSH, look, help or quit)
You hang up your apron.
