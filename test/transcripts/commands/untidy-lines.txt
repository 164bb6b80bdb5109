# Short words, capitals, tabs, CR LF, a negative seed, and a last line with no newline.
$ sundaes --seed -1
SUNDAES DOWN THE COUNTER

Slide sundaes from the left, and earn more in tips than the computer does.
"tulip 44" sends your tulip about 44 inches, or farther if it crosses water.
"aim tulip 44" shows what might happen first.

  (4) your glass, with 4 scoops     [4] the computer's     ~ wet and fast
   O  a stool     . in one customer's reach     * in two customers' reach

Level: normal ("level easy", "level normal" or "level hard" changes it)

--- Round 1 of 2 ---

  ===============|=============~~~~~~~=================~~~~~~~=====
                     .....O..***..O..***..O..***..O..***..O.....
  0              15       24      32      40      48      56      64
                         Ada     Bert    Cleo    Dot     Earl
                          3c      3c      4c      4c      5c

Wet:      29-35, 53-59
You have: dish(2) 8oz  mug(3) 25oz  tulip(4) 15oz  parfait(5) 17oz  boat(7) 24oz
It has:   dish[2] 8oz  mug[3] 25oz  tulip[4] 15oz  parfait[5] 17oz  boat[7] 24oz
Tips:     you 0c, the computer 0c

Your slide? (GLASS PUSH, aim GLASS PUSH, look, help or quit)
> A T 62\r
  push  chance  you   it  glasses
    59    1/16   0c   0c  tulip(4) falls
    60    2/16   0c   0c  tulip(4) falls
    61    3/16   0c   0c  tulip(4) falls
    62    4/16   0c   0c  tulip(4) falls
    63    3/16   0c   0c  tulip(4) falls
    64    2/16   0c   0c  tulip(4) falls
    65    1/16   0c   0c  tulip(4) falls

Your slide? (GLASS PUSH, aim GLASS PUSH, look, help or quit)
>   Par\t70 \r

You push the parfait at 70, and it comes out 2 too soft.
  Your parfait sails off the end with 5 scoops. Crash!
  Nobody can reach a glass.


  ===============|=============~~~~~~~=================~~~~~~~=====
                     .....O..***..O..***..O..***..O..***..O.....
  0              15       24      32      40      48      56      64
                         Ada     Bert    Cleo    Dot     Earl
                          3c      3c      4c      4c      5c

Wet:      29-35, 53-59
You have: dish(2) 8oz  mug(3) 25oz  tulip(4) 15oz  boat(7) 24oz
It has:   dish[2] 8oz  mug[3] 25oz  tulip[4] 15oz  parfait[5] 17oz  boat[7] 24oz
Tips:     you 0c, the computer 0c

The computer pushes the boat at 49, and it comes out 1 too soft.
  The computer's boat stops at 51.
  Dot eats from the computer's boat, and tips 4c.
  Earl eats from the computer's boat, and tips 5c.

                                                    [5]
  ===============|=============~~~~~~~=================~~~~~~~=====
                     .....O..***..O..***..O..***..O..***..O.....
  0              15       24      32      40      48      56      64
                         Ada     Bert    Cleo    Dot     Earl
                          3c      3c      4c      4c      5c

Wet:      29-35, 53-59
At 51:    the computer's boat[5] 18oz
You have: dish(2) 8oz  mug(3) 25oz  tulip(4) 15oz  boat(7) 24oz
It has:   dish[2] 8oz  mug[3] 25oz  tulip[4] 15oz  parfait[5] 17oz
Tips:     you 0c, the computer 9c

Your slide? (GLASS PUSH, aim GLASS PUSH, look, help or quit)
> l\r
                                                    [5]
  ===============|=============~~~~~~~=================~~~~~~~=====
                     .....O..***..O..***..O..***..O..***..O.....
  0              15       24      32      40      48      56      64
                         Ada     Bert    Cleo    Dot     Earl
                          3c      3c      4c      4c      5c

Wet:      29-35, 53-59
At 51:    the computer's boat[5] 18oz
You have: dish(2) 8oz  mug(3) 25oz  tulip(4) 15oz  boat(7) 24oz
It has:   dish[2] 8oz  mug[3] 25oz  tulip[4] 15oz  parfait[5] 17oz
Tips:     you 0c, the computer 9c

Your slide? (GLASS PUSH, aim GLASS PUSH, look, help or quit)
> a d 10\r
  push  chance  you   it  glasses
    7     1/16   0c   9c  dish(2) short
    8     2/16   0c   9c  dish(2) short
    9     3/16   0c   9c  dish(2) short
    10    4/16   0c   9c  dish(2) short
    11    3/16   0c   9c  dish(2) short
    12    2/16   0c   9c  dish(2) short
    13    1/16   0c   9c  dish(2) short

Your slide? (GLASS PUSH, aim GLASS PUSH, look, help or quit)
> b 36\c

You push the boat at 36, and it comes out 1 too soft.
  Your boat stops at 38.
  Cleo eats from your boat, and tips 4c.
  Dot eats from the computer's boat, and tips 4c.
  Earl eats from the computer's boat, and tips 5c.

                                       (6)          [3]
  ===============|=============~~~~~~~=================~~~~~~~=====
                     .....O..***..O..***..O..***..O..***..O.....
  0              15       24      32      40      48      56      64
                         Ada     Bert    Cleo    Dot     Earl
                          3c      3c      4c      4c      5c

Wet:      29-35, 53-59
At 38:    your boat(6) 21oz
At 51:    the computer's boat[3] 12oz
You have: dish(2) 8oz  mug(3) 25oz  tulip(4) 15oz
It has:   dish[2] 8oz  mug[3] 25oz  tulip[4] 15oz  parfait[5] 17oz
Tips:     you 4c, the computer 18c

The computer pushes the parfait at 47, and it comes out 1 too soft.
  The computer's parfait stops at 35.
  Your boat takes a knock and stops at 47.
  Bert eats from the computer's parfait, and tips 3c.
  Cleo eats from the computer's parfait, and tips 4c.
  Dot eats from your boat, and tips 4c.
  Earl eats from the computer's boat, and tips 5c.

                                    [3]         (5) [2]
  ===============|=============~~~~~~~=================~~~~~~~=====
                     .....O..***..O..***..O..***..O..***..O.....
  0              15       24      32      40      48      56      64
                         Ada     Bert    Cleo    Dot     Earl
                          3c      3c      4c      4c      5c

Wet:      29-35, 53-59
At 35:    the computer's parfait[3] 11oz
At 47:    your boat(5) 18oz
At 51:    the computer's boat[2] 9oz
You have: dish(2) 8oz  mug(3) 25oz  tulip(4) 15oz
It has:   dish[2] 8oz  mug[3] 25oz  tulip[4] 15oz
Tips:     you 8c, the computer 30c

Your slide? (GLASS PUSH, aim GLASS PUSH, look, help or quit)
You hang up your apron.
