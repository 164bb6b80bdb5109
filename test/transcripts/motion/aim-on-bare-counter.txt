# A lone glass crosses the water, as aim shows it.
$ sundaes --seed 2470
SUNDAES DOWN THE COUNTER

Slide sundaes from the left, and earn more in tips than the computer does.
"tulip 44" sends your tulip about 44 inches, or farther if it crosses water.
"aim tulip 44" shows what might happen first.

  (4) your glass, with 4 scoops     [4] the computer's     ~ wet and fast
   O  a stool     . in one customer's reach     * in two customers' reach

Level: normal ("level easy", "level normal" or "level hard" changes it)

--- Round 1 of 2 ---

  ===============|=====~~~~~=================~~~~==================
                     .....O..***..O..***..O..***..O..***..O.....
  0              15       24      32      40      48      56      64
                         Ada     Bert    Cleo    Dot     Earl
                          3c      3c      4c      4c      5c

Wet:      21-25, 43-46
You have: dish(2) 8oz  mug(3) 25oz  tulip(4) 15oz  parfait(5) 17oz  boat(7) 24oz
It has:   dish[2] 8oz  mug[3] 25oz  tulip[4] 15oz  parfait[5] 17oz  boat[7] 24oz
Tips:     you 0c, the computer 0c

Your slide? (GLASS PUSH, aim GLASS PUSH, look, help or quit)
> aim tulip 30
  push  chance  you   it  glasses
    27    1/16   6c   0c  tulip(4) to 29
    28    2/16   3c   0c  tulip(4) to 30
    29    3/16   3c   0c  tulip(4) to 31
    30    4/16   3c   0c  tulip(4) to 32
    31    3/16   3c   0c  tulip(4) to 33
    32    2/16   3c   0c  tulip(4) to 34
    33    1/16   7c   0c  tulip(4) to 35

Your slide? (GLASS PUSH, aim GLASS PUSH, look, help or quit)
> aim boat 44
  push  chance  you   it  glasses
    41    1/16   8c   0c  boat(7) to 44
    42    2/16   4c   0c  boat(7) to 46
    43    3/16   4c   0c  boat(7) to 47
    44    4/16   4c   0c  boat(7) to 48
    45    3/16   4c   0c  boat(7) to 49
    46    2/16   4c   0c  boat(7) to 50
    47    1/16   9c   0c  boat(7) to 51

Your slide? (GLASS PUSH, aim GLASS PUSH, look, help or quit)
> aim dish 60
  push  chance  you   it  glasses
    57    1/16   5c   0c  dish(2) to 61
    58    2/16   0c   0c  dish(2) to 62
    59    3/16   0c   0c  dish(2) to 63
    60    4/16   0c   0c  dish(2) to 64
    61    3/16   0c   0c  dish(2) falls
    62    2/16   0c   0c  dish(2) falls
    63    1/16   0c   0c  dish(2) falls

Your slide? (GLASS PUSH, aim GLASS PUSH, look, help or quit)
> quit
You hang up your apron.
