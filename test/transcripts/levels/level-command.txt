# The level command, well and badly typed, before and after the first slide.
$ sundaes --seed 3
SUNDAES DOWN THE COUNTER

Slide sundaes from the left, and earn more in tips than the computer does.
"tulip 44" sends your tulip about 44 inches, or farther if it crosses water.
"aim tulip 44" shows what might happen first.

  (4) your glass, with 4 scoops     [4] the computer's     ~ wet and fast
   O  a stool     . in one customer's reach     * in two customers' reach

Level: normal ("level easy", "level normal" or "level hard" changes it)

--- Round 1 of 2 ---

  ===============|==========~~~~~~~~================~~~~~==========
                     .....O..***..O..***..O..***..O..***..O.....
  0              15       24      32      40      48      56      64
                         Ada     Bert    Cleo    Dot     Earl
                          3c      3c      4c      4c      5c

Wet:      26-33, 50-54
You have: dish(2) 8oz  mug(3) 25oz  tulip(4) 15oz  parfait(5) 17oz  boat(7) 24oz
It has:   dish[2] 8oz  mug[3] 25oz  tulip[4] 15oz  parfait[5] 17oz  boat[7] 24oz
Tips:     you 0c, the computer 0c

Your slide? (GLASS PUSH, aim GLASS PUSH, look, help or quit)
> level
Level: normal

Your slide? (GLASS PUSH, aim GLASS PUSH, look, help or quit)
> level expert
The levels are easy, normal and hard.

Your slide? (GLASS PUSH, aim GLASS PUSH, look, help or quit)
> level hard now
Type a glass and a push, as in "tulip 44", or else "help".

Your slide? (GLASS PUSH, aim GLASS PUSH, look, help or quit)
> l hard
Type a glass and a push, as in "tulip 44", or else "help".

Your slide? (GLASS PUSH, aim GLASS PUSH, look, help or quit)
> level e
Level: easy

Your slide? (GLASS PUSH, aim GLASS PUSH, look, help or quit)
> l

  ===============|==========~~~~~~~~================~~~~~==========
                     .....O..***..O..***..O..***..O..***..O.....
  0              15       24      32      40      48      56      64
                         Ada     Bert    Cleo    Dot     Earl
                          3c      3c      4c      4c      5c

Wet:      26-33, 50-54
You have: dish(2) 8oz  mug(3) 25oz  tulip(4) 15oz  parfait(5) 17oz  boat(7) 24oz
It has:   dish[2] 8oz  mug[3] 25oz  tulip[4] 15oz  parfait[5] 17oz  boat[7] 24oz
Tips:     you 0c, the computer 0c

Your slide? (GLASS PUSH, aim GLASS PUSH, look, help or quit)
> LEVEL H
Level: hard

Your slide? (GLASS PUSH, aim GLASS PUSH, look, help or quit)
> boat 36

You push the boat at 36, and it comes out 1 too hard.
  Your boat stops at 41.
  Cleo eats from your boat, and tips 4c.

                                          (6)
  ===============|==========~~~~~~~~================~~~~~==========
                     .....O..***..O..***..O..***..O..***..O.....
  0              15       24      32      40      48      56      64
                         Ada     Bert    Cleo    Dot     Earl
                          3c      3c      4c      4c      5c

Wet:      26-33, 50-54
At 41:    your boat(6) 21oz
You have: dish(2) 8oz  mug(3) 25oz  tulip(4) 15oz  parfait(5) 17oz
It has:   dish[2] 8oz  mug[3] 25oz  tulip[4] 15oz  parfait[5] 17oz  boat[7] 24oz
Tips:     you 4c, the computer 0c

The computer pushes the tulip at 70, and it comes out 1 too hard.
  The computer's tulip stops at 38.
  Your boat takes a knock and stops at 63.
  Cleo eats from the computer's tulip, and tips 4c.

                                       [3]                      (6)
  ===============|==========~~~~~~~~================~~~~~==========
                     .....O..***..O..***..O..***..O..***..O.....
  0              15       24      32      40      48      56      64
                         Ada     Bert    Cleo    Dot     Earl
                          3c      3c      4c      4c      5c

Wet:      26-33, 50-54
At 38:    the computer's tulip[3] 12oz
At 63:    your boat(6) 21oz
You have: dish(2) 8oz  mug(3) 25oz  tulip(4) 15oz  parfait(5) 17oz
It has:   dish[2] 8oz  mug[3] 25oz  parfait[5] 17oz  boat[7] 24oz
Tips:     you 4c, the computer 4c

Your slide? (GLASS PUSH, aim GLASS PUSH, look, help or quit)
> level easy
The level is fixed once a glass has been slid.

Your slide? (GLASS PUSH, aim GLASS PUSH, look, help or quit)
> level hard
The level is fixed once a glass has been slid.

Your slide? (GLASS PUSH, aim GLASS PUSH, look, help or quit)
> level 3
The levels are easy, normal and hard.

Your slide? (GLASS PUSH, aim GLASS PUSH, look, help or quit)
> level
Level: hard

Your slide? (GLASS PUSH, aim GLASS PUSH, look, help or quit)
> quit
You hang up your apron.
