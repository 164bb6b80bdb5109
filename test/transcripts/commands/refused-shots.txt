# Pushes out of range, unknown glasses and glasses already slid are refused, at no cost.
$ sundaes --seed 6
SUNDAES DOWN THE COUNTER

Slide sundaes from the left, and earn more in tips than the computer does.
"tulip 44" sends your tulip about 44 inches, or farther if it crosses water.
"aim tulip 44" shows what might happen first.

  (4) your glass, with 4 scoops     [4] the computer's     ~ wet and fast
   O  a stool     . in one customer's reach     * in two customers' reach

Level: normal ("level easy", "level normal" or "level hard" changes it)

--- Round 1 of 2 ---

  ===============|==============~~~~~~~~~===~~~~~~~~~~=============
                     .....O..***..O..***..O..***..O..***..O.....
  0              15       24      32      40      48      56      64
                         Ada     Bert    Cleo    Dot     Earl
                          3c      3c      4c      4c      5c

Wet:      30-38, 42-51
You have: dish(2) 8oz  mug(3) 25oz  tulip(4) 15oz  parfait(5) 17oz  boat(7) 24oz
It has:   dish[2] 8oz  mug[3] 25oz  tulip[4] 15oz  parfait[5] 17oz  boat[7] 24oz
Tips:     you 0c, the computer 0c

Your slide? (GLASS PUSH, aim GLASS PUSH, look, help or quit)
> mug 9
A push is a whole number from 10 to 70.

Your slide? (GLASS PUSH, aim GLASS PUSH, look, help or quit)
> mug 71
A push is a whole number from 10 to 70.

Your slide? (GLASS PUSH, aim GLASS PUSH, look, help or quit)
> mug 4.5
A push is a whole number from 10 to 70.

Your slide? (GLASS PUSH, aim GLASS PUSH, look, help or quit)
> bowl 40
Type a glass and a push, as in "tulip 44", or else "help".

Your slide? (GLASS PUSH, aim GLASS PUSH, look, help or quit)
> mug
Type a glass and a push, as in "tulip 44", or else "help".

Your slide? (GLASS PUSH, aim GLASS PUSH, look, help or quit)
>
Type a glass and a push, as in "tulip 44", or else "help".

Your slide? (GLASS PUSH, aim GLASS PUSH, look, help or quit)
> mug 40

You push the mug at 40, and it comes out just right.
  Your mug stops at 47.
  Dot eats from your mug, and tips 4c.

                                                (2)
  ===============|==============~~~~~~~~~===~~~~~~~~~~=============
                     .....O..***..O..***..O..***..O..***..O.....
  0              15       24      32      40      48      56      64
                         Ada     Bert    Cleo    Dot     Earl
                          3c      3c      4c      4c      5c

Wet:      30-38, 42-51
At 47:    your mug(2) 22oz
You have: dish(2) 8oz  tulip(4) 15oz  parfait(5) 17oz  boat(7) 24oz
It has:   dish[2] 8oz  mug[3] 25oz  tulip[4] 15oz  parfait[5] 17oz  boat[7] 24oz
Tips:     you 4c, the computer 0c

The computer pushes the boat at 56, and it comes out 1 too soft.
  The computer's boat stops at 45.
  Your mug takes a knock and stops at 63.
  Cleo eats from the computer's boat, and tips 4c.
  Dot eats from the computer's boat, and tips 4c.

                                              [5]               (2)
  ===============|==============~~~~~~~~~===~~~~~~~~~~=============
                     .....O..***..O..***..O..***..O..***..O.....
  0              15       24      32      40      48      56      64
                         Ada     Bert    Cleo    Dot     Earl
                          3c      3c      4c      4c      5c

Wet:      30-38, 42-51
At 45:    the computer's boat[5] 18oz
At 63:    your mug(2) 22oz
You have: dish(2) 8oz  tulip(4) 15oz  parfait(5) 17oz  boat(7) 24oz
It has:   dish[2] 8oz  mug[3] 25oz  tulip[4] 15oz  parfait[5] 17oz
Tips:     you 4c, the computer 8c

Your slide? (GLASS PUSH, aim GLASS PUSH, look, help or quit)
> mug 40
You've already slid your mug in this round.

Your slide? (GLASS PUSH, aim GLASS PUSH, look, help or quit)
> aim mug 40
You've already slid your mug in this round.

Your slide? (GLASS PUSH, aim GLASS PUSH, look, help or quit)
> mug 99
You've already slid your mug in this round.

Your slide? (GLASS PUSH, aim GLASS PUSH, look, help or quit)
> aim dish 71
A push is a whole number from 10 to 70.

Your slide? (GLASS PUSH, aim GLASS PUSH, look, help or quit)
> dish 10

You push the dish at 10, and it comes out 1 too soft.
  Your dish stops short of the line, so it's taken away.
  Cleo eats from the computer's boat, and tips 4c.
  Dot eats from the computer's boat, and tips 4c.

                                              [3]               (2)
  ===============|==============~~~~~~~~~===~~~~~~~~~~=============
                     .....O..***..O..***..O..***..O..***..O.....
  0              15       24      32      40      48      56      64
                         Ada     Bert    Cleo    Dot     Earl
                          3c      3c      4c      4c      5c

Wet:      30-38, 42-51
At 45:    the computer's boat[3] 12oz
At 63:    your mug(2) 22oz
You have: tulip(4) 15oz  parfait(5) 17oz  boat(7) 24oz
It has:   dish[2] 8oz  mug[3] 25oz  tulip[4] 15oz  parfait[5] 17oz
Tips:     you 4c, the computer 16c

The computer pushes the parfait at 46, and it comes out just right.
  The computer's parfait stops at 43.
  The computer's boat takes a knock and stops at 57.
  Cleo eats from the computer's parfait, and tips 4c.
  Dot eats from the computer's parfait, and tips 4c.
  Earl eats from the computer's boat, and tips 5c.

                                            [3]           [2]   (2)
  ===============|==============~~~~~~~~~===~~~~~~~~~~=============
                     .....O..***..O..***..O..***..O..***..O.....
  0              15       24      32      40      48      56      64
                         Ada     Bert    Cleo    Dot     Earl
                          3c      3c      4c      4c      5c

Wet:      30-38, 42-51
At 43:    the computer's parfait[3] 11oz
At 57:    the computer's boat[2] 9oz
At 63:    your mug(2) 22oz
You have: tulip(4) 15oz  parfait(5) 17oz  boat(7) 24oz
It has:   dish[2] 8oz  mug[3] 25oz  tulip[4] 15oz
Tips:     you 4c, the computer 29c

Your slide? (GLASS PUSH, aim GLASS PUSH, look, help or quit)
> quit
You hang up your apron.
