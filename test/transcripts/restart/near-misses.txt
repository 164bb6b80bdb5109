# Capitals and spaces will do for restart, but no less or more than the word.
$ sundaes --seed 3
SUNDAES DOWN THE COUNTER

Slide sundaes from the left, and earn more in tips than the computer does.
"tulip 44" sends your tulip about 44 inches, or farther if it crosses water.
"aim tulip 44" shows what might happen first.

  (4) your glass, with 4 scoops     [4] the computer's     ~ wet and fast
   O  a stool     . in one customer's reach     * in two customers' reach

Level: normal ("level easy", "level normal" or "level hard" changes it)

--- Round 1 of 2 ---

  ===============|==========~~~~~~~~================~~~~~==========
                     .....O..***..O..***..O..***..O..***..O.....
  0              15       24      32      40      48      56      64
                         Ada     Bert    Cleo    Dot     Earl
                          3c      3c      4c      4c      5c

Wet:      26-33, 50-54
You have: dish(2) 8oz  mug(3) 25oz  tulip(4) 15oz  parfait(5) 17oz  boat(7) 24oz
It has:   dish[2] 8oz  mug[3] 25oz  tulip[4] 15oz  parfait[5] 17oz  boat[7] 24oz
Tips:     you 0c, the computer 0c

Your slide? (GLASS PUSH, aim GLASS PUSH, look, help or quit)
> restart
You wipe the counter and start over.

--- Round 1 of 2 ---

  ===============|==========~~~~~~~~================~~~~~==========
                     .....O..***..O..***..O..***..O..***..O.....
  0              15       24      32      40      48      56      64
                         Ada     Bert    Cleo    Dot     Earl
                          3c      3c      4c      4c      5c

Wet:      26-33, 50-54
You have: dish(2) 8oz  mug(3) 25oz  tulip(4) 15oz  parfait(5) 17oz  boat(7) 24oz
It has:   dish[2] 8oz  mug[3] 25oz  tulip[4] 15oz  parfait[5] 17oz  boat[7] 24oz
Tips:     you 0c, the computer 0c

Your slide? (GLASS PUSH, aim GLASS PUSH, look, help or quit)
>   RESTART\0040
You wipe the counter and start over.

--- Round 1 of 2 ---

  ===============|==========~~~~~~~~================~~~~~==========
                     .....O..***..O..***..O..***..O..***..O.....
  0              15       24      32      40      48      56      64
                         Ada     Bert    Cleo    Dot     Earl
                          3c      3c      4c      4c      5c

Wet:      26-33, 50-54
You have: dish(2) 8oz  mug(3) 25oz  tulip(4) 15oz  parfait(5) 17oz  boat(7) 24oz
It has:   dish[2] 8oz  mug[3] 25oz  tulip[4] 15oz  parfait[5] 17oz  boat[7] 24oz
Tips:     you 0c, the computer 0c

Your slide? (GLASS PUSH, aim GLASS PUSH, look, help or quit)
> boat 36

You push the boat at 36, and it comes out 1 too hard.
  Your boat stops at 41.
  Cleo eats from your boat, and tips 4c.

                                          (6)
  ===============|==========~~~~~~~~================~~~~~==========
                     .....O..***..O..***..O..***..O..***..O.....
  0              15       24      32      40      48      56      64
                         Ada     Bert    Cleo    Dot     Earl
                          3c      3c      4c      4c      5c

Wet:      26-33, 50-54
At 41:    your boat(6) 21oz
You have: dish(2) 8oz  mug(3) 25oz  tulip(4) 15oz  parfait(5) 17oz
It has:   dish[2] 8oz  mug[3] 25oz  tulip[4] 15oz  parfait[5] 17oz  boat[7] 24oz
Tips:     you 4c, the computer 0c

The computer pushes the mug at 57, and it comes out 1 too hard.
  The computer's mug stops at 39.
  Your boat takes a knock and sails off the end with 6 scoops. Crash!
  Cleo eats from the computer's mug, and tips 4c.

                                        [2]
  ===============|==========~~~~~~~~================~~~~~==========
                     .....O..***..O..***..O..***..O..***..O.....
  0              15       24      32      40      48      56      64
                         Ada     Bert    Cleo    Dot     Earl
                          3c      3c      4c      4c      5c

Wet:      26-33, 50-54
At 39:    the computer's mug[2] 22oz
You have: dish(2) 8oz  mug(3) 25oz  tulip(4) 15oz  parfait(5) 17oz
It has:   dish[2] 8oz  tulip[4] 15oz  parfait[5] 17oz  boat[7] 24oz
Tips:     you 4c, the computer 4c

Your slide? (GLASS PUSH, aim GLASS PUSH, look, help or quit)
> r
Type a glass and a push, as in "tulip 44", or else "help".

Your slide? (GLASS PUSH, aim GLASS PUSH, look, help or quit)
> rest
Type a glass and a push, as in "tulip 44", or else "help".

Your slide? (GLASS PUSH, aim GLASS PUSH, look, help or quit)
> restart now
Type a glass and a push, as in "tulip 44", or else "help".

Your slide? (GLASS PUSH, aim GLASS PUSH, look, help or quit)
> look
                                        [2]
  ===============|==========~~~~~~~~================~~~~~==========
                     .....O..***..O..***..O..***..O..***..O.....
  0              15       24      32      40      48      56      64
                         Ada     Bert    Cleo    Dot     Earl
                          3c      3c      4c      4c      5c

Wet:      26-33, 50-54
At 39:    the computer's mug[2] 22oz
You have: dish(2) 8oz  mug(3) 25oz  tulip(4) 15oz  parfait(5) 17oz
It has:   dish[2] 8oz  tulip[4] 15oz  parfait[5] 17oz  boat[7] 24oz
Tips:     you 4c, the computer 4c

Your slide? (GLASS PUSH, aim GLASS PUSH, look, help or quit)
> Restart
You wipe the counter and start over.

--- Round 1 of 2 ---

  ===============|==========~~~~~~~~================~~~~~==========
                     .....O..***..O..***..O..***..O..***..O.....
  0              15       24      32      40      48      56      64
                         Ada     Bert    Cleo    Dot     Earl
                          3c      3c      4c      4c      5c

Wet:      26-33, 50-54
You have: dish(2) 8oz  mug(3) 25oz  tulip(4) 15oz  parfait(5) 17oz  boat(7) 24oz
It has:   dish[2] 8oz  mug[3] 25oz  tulip[4] 15oz  parfait[5] 17oz  boat[7] 24oz
Tips:     you 0c, the computer 0c

Your slide? (GLASS PUSH, aim GLASS PUSH, look, help or quit)
You hang up your apron.
