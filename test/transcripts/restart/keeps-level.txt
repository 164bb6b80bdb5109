# A restart keeps the level in force, and frees it until the next slide.
$ sundaes --seed 5 --level easy
SUNDAES DOWN THE COUNTER

Slide sundaes from the left, and earn more in tips than the computer does.
"tulip 44" sends your tulip about 44 inches, or farther if it crosses water.
"aim tulip 44" shows what might happen first.

  (4) your glass, with 4 scoops     [4] the computer's     ~ wet and fast
   O  a stool     . in one customer's reach     * in two customers' reach

Level: easy ("level easy", "level normal" or "level hard" changes it)

--- Round 1 of 2 ---

  ===============|==========~~~~~~=====================~~~~~~~~====
                     .....O..***..O..***..O..***..O..***..O.....
  0              15       24      32      40      48      56      64
                         Ada     Bert    Cleo    Dot     Earl
                          3c      3c      4c      4c      5c

Wet:      26-31, 53-60
You have: dish(2) 8oz  mug(3) 25oz  tulip(4) 15oz  parfait(5) 17oz  boat(7) 24oz
It has:   dish[2] 8oz  mug[3] 25oz  tulip[4] 15oz  parfait[5] 17oz  boat[7] 24oz
Tips:     you 0c, the computer 0c

Your slide? (GLASS PUSH, aim GLASS PUSH, look, help or quit)
> level hard
Level: hard

Your slide? (GLASS PUSH, aim GLASS PUSH, look, help or quit)
> tulip 40

You push the tulip at 40, and it comes out 1 too soft.
  Your tulip stops at 42.
  Cleo eats from your tulip, and tips 4c.

                                           (3)
  ===============|==========~~~~~~=====================~~~~~~~~====
                     .....O..***..O..***..O..***..O..***..O.....
  0              15       24      32      40      48      56      64
                         Ada     Bert    Cleo    Dot     Earl
                          3c      3c      4c      4c      5c

Wet:      26-31, 53-60
At 42:    your tulip(3) 12oz
You have: dish(2) 8oz  mug(3) 25oz  parfait(5) 17oz  boat(7) 24oz
It has:   dish[2] 8oz  mug[3] 25oz  tulip[4] 15oz  parfait[5] 17oz  boat[7] 24oz
Tips:     you 4c, the computer 0c

The computer pushes the mug at 57, and it comes out 1 too hard.
  The computer's mug stops at 43.
  Your tulip takes a knock and sails off the end with 3 scoops. Crash!
  Cleo eats from the computer's mug, and tips 4c.
  Dot eats from the computer's mug, and tips 4c.

                                            [1]
  ===============|==========~~~~~~=====================~~~~~~~~====
                     .....O..***..O..***..O..***..O..***..O.....
  0              15       24      32      40      48      56      64
                         Ada     Bert    Cleo    Dot     Earl
                          3c      3c      4c      4c      5c

Wet:      26-31, 53-60
At 43:    the computer's mug[1] 19oz
You have: dish(2) 8oz  mug(3) 25oz  parfait(5) 17oz  boat(7) 24oz
It has:   dish[2] 8oz  tulip[4] 15oz  parfait[5] 17oz  boat[7] 24oz
Tips:     you 4c, the computer 8c

Your slide? (GLASS PUSH, aim GLASS PUSH, look, help or quit)
> level normal
The level is fixed once a glass has been slid.

Your slide? (GLASS PUSH, aim GLASS PUSH, look, help or quit)
> restart
You wipe the counter and start over.

--- Round 1 of 2 ---

  ===============|==========~~~~~~=====================~~~~~~~~====
                     .....O..***..O..***..O..***..O..***..O.....
  0              15       24      32      40      48      56      64
                         Ada     Bert    Cleo    Dot     Earl
                          3c      3c      4c      4c      5c

Wet:      26-31, 53-60
You have: dish(2) 8oz  mug(3) 25oz  tulip(4) 15oz  parfait(5) 17oz  boat(7) 24oz
It has:   dish[2] 8oz  mug[3] 25oz  tulip[4] 15oz  parfait[5] 17oz  boat[7] 24oz
Tips:     you 0c, the computer 0c

Your slide? (GLASS PUSH, aim GLASS PUSH, look, help or quit)
> level
Level: hard

Your slide? (GLASS PUSH, aim GLASS PUSH, look, help or quit)
> tulip 40

You push the tulip at 40, and it comes out 1 too soft.
  Your tulip stops at 42.
  Cleo eats from your tulip, and tips 4c.

                                           (3)
  ===============|==========~~~~~~=====================~~~~~~~~====
                     .....O..***..O..***..O..***..O..***..O.....
  0              15       24      32      40      48      56      64
                         Ada     Bert    Cleo    Dot     Earl
                          3c      3c      4c      4c      5c

Wet:      26-31, 53-60
At 42:    your tulip(3) 12oz
You have: dish(2) 8oz  mug(3) 25oz  parfait(5) 17oz  boat(7) 24oz
It has:   dish[2] 8oz  mug[3] 25oz  tulip[4] 15oz  parfait[5] 17oz  boat[7] 24oz
Tips:     you 4c, the computer 0c

The computer pushes the mug at 57, and it comes out 1 too hard.
  The computer's mug stops at 43.
  Your tulip takes a knock and sails off the end with 3 scoops. Crash!
  Cleo eats from the computer's mug, and tips 4c.
  Dot eats from the computer's mug, and tips 4c.

                                            [1]
  ===============|==========~~~~~~=====================~~~~~~~~====
                     .....O..***..O..***..O..***..O..***..O.....
  0              15       24      32      40      48      56      64
                         Ada     Bert    Cleo    Dot     Earl
                          3c      3c      4c      4c      5c

Wet:      26-31, 53-60
At 43:    the computer's mug[1] 19oz
You have: dish(2) 8oz  mug(3) 25oz  parfait(5) 17oz  boat(7) 24oz
It has:   dish[2] 8oz  tulip[4] 15oz  parfait[5] 17oz  boat[7] 24oz
Tips:     you 4c, the computer 8c

Your slide? (GLASS PUSH, aim GLASS PUSH, look, help or quit)
> restart
You wipe the counter and start over.

--- Round 1 of 2 ---

  ===============|==========~~~~~~=====================~~~~~~~~====
                     .....O..***..O..***..O..***..O..***..O.....
  0              15       24      32      40      48      56      64
                         Ada     Bert    Cleo    Dot     Earl
                          3c      3c      4c      4c      5c

Wet:      26-31, 53-60
You have: dish(2) 8oz  mug(3) 25oz  tulip(4) 15oz  parfait(5) 17oz  boat(7) 24oz
It has:   dish[2] 8oz  mug[3] 25oz  tulip[4] 15oz  parfait[5] 17oz  boat[7] 24oz
Tips:     you 0c, the computer 0c

Your slide? (GLASS PUSH, aim GLASS PUSH, look, help or quit)
> level normal
Level: normal

Your slide? (GLASS PUSH, aim GLASS PUSH, look, help or quit)
> tulip 40

You push the tulip at 40, and it comes out 1 too soft.
  Your tulip stops at 42.
  Cleo eats from your tulip, and tips 4c.

                                           (3)
  ===============|==========~~~~~~=====================~~~~~~~~====
                     .....O..***..O..***..O..***..O..***..O.....
  0              15       24      32      40      48      56      64
                         Ada     Bert    Cleo    Dot     Earl
                          3c      3c      4c      4c      5c

Wet:      26-31, 53-60
At 42:    your tulip(3) 12oz
You have: dish(2) 8oz  mug(3) 25oz  parfait(5) 17oz  boat(7) 24oz
It has:   dish[2] 8oz  mug[3] 25oz  tulip[4] 15oz  parfait[5] 17oz  boat[7] 24oz
Tips:     you 4c, the computer 0c

The computer pushes the boat at 60, and it comes out 1 too hard.
  The computer's boat stops at 43.
  Your tulip takes a knock and sails off the end with 3 scoops. Crash!
  Cleo eats from the computer's boat, and tips 4c.
  Dot eats from the computer's boat, and tips 4c.

                                            [5]
  ===============|==========~~~~~~=====================~~~~~~~~====
                     .....O..***..O..***..O..***..O..***..O.....
  0              15       24      32      40      48      56      64
                         Ada     Bert    Cleo    Dot     Earl
                          3c      3c      4c      4c      5c

Wet:      26-31, 53-60
At 43:    the computer's boat[5] 18oz
You have: dish(2) 8oz  mug(3) 25oz  parfait(5) 17oz  boat(7) 24oz
It has:   dish[2] 8oz  mug[3] 25oz  tulip[4] 15oz  parfait[5] 17oz
Tips:     you 4c, the computer 8c

Your slide? (GLASS PUSH, aim GLASS PUSH, look, help or quit)
> level easy
The level is fixed once a glass has been slid.

Your slide? (GLASS PUSH, aim GLASS PUSH, look, help or quit)
> level
Level: normal

Your slide? (GLASS PUSH, aim GLASS PUSH, look, help or quit)
> quit
You hang up your apron.
