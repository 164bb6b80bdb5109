# With a seed, a restart repeats the water and the errors.
$ sundaes --seed 7
SUNDAES DOWN THE COUNTER

Slide sundaes from the left, and earn more in tips than the computer does.
"tulip 44" sends your tulip about 44 inches, or farther if it crosses water.
"aim tulip 44" shows what might happen first.

  (4) your glass, with 4 scoops     [4] the computer's     ~ wet and fast
   O  a stool     . in one customer's reach     * in two customers' reach

Level: normal ("level easy", "level normal" or "level hard" changes it)

--- Round 1 of 2 ---

  ===============|====~~~~~~~~===========================~~~~~~~~~=
                     .....O..***..O..***..O..***..O..***..O.....
  0              15       24      32      40      48      56      64
                         Ada     Bert    Cleo    Dot     Earl
                          3c      3c      4c      4c      5c

Wet:      20-27, 55-63
You have: dish(2) 8oz  mug(3) 25oz  tulip(4) 15oz  parfait(5) 17oz  boat(7) 24oz
It has:   dish[2] 8oz  mug[3] 25oz  tulip[4] 15oz  parfait[5] 17oz  boat[7] 24oz
Tips:     you 0c, the computer 0c

Your slide? (GLASS PUSH, aim GLASS PUSH, look, help or quit)
> boat 44

You push the boat at 44, and it comes out 1 too hard.
  Your boat stops at 49.
  Dot eats from your boat, and tips 4c.

                                                  (6)
  ===============|====~~~~~~~~===========================~~~~~~~~~=
                     .....O..***..O..***..O..***..O..***..O.....
  0              15       24      32      40      48      56      64
                         Ada     Bert    Cleo    Dot     Earl
                          3c      3c      4c      4c      5c

Wet:      20-27, 55-63
At 49:    your boat(6) 21oz
You have: dish(2) 8oz  mug(3) 25oz  tulip(4) 15oz  parfait(5) 17oz
It has:   dish[2] 8oz  mug[3] 25oz  tulip[4] 15oz  parfait[5] 17oz  boat[7] 24oz
Tips:     you 4c, the computer 0c

The computer pushes the mug at 55, and it comes out just right.
  The computer's mug stops at 47.
  Your boat takes a knock and sails off the end with 6 scoops. Crash!
  Dot eats from the computer's mug, and tips 4c.

                                                [2]
  ===============|====~~~~~~~~===========================~~~~~~~~~=
                     .....O..***..O..***..O..***..O..***..O.....
  0              15       24      32      40      48      56      64
                         Ada     Bert    Cleo    Dot     Earl
                          3c      3c      4c      4c      5c

Wet:      20-27, 55-63
At 47:    the computer's mug[2] 22oz
You have: dish(2) 8oz  mug(3) 25oz  tulip(4) 15oz  parfait(5) 17oz
It has:   dish[2] 8oz  tulip[4] 15oz  parfait[5] 17oz  boat[7] 24oz
Tips:     you 4c, the computer 4c

Your slide? (GLASS PUSH, aim GLASS PUSH, look, help or quit)
> parfait 36

You push the parfait at 36, and it comes out just right.
  Your parfait stops at 40.
  Cleo eats from your parfait, and tips 4c.
  Dot eats from the computer's mug, and tips 4c.

                                         (4)    [1]
  ===============|====~~~~~~~~===========================~~~~~~~~~=
                     .....O..***..O..***..O..***..O..***..O.....
  0              15       24      32      40      48      56      64
                         Ada     Bert    Cleo    Dot     Earl
                          3c      3c      4c      4c      5c

Wet:      20-27, 55-63
At 40:    your parfait(4) 14oz
At 47:    the computer's mug[1] 19oz
You have: dish(2) 8oz  mug(3) 25oz  tulip(4) 15oz
It has:   dish[2] 8oz  tulip[4] 15oz  parfait[5] 17oz  boat[7] 24oz
Tips:     you 8c, the computer 8c

The computer pushes the parfait at 40, and it comes out 1 too soft.
  The computer's parfait stops at 37.
  Your parfait takes a knock and stops at 44.
  The computer's mug takes a knock and stops at 48.
  Bert eats from the computer's parfait, and tips 3c.
  Cleo eats from the computer's parfait, and tips 4c.
  Dot finishes the computer's mug, and tips 4c.

                                      [3]    (4)
  ===============|====~~~~~~~~===========================~~~~~~~~~=
                     .....O..***..O..***..O..***..O..***..O.....
  0              15       24      32      40      48      56      64
                         Ada     Bert    Cleo    Dot     Earl
                          3c      3c      4c      4c      5c

Wet:      20-27, 55-63
At 37:    the computer's parfait[3] 11oz
At 44:    your parfait(4) 14oz
You have: dish(2) 8oz  mug(3) 25oz  tulip(4) 15oz
It has:   dish[2] 8oz  tulip[4] 15oz  boat[7] 24oz
Tips:     you 8c, the computer 19c

Your slide? (GLASS PUSH, aim GLASS PUSH, look, help or quit)
> restart
You wipe the counter and start over.

--- Round 1 of 2 ---

  ===============|====~~~~~~~~===========================~~~~~~~~~=
                     .....O..***..O..***..O..***..O..***..O.....
  0              15       24      32      40      48      56      64
                         Ada     Bert    Cleo    Dot     Earl
                          3c      3c      4c      4c      5c

Wet:      20-27, 55-63
You have: dish(2) 8oz  mug(3) 25oz  tulip(4) 15oz  parfait(5) 17oz  boat(7) 24oz
It has:   dish[2] 8oz  mug[3] 25oz  tulip[4] 15oz  parfait[5] 17oz  boat[7] 24oz
Tips:     you 0c, the computer 0c

Your slide? (GLASS PUSH, aim GLASS PUSH, look, help or quit)
> boat 44

You push the boat at 44, and it comes out 1 too hard.
  Your boat stops at 49.
  Dot eats from your boat, and tips 4c.

                                                  (6)
  ===============|====~~~~~~~~===========================~~~~~~~~~=
                     .....O..***..O..***..O..***..O..***..O.....
  0              15       24      32      40      48      56      64
                         Ada     Bert    Cleo    Dot     Earl
                          3c      3c      4c      4c      5c

Wet:      20-27, 55-63
At 49:    your boat(6) 21oz
You have: dish(2) 8oz  mug(3) 25oz  tulip(4) 15oz  parfait(5) 17oz
It has:   dish[2] 8oz  mug[3] 25oz  tulip[4] 15oz  parfait[5] 17oz  boat[7] 24oz
Tips:     you 4c, the computer 0c

The computer pushes the mug at 55, and it comes out just right.
  The computer's mug stops at 47.
  Your boat takes a knock and sails off the end with 6 scoops. Crash!
  Dot eats from the computer's mug, and tips 4c.

                                                [2]
  ===============|====~~~~~~~~===========================~~~~~~~~~=
                     .....O..***..O..***..O..***..O..***..O.....
  0              15       24      32      40      48      56      64
                         Ada     Bert    Cleo    Dot     Earl
                          3c      3c      4c      4c      5c

Wet:      20-27, 55-63
At 47:    the computer's mug[2] 22oz
You have: dish(2) 8oz  mug(3) 25oz  tulip(4) 15oz  parfait(5) 17oz
It has:   dish[2] 8oz  tulip[4] 15oz  parfait[5] 17oz  boat[7] 24oz
Tips:     you 4c, the computer 4c

Your slide? (GLASS PUSH, aim GLASS PUSH, look, help or quit)
> mug 60

You push the mug at 60, and it comes out just right.
  Your mug stops at 45.
  The computer's mug takes a knock and sails off the end with 2 scoops. Crash!
  Cleo eats from your mug, and tips 4c.
  Dot eats from your mug, and tips 4c.

                                              (1)
  ===============|====~~~~~~~~===========================~~~~~~~~~=
                     .....O..***..O..***..O..***..O..***..O.....
  0              15       24      32      40      48      56      64
                         Ada     Bert    Cleo    Dot     Earl
                          3c      3c      4c      4c      5c

Wet:      20-27, 55-63
At 45:    your mug(1) 19oz
You have: dish(2) 8oz  tulip(4) 15oz  parfait(5) 17oz
It has:   dish[2] 8oz  tulip[4] 15oz  parfait[5] 17oz  boat[7] 24oz
Tips:     you 12c, the computer 4c

The computer pushes the boat at 55, and it comes out 1 too soft.
  The computer's boat stops at 43.
  Your mug takes a knock and sails off the end with 1 scoop. Crash!
  Cleo eats from the computer's boat, and tips 4c.
  Dot eats from the computer's boat, and tips 4c.

                                            [5]
  ===============|====~~~~~~~~===========================~~~~~~~~~=
                     .....O..***..O..***..O..***..O..***..O.....
  0              15       24      32      40      48      56      64
                         Ada     Bert    Cleo    Dot     Earl
                          3c      3c      4c      4c      5c

Wet:      20-27, 55-63
At 43:    the computer's boat[5] 18oz
You have: dish(2) 8oz  tulip(4) 15oz  parfait(5) 17oz
It has:   dish[2] 8oz  tulip[4] 15oz  parfait[5] 17oz
Tips:     you 12c, the computer 12c

Your slide? (GLASS PUSH, aim GLASS PUSH, look, help or quit)
> quit
You hang up your apron.
