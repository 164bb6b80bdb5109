# Each way of asking for help, before and after a slide.
$ sundaes --seed 4
SUNDAES DOWN THE COUNTER

Slide sundaes from the left, and earn more in tips than the computer does.
"tulip 44" sends your tulip about 44 inches, or farther if it crosses water.
"aim tulip 44" shows what might happen first.

  (4) your glass, with 4 scoops     [4] the computer's     ~ wet and fast
   O  a stool     . in one customer's reach     * in two customers' reach

Level: normal ("level easy", "level normal" or "level hard" changes it)

--- Round 1 of 2 ---

  ===============|=================~~~~~===================~~~~~~~=
                     .....O..***..O..***..O..***..O..***..O.....
  0              15       24      32      40      48      56      64
                         Ada     Bert    Cleo    Dot     Earl
                          3c      3c      4c      4c      5c

Wet:      33-37, 57-63
You have: dish(2) 8oz  mug(3) 25oz  tulip(4) 15oz  parfait(5) 17oz  boat(7) 24oz
It has:   dish[2] 8oz  mug[3] 25oz  tulip[4] 15oz  parfait[5] 17oz  boat[7] 24oz
Tips:     you 0c, the computer 0c

Your slide? (GLASS PUSH, aim GLASS PUSH, look, help or quit)
> help
Commands, in which a first letter will do for any word but "level" or "restart":
  tulip 44       Slide a glass from your tray, with a push from 10 to 70.
  aim tulip 44   See what that would do with each error. It costs no turn.
  look           Show the counter again.
  level          Show how well the computer is playing.
  level hard     Change that to easy, normal or hard, before the first slide.
  restart        Give up, and start over with the same wet patches.
  quit           Leave.

A push of 44 carries any glass 44 inches on a dry, empty counter. Two wet
inches count as one. A push may come out up to 3 too hard or too soft, for
you and the computer alike.

Glasses knock each other on. A heavy one sends a light one flying, and a
light one bounces off a heavy one. A glass is lost if it stops short of the
line at 15, or goes past the end at 64.

After every slide, each customer, from left to right, eats one scoop from the
nearest glass within 5 inches, and tips its owner. In a tie they choose the
glass that was slid first. Each scoop eaten makes a glass 3oz lighter, and an
empty glass is cleared away.

A round ends when both trays are empty, and uneaten scoops earn nothing.
Whoever has more in tips after two rounds wins.

At the easy level, the computer overlooks the glasses on the counter. At
normal it allows for them, but never sees your reply coming. At hard it
foresees your best reply, and never throws a glass away on purpose. Its hand
is as unsteady as yours at every level.

Your slide? (GLASS PUSH, aim GLASS PUSH, look, help or quit)
> tulip 44

You push the tulip at 44, and it comes out just right.
  Your tulip stops at 46.
  Dot eats from your tulip, and tips 4c.

                                               (3)
  ===============|=================~~~~~===================~~~~~~~=
                     .....O..***..O..***..O..***..O..***..O.....
  0              15       24      32      40      48      56      64
                         Ada     Bert    Cleo    Dot     Earl
                          3c      3c      4c      4c      5c

Wet:      33-37, 57-63
At 46:    your tulip(3) 12oz
You have: dish(2) 8oz  mug(3) 25oz  parfait(5) 17oz  boat(7) 24oz
It has:   dish[2] 8oz  mug[3] 25oz  tulip[4] 15oz  parfait[5] 17oz  boat[7] 24oz
Tips:     you 4c, the computer 0c

The computer pushes the boat at 53, and it comes out just right.
  The computer's boat stops at 45.
  Your tulip takes a knock and sails off the end with 3 scoops. Crash!
  Cleo eats from the computer's boat, and tips 4c.
  Dot eats from the computer's boat, and tips 4c.

                                              [5]
  ===============|=================~~~~~===================~~~~~~~=
                     .....O..***..O..***..O..***..O..***..O.....
  0              15       24      32      40      48      56      64
                         Ada     Bert    Cleo    Dot     Earl
                          3c      3c      4c      4c      5c

Wet:      33-37, 57-63
At 45:    the computer's boat[5] 18oz
You have: dish(2) 8oz  mug(3) 25oz  parfait(5) 17oz  boat(7) 24oz
It has:   dish[2] 8oz  mug[3] 25oz  tulip[4] 15oz  parfait[5] 17oz
Tips:     you 4c, the computer 8c

Your slide? (GLASS PUSH, aim GLASS PUSH, look, help or quit)
> ?
Commands, in which a first letter will do for any word but "level" or "restart":
  tulip 44       Slide a glass from your tray, with a push from 10 to 70.
  aim tulip 44   See what that would do with each error. It costs no turn.
  look           Show the counter again.
  level          Show how well the computer is playing.
  level hard     Change that to easy, normal or hard, before the first slide.
  restart        Give up, and start over with the same wet patches.
  quit           Leave.

A push of 44 carries any glass 44 inches on a dry, empty counter. Two wet
inches count as one. A push may come out up to 3 too hard or too soft, for
you and the computer alike.

Glasses knock each other on. A heavy one sends a light one flying, and a
light one bounces off a heavy one. A glass is lost if it stops short of the
line at 15, or goes past the end at 64.

After every slide, each customer, from left to right, eats one scoop from the
nearest glass within 5 inches, and tips its owner. In a tie they choose the
glass that was slid first. Each scoop eaten makes a glass 3oz lighter, and an
empty glass is cleared away.

A round ends when both trays are empty, and uneaten scoops earn nothing.
Whoever has more in tips after two rounds wins.

At the easy level, the computer overlooks the glasses on the counter. At
normal it allows for them, but never sees your reply coming. At hard it
foresees your best reply, and never throws a glass away on purpose. Its hand
is as unsteady as yours at every level.

Your slide? (GLASS PUSH, aim GLASS PUSH, look, help or quit)
> H
Commands, in which a first letter will do for any word but "level" or "restart":
  tulip 44       Slide a glass from your tray, with a push from 10 to 70.
  aim tulip 44   See what that would do with each error. It costs no turn.
  look           Show the counter again.
  level          Show how well the computer is playing.
  level hard     Change that to easy, normal or hard, before the first slide.
  restart        Give up, and start over with the same wet patches.
  quit           Leave.

A push of 44 carries any glass 44 inches on a dry, empty counter. Two wet
inches count as one. A push may come out up to 3 too hard or too soft, for
you and the computer alike.

Glasses knock each other on. A heavy one sends a light one flying, and a
light one bounces off a heavy one. A glass is lost if it stops short of the
line at 15, or goes past the end at 64.

After every slide, each customer, from left to right, eats one scoop from the
nearest glass within 5 inches, and tips its owner. In a tie they choose the
glass that was slid first. Each scoop eaten makes a glass 3oz lighter, and an
empty glass is cleared away.

A round ends when both trays are empty, and uneaten scoops earn nothing.
Whoever has more in tips after two rounds wins.

At the easy level, the computer overlooks the glasses on the counter. At
normal it allows for them, but never sees your reply coming. At hard it
foresees your best reply, and never throws a glass away on purpose. Its hand
is as unsteady as yours at every level.

Your slide? (GLASS PUSH, aim GLASS PUSH, look, help or quit)
> quit
You hang up your apron.
