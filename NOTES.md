# Notes

## Open questions
- Can a customer eat from the nearest glass however far off it is? Here they can't: each has a short reach. The spec sets no such limit, and against random pushes it leaves about half of the customers' turns without a bite. But without it the first glass would feed the whole row wherever it stopped.
- The spec doesn't say when the contest ends. Here it lasts two rounds, so that each clerk goes first once.
- How closely must a knock follow the laws of motion? Here glasses move in ticks, and about one shot in 10,000 on an occupied counter leaves a glass one to two inches from where exact motion would, which can decide whether it falls. That's the same for both clerks and for `aim`. Finer ticks would close the gap, but slow the computer in proportion, and change how some seeds play out.

## Rules that must always hold
1. Glasses never pass through each other.
2. A collision never adds energy.
3. Every slide comes to rest.
4. Each scoop is eaten and paid for at most once.
5. A customer eats from the nearest glass, and tips that glass's owner.
6. The computer's hand is exactly as unsteady as mine.
7. The computer never knows its error beforehand.
8. The computer weighs each shot across all of its possible errors.
9. Without `--seed`, a contest's errors can't be learned from an earlier contest, or read from the wet patches.
10. The clerk with more in tips wins.

## Other rules
- Both clerks slide from the same end. The player opens the first round, and the computer the second.
- Each round starts with an empty counter, two new wet patches of 4 to 10 inches and one glass of each kind for each clerk. Scoops that are left at its end earn nothing.
- A push is from 10 to 70, and carries any glass that many inches on a dry, empty counter. Weight only matters in collisions.
- A push comes out up to 3 too hard or too soft, with the odds of the difference of two four-sided dice.
- Two wet inches slow a glass as much as one dry inch, whichever way it's moving.
- Glasses part at three quarters of the speed at which they met, so a light one can bounce back.
- A glass stops on a whole inch, so the printed board is all that there is to know. A lone glass that gets just halfway to the next inch, as it often does after water, is put back.
- A glass is lost if it stops short of 15 inches or goes past 64. An empty glass is cleared at once.
- After every slide, each customer eats one scoop from the nearest glass within 5 inches. They go in order from the fountain, and a tie goes to the glass that was slid first.
- The computer picks the shot with the best average lead in tips, looking up to two more servings ahead. It doesn't foresee the player's reply.
- Equal tips are a draw.
- A mistyped line, `aim`, `look` and `help` cost no turn. The end of the input counts as `quit`.
