# Notes

## Rules that must always hold
1. Glasses never pass through each other.
2. A collision never adds energy.
3. Every slide comes to rest.
4. Each scoop is eaten and paid for at most once.
5. A customer eats from the nearest glass, and tips that glass's owner.
6. The computer's hand is exactly as unsteady as mine.
7. At every level, the computer knows no coming error, its own or mine.
8. At every level, the computer weighs each shot across all of its possible errors.
9. Without `--seed`, a contest's errors can't be learned from an earlier contest, even one that was given up by `restart`, or read from the wet patches.
10. The clerk with more in tips wins.
11. A level changes only which shots the computer chooses. The same seed gives the same water and the same errors, in the same order, at every level.
12. Once a glass has been slid in a contest, that contest's level never changes.
13. A restart never changes where the water lies in either round.
14. No tip or glass from before a restart counts after it.
15. Without `--seed`, a restart keeps the water and draws new errors. With `--seed` it repeats both.
16. Every glass stops on the inch nearest to where exact motion puts it, however many are knocked, within the two limits in README.md. That goes for real slides, for `aim` and for the shots that the computer weighs.
17. Hard never chooses to lose a glass for nothing while it has a shot that keeps the glass or wins something.
18. At every level, the computer takes two seconds at most over a shot.

## Other rules
- Both clerks slide from the same end. A contest is two rounds. The player opens the first, and the computer the second.
- Each round starts with an empty counter, two new wet patches of 4 to 10 inches and one glass of each kind for each clerk. Scoops that are left at its end earn nothing.
- A push is from 10 to 70, and carries any glass that many inches on a dry, empty counter. Weight only matters in collisions.
- A push comes out up to 3 too hard or too soft, with the odds of the difference of two four-sided dice.
- Two wet inches slow a glass as much as one dry inch, whichever way it's moving.
- Glasses part at three quarters of the speed at which they met, so a light one can bounce back.
- A glass on water that keeps catching up one on the dry ends up pressing on it. They go on together, and share their drag by weight.
- A glass stops on a whole inch, so the printed board is all that there is to know. One that gets just halfway to the next inch is put back the way that it came, so one that was bouncing toward the fountain gets the higher inch.
- A glass is lost if it stops short of 15 inches or goes past 64. An empty glass is cleared at once.
- After every slide, each customer eats one scoop from the nearest glass within 5 inches. They go in order from the fountain, and a tie goes to the glass that was slid first.
- Normal, the default level, picks the shot with the best average lead in tips, looking up to two more servings ahead. It doesn't foresee the player's reply.
- Easy picks the shot that normal would if the counter were bare, with the same water and trays.
- Hard takes its lead from the one serving after its slide, less the best average lead that the player could then get from the one serving after theirs, and picks the shot for which that's best on average. The supposed reply may be any shot, and is chosen knowing hard's error but not its own. A round's last slide has no reply.
- Hard leaves out any shot that, coming out just right, would lose the glass that it slides and win nothing by it. It wins something if one of the player's glasses is lost too, at either end, or if its lead from the one serving after the slide is greater than a serving would give it on the counter as it stood. A glass that's eaten empty isn't lost.
- If that leaves hard no shot, it leaves out only those that would also leave every other glass on the inch where it stood. If even that left it none, it would take the best of them, since it has to slide.
- Among equal shots, every level takes the glass that's first on its tray, and then the softest push.
- `--level` takes just a level's whole name, in small letters. At the prompt, capitals and any start of the name will do, but `level` is typed in full.
- The contest's first slide fixes the level, even if that glass is lost. From then on, naming any level is refused, even the one in force. A word that starts no level's name always gets the list of levels.
- After the verdict, a win suggests the next level up, and a loss the next level down, if there is one. A draw or quitting suggests nothing.
- `restart` works at any prompt, as often as it's typed. It gives up the contest with no verdict or suggestion, and begins a new one at round 1, without the introduction.
- The new contest has the level that was in force, which can be changed until its own first slide. The suggestion goes by the level of the contest that was finished.
- `restart` may have capitals, but is typed in full and alone. Anything less or more is a mistyped line.
- Equal tips are a draw.
- A mistyped line, `aim`, `look`, `level` and `help` cost no turn. The end of the input counts as `quit`.
