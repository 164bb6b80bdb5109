# Notes

## Rules that must always hold
1. Glasses never pass through each other.
2. A collision never adds energy.
3. Every slide comes to rest.
4. Every glass stops on the inch nearest to where exact motion puts it, however many are knocked, within the two limits in README.md. That goes for real slides, for `aim` and for the shots that the computer weighs.
5. A customer eats from the nearest glass, and tips that glass's owner.
6. Each scoop is eaten and paid for at most once.
7. The clerk with more in tips wins.
8. The computer's hand is exactly as unsteady as the player's.
9. At every level, the computer knows no coming error, its own or the player's.
10. At every level, the computer weighs each shot across all of its possible errors.
11. At every level, the computer takes two seconds at most over a shot.
12. Hard never chooses to lose a glass for nothing while it has a shot that keeps the glass or wins something. "For nothing" means that the shot, coming out just right, loses the glass that hard slides, loses none of the player's at either end, and gives hard no greater lead from the next serving than the counter would have as it stood. A glass that's eaten empty isn't lost.
13. A level changes only which shots the computer chooses. The same seed gives the same water and the same errors, in the same order, at every level.
14. A contest's first slide fixes its level for good, even if that glass is lost. From then on, naming any level is refused, even the one in force.
15. A restart repeats the water of both rounds, and with `--seed` the errors too. Without `--seed` it draws new errors, and no contest's errors can be learned from an earlier one, finished or given up, or read from the wet patches.
16. No tip or glass from before a restart counts after it.

## Other rules
- A wet patch is 4 to 10 inches long.
- A glass on water that keeps catching up one on the dry ends up pressing on it, and they go on together.
- A glass stops on a whole inch, so the printed board is all that there is to know. One that gets just halfway to the next inch is put back the way that it came, so one that was bouncing toward the fountain gets the higher inch.
- Normal picks the shot with the best average lead in tips, from the serving after its slide and up to two more.
- Hard takes its lead from the one serving after its slide, less the best average lead that the player could then get from the one serving after theirs, and picks the shot for which that's best on average. The supposed reply may be any shot, and is chosen knowing hard's error but not its own. A round's last slide has no reply.
- When hard has to lose its glass for nothing, a shot only counts as moving another glass if that ends on another inch. If no shot does, hard takes the best of all, since it has to slide.
- Among equal shots, every level takes the glass that's first on its tray, and then the softest push.
- `--level` takes just a level's whole name, in small letters. At the prompt, capitals and any start of the name will do, but `level` is typed in full. A word that starts no level's name gets the list of levels, even once the level is fixed.
- After the verdict, a win suggests the next level up, and a loss the next level down, if there is one. That goes by the level of the contest that was finished. A draw or quitting suggests nothing.
- `restart` works at any prompt, as often as it's typed. It gives no verdict or suggestion, and doesn't repeat the introduction.
- The end of the input counts as `quit`.
