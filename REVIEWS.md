# Reviews

## 2027-01-09, second review, at 083dc3e

No new bug was found. The code hasn't changed since the review below, so its bug and its questions for the owner still stand. Its first input still stops your boat at 64.

### Tried, with nothing wrong
- **The computer's choices.** All 15,000 of its shots in 1,500 contests, from each round's first to its last, matched a separate program written to the rules for the three levels, ties included. Hard never threw a glass away. That program moves glasses by a copy of this one's ticks, so it checks the choice and not the motion.
- **Whether the levels are in order.** Taking the shot that looks best in `aim` won 150 of 150 contests at easy, 128 at normal and 40 at hard. Playing just as normal does won 73 of 150 against normal, so neither clerk seems favored.
- **The motion,** searched on that copy of the ticks, and not on the built program:
  - A lone glass stops just where counting the inches puts it, for every push, error and layout of the water.
  - In 60 million slides at one standing glass, neither was more than 1.1 inches from exact motion, leaving out any that would meet twice. None was knocked less far for being lighter, or for being hit harder.
  - In 15 million slides at lines of 2 to 9 glasses, many touching, the glasses never traveled farther than the push had energy for. None bounced back as far as the fountain.
- **Learning the errors.** In 3,000 contests without a seed, and 3,000 with neighboring seeds, an error said nothing about the next shot's, the next round's or the next contest's. In 20,000 more without a seed, no run of 14 errors came twice. Recovering the seed wasn't tried.
- **A real terminal:** Ctrl-D on an empty line and partway through one, Ctrl-C, stopping and resuming, resizing, hanging up, arrow and erase keys, and several commands pasted at once.
- **Odd pipes:** closed input, input that comes a byte at a time, non-blocking input and output, and a slow reader. Nothing was lost.
- A million restarts, which took under 2 s and no more memory than 100,000.
- Commands with words swapped, missing or left over, and pushes such as `0x2c`, `4_4` and `44.0`.
- All 12 sample transcripts, through the built program.

## 2027-01-09, at c70c8c8

One small bug was found.

### Bug: a knock down a line can leave a glass up to 8 inches from where it should stop
NOTES.md allows that "a rare knock leaves one an inch or two from where exact motion would". These are much further out, and change who is tipped or which glass falls. Each right answer is from a model of the motion in NOTES.md that has no ticks, and a second model with ticks 100 times shorter agrees. No glasses are touching at the start, and a tenth of an inch more or less push hardly changes the answer.

1. `tmp/main --seed 2671 --level easy`, then `mug 27`, `boat 24`, `dish 21`, `tulip 18`. The computer's mug comes out at 53.
   - Right: your boat stops at 60 and its parfait at 46. Earl tips you 5c.
   - Seen: your boat stops at 64 and its parfait at 41. Earl can't reach your boat, so you lose the 5c.
2. `tmp/main --seed 2470 --level hard`, then `parfait 21`, `dish 22`, `boat 19`, `mug 64`. Your mug comes out at 67.
   - Right: its dish stops at 32 and your boat at 36, and your parfait is knocked off the end.
   - Seen: its dish stops at 26 and your boat at 42, and your parfait isn't touched.
3. `tmp/main --seed 668`, then `tulip 52`, `parfait 40`, `mug 59`, `boat 52`, `dish 56`, `dish 29`, `tulip 30`, `mug 57`, `parfait 31`, `aim boat 62`.
   - Right: at 62 your parfait stops at 50, for 7c to you and 8c to the computer.
   - Seen: it stops at 58, for 8c and 3c. From 59 to 65, `aim` has it stop at 49, 57, 57, 58, 50, 58 and 51, which a player can see is erratic.

It's rare. About 60 of 1.3 million slides and lines of `aim` were more than 2.5 inches out, and 3 of those were among the 60,000 real slides. That count includes rows of touching glasses, where exact motion has no single answer. `aim` agrees with the real slide in these cases.

### For the owner to decide
- Is the bug above worth mending? A mend could change the sample transcripts. The other way out is to have NOTES.md allow it.
- With `--seed`, `restart` repeats the errors, so a player can note them and then allow for each, which the computer can't. README.md says that they repeat. The question that's first in NOTES.md, about a restart without `--seed`, is still open.
- Hard "never throws a glass away on purpose", but will give one up to move another by an inch, as NOTES.md allows. With `--seed 154 --level hard`, after `mug 47` and `parfait 15`, it loses its dish to move your parfait from 17 to 18, and nobody eats. A player could take that for throwing it away.

### Tried, with nothing wrong
- 3,000 whole contests at the three levels, many on crowded counters, against a separate referee. It checked each bite, tip, board, `aim` table and verdict, including 14 draws. No glasses overlapped or passed, and both clerks' errors came at the dice's odds.
- `restart` at each of the ten prompts, at each level. With a seed, what follows is a fresh run's text exactly. Without one, both rounds keep their water and the errors are new.
- Odd lines: pushes out of range or huge, signs, tabs, CR LF, NUL, a byte-order mark, other Unicode, near misses of `restart` and `level`, and no final newline.
- The largest and smallest seeds, bad and repeated options, the program piped into itself, and output to a full disk.
- 40 crowded contests at hard, where the longest wait was 0.4 s.
