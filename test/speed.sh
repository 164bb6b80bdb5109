#!/bin/bash
# The built program, $PROGRAM, never keeps the player waiting for more than two seconds.
set -euo pipefail

# Most of these are aimed out of the customers' reach, to keep the counter crowded.
round='b 58,m 17,p 44,t 18,d 15,'
printf %s "$round$round" | tr , '\n' > shots
mkfifo answers

for level in easy normal hard; do
  "$PROGRAM" --seed 3 --level $level < answers | while IFS= read -r -t 2 line; do
    printf '%s\n' "$line"
    case $line in "Your slide?"*) read -r shot <&4 && echo "$shot" >&3 ;; esac
  done 3> answers 4< shots > out
  grep -q '^Closing time' out
done
