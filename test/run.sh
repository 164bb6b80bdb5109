#!/bin/sh
# Plays the built program, $PROGRAM. It runs in an empty folder.
set -eu

round='b 48,m 60,p 44,t 36,d 27,'
printf %s "$round$round" | tr , '\n' > shots

ends_with_verdict() {
  case $(tail -n 2 "$1" | tr '\n' '|') in
    'Closing time'*'you win!|For a tougher contest, try --level hard.|') ;;
    'Closing time. The computer wins'*'|For a gentler contest, try --level easy.|') ;;
    "|Closing time. It's a draw"*) ;;
    *) return 1 ;;
  esac
}

# Each shot is only sent once its prompt has arrived, so a prompt that's held back fails this.
mkfifo answers
timeout 50 "$PROGRAM" --seed 7 < answers | while IFS= read -r line; do
  printf '%s\n' "$line"
  case $line in "Your slide?"*) read -r shot <&4 && echo "$shot" >&3 ;; esac
done 3> answers 4< shots > live
ends_with_verdict live

# The same seed and shots give the same contest.
"$PROGRAM" --seed 7 < shots > replay
diff live replay

# Bytes that aren't text and a 10 MB line are both just mistakes.
{ printf '\377\376 40\n'; head -c 10000000 /dev/zero | tr '\0' x; echo; cat shots; } > noisy
"$PROGRAM" < noisy > out
[ "$(grep -c '^Type a glass and a push' out)" = 2 ]
ends_with_verdict out

# Input that can't be read is an error, and doesn't count as quitting.
status=0
"$PROGRAM" < . > out 2> error || status=$?
[ "$status" = 1 ]
grep -q '^sundaes: ' error
