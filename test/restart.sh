#!/bin/sh
# Plays the owner's sample restarts on the built program, $PROGRAM, and then a great many more.
set -eu

# Takes the options, the typed lines, and the cksum of the owner's transcript.
check() {
  echo "$2" | tr , '\n' | "$PROGRAM" $1 > out
  [ "$(cksum < out)" = "$3" ] || { cat out; echo "$1: that isn't the owner's transcript"; exit 1; }
}

check '--seed 7' \
  'boat 44,parfait 36,restart,boat 44,mug 60,quit' \
  '151760799 8574'

check '--seed 3' \
  'restart,  RESTART ,boat 36,r,rest,restart now,look,Restart' \
  '2734176948 5733'

check '--seed 11' \
  'dish 48,mug 58,tulip 64,parfait 66,boat 48,mug 59,boat 69,restart,boat 50,parfait 50,tulip 50,mug 36,dish 36,boat 50,parfait 36,tulip 28,mug 50,dish 44' \
  '2933507385 35788'

check '--seed 5 --level easy' \
  'level hard,tulip 40,level normal,restart,level,tulip 40,restart,level normal,tulip 40,level easy,level,quit' \
  '93375413 7949'

check '--seed 9' \
  'boat 50,parfait 44,tulip 44,mug 36,dish 36,boat 28,parfait 44,tulip 50,mug 28,restart,level easy,dish 50,tulip 68,mug 38,boat 63,parfait 54,mug 61,tulip 57,boat 35,dish 66,parfait 36' \
  '2609176424 40888'

# There's no limit on restarts, and even without a seed, each shows the same water.
yes restart | head -n 100000 | "$PROGRAM" | grep '^Wet:' | uniq -c > waters
[ "$(awk '{ print $1 }' waters)" = 100001 ]
