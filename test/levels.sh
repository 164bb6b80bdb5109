#!/bin/sh
# Plays the owner's sample contests at each level on the built program, $PROGRAM.
set -eu

# Takes the options, the typed lines, the computer's shots, and the cksum of the owner's transcript.
check() {
  echo "$2" | tr , '\n' | "$PROGRAM" $1 > out
  shots=$(sed -n 's/^The computer pushes the \(.\)[a-z]* at \([0-9]*\),.*/\1 \2/p' out | paste -sd, -)
  [ "$shots" = "$3" ] || { echo "$1: the computer took $shots, and not $3"; exit 1; }
  [ "$(cksum < out)" = "$4" ] || { cat out; echo "$1: the shots are right, but not the text"; exit 1; }
}

check '--seed 7' \
  'boat 44,parfait 36,tulip 50,mug 28,dish 28,boat 28,parfait 44,tulip 28,mug 36,dish 28' \
  'm 55,p 40,b 69,t 62,d 24,b 45,m 22,d 10,t 10,p 10' '1333212414 19680'

check '--seed 2 --level easy' \
  'boat 28,parfait 28,tulip 28,mug 44,dish 36,boat 44,parfait 44,tulip 36,mug 28,dish 36' \
  'b 50,p 50,t 51,m 54,d 50,b 44,p 44,t 45,m 49,d 49' '2510739933 22539'

check '--seed 7 --level hard' \
  'dish 48,mug 55,tulip 51,parfait 69,boat 10,level easy,level,mug 55,dish 56,boat 66,tulip 33,parfait 66' \
  'm 47,t 62,b 19,p 50,d 54,m 44,t 67,b 19,d 18,p 23' '1440782396 20150'

check '--seed 23 --level easy' \
  'level hard,dish 47,mug 60,tulip 37,parfait 41,boat 62,mug 61,tulip 70,boat 68,dish 10,parfait 10' \
  'm 46,t 66,b 40,p 28,d 51,m 19,b 62,p 20,t 55,d 60' '3645912441 20581'

check '--seed 1 --level easy' \
  'mug 46,dish 26,tulip 41,boat 40,parfait 60,mug 16,boat 11,tulip 37,dish 54,parfait 27' \
  'b 40,p 40,t 47,m 49,d 40,b 47,p 47,t 47,m 51,d 51' '703788539 20778'

check '--seed 3' \
  'level,level expert,level hard now,l hard,level e,l,LEVEL H,boat 36,level easy,level hard,level 3,level,quit' \
  't 70' '1743831916 4305'

# Knocks down a line, in a real slide and in aim.
check '--seed 2671 --level easy' \
  'mug 27,boat 24,dish 21,tulip 18' \
  'b 47,p 47,t 48,m 52' '2673462788 8843'

check '--seed 668' \
  'tulip 52,parfait 40,mug 59,boat 52,dish 56,dish 29,tulip 30,mug 57,parfait 31,aim boat 62' \
  'm 52,b 32,t 50,p 25,d 10,b 46,p 35,m 32,t 65,d 33' '4235867356 20012'

check '--seed 2470' \
  'aim tulip 30,aim boat 44,aim dish 60,quit' \
  '' '3386590702 2235'

# Hard keeps its glass, gives it up for one of the player's or for a tip, and has no choice.
check '--seed 154 --level hard' \
  'mug 47,parfait 15' \
  'm 56,b 34' '1385131134 4457'

check '--seed 18 --level hard' \
  'mug 17' \
  'm 68' '4026976288 2596'

check '--seed 61 --level hard' \
  'dish 44,mug 10' \
  'm 19,d 30' '3073184311 4113'

check '--seed 52 --level hard' \
  'tulip 13,boat 64' \
  'm 19,d 16' '1335142806 4263'

# A whole contest at hard.
check '--seed 1 --level hard' \
  'dish 40,mug 59,tulip 10,boat 65,parfait 70,mug 58,boat 48,dish 52,tulip 39,parfait 39' \
  'm 19,b 61,t 63,p 37,d 63,m 39,b 23,d 60,t 31,p 48' '3179676959 20200'
