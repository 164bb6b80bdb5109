#!/bin/sh
# The built program, $PROGRAM, has no limit on restarts. Even without a seed, each shows the same
# water.
set -eu

yes restart | head -n 100000 | "$PROGRAM" | grep '^Wet:' | uniq -c > waters
[ "$(awk '{ print $1 }' waters)" = 100001 ]
