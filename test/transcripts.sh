#!/bin/sh
# Plays the owner's sample contests, in transcripts/, and README.md's example on the built program,
# $PROGRAM.
#
# In a transcript, "#" starts a comment, "$" starts the command line, and ">" starts a line that's
# typed. Every other line is one that the program has to print. A typed line may use the escapes of
# printf's %b: \t, \r, \0040 for a space, and \c to end the input without a newline.
set -eu

check() {
  options=$(sed -n 's/^\$ [^ ]*//p' "$1")
  typed=$(sed -n 's/^> \{0,1\}//p' "$1")
  grep -v '^[#$>]' "$1" > expected
  printf '%b\n' "$typed" | "$PROGRAM" $options > printed && diff -u expected printed
}

here=$(dirname "$0")
sed -n '/^```transcript$/,/^```$/p' "$here/../README.md" | grep -v '^```' > readme-example

status=0
for transcript in "$here"/transcripts/*/*.txt readme-example; do
  check "$transcript" || { echo "The program strays from $transcript"; status=1; }
done

exit $status
