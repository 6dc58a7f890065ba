#!/bin/sh
# Runs the built program, $PROGRAM, in an empty folder.
set -eu
. "$(dirname "$0")/solver_reach.sh"

"$PROGRAM" buildings | grep -q headquarters

# A seed gives the same match and the same picture, and so do that match's moves when written out.
"$PROGRAM" match --seed 5 > match.txt
"$PROGRAM" match --seed 5 -o again.svg | cmp - match.txt
cmp replay.svg again.svg
grep -qx '    OOPS! Pink had a win: abe-off wes-off cal-off xan-up cal-up xan-off cal-off' match.txt
grep -qx 'Cyan wins 3-2.' match.txt
awk '/^..\./ { print $3 }' match.txt > moves.txt
"$PROGRAM" play -f moves.txt -o written.svg | cmp - match.txt
cmp replay.svg written.svg

# The winning line really wins when it's played in place of the blunder.
{ head -n 10 moves.txt; sed -n 's/.*had a win: //p' match.txt; } > better.txt
"$PROGRAM" play -f better.txt | grep -qx 'Pink wins 3-2.'

"$PROGRAM" solve | grep -qx 'Pink wins 3-1.'
expect_within_reach
expect_hard_opening_judged abe-down yul-down cal-down yul-off cal-off
expect_hard_opening_judged cal-down yul-up cal-off wes-down cal-down wes-off cal-off yul-off
