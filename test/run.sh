#!/bin/sh
# Runs the built program, $PROGRAM, in an empty folder.
set -eu

"$PROGRAM" buildings | grep -q headquarters

# A seed gives the same match and the same picture, and so do that match's moves when written out.
"$PROGRAM" match --seed 5 > match.txt
"$PROGRAM" match --seed 5 -o again.svg | cmp - match.txt
cmp replay.svg again.svg
grep -qx '    OOPS! Pink had a win: abe-off wes-off cal-off xan-up cal-up xan-off cal-off' match.txt
grep -qx 'Cyan wins 3-2.' match.txt
awk '/^..\./ { print $3 }' match.txt > moves.txt
"$PROGRAM" play -f moves.txt -o written.svg | cmp - match.txt
cmp replay.svg written.svg

# The winning line really wins when it's played in place of the blunder.
{ head -n 10 moves.txt; sed -n 's/.*had a win: //p' match.txt; } > better.txt
"$PROGRAM" play -f better.txt | grep -qx 'Pink wins 3-2.'

# The two small buildings are within the solver's reach, however badly they're played.
"$PROGRAM" solve | grep -qx 'Pink wins 3-1.'
for building in annex headquarters; do
  for seed in 1 2 3 4 5 6 7 8 9 10 11 12; do
    "$PROGRAM" match -b $building --seed $seed --pink intern --cyan intern > out.txt
    if grep 'too hard' out.txt; then exit 1; fi
  done
done

# Headquarters has too many positions to count. Of all those in its first eight moves, these are
# among the hardest to solve, led by the very hardest. A quarter of the default memory judges them.
for moves in 'abe-down xan-down bob-down xan-off bob-off' 'cal-up yul-up abe-down' \
  'abe-down yul-down cal-down yul-off cal-off' \
  'cal-down yul-up cal-off wes-down cal-down wes-off cal-off yul-off'; do
  "$PROGRAM" play --positions 1000000 $moves > out.txt
  if grep 'too hard' out.txt; then exit 1; fi
done
