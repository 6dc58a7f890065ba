#!/bin/sh
# Runs the built program, $PROGRAM, with --overtime.
set -eu

# Interns never win by a tie-break, and the two small buildings stay within the solver's reach.
for building in annex headquarters; do
  for seed in 1 2 3 4 5 6 7 8 9 10 11 12; do
    "$PROGRAM" match -b $building --seed $seed --pink intern --cyan intern --overtime > out.txt
    if grep -e 'too hard' -e ', for ' out.txt; then exit 1; fi
  done
done

# Of 6,000 matches between interns, this has the longest overtime. It isn't cut short.
"$PROGRAM" match --seed 68 --pink intern --cyan intern --overtime > out.txt
grep -q '^263\. ' out.txt
tail -n 1 out.txt | grep -qx 'Pink wins 3-2 in overtime.'

# A quarter of the default memory still judges two of the hard openings in run.sh.
for moves in 'abe-down xan-down bob-down xan-off bob-off' 'cal-up yul-up abe-down'; do
  "$PROGRAM" play --positions 1000000 --overtime $moves > out.txt
  if grep 'too hard' out.txt; then exit 1; fi
done
