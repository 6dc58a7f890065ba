#!/bin/sh
# Runs the built program, $PROGRAM, with --overtime.
set -eu
. "$(dirname "$0")/solver_reach.sh"

expect_within_reach --overtime

# None of those matches between interns was left to the tie-break.
if grep ', for ' interns.txt; then exit 1; fi

# Of 6,000 matches between interns, this has the longest overtime. It isn't cut short.
"$PROGRAM" match --seed 68 --pink intern --cyan intern --overtime > out.txt
grep -q '^263\. ' out.txt
tail -n 1 out.txt | grep -qx 'Pink wins 3-2 in overtime.'
