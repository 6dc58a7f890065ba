# Checks of the solver's reach, which run.sh makes without overtime and overtime.sh makes with it.
# Read it with `.`. It has no #!, so it isn't run itself.

expect_every_move_judged() {
  "$PROGRAM" "$@" > out.txt
  if grep 'too hard' out.txt; then exit 1; fi
}

# Headquarters has too many positions to count. Of all those in its first eight moves, the ones that
# are given to this are among the hardest to solve. A quarter of the default memory judges them.
expect_hard_opening_judged() { expect_every_move_judged play --positions 1000000 "$@"; }

# The annex and headquarters are within reach with these options, however badly they're played.
# The matches' transcripts are left in interns.txt.
expect_within_reach() {
  for building in annex headquarters; do
    for seed in 1 2 3 4 5 6 7 8 9 10 11 12; do
      expect_every_move_judged match -b $building --seed $seed --pink intern --cyan intern "$@"
      cat out.txt >> interns.txt
    done
  done

  expect_hard_opening_judged "$@" abe-down xan-down bob-down xan-off bob-off  # the very hardest
  expect_hard_opening_judged "$@" cal-up yul-up abe-down
}
