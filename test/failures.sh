# For scripts that try many commands and report every one that goes wrong. Read it with `.`, set
# $command before each try, and end with expect_no_failures. It has no #!, so it isn't run itself.
failures=0

fail() {
  echo "$command: $1"
  failures=$((failures + 1))
}

expect_no_failures() { [ $failures = 0 ]; }
