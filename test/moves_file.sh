#!/bin/sh
# The replay never replaces the file that its moves came from. This needs real redirections and
# links, so it runs the built program, $PROGRAM, in an empty folder.
set -eu
. "$(dirname "$0")/failures.sh"

# The moves are in a file with the replay's usual name, so that leaving out --out aims at them too.
set_up() {
  rm -f replay.svg link hard
  echo '# the only copy' > original
  echo 'abe-up wes-up' >> original
  cp original replay.svg
  ln -s replay.svg link
  ln replay.svg hard
  echo earlier > other.svg
}

play() { "$PROGRAM" play -b annex "$@"; }
after_heading() { read -r _ && play "$@"; }

for source in 'play -f replay.svg' 'play -f link' 'play -f hard' 'play -f /dev/stdin < replay.svg' \
  'play -f - < replay.svg' 'play -f - < link' 'play -f - <> replay.svg' \
  'after_heading -f - < replay.svg'; do
  for out in '' '-o ./replay.svg' '-o link' '-o hard' '-o /dev/stdout >> replay.svg'; do
    set_up
    command="$source $out"
    status=0
    eval "$command" > /dev/null 2>&1 || status=$?
    [ $status = 2 ] && cmp -s replay.svg original && cmp -s hard original || fail "wasn't refused"
  done

  # Any other file is fair game.
  set_up
  command="$source -o other.svg"
  eval "$command" | grep -q wes-up && grep -q '^<svg' other.svg || fail "didn't play"
  cmp -s replay.svg original || fail "changed the moves"
done

# A device, such as a terminal, can be both the input and the output without losing anything.
command='play -f - -o /dev/null < /dev/null'
eval "$command" > /dev/null || fail "didn't play"

command='cat original | play -f -'
eval "$command" | grep -q wes-up || fail "didn't play"

expect_no_failures
