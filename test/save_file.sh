#!/bin/sh
# The replay never replaces a saved game. This needs real links and redirections, so it runs the
# built program, $PROGRAM, in an empty folder.
set -eu
. "$(dirname "$0")/failures.sh"

versus() { "$PROGRAM" versus --plan pc//_^ --cyan person "$@"; }

refused() {
  command=$2
  status=0
  eval "$command" < /dev/null > printed 2> /dev/null || status=$?
  [ $status = "$1" ] && [ ! -s printed ] || fail "wasn't refused with $1"
}

# The game is in a file with the replay's usual name, so that leaving out --out aims at it too.
printf "# --plan 'pc//_^' --closing 32\nabe-up # the only copy\n" > original
mkdir folder
ln -s . here
ln -s replay.svg link
ln -s ../link folder/chain
names="replay.svg ./replay.svg folder/../replay.svg here/replay.svg link folder/chain"

for save in $names; do
  for out in '' $names; do
    rm -f replay.svg
    refused 2 "versus --save $save ${out:+-o $out}"
    [ ! -e replay.svg ] || fail "made the file"

    cp original replay.svg
    refused 2 "versus --save $save ${out:+-o $out}"
    cmp -s replay.svg original || fail "changed the game"
  done

  # Any other file is fair game.
  rm replay.svg
  command="echo abe-up | versus --save $save -o other.svg"
  eval "$command" > /dev/null && grep -qx abe-up replay.svg || fail "didn't save"
done

cp original replay.svg
ln replay.svg hard
for options in '--save hard' '--save link -o /dev/stdout >> replay.svg' '< replay.svg' \
  '--save link -o /dev/fd/3 3>> replay.svg'; do
  refused 2 "versus $options"
  cmp -s replay.svg original || fail "changed the game"
done

# Only a regular file can keep a game.
mkfifo pipe
for save in pipe folder /dev/null /dev/full; do
  refused 3 'timeout 10 "$PROGRAM" versus --save '$save
done

# The two names come to mean one file only after play has begun.
command='versus --save game -o late.svg'
status=0
{
  for _ in $(seq 300); do [ -e game ] || sleep 0.1; done
  ln -s game late.svg
  echo abe-up
} | eval "$command" > printed 2> /dev/null || status=$?
[ $status = 2 ] && grep -qx abe-up game || fail "lost the game"
grep -q '^Unfinished' printed || fail "lost the review"

expect_no_failures
