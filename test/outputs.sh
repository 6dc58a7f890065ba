#!/usr/bin/env bash
# `versus` sends its replay wherever `play` can, with or without --save. This needs real pipes and
# redirections, so it runs the built program, $PROGRAM, in an empty folder.
set -euo pipefail
. "$(dirname "$0")/failures.sh"

"$PROGRAM" play --plan pc//_^ abe-up -o expected.svg > /dev/null
mkfifo pipe
ln -s pipe link

versus() { echo abe-up | timeout 20 "$PROGRAM" versus --plan pc//_^ --cyan person $save "$@"; }
read_pipe() { timeout 20 cat pipe > received; }

commands=(
  'versus -o received'
  'versus -o >(cat > received) && wait $!'
  'read_pipe & versus -o pipe && wait $!'
  'read_pipe & versus -o link && wait $!'
  'versus -o pipe | { read -r _ && { read_pipe & cat; wait $!; }; }'  # no reader until the board
  'versus -o /dev/stdout > received'
  'versus -o /dev/stdout | cat > received'
  'versus -o /dev/stderr 2> received'
  'versus -o /dev/fd/3 3> received'
)

for output in "${commands[@]}"; do
  for save in '--save new' '--save resumed' ''; do
    rm -f received new
    echo "# --plan 'pc//_^' --closing 32" > resumed
    command="$output # $save"
    eval "$command" > /dev/null || fail "didn't play"
    sed -n '/^<svg /,/<\/svg>$/p' received | cmp -s - expected.svg || fail "didn't send the replay"
    [ -z "$save" ] || grep -qx abe-up "${save#* }" || fail "didn't keep the game"
  done
done

save=''
command='versus --save game.txt --out >(gzip > replay.svgz) && wait $!'
eval "$command" > /dev/null && grep -qx abe-up game.txt || fail "didn't keep the game"
gzip -d < replay.svgz | cmp -s - expected.svg || fail "didn't send the replay"

expect_no_failures
