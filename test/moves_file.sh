#!/bin/sh
# The replay never replaces the file that its moves came from. This needs real redirections and
# links, so it runs the built program, $PROGRAM, in an empty folder.
set -eu

echo 'abe-up wes-up # the only copy' > moves
cp moves original

"$PROGRAM" play -b annex -f - -o moves < moves > /dev/null 2>&1 || true
cmp moves original
