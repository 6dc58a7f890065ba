# Reviews

## 2027-01-06, after `--overtime` (f364fde)
**No bug was found.**

### What was tried
- 1,500 random games on random plans, 622 of which went into overtime, against a separate model
  written from README.md. The results, every OOPS and its line, the board's score line, and a hint
  after undoing and resuming all agreed.
- 3,000 overtime matches on plans of up to nine floors, a 384-turn game, and matches in the skyscraper
  and on the largest plan. Nothing panicked. The slowest, between bosses, took 98 s on a busy machine.
- A search for hard positions at headquarters: about 32,000 tries with `--overtime`, and 17,000 with
  `--closing 96`. All were solved.
- Save files that were cut short, had CRLF and a byte order mark, were hard-linked, were fed to their
  own game or were shared by two runs. A kill while a boss was thinking, odd bytes and options, outputs
  that can't be written, and the program piped into itself.
- A frame from each of four replays in Chromium: a winning line in the puddle, nine floors, the clock
  past midnight and overtime's limit.

### For the owner to decide
README.md or NOTES.md allows each of these, but each could hurt a user. The worst is first.

1. **`play --file` and `solve --file` ignore a save file's first line, and report another game without
   warning.** Type `abe-up`, `wes-up`, `abe-off` and `wes-off` into
   `versus -b annex --closing 4 --overtime --cyan person --save game.txt`. It's unfinished, at 1-1.
   `play -b annex --closing 4 --file game.txt` says `Pink wins 1-1 at closing time, for getting there
   first.` Plain `play --file game.txt` plays it at headquarters, and prints three OOPS for that
   building. Both exit with 0. Should they follow that line, or refuse a mismatch as `versus` does?
2. **Resuming a game between two people without `--cyan person` has the computer move at once, and
   saves that.** Type `abe-down`, `wes-up` and `abe-off` into
   `versus --plan pc//_^ --cyan person --save game.txt`, and run it again without `--cyan person`. The
   computer plays `wes-off`, which ends the game, so `undo` can't take it back. Only editing the file
   does. Should the save file record who plays?
3. **Two runs that share a save file lose each other's moves without warning.** Open a new game twice,
   with `--cyan person`. Play three moves in one and quit, and then one move in the other. The file has
   only that one. Should the second run be refused?
4. **One hard position hides earlier blunders that the solver can find.**
   `match -b skyscraper --seed 3 --pink intern --cyan intern` says `Moves 1-15 were too hard to judge.`
   But moves 10 and 11 each threw away a won game, as `solve` shows after 9, 10 and 11 moves. Is it
   worth the time to go on judging past a move that's out of reach?
5. **Overtime can still end "for getting there first",** after 288 turns. Two of the 3,000 matches did,
   such as `match --seed 463 --pink intern --cyan intern --plan '/_^/p/^/p/c//_/c' --closing 96
   --overtime`. This is the open question in NOTES.md.
6. **A replay can replace a save file that the run doesn't know about,** as in
   `cat game.txt | tmp/main play -f - -o game.txt`, or `match --seed 1 -o game.txt`.

NOTES.md's "A finished game isn't written" is only true of a game that's already over when it's
resumed. The move that ends a game is saved, as it should be.

## 2027-01-06, a second look at the same code (eff9e4e)
**One minor bug was found.** It gives no wrong answer and loses no game.

### The bug: `--save` makes `versus` refuse an `--out` that it can write
- **Input,** in bash:
  `echo abe-up | tmp/main versus -b annex --save game.txt --out >(gzip > replay.svgz)`
- **The right answer** is to play, keep game.txt, send the replay to gzip and exit with 0. The ticket
  that added `versus` (a70fba8) has `--out` work as in `match`, which takes this output. So do `play`,
  and `versus` without `--save`. README.md's exit 3 is for a replay or a game that can't be saved.
- **What it did:** printed `clerks: "/dev/fd/63": access is denied` and exited with 3, with no board,
  save file or replay. A named pipe, /dev/stdout and /dev/stderr all work with `--save`.

### What else was tried
- The build from before overtime (b2e7c78) against this one, on 600 random plans, each with a match and
  a `versus` game that the old build saved and the new one resumed. All the output, save files and
  replays were the same.
- 4,421 matches that outgrew a small `--positions`. Judging never stopped at a move that `solve` could
  settle, and no hint just after it was withheld where `solve` could answer for every move.
- A search for slow stalemates in overtime: 2,000 solves, 5,000 matches on tall plans with two clerks a
  side, and 79 between bosses with three. The slowest took 56 s. In 979 matches at headquarters with
  both `--closing 96` and `--overtime`, every move was judged. The skyscraper took at most 298 MB.
- A real terminal, with Ctrl-C, Ctrl-D, an arrow key and a hang-up. Closed and full standard streams,
  odd file names, a save file deleted or its folder moved during play, 100 MB of comments, and 100,000
  undos.
- 40 whole replays in Chromium, with 117 OOPS and 20 squeezes. After every turn, each clerk's floor,
  place and way up agreed with a separate model, in the tower and in the puddle. Of 1,715 samples, 14
  differed, all at the very instant that a replay loops, where its last frame was still showing.

### For the owner to decide
These are in addition to the six above.

7. **`versus` finds out that `--out` can't be written only after the game, and then shows no result or
   OOPS.** Type `abe-up`, `wes-up` and `quit` into `versus -b annex --cyan person -o replays/x.svg`, with
   no such folder. It exits with 3. Without `--save`, the moves have to be typed again to get the
   review. Should it check before play, or print the review anyway?
8. **Just opening a saved game erases its comments,** as NOTES.md allows. Add `# my note` to an
   unfinished save file, resume it and type `quit`. The note is gone, with no warning.
9. **A second `--file` silently replaces the first.** With `abe-up wes-up` in one and `bob-up xan-up` in
   two, `play -b annex -f one -f two` judges `bob-up` as move 1, and exits with 0. Should it refuse?
