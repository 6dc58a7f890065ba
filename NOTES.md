# Notes

## Open questions about the spec
None.

## Rules that must always hold
1. No clerk is ever lost: each is on a real landing, in a cabin or at a real desk of his own.
2. Only crossing the top flips a clerk, and it always does.
3. A cabin holds two, and a third squeezing in ejects the earliest rider onto that floor.
4. Every game ends, with a winner, and nobody is left without a move before then.
5. When the solver says who wins, it's right.
6. OOPS means that a won game was thrown away, and it comes with a legal line that wins. On a small
   building every move is judged, so none is missed.
7. The same seed plays the same match, and the replay shows the game that was played.
8. In `versus`, hints, mistyped lines, undoing and resuming never change the game: with the same
   options and sides, and the same moves standing, the board and the computer's next move are the same.
9. The board shows every clerk once, where he really is, and a hint is never wrong.
10. With `--save`, interrupting the program never loses a move that it has printed and that hasn't
    been undone.
11. Only a level game goes into overtime, and nobody moves again once a clerk has sat down in it.
    If nobody sits, it stops 288 turns after closing time, and the usual tie-break decides.
12. Without `--overtime`, the option changes no game, replay or save file, and older saves resume.
13. A saved game is never played, solved or judged with another plan, closing time or overtime than
    its own.
14. No run of `versus` saves its game over a move that it hasn't seen.

## Other rules
- A player whose last clerk is riding has to step him off, even on the wrong floor.
- Desks belong to nobody: the first clerk to arrive the right way up takes one.
- Crossing the top again turns a clerk back. Passing under the bottom does nothing.
- A small building is one whose search fits in the solver's memory. Beyond that the solver says that
  it doesn't know, and never guesses.
- A floor has at most one desk and one ceiling desk. Clerks can't start on a floor with an ordinary
  desk, where they would already be able to sit.
- Clerks start upright. They're named in order from the ground up, and floors are shown from 1.
- The loop advances after the last move too, so a rider may go over the top as the game ends.
- A win that's only delayed isn't an OOPS, and nor is any move in a game that's already lost.
- A computer player searches afresh at each move, as `solve` would, and goes by a hunch only if that
  fails, which takes about four seconds. So the same seed may play another match with another
  `--positions`.
- If an option is given twice, the last one counts. So a second `--file` replaces the first.
- An illegal move stops `play` before anything is saved. Otherwise an earlier replay is overwritten,
  but the file of moves never is, even if it's redirected to standard input. Moves that come through
  a pipe can't be traced to their file.
- A replay replaces any other file that `--out` names, even a saved game that this run doesn't know
  about, as in `match --seed 1 --out game.txt`.
- For `play` and `solve`, a plan agrees with a save's if each floor has the same desks and clerks, in
  any order. A save's first line is valid only as `versus` would write it, and is just a comment if
  anything comes before it.
- `play` and `match` print no transcript if the replay can't be saved.
- `--out /dev/stdout` prints the transcript after the picture, so the output isn't an SVG file.
- `--out /dev/stdin` hangs if the input is a pipe, since the replay is written into that pipe.

### With `--overtime`
- A game that's level at closing time, even 0-0, plays on. The next clerk to sit down wins it for his
  own team, even if a rival squeezed him out.
- A win after closing time is "in overtime", even if it seats the whole team. One on the closing turn
  itself isn't.
- The solver knows of overtime's limit, so near it a win may be one by the tie-break.
- The replay's clock says "overtime" from five o'clock if play goes on, and still does at the result.
- From turn 100, a line of the transcript is one column wider.
- The save file's first line ends with ` --overtime`.

### In `versus`
- A computer's luck comes from the seed and the moves that stand. So undoing a move and playing it
  again gets the same reply, but a seed needn't play as it does in `match`.
- The board lists moves by name, up before down, riders earliest first, and those who wait
  alphabetically. Its leader is whoever would win if the office closed now, so with `--overtime`
  nobody leads a level game.
- A typed line is one move or one command. Blank lines, surrounding spaces and letter case are
  ignored, but # doesn't begin a comment. Anything else gets `play`'s complaint, and no new board.
- Lines from standard input are always typed lines, and never a save. So `versus < game.txt` complains
  of the save's first two lines, and doesn't follow them.
- A hint covers every legal move or none: if one is beyond the solver's reach, it's too hard to judge.
- `undo` reaches the moves of a resumed game too. It can't reopen a game that's over.
- The save file is written as play begins, and after each move and undo. A move that can't be saved
  isn't printed, and there's then no replay. A save file that can't be read, or isn't a regular file,
  exits with 3 too.
- A save file's first line has to be this game's, exactly, so an empty file is refused. The rest is
  read as `play` reads it, and its comments are lost when it's written. A game that's already over
  when it's resumed is written only to change the sides that its second line names.
- A second line of the form `# --pink X --cyan Y` exits with 2 if X or Y is unknown. With any other
  second line, the saved sides are taken to be person and clerk, and the next write adds the line.
- Any change that another run or an editor makes to the save file puts a run out of date, even one to
  the sides or a comment. Such a run can still give hints, and quit with a review of the moves that it
  has seen. A save file that's deleted during play is made again.
- Before it begins, `versus` refuses to let the replay overwrite the save file, even one that doesn't
  exist yet, or a file that's redirected to standard input. It checks the save file again at the end,
  where a clash still exits with 2, but after the review.
- A pipe that `--out` names isn't opened until the game ends, so it needs no reader before then.
