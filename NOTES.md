# Notes

## Open questions about the spec
None.

## Rules that must always hold
1. No clerk is ever lost: each is on a real landing, in a cabin or at a real desk of his own.
2. Only crossing the top flips a clerk, and it always does, even if he's already upside down.
3. A cabin holds two, and a third squeezing in ejects the earliest rider onto that floor.
4. Every game ends, with a winner, and nobody is left without a move before then. Only a level game
   with `--overtime` goes on past closing time. It stops as soon as a clerk sits down, or else after
   288 more turns.
5. The solver never guesses. When it says who wins, even in a hint, it's right.
6. OOPS means that a won game was thrown away, and it comes with a legal line that wins. Every move
   from a position that's small, as README.md defines that, is judged, so none is missed there.
7. The same seed and options play the same match.
8. The replay shows the game that was played, and the board shows every clerk once, where he is.
9. In `versus`, hints, mistyped lines, undoing and resuming never change the game: with the same
   options and sides, and the same moves standing, the board and the computer's next move are the same.
10. With `--save`, a move that has been printed and not undone is never lost. An interruption can't
    lose it, and no run saves its game over a move that it hasn't seen.
11. A saved game is never played, solved or judged with another plan, closing time or overtime than
    its own. Saves that older versions wrote still resume.

## Other rules

### The game
- A floor has at most one desk and one ceiling desk. Clerks can't start on a floor with an ordinary
  desk, where they would already be able to sit.
- Clerks are named in order from the ground up, and floors are shown from 1.
- The loop advances after the last move too, so a rider may go over the top as the game ends.
- A win after closing time is "in overtime", even if it seats the whole team. One on the closing turn
  itself isn't.
- The replay's clock says "overtime" from five o'clock if play goes on, and still does at the result.
- From turn 100, a line of the transcript is one column wider.

### The solver and the computer players
- A win that's only delayed isn't an OOPS.
- The solver knows of overtime's limit, so near it a win may be one by the tie-break.
- A computer player searches afresh at each move, as `solve` would, and goes by a hunch only if that
  fails, which takes about four seconds. So the same seed may play another match with another
  `--positions`.
- In `versus`, a computer's luck comes from the seed and the moves that stand, so a seed needn't play
  as it does in `match`.
- A hint covers every legal move or none: if one is beyond the solver's reach, it's too hard to judge.

### Options and replays
- If an option is given twice, the last one counts. So a second `--file` replaces the first.
- A replay never overwrites the run's file of moves or its save, even one that's redirected to
  standard input, or a save that doesn't exist yet. `versus` checks before it begins, and checks the
  save again at the end, where a clash still exits with 2, but after the review.
- A replay replaces any other file, even a saved game that the run doesn't know about, as in
  `match --seed 1 --out game.txt`. Moves that come through a pipe can't be traced to their file.
- An illegal move stops `play` before anything is saved. `play` and `match` print no transcript if the
  replay can't be saved.
- A pipe that `--out` names isn't opened until the game ends, so it needs no reader before then.
- `--out /dev/stdout` prints the transcript after the picture, so the output isn't an SVG file.
- `--out /dev/stdin` hangs if the input is a pipe, since the replay is written into that pipe.

### Playing `versus`
- The board lists moves by name, up before down, riders earliest first, and those who wait
  alphabetically. Its leader is whoever would win if the office closed now, so with `--overtime`
  nobody leads a level game.
- Blank lines, surrounding spaces and letter case are ignored, but # doesn't begin a comment. A line
  that isn't one legal move or one command gets `play`'s complaint, and no new board.
- Lines from standard input are always typed lines, and never a save. So `versus < game.txt` complains
  of the save's first two lines, and doesn't follow them.
- `undo` reaches the moves of a resumed game too. It can't reopen a game that's over.

### Saved games
- A save's first line is valid only as `versus` would write it, which with overtime is with
  ` --overtime` at the end. `versus` resumes only if that line is exactly its own game's, so it refuses
  an empty file. The rest of the file is read as `play` reads it.
- For `play` and `solve`, a plan agrees with a save's if each floor has the same desks and clerks, in
  any order. If anything comes before a save's first line, that line is just a comment.
- In `versus`, a second line of the form `# --pink X --cyan Y` exits with 2 if X or Y is unknown. With
  any other second line, the saved sides are taken to be person and clerk, and the next write adds it.
- The save is written as play begins, and after each move and undo, and each write loses any comments.
  So just opening a game erases them. A game that's already over when it's resumed is written only to
  change the sides that its second line names.
- If a move can't be saved, there's no replay. A save that isn't a regular file exits with 3.
- Any change that another run or an editor makes to the save puts a run out of date, even one to the
  sides or a comment. Such a run can still give hints, and quit with a review of the moves that it has
  seen. A save that's deleted during play is made again.
