# Notes

## Open questions about the spec
- **May a player pass?** The spec says "stepping one on or off each turn", so no. A player whose
  last clerk is riding has to step him off, even on the wrong floor.
- **Whose desks are they?** Nobody's: the first clerk to arrive the right way up takes one.
- **Does crossing the top again turn a clerk back?** Yes. Passing under the bottom does nothing.
- **What is a small building?** One whose search fits in the solver's memory, which the user can
  raise. Beyond that the solver says that it doesn't know, and never guesses.
- **Should a review go on past a position that's too large?** It doesn't: it works back from the end,
  stops there, and calls every earlier move too hard to judge, though some may be easy. So in a large
  game a later move can hide an earlier OOPS. `play -b annex --positions 200 bob-down xan-up bob-off`
  shows one, and adding `wes-up` hides it. Trying every move would cost about four seconds for each
  that's really too hard.
- **Is a perfect boss worth the wait in a large building?** It's taken to be. Each move that's out of
  reach costs a full search, about four seconds, before the player goes by a hunch.
- **Should `--out /dev/stdout` print only the picture?** It prints the transcript after it, so the
  output isn't an SVG file.

## Rules that must always hold
1. No clerk is ever lost: each is on a real landing, in a cabin or at a real desk of his own.
2. Only crossing the top flips a clerk, and it always does.
3. A cabin holds two, and a third squeezing in ejects the earliest rider onto that floor.
4. Every game ends, with a winner, and nobody is left without a move before then.
5. When the solver says who wins, it's right.
6. OOPS means that a won game was thrown away, and it comes with a legal line that wins. On a small
   building every move is judged, so none is missed.
7. The same seed plays the same match, and the replay shows the game that was played.

## Other rules
- A floor has at most one desk and one ceiling desk. Clerks can't start on a floor with an ordinary
  desk, where they would already be able to sit.
- Clerks start upright. They're named in order from the ground up, and floors are shown from 1.
- The loop advances after the last move too, so a rider may go over the top as the game ends.
- A win that's only delayed isn't an OOPS, and nor is any move in a game that's already lost.
- A computer player searches afresh at each move, as `solve` would, and goes by a hunch only if that
  fails. So the same seed may play another match with another `--positions`.
- An illegal move stops `play` before anything is saved. Otherwise an earlier replay is overwritten,
  but the file of moves never is, even if it's redirected to standard input. Moves that come through
  a pipe can't be traced to their file.
