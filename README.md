# Clerks Over the Top
A board game about a paternoster that turns clerks upside down. The command plays a game, prints it,
and saves an animated replay: a neon tower in the rain. When someone throws away a won game, OOPS
buzzes on, and the line that would have won is played out in the puddle.

Build it with `stet build`, run one of these, and open replay.svg in a browser.

    tmp/main match --seed 5
    tmp/main match --seed 2 --building annex --pink intern --cyan boss --out annex.svg
    tmp/main play --plan 'pc//_^' abe-down wes-up abe-off wes-off
    tmp/main solve bob-up wes-up abe-up
    tmp/main buildings

- `match` has the computer play both sides. A `boss` plays the best move, a `clerk` moves at random
  three times in ten, and an `intern` always does.
- `play` takes written moves, from the command line or from `--file`, where # begins a comment. A
  move is a clerk's name with `-up` or `-down` to step into that shaft, or `-off`. Pink has Abe, Bob,
  Cal and Dov, and Cyan has Wes, Xan, Yul and Zed. The game needn't be finished.
- `solve` prints perfect play from the position after any moves that you give it.

It exits with 1 for a bad move, 2 for other bad input, 3 if the replay can't be saved, and 4 if
`solve` can't reach an answer.

## The rules
1. Each floor has a cabin going up and a cabin going down. Pink moves first.
2. On your turn, step one of your clerks into a cabin on his floor, or out of his cabin. You can't
   pass. Then every cabin advances one stop.
3. Riders who cross the top, from the up shaft to the down shaft, are turned over.
4. A cabin holds two. A third ejects the earliest rider onto that floor, whichever way up he is.
5. A clerk who leaves a cabin, willingly or not, sits down for good if his floor has a free desk
   that's his way up. There's a desk for everyone, but half of them are on the ceiling.
6. The first player to seat every clerk wins. At closing time, whoever has more seated wins. A tie
   goes to whoever reached that number first, and 0-0 goes to Cyan, so there are no draws.

## Buildings
| `--building` | Floors | Clerks each | Turns | The solver |
|-|-|-|-|-|
| annex | 4 | 2 | 20 | judges every move, at once |
| headquarters, the default | 5 | 3 | 24 | judges every move, in about a second |
| skyscraper | 7 | 4 | 48 | can't reach the opening, and a match takes about 20 seconds |

Draw your own with `--plan`, from the ground up, with `/` between floors: `p` and `c` are clerks, `_`
is a desk and `^` is a ceiling desk. It can have 2 to 9 floors and 1 to 4 clerks a side. It closes
after 32 turns, and `--closing` sets any building's limit, from 1 to 96.

The solver remembers up to 4 million positions, in about 300 MB, which `--positions` changes. Moves
beyond its reach are reported as too hard to judge and get no OOPS, and there the computer players
go by hunches.

## What's proved
For every building and every game:
- Every clerk is always on a floor that exists: on its landing, in one of its cabins or at one of its
  desks. No two share a desk, and nobody who is seated ever moves.
- A turn flips exactly the clerks who cross the top. Riders move one stop, and those who wait stay put.
- A cabin never holds three. A third ejects the earlier of the two onto that floor, and whoever leaves
  a cabin sits down exactly when there's a free desk that's his way up.
- Every move brings closing time one turn nearer, no game goes past it, and there's a legal move
  until the game is over.
- Whenever the solver names a winner, that player can force a win, and its line ends in that win.
- Among the moves that are judged, OOPS goes to exactly those that turn a won game into a lost one.
  Each comes with a legal line from just before that move, which the player who blundered wins.

A move is checked against the rules each time that it's played. These are only tested: which moves
count as legal, counting the seated clerks and breaking ties, reading plans and moves, that the
solver's line is the quickest win against the longest defense, that the two small buildings are within
its reach, that a seed repeats, the transcript, and that the replay shows what was played. Random
games are also compared with a separate model of the rules, and the solver with plain minimax.

## As a library
Only src/main.stet reads or writes anything.

| In src/ | What it has |
|-|-|
| building, game, history | Floor plans, the rules, and a game with its moves |
| solver, review | Perfect play, and the search for blunders |
| notation, players | Written moves and seeded matches |
| commentary, replay/ | The transcript and the SVG |
