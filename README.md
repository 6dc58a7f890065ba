# Clerks Over the Top
This is a board game about a paternoster, a lift whose cabins go round in an endless loop. A clerk who
rides over the top comes out upside down, and luckily half the desks are bolted to the ceiling. Two
players, Pink and Cyan, race to seat their clerks.

The program plays a game, finds each move that threw away a win, and saves an animated replay. Build
it, and give it a game of four moves in a building of three floors:

    $ stet build
    $ tmp/main play --plan 'pc//_^' abe-down wes-up abe-off wes-off
     1. Pink  abe-down  Abe steps on, going down.
        OOPS! Pink had a win: abe-up wes-up abe-off
     2. Cyan  wes-up    Wes steps on, going up.
     3. Pink  abe-off   Abe steps off on 2.
     4. Cyan  wes-off   Wes steps off at the desk on 3.
    Cyan wins 1-0.

Each player has one clerk on the ground floor, and the desks are on the top one. Abe would have got
there first if he had gone up, so his move gets an OOPS. Now open replay.svg in a browser. It shows
the game in a neon tower in the rain, and when OOPS buzzes on, the line that would have won is played
out in the puddle.

## The rules
1. Each floor has a cabin going up and a cabin going down. Pink moves first, and the players
   alternate. Pink has Abe, Bob, Cal and Dov, and Cyan has Wes, Xan, Yul and Zed, or as many of them
   as the building has.
2. On your turn, step one of your clerks into a cabin on his floor, or out of his cabin. You can't
   pass. Then every cabin advances one stop.
3. Riders who cross the top, from the up shaft to the down shaft, are turned over.
4. A cabin holds two. A third ejects the earliest rider onto that floor, whichever way up he is.
5. A clerk who leaves a cabin, willingly or not, sits down for good if his floor has a free desk
   that's his way up. There's a desk for everyone, but half of them are on the ceiling.
6. The first player to seat every clerk wins. At closing time, whoever has more seated wins. A tie
   goes to whoever reached that number first, and 0-0 goes to Cyan, so there are no draws.
7. With `--overtime`, a game that's level at closing time plays on. The next clerk to sit down wins it
   for his own team, even if a rival squeezed him out. Every game must end, so if nobody has sat down
   after a whole day, which is 288 more turns, the tie is settled as in rule 6.

A move is written as a clerk's name with `-up` or `-down`, to step into that shaft, or with `-off`.

## The commands
    tmp/main versus --building annex --save game.txt
    tmp/main match --seed 2 --building annex --pink intern --cyan boss --out annex.svg
    tmp/main play --file game.txt
    tmp/main solve --building annex abe-up wes-up
    tmp/main buildings

- `versus` lets you play, against the computer or another person.
- `match` has the computer play both sides, and the same seed plays the same match. A `boss` plays the
  best move, a `clerk` moves at random three times in ten, and an `intern` always does.
- `play` takes written moves from the command line or from `--file`, where # begins a comment. The
  game needn't be finished.
- `solve` prints perfect play from the position after any moves that you give it.
- `buildings` lists the built-in buildings.

The first three save their replay as replay.svg, unless `--out` names another file.

## Buildings
| `--building` | Floors | Clerks each | Turns | The solver |
|-|-|-|-|-|
| annex | 4 | 2 | 20 | judges every move, at once |
| headquarters, the default | 5 | 3 | 24 | has judged every move tried, in about a second |
| skyscraper | 7 | 4 | 48 | can't reach the opening, and a match takes about half a minute |

Draw your own with `--plan`, from the ground up, with `/` between floors: `p` and `c` are clerks, `_`
is a desk and `^` is a ceiling desk. It can have 2 to 9 floors and 1 to 4 clerks a side. It closes
after 32 turns, and `--closing` sets any building's limit, from 1 to 96.

The solver remembers up to 4 million positions, in about 300 MB, which `--positions` changes. A
position is *small* if fewer unfinished positions can arise from it than that. The solver always
answers for a small position, and often for larger ones.

Where a position is beyond its reach, the solver says that it doesn't know, and the computer players
go by hunches. A game is judged from its end, so the last move that's beyond its reach and all those
before it are reported as too hard to judge, and get no OOPS.

## Playing it yourself
In `versus`, `--pink` and `--cyan` are each `person`, `boss`, `clerk` or `intern`, and at least one is
a person. Unless you choose, you're Pink against a clerk, and `--seed` is 0. You see the board before
each of your turns. `^` marks anyone who is upside down, and `-` means nobody, or no such desk. This
is the annex after `abe-up xan-down abe-off wes-up bob-up xan-down bob-off`:

    Floor  Up         Down       Desk  Ceiling  Waiting
    4      -          Wes^       Abe   free     Bob
    3      -          -          free  -        -
    2      -          -          -     free     -
    1      Xan        -          -     -        -
    Turn 8 of 20. Pink 1, Cyan 0. Pink leads.
    Cyan to move: wes-off xan-off (or hint, undo, quit)

Type one move a line, or one of these:
- `hint` says whether each move wins or loses with perfect play, and on which turn.
- `undo` takes back a person's latest move, and everything after it. You can repeat it.
- `quit` stops, as the end of input does. Like a finished game, it prints and saves what `play` would.

If the replay can't be saved, `versus` exits with 3 before play begins. If that only happens at the
end, it prints the whole review first.

## Saved games
`versus --save FILE` keeps the game as you go, and resumes it if the file exists. A save looks like
this:

    # --plan 'c/ppc^/_/_^' --closing 20
    # --pink person --cyan clerk
    abe-up
    wes-down

To resume, name the same building and closing time again, and any `--overtime`, as the first line
gives them. Each side is played as the second line says, unless you name that side, which is then
saved too. The seed and `--positions` aren't saved.

If you open one save twice, a run that has fallen behind stops with 3 at its next move or undo, and
leaves the file alone. Start it again to catch up.

`play --file` and `solve --file` read a save too, and take the plan, closing time and overtime from
its first line. They exit with 2 if that line is damaged, or if an option that you give disagrees.

## Exit codes
| Code | What happened |
|-|-|
| 0 | The command did its job, even if the game is unfinished. |
| 1 | A move on the command line or in a file is bad. One that's typed into `versus` only gets a complaint. |
| 2 | Some other input is bad or can't be read, or the replay would overwrite the moves or the saved game. |
| 3 | The replay or the game can't be saved, or `versus` can't read its save or print as it plays. |
| 4 | `solve` can't reach an answer. |
| 101 | Any other output can't be printed, as when it goes to a full disk, or the program met a bug of its own. |
| 102 | Memory ran out. |
| 141 | The output went to a pipe that was closed, as by `head`. |

There's one exception. `play --file` exits with 2, not 3, if it can't tell whether `--out` is the
file of moves, as when that's a link to itself.

## What's proved
These hold for every building and every game. src/rulebook.stet and the claims in src/game.stet state
the rules separately from the code that plays them.

**The rules**
- Clerks start upright, where the plan puts them. Every clerk is always on a floor that exists: on its
  landing, in one of its cabins or at one of its desks. No two share a desk, and nobody who is seated
  ever moves.
- The players alternate, and the moves that are allowed are exactly those of rule 2.
- A turn flips exactly the clerks who cross the top. Riders move one stop, and those who wait stay put.
- A cabin never holds three. A third ejects the earlier of the two onto that floor, and whoever leaves
  a cabin sits down exactly when there's a free desk that's his way up.
- There's a legal move until the game is over. It's over exactly when a team is seated or the office
  closes, unless it goes into overtime.
- A game goes into overtime only if it's level at closing time, and only with `--overtime`. The next
  clerk to sit down wins it for his team, and nobody moves again. If nobody sits, it ends after 288
  more turns.
- The seated are counted correctly, and the winner is the one that rules 6 and 7 name, ties included.

**The solver, OOPS and hints**
- Whenever the solver names a winner, that player can force a win. The line that it gives ends in that
  win, on the earliest turn that can be forced against the best defense.
- Among the moves that are judged, OOPS goes to exactly those that turn a won game into a lost one.
  Each comes with the line that would have won. Once a move is judged, so is every later one.
- A hint that's given covers every legal move, with the true winner and last turn for each.

**When the solver is sure to answer**
- In a small position, the solver says who wins, there's a hint, a boss plays a best move, and
  whatever move is played gets judged.
- In a `match` that's small from its start, a boss who starts with a won game wins it.
- With the default `--positions`, every game with one clerk a side is small, whatever its plan and
  closing time, and with or without overtime.

**`match` and `versus`**
- A match uses no clock, and no randomness but its seed's. Neither playing it nor judging its moves
  loops forever.
- A computer's move in `versus` depends only on its skill, the options and the moves that haven't
  been undone.
- Each clerk is put in exactly one cell of the board, the one where he really is, and the moves that
  it offers are exactly the legal ones.
- `undo` goes back to just before the latest move of a side that a person plays.
- With `--save`, a move is printed only after the save file for that move has been written durably.
  That the file resumes as the same game is only tested.
- A run saves its game only if the file is missing, or holds exactly what that run resumed or has
  itself saved. Stet's library makes that comparison, and has runs take turns at it, which is only
  tested. An editor doesn't take turns, so a change that it makes at that very instant can be lost.

### Where the proofs stop
- **The annex is small at its usual closing time, without overtime,** so no OOPS is missed there. A
  test counts its 337,461 positions, with a search that's proved to miss none.
- **That every move at headquarters is judged is only tested.** It isn't small, so it relies on the
  search skipping most positions. Each of the 260,138 positions in its first eight moves was solved
  once, and the hardest took 805,710 of the default 4 million. A script tries the hardest of those,
  and some random games. Other plans with two or more clerks a side may have unjudged moves, and
  the transcript then says so.
- **With overtime, the solver's reach in both of those is only tested.** Every move of 600 matches
  between interns was judged in each. A script tries some of them, and two hard openings.
- **What's read and what's shown are only tested.** That covers reading plans, moves and options,
  including which floors have desks. It also covers the transcript, the picture, and the text of a
  hint and of the board, including its order, marks, free desks and score line.
- **In `versus`, the loop that takes turns and acts on what you type is only tested.**
- **The proofs don't rule out a panic.** Some checks that a move is legal are made as it's played.

## What's tested
- **The rules, the solver and the transcript** are compared with a separate model, src/model.tests,
  which reads the drawing and lists the legal moves by itself. The rules are tried on random plans of
  every size, and on every short game of a few small plans. The solver is compared with plain minimax.
  With overtime, the rules, the solver and the board are compared with the model too, and so are a few
  written replays.
- **A boss** is checked to play the solver's move wherever the solver has one, which is far more
  positions than the proof covers.
- **The picture** is played by a small SVG viewer, for written and random games. At the end of each
  caption, what it shows is compared with the model and the review: each clerk's floor, place and way
  up in the tower and in the puddle, the desks, bulbs, clock, moves and signs, OOPS and its ring. No
  test uses a real browser, or checks the colors of captions, the shapes of letters or the scenery.
- **`versus`** is given random sessions, with hints, mistakes, undoing, resuming and changes of side,
  and has to print what follows from just the moves that stand. The board and the hints are compared
  with the model. A saved game is tried with kills, power cuts and a failing disk, and with real
  signals. Several runs share one, taking turns at random, moving at once and starting at once.
- **A replay that `versus` can't save** is tried with missing folders, permissions and bad links, both
  before play and during it. A script tries real pipes and streams.
- **Saved games** on random plans are given to `play` and `solve`, which have to read each as its own
  game, and refuse any option that names another.
- **The command** is run on a simulated machine, and by the scripts in test/, which also check that
  a seed repeats, that the SVG is well formed and that it never replaces the file of moves or a
  saved game.

## The code
The game is a library in src/ that reads and writes nothing. src/main.stet and src/command/ make it a
command. `stet prove` checks the proofs, and `stet test --scripts` runs the tests.

| In src/ | What it has |
|-|-|
| building, game, history | Floor plans, the rules, and a game with its moves |
| solver, review | Perfect play, and the search for blunders |
| notation, players | Written moves, computer players and seeded matches |
| versus, board, hints, saved_game | Who plays and what undo takes back, the board, hints and a save's format |
| commentary, replay/ | The transcript and the SVG |
| rulebook, reach, small_games | Proofs about the rules, and about which games the solver can reach |
| main | What each command does, and the claims about every file that the program writes |
| command/options, stopping, printing | The command line, the exit codes and the output |
| command/written_games, save_file, replay_file | Reading moves and saves, keeping a save, and saving a replay |
| command/session | A run of `versus` |
| command/*.tests | Tests of the whole command, in a file for each subject |
| model.tests, sample_games.tests | A separate model of the rules, and games for tests to start from |
