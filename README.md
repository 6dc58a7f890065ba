# Clerks Over the Top
A board game about a paternoster that turns clerks upside down. The command plays a game, prints it,
and saves an animated replay: a neon tower in the rain. When someone throws away a won game, OOPS
buzzes on, and the line that would have won is played out in the puddle.

Build it with `stet build`, run one of these, and open replay.svg in a browser.

    tmp/main versus --building annex --save game.txt
    tmp/main match --seed 5
    tmp/main match --seed 2 --building annex --pink intern --cyan boss --out annex.svg
    tmp/main play --plan 'pc//_^' abe-down wes-up abe-off wes-off
    tmp/main solve bob-up wes-up abe-up
    tmp/main buildings

- `versus` lets you play, against the computer or another person.
- `match` has the computer play both sides. A `boss` plays the best move, a `clerk` moves at random
  three times in ten, and an `intern` always does.
- `play` takes written moves, from the command line or from `--file`, where # begins a comment. A
  move is a clerk's name with `-up` or `-down` to step into that shaft, or `-off`. Pink has Abe, Bob,
  Cal and Dov, and Cyan has Wes, Xan, Yul and Zed. The game needn't be finished.
- `solve` prints perfect play from the position after any moves that you give it.

It exits with 1 for a bad move, 2 for other bad input, 3 if the replay or the game can't be saved,
and 4 if `solve` can't reach an answer.

## Playing it yourself
In `versus`, `--pink` and `--cyan` are each `person`, `boss`, `clerk` or `intern`, and at least one is
a person. Unless you choose, you're Pink against a clerk, and `--seed` is 0. You see the board before
each of your turns. `^` marks anyone who is upside down, and `-` means nobody, or no such desk.

    Floor  Up         Down       Desk  Ceiling  Waiting
    4      -          -          -     -        -
    3      -          -          -     Bob^     Wes
    2      -          -          Xan   -        -
    1      -          Abe        free  free     -
    Turn 5 of 24. Pink 1, Cyan 1. Pink leads.
    Pink to move: abe-off (or hint, undo, quit)

Type one move a line, or one of these:
- `hint` says whether each move wins or loses with perfect play, and on which turn.
- `undo` takes back a person's latest move, and everything after it. You can repeat it.
- `quit` stops, as the end of input does. Like a finished game, it prints and saves what `play` would.

If the replay can't be saved, `versus` exits with 3 before play begins. If that only happens at the
end, it prints the whole review first.

`--save FILE` keeps the game as you go, and resumes it if the file exists. Name the same building and
closing time again, and any `--overtime`, as the file's first line gives them. Its second line names
the sides, as in `# --pink person --cyan person`. Each is played as it says, unless you name that side,
which is then saved too. The seed and `--positions` aren't saved.

If you open one save twice, a run that has fallen behind stops with 3 at its next move or undo, and
leaves the file alone. Start it again to catch up.

`play --file` and `solve --file` read a save too, and take the plan, closing time and overtime from
its first line. They exit with 2 if that line is damaged, or if an option that you give disagrees.

## The rules
1. Each floor has a cabin going up and a cabin going down. Pink moves first.
2. On your turn, step one of your clerks into a cabin on his floor, or out of his cabin. You can't
   pass. Then every cabin advances one stop.
3. Riders who cross the top, from the up shaft to the down shaft, are turned over.
4. A cabin holds two. A third ejects the earliest rider onto that floor, whichever way up he is.
5. A clerk who leaves a cabin, willingly or not, sits down for good if his floor has a free desk
   that's his way up. There's a desk for everyone, but half of them are on the ceiling.
6. The first player to seat every clerk wins. At closing time, whoever has more seated wins. A tie
   goes to whoever reached that number first, and 0-0 goes to Cyan, so there are no draws.
7. With `--overtime`, a game that's level at closing time plays on. The next clerk to sit down wins it
   for his own team, even if a rival squeezed him out. Every game must end, so if nobody has sat down
   after a whole day, which is 288 more turns, the tie is settled as in rule 6.

## Buildings
| `--building` | Floors | Clerks each | Turns | The solver |
|-|-|-|-|-|
| annex | 4 | 2 | 20 | judges every move, at once |
| headquarters, the default | 5 | 3 | 24 | has judged every move tried, in about a second |
| skyscraper | 7 | 4 | 48 | can't reach the opening, and a match takes about half a minute |

Draw your own with `--plan`, from the ground up, with `/` between floors: `p` and `c` are clerks, `_`
is a desk and `^` is a ceiling desk. It can have 2 to 9 floors and 1 to 4 clerks a side. It closes
after 32 turns, and `--closing` sets any building's limit, from 1 to 96.

The solver remembers up to 4 million positions, in about 300 MB, which `--positions` changes. Where a
position is beyond its reach, the computer players go by hunches. A game is judged from its end, so
the last move that's beyond its reach and all those before it are reported as too hard to judge, and
get no OOPS.

## What's proved
These hold for every building and every game. src/rulebook.stet and the claims in src/game.stet state
the rules separately from the code that plays them.

**The rules**
- Clerks start upright, where the plan puts them. Every clerk is always on a floor that exists: on its
  landing, in one of its cabins or at one of its desks. No two share a desk, and nobody who is seated
  ever moves.
- The players alternate, and the moves that are allowed are exactly those of rule 2.
- A turn flips exactly the clerks who cross the top. Riders move one stop, and those who wait stay put.
- A cabin never holds three. A third ejects the earlier of the two onto that floor, and whoever leaves
  a cabin sits down exactly when there's a free desk that's his way up.
- There's a legal move until the game is over. It's over exactly when a team is seated or the office
  closes, unless it goes into overtime.
- A game goes into overtime only if it's level at closing time, and only with `--overtime`. The next
  clerk to sit down wins it for his team, and nobody moves again. If nobody sits, it ends after 288
  more turns.
- The seated are counted correctly, and the winner is the one that rules 6 and 7 name, ties included.

**The solver, OOPS and hints**
- Whenever the solver names a winner, that player can force a win. The line that it gives ends in that
  win, on the earliest turn that can be forced against the best defense.
- Among the moves that are judged, OOPS goes to exactly those that turn a won game into a lost one.
  Each comes with the line that would have won. Once a move is judged, so is every later one.
- A hint that's given covers every legal move, with the true winner and last turn for each.

**When the solver is sure to answer.** Call a position *small* if fewer unfinished positions can arise
from it than `--positions` allows. The solver often answers for larger ones too, but that isn't proved.
- In a small position, the solver says who wins, there's a hint, a boss plays a best move, and
  whatever move is played gets judged.
- In a `match` that's small from its start, a boss who starts with a won game wins it.
- With the default `--positions`, every game with one clerk a side is small, whatever its plan and
  closing time, and with or without overtime.

**`match` and `versus`**
- A match uses no clock, and no randomness but its seed's. Neither playing it nor judging its moves
  loops forever.
- A computer's move in `versus` depends only on its skill, the options and the moves that haven't
  been undone.
- Each clerk is put in exactly one cell of the board, the one where he really is, and the moves that
  it offers are exactly the legal ones.
- `undo` goes back to just before the latest move of a side that a person plays.
- With `--save`, a move is printed only after the save file for that move has been written durably.
  That the file resumes as the same game is only tested.
- A run saves its game only if the file is missing, or holds exactly what that run resumed or has
  itself saved. Stet's library makes that comparison, and has runs take turns at it, which is only
  tested. An editor doesn't take turns, so a change that it makes at that very instant can be lost.

### Where the proofs stop
- **The annex is small at its usual closing time, without overtime,** so no OOPS is missed there. A
  test counts its 337,461 positions, with a search that's proved to miss none.
- **That every move at headquarters is judged is only tested.** It isn't small, so it relies on the
  search skipping most positions. Each of the 260,138 positions in its first eight moves was solved
  once, and the hardest took 805,710 of the default 4 million. A script tries the hardest of those,
  and some random games. Other plans with two or more clerks a side may have unjudged moves, and
  the transcript then says so.
- **With overtime, the solver's reach in both of those is only tested.** Every move of 600 matches
  between interns was judged in each. A script tries some of them, and two hard openings.
- **What's read and what's shown are only tested.** That covers reading plans, moves and options,
  including which floors have desks. It also covers the transcript, the picture, and the text of a
  hint and of the board, including its order, marks, free desks and score line.
- **In `versus`, the loop that takes turns and acts on what you type is only tested.**
- **The proofs don't rule out a panic.** Some checks that a move is legal are made as it's played.

## What's tested
- **The rules, the solver and the transcript** are compared with a separate model, src/model.tests,
  which reads the drawing and lists the legal moves by itself. The rules are tried on random plans of
  every size, and on every short game of a few small plans. The solver is compared with plain minimax.
  With overtime, the rules, the solver and the board are compared with the model too, and so are a few
  written replays.
- **A boss** is checked to play the solver's move wherever the solver has one, which is far more
  positions than the proof covers.
- **The picture** is played by a small SVG viewer, for written and random games. At the end of each
  caption, what it shows is compared with the model and the review: each clerk's floor, place and way
  up in the tower and in the puddle, the desks, bulbs, clock, moves and signs, OOPS and its ring. No
  test uses a real browser, or checks the colors of captions, the shapes of letters or the scenery.
- **`versus`** is given random sessions, with hints, mistakes, undoing, resuming and changes of side,
  and has to print what follows from just the moves that stand. The board and the hints are compared
  with the model. A saved game is tried with kills, power cuts and a failing disk, and with real
  signals. Several runs share one, taking turns at random, moving at once and starting at once.
- **A replay that `versus` can't save** is tried with missing folders, permissions and bad links, both
  before play and during it. A script tries real pipes and streams.
- **Saved games** on random plans are given to `play` and `solve`, which have to read each as its own
  game, and refuse any option that names another.
- **The command** is run on a simulated machine, and by the scripts in test/, which also check that
  a seed repeats, that the SVG is well formed and that it never replaces the file of moves or a
  saved game.

## As a library
Only src/main.stet reads or writes anything.

| In src/ | What it has |
|-|-|
| building, game, history | Floor plans, the rules, and a game with its moves |
| solver, review | Perfect play, and the search for blunders |
| notation, players | Written moves, computer players and seeded matches |
| versus, board, hints, saved_game | Who plays and what undo takes back, the board, hints and the save file |
| commentary, replay/ | The transcript and the SVG |
| rulebook, reach, small_games | Proofs about the rules, and about which games the solver can reach |
