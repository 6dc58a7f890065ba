// Finds out who wins with perfect play. An answer is always exact: a search that outgrows the
// solver's memory fails, and doesn't guess.
//
// A finished game scores 1 plus the turns to spare for its winner, and minus that for its loser, so
// the best play wins soonest or loses latest. Each search only asks whether the player to move can
// be sure of some score, which lets it stop at the first move that will do.
import ./building { max_turns }
import ./game { Game, Move, Team }
import ./history { History }

fn final_score(game: Game) -> Int {
  if game.leader == game.mover() { game.turns_left() + 1 } else { -game.turns_left() - 1 }
}

const max_score = max_turns + 1
type Target = Int where -max_score <= it <= max_score + 1

// What earlier searches have shown about a position's score.
data Bounds { reached: i8, missed: i8 }

pub type Solver { known: Map<Game, Bounds>, pub readonly capacity: Size }

pub data OutOfReach {}

// The capacity is the number of positions that it may remember.
pub fn Solver.new(capacity: Size) -> Solver { Solver { known: Map(), capacity } }

fn Solver.reaches(edit self, game: Game, target: Target) -> Bool {
  if game.is_over() { return final_score(game) >= target }

  // The game lasts at least one more turn, which limits the score either way.
  left = game.turns_left()
  if target > left { return false }
  if target <= -left { return true }

  var bounds = Bounds { reached: i8(-left), missed: i8(left + 1) }
  if @known.get(game) is some(earlier) {
    if target <= earlier.reached { return true }
    if target >= earlier.missed { return false }
    bounds = earlier
  }

  is_reached = @move_that_reaches(game, target) is not none
  if is_reached { bounds.reached = i8(target) } else { bounds.missed = i8(target) }
  if @known.size >= @capacity { fail OutOfReach {} }
  @known[game] = bounds
  is_reached
}

fn Solver.move_that_reaches(edit self, game: Game, target: Target) -> Move? {
  for move in game.moves() {
    if not @reaches(game.after(move), 1 - target) { return move }
  }

  none
}

// Looks for the quickest endings first, so the search goes no deeper than the game will.
fn Solver.deepen(edit self, game: Game) -> Int {
  for margin in reverse 2..=game.turns_left() + 1 {
    if @reaches(game, margin) { return margin }
    if not @reaches(game, 1 - margin) { return -margin }
  }

  if @reaches(game, 1) { 1 } else { -1 }
}

// If the memory fills up with positions from earlier questions, this starts again without them.
fn Solver.score(edit self, game: Game) -> Int {
  loop {
    is_fresh = @known.is_empty()
    return @deepen(game) catch e {
      @known.clear()
      if is_fresh { fail e }
      continue
    }
  }
}

// How a game ends if both sides play perfectly from here on.
pub data Verdict { winner: Team, last_turn: Int }

pub fn Solver.verdict(edit self, game: Game) -> Verdict {
  score = @score(game)
  Verdict {
    winner: if score > 0 { game.mover() } else { game.mover().rival() },
    last_turn: game.building.closing + 1 - score.abs(),
  }
}

// Returns a move that wins soonest, or else holds out longest. It's none if the game is over.
pub fn Solver.best_move(edit self, game: Game) -> Move? {
  score = @score(game)
  @move_that_reaches(game, score)
}

// Plays the rest of the game perfectly for both sides.
pub fn Solver.best_line(edit self, start: Game) -> History {
  var line = History.new(start)
  while @best_move(line.now) is some(move) { line.play(move) }
  line
}
