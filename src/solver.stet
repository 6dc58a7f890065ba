// Finds out who wins with perfect play. An answer is always exact: a search that outgrows the
// solver's memory fails, and doesn't guess.
//
// A finished game scores 1 plus the turns to spare for its winner, and minus that for its loser, so
// the best play wins soonest or loses latest. Each search only asks whether the player to move can
// be sure of some score, which lets it stop at the first move that will do.
part solver_lemmas

import ./building { max_turns }
import ./game { Game, Move, Team }
import ./history { History }
import ./reach { can_arise, is_small, leads_to, still_within }

// What it means to have a won game: the player to move can win, whatever the other one does.
pub spec fn can_force_win(game: Game) -> Bool {
  decreases game.turns_left()

  if game.is_over() { return game.leader == game.mover() }
  any move in game.moves() { not can_force_win(game.after(move)) }
}

// The team can force a win that takes the game no further than this turn.
pub spec fn can_win_by(game: Game, team: Team, last_turn: Int) -> Bool {
  decreases game.turns_left()

  if game.is_over() { return game.leader == team and game.turn <= last_turn }
  if game.mover() == team {
    any move in game.moves() { can_win_by(game.after(move), team, last_turn) }
  } else {
    every move in game.moves() { can_win_by(game.after(move), team, last_turn) }
  }
}

// The team can win by this turn, and the best defense stops it from winning sooner.
pub spec fn is_quickest_win(game: Game, team: Team, last_turn: Int) -> Bool {
  can_win_by(game, team, last_turn) and not can_win_by(game, team, last_turn - 1)
}

// The player to move can be sure of at least this score.
spec fn can_score(game: Game, target: Int) -> Bool {
  decreases game.turns_left()

  if game.is_over() { return final_score(game) >= target }
  any move in game.moves() { not can_score(game.after(move), 1 - target) }
}

fn final_score(game: Game) -> Int {
  if game.leader == game.mover() { game.turns_left() + 1 } else { -game.turns_left() - 1 }
}

spec fn is_score(game: Game, score: Int) -> Bool {
  can_score(game, score) and not can_score(game, score + 1)
}

// The player who can force a win. There are no draws, so it's always one of them.
pub spec fn rightful_winner(game: Game) -> Team {
  if can_force_win(game) { game.mover() } else { game.mover().rival() }
}

const max_score = max_turns + 1
type Target = Int where -max_score <= it <= max_score + 1

// What earlier searches have shown about a position's score.
data Bounds { reached: i16, missed: i16 }

// The number of positions that a solver may remember.
pub type Capacity = Int where it >= 1
pub const default_capacity: Capacity = 4_000_000

pub type Solver { known: Map<Game, Bounds>, pub readonly capacity: Capacity }
  claim every game, bounds in @known {
    can_score(game, bounds.reached) and not can_score(game, bounds.missed)
  }

pub data OutOfReach {}

// Whether the memory could hold all that can arise from the root, and holds nothing else.
pub spec fn Solver.has_room_for(self, root: Game) -> Bool {
  is_small(root, @capacity) and every position, _ in @known { can_arise(root, position) }
}

// A question about a position is always answered if that can arise in a game for which there's
// room, and there's still room afterward.
pub spec fn never_runs_out(before: Solver, after: Solver, game: Game, is_answered: Bool) -> Bool {
  every root: Game {
    if before.has_room_for(root) and leads_to(root, game) {
      is_answered and after.has_room_for(root)
    }
  }
}

pub fn Solver.new(capacity: Capacity) -> Solver {
  claim every root: Game { result.has_room_for(root) == is_small(root, capacity) }

  Solver { known: Map(), capacity }
}

fn Solver.reaches(edit self, game: Game, target: Target) -> Bool {
  claim if succeeds { result == can_score(game, target) }
  claim never_runs_out(old self, self, game, succeeds)
  decreases (game.turns_left(), 1)

  if game.is_over() { return final_score(game) >= target }

  // The game lasts at least one more turn, which limits the score either way.
  left = game.turns_left()
  proof score_is_limited(game, -left)
  proof score_is_limited(game, left + 1)
  if target > left { return false }
  if target <= -left { return true }

  var bounds = Bounds { reached: i16(-left), missed: i16(left + 1) }
  if @known.get(game) is some(earlier) {
    if target <= earlier.reached {
      proof lower_is_easier(game, target, earlier.reached)
      return true
    }

    if target >= earlier.missed {
      proof lower_is_easier(game, earlier.missed, target)
      return false
    }

    bounds = earlier
  }

  is_reached = @move_that_reaches(game, target) is not none
  if is_reached { bounds.reached = i16(target) } else { bounds.missed = i16(target) }
  prove every root: Game {
    if @has_room_for(root) { @known.size < @capacity }
  } by {
    room_is_left(self, root)
  }

  if @known.size >= @capacity { fail OutOfReach {} }
  @known[game] = bounds
  is_reached
}

fn Solver.move_that_reaches(edit self, game: Game, target: Target) -> Move? {
  claim if succeeds and result is some(move) {
    game.allows(move) and not can_score(game.after(move), 1 - target)
  }

  claim if succeeds and not game.is_over() { (result is not none) == can_score(game, target) }
  claim never_runs_out(old self, self, game, succeeds)
  decreases (game.turns_left(), 0)

  moves = game.moves()
  for at, move in moves {
    invariant every tried in moves[..at] { can_score(game.after(tried), 1 - target) }
    invariant never_runs_out(old self, self, game, true)

    proof still_within(game, move)
    if not @reaches(game.after(move), 1 - target) { return move }
  }

  none
}

// Looks for the quickest endings first, so the search goes no deeper than the game will.
fn Solver.deepen(edit self, game: Game) -> Int {
  claim if succeeds { is_score(game, result) and result != 0 }
  claim never_runs_out(old self, self, game, succeeds)

  proof winning_is_scoring(game)
  proof score_is_limited(game, game.turns_left() + 2)
  proof score_is_limited(game, -game.turns_left() - 1)
  for margin in reverse 2..game.turns_left() + 2 {
    // Neither player can force a wider margin than this one.
    invariant not can_score(game, margin) and can_score(game, 1 - margin)
    invariant never_runs_out(old self, self, game, true)

    if @reaches(game, margin) { return margin }
    if not @reaches(game, 1 - margin) { return -margin }
  }

  if @reaches(game, 1) { 1 } else { -1 }
}

// If the memory fills up with positions from earlier questions, this starts again without them.
fn Solver.score(edit self, game: Game) -> Int {
  claim if succeeds { is_score(game, result) and result != 0 }
  claim never_runs_out(old self, self, game, succeeds)

  loop {
    decreases @known.size

    is_fresh = @known.is_empty()
    return @deepen(game) catch e {
      @known.clear()
      if is_fresh { fail e }
      continue
    }
  }
}

// Whatever is the quickest win in the later position is the quickest in the earlier one.
pub spec fn has_same_ending(earlier: Game, later: Game) -> Bool {
  every last_turn: Int {
    if is_quickest_win(later, rightful_winner(later), last_turn) {
      is_quickest_win(earlier, rightful_winner(earlier), last_turn)
    }
  }
}

// How a game ends if both sides play perfectly from here on.
pub data Verdict { winner: Team, last_turn: Int }

pub fn Solver.verdict(edit self, game: Game) -> Verdict {
  claim if succeeds { result.winner == rightful_winner(game) }
  claim if succeeds { is_quickest_win(game, result.winner, result.last_turn) }
  claim never_runs_out(old self, self, game, succeeds)

  score = @score(game)
  proof sign_tells_winner(game, score)
  proof score_tells_turn(game, score)
  Verdict {
    winner: if score > 0 { game.mover() } else { game.mover().rival() },
    last_turn: game.building.last_turn() + 1 - score.abs(),
  }
}

// Returns a move that wins soonest, or else holds out longest. It's none if the game is over.
pub fn Solver.best_move(edit self, game: Game) -> Move? {
  claim if succeeds { (result is none) == game.is_over() }
  claim never_runs_out(old self, self, game, succeeds)
  claim if succeeds and result is some(move) {
    game.allows(move)
      and rightful_winner(game.after(move)) == rightful_winner(game)
      and has_same_ending(game, game.after(move))
  }

  score = @score(game)
  move = try @move_that_reaches(game, score)
  proof sign_tells_winner(game, score)
  proof best_move_keeps_ending(game, move, score)
  proof winning_is_scoring(game.after(move))
  prove if score > 0 { not can_force_win(game.after(move)) } by {
    lower_is_easier(game.after(move), 1 - score, 0)
  }

  move
}

// Plays the rest of the game perfectly for both sides.
pub fn Solver.best_line(edit self, start: Game) -> History {
  claim never_runs_out(old self, self, start, succeeds)
  claim if succeeds {
    result.start == start
      and result.now.winner() == rightful_winner(start)
      and is_quickest_win(start, rightful_winner(start), result.now.turn)
  }

  var line = History.new(start)
  while @best_move(line.now) is some(move) {
    invariant line.start == start and rightful_winner(line.now) == rightful_winner(start)
    invariant has_same_ending(start, line.now)
    decreases line.now.turns_left()
    invariant never_runs_out(old self, self, start, true)
    invariant every root: Game {
      if leads_to(root, start) { leads_to(root, line.now) }
    }

    proof still_within(line.now, move)
    line.play(move)
  }

  prove is_quickest_win(line.now, rightful_winner(line.now), line.now.turn)
  line
}
