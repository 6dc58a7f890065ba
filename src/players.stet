// Computer players, and seeded matches between them.
import random
import ./game { Game, Move }
import ./history { History, Turn }
import ./reach { is_small, leads_to, still_within }
import ./solver { Capacity, Solver, has_same_ending, rightful_winner }

// A slip is a move that's picked at random.
pub table Player | slip_percent: Int {
  boss           | 0
  clerk          | 30
  intern         | 100
}

const playouts_per_move = 200

pub fn play_match(start: Game, pink: Player, cyan: Player, seed: u64, capacity: Capacity) -> History
    uses nothing {
  // It uses no clock and no randomness but the seed's, so a seed always plays the same match.
  claim result.start == start and result.now.is_over()
  claim terminates

  // In a small building, a boss who starts with a won game wins it.
  spec favorite = rightful_winner(start)
  spec is_sure =
    is_small(start, capacity) and (if favorite is :pink { pink } else { cyan }) is :boss
  claim if is_sure { result.now.winner() == favorite }

  // In any building, a boss plays a best move wherever what can follow fits in memory.
  claim every turn in result.turns { is_fit_for_a_boss(turn, pink, cyan, capacity) }

  var history = History.new(start), rng = random.new(seed)
  while not history.now.is_over() {
    invariant if is_sure {
      rightful_winner(history.now) == favorite and leads_to(start, history.now)
    }

    // No boss has slipped so far.
    invariant every turn in history.turns { is_fit_for_a_boss(turn, pink, cyan, capacity) }
    decreases history.now.turns_left()

    game = history.now
    player = if game.mover() is :pink { pink } else { cyan }
    move = choose_move(player, game, capacity, edit rng)

    prove leads_to(game, game)
    proof still_within(game, move)
    history.play(move)
  }

  history
}

// A computer's move against a person. It keeps nothing between moves, and its luck comes from the
// seed and the moves that stand, so undoing and resuming can't change it.
pub fn reply(player: Player, history: History, seed: u64, capacity: Capacity) -> Move uses nothing {
  require not history.now.is_over()
  claim if player is :boss and is_small(history.now, capacity) { is_best(history.now, result) }

  // The seed alone would have him slip on the same turns of every game.
  var rng = random.new(seed)
  for turn in history.turns {
    rng = random.stream(rng.next(), turn.before.moves().find(turn.move) else panic("it was legal"))
  }

  choose_move(player, history.now, capacity, edit rng)
}

fn choose_move(player: Player, game: Game, capacity: Capacity, edit rng: random.Rng) -> Move {
  claim game.allows(result)

  slips = rng.below(100) < player.slip_percent
  if slips { any_move(game, edit rng) } else { careful_move(game, capacity, edit rng) }
}

spec fn is_fit_for_a_boss(turn: Turn, pink: Player, cyan: Player, capacity: Capacity) -> Bool {
  player = if turn.before.mover() is :pink { pink } else { cyan }
  if player is :boss and is_small(turn.before, capacity) { is_best(turn.before, turn.move) }
}

// The move wins soonest, or else holds out longest.
spec fn is_best(game: Game, move: Move) -> Bool {
  game.allows(move)
    and rightful_winner(game.after(move)) == rightful_winner(game)
    and has_same_ending(game, game.after(move))
}

// Each move gets the whole memory, so a position that was out of reach doesn't affect the next.
fn careful_move(game: Game, capacity: Capacity, edit rng: random.Rng) -> Move {
  claim every root: Game {
    if is_small(root, capacity) and leads_to(root, game) { is_best(game, result) }
  }

  var solver = Solver.new(capacity)
  (solver.best_move(game) else panic("the game isn't over")) catch _ { hunch(game, edit rng) }
}

fn any_move(game: Game, edit rng: random.Rng) -> Move {
  rng.choice(game.moves()) else panic("the game isn't over")
}

// For positions that the solver can't reach: picks the move that wins most often when the rest of
// the game is played in a hurry.
fn hunch(game: Game, edit rng: random.Rng) -> Move {
  moves = game.moves()
  var wins = List.filled(moves.size, 0)
  for i, move in moves {
    for _ in 0..playouts_per_move {
      if hurry_to_end(game.after(move), edit rng).winner() == game.mover() { wins[i] += 1 }
    }
  }

  moves[wins.find_max_by(count => count) else panic("the game isn't over")]
}

// Both sides seat a clerk whenever they can, and otherwise move at random.
fn hurry_to_end(start: Game, edit rng: random.Rng) -> Game {
  var game = start
  while not game.is_over() {
    decreases game.turns_left()

    mover = game.mover()
    moves = game.moves()
    seating = moves.first_where(move => game.after(move).seated(mover) > game.seated(mover))
    move = if seating is some(found) { found } else { any_move(game, edit rng) }
    game = game.after(move)
  }

  game
}
