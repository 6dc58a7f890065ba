// The lemmas behind the solver's claims.
part of solver

proof fn lower_is_easier(game: Game, low: Int, high: Int) {
  require low <= high
  claim if can_score(game, high) { can_score(game, low) }
  decreases game.turns_left()

  prove every move in game.moves() {
    if can_score(game.after(move), 1 - low) { can_score(game.after(move), 1 - high) }
  } by {
    lower_is_easier(game.after(move), 1 - high, 1 - low)
  }
}

proof fn score_is_limited(game: Game, target: Int) {
  claim if target > game.turns_left() + 1 { not can_score(game, target) }
  claim if target <= -game.turns_left() - 1 { can_score(game, target) }
  claim if not game.is_over() and target > game.turns_left() { not can_score(game, target) }
  claim if not game.is_over() and target <= -game.turns_left() { can_score(game, target) }
  decreases game.turns_left()

  prove every move in game.moves() {
    (if target > game.turns_left() { can_score(game.after(move), 1 - target) })
      and (if target <= -game.turns_left() { not can_score(game.after(move), 1 - target) })
  } by {
    score_is_limited(game.after(move), 1 - target)
  }
}

// No game scores 0, so avoiding a loss is the same as winning.
proof fn winning_is_scoring(game: Game) {
  claim can_force_win(game) == can_score(game, 1) and can_force_win(game) == can_score(game, 0)
  decreases game.turns_left()

  prove every move in game.moves() {
    next = game.after(move)
    can_force_win(next) == can_score(next, 1) and can_force_win(next) == can_score(next, 0)
  } by {
    winning_is_scoring(game.after(move))
  }
}

proof fn room_is_left(solver: Solver, root: Game) {
  claim if solver.has_room_for(root) { solver.known.size < solver.capacity }

  prove solver.known.keys().all_distinct(position => position)
}

proof fn sign_tells_winner(game: Game, score: Int) {
  require is_score(game, score)
  claim can_force_win(game) == (score > 0)

  winning_is_scoring(game)
  if score > 0 { lower_is_easier(game, 1, score) } else { lower_is_easier(game, score + 1, 1) }
}

proof fn margin_tells_turn(game: Game, margin: Int) {
  require margin >= 1

  spec last_turn = game.building.last_turn() + 1 - margin
  claim can_win_by(game, game.mover(), last_turn) == can_score(game, margin)
  claim can_win_by(game, game.mover().rival(), last_turn) == not can_score(game, 1 - margin)

  decreases game.turns_left()

  prove every move in game.moves() {
    next = game.after(move)
    can_win_by(next, game.mover().rival(), last_turn) == can_score(next, margin)
      and can_win_by(next, game.mover(), last_turn) == not can_score(next, 1 - margin)
  } by {
    margin_tells_turn(game.after(move), margin)
  }
}

proof fn score_tells_turn(game: Game, score: Int) {
  require is_score(game, score), score != 0

  spec margin = if score > 0 { score } else { -score }
  claim is_quickest_win(game, rightful_winner(game), game.building.last_turn() + 1 - margin)

  sign_tells_winner(game, score)
  margin_tells_turn(game, margin)
  margin_tells_turn(game, margin + 1)
}

proof fn later_is_easier(game: Game, team: Team, early: Int, late: Int) {
  claim if early <= late and can_win_by(game, team, early) { can_win_by(game, team, late) }
  decreases game.turns_left()

  prove every move in game.moves() {
    if early <= late and can_win_by(game.after(move), team, early) {
      can_win_by(game.after(move), team, late)
    }
  } by {
    later_is_easier(game.after(move), team, early, late)
  }
}

proof fn best_move_keeps_ending(game: Game, move: Move, score: Int) {
  require game.allows(move), is_score(game, score), score != 0
  require not can_score(game.after(move), 1 - score)
  claim has_same_ending(game, game.after(move))

  next = game.after(move)
  prove is_score(next, -score)
  score_tells_turn(next, -score)
  end = game.building.last_turn() + 1 - if score > 0 { score } else { -score }
  prove every last_turn: Int {
    if is_quickest_win(next, rightful_winner(next), last_turn) { last_turn == end }
  } by {
    later_is_easier(next, rightful_winner(next), last_turn, end - 1)
  }
}
