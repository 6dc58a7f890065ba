import random
import ./building { Closing, Office }
import ./model { Model, any_drawing }
import ./sample_games { annex, opening, played }

// Plain minimax, with no memory and no cutoffs.
fn plain_verdict(game: Game) -> Verdict {
  if game.winner() is some(winner) { return Verdict { winner, last_turn: game.turn } }
  verdicts = game.moves().map(move => plain_verdict(game.after(move)))
  quickest_win = verdicts.filter(v => v.winner == game.mover()).min_by(v => v.last_turn)
  if quickest_win is some(verdict) { return verdict }
  verdicts.max_by(v => v.last_turn) else panic("there's a move")
}

test "it agrees with plain minimax all through a game" (office: Office, seed: u32) {
  var game = opening(office.drawing, 10), rng = random.new(seed)
  var solver = Solver.new(100_000)
  while rng.choice(game.moves()) is some(move) {
    game = game.after(move)
    if game.turns_left() > 4 { continue }
    verdict = plain_verdict(game)
    expect solver.verdict(game) == verdict
    end = solver.best_line(game).now
    expect end.winner() == verdict.winner and end.turn == verdict.last_turn
  }
}

test "it agrees with plain minimax on whole games" {
  game = opening(each("c/ppc^/_/_^", "_^/_/c^/ppc", "pc/_^", "_/^/pc"), each(1, 9, 10))
  var solver = Solver.new(100_000)
  expect solver.verdict(game) == plain_verdict(game)
}

test "on any plan, it agrees with minimax on the model" (seed: u32) {
  var rng = random.new(seed), solver = Solver.new(100_000)
  (drawing, closing) = (any_drawing(edit rng, 5), rng.between(1, 16))
  var game = opening(drawing, Closing(closing)), model = Model.new(drawing, closing)
  while rng.choice(model.moves()) is some(move) {
    // With one clerk a side there are so few moves that minimax can see the whole game.
    if game.turns_left() <= 4 or model.clerk_count() == 2 {
      expect solver.verdict(game) == model.verdict()
    }

    (game, model) = (game.after(move), model.after(move))
  }
}

// Overtime is too long for minimax to see its end, so this looks only as far as a given turn.
fn wins_by(model: Model, team: Team, last_turn: Int) -> Bool {
  if model.turns > last_turn { return false }
  if model.winner() is some(winner) { return winner == team }
  if model.mover() == team {
    model.moves().any(move => wins_by(model.after(move), team, last_turn))
  } else {
    model.moves().all(move => wins_by(model.after(move), team, last_turn))
  }
}

fn expect_quickest_win(model: Model, verdict: Verdict) {
  expect wins_by(model, verdict.winner, verdict.last_turn)
  expect not wins_by(model, verdict.winner, verdict.last_turn - 1)
}

test "with overtime, it finds the model's quickest win" (seed: u32) {
  var rng = random.new(seed), solver = Solver.new(100_000)
  (drawing, closing) = (any_drawing(edit rng, 5, 2), rng.between(1, 8))
  var game = opening(drawing, Closing(closing), has_overtime: true)
  var model = Model.new(drawing, closing, has_overtime: true)
  while rng.choice(model.moves()) is some(move) {
    verdict = solver.verdict(game)
    if verdict.last_turn - model.turns <= 5 or model.clerk_count() == 2 {
      expect_quickest_win(model, verdict)
    }

    (game, model) = (game.after(move), model.after(move))
  }
}

test "it's right all through the longest overtime, and knows when that ends" {
  var solver = Solver.new(100_000)
  var game = opening("pc////_^", 96, has_overtime: true)
  var model = Model.new("pc////_^", 96, has_overtime: true)
  for turn in 0..384 {
    expect_quickest_win(model, solver.verdict(game))
    move = Move { clerk: u8(turn % 2), step: if turn % 4 < 2 { :on(:down) } else { :off } }
    (game, model) = (game.after(move), model.after(move))
  }

  expect solver.verdict(game) == Verdict { winner: :cyan, last_turn: 384 }
}

test "perfect play in the annex includes a squeeze" {
  var solver = Solver.new(100_000)
  line = solver.best_line(annex())
  expect line.now.winner() == :pink and line.now.turn == 13
  expect line.turns.any(turn => turn.before.ejected_by(turn.move) is not none)
}

test "a search that doesn't fit fails, and the solver still works afterward" {
  var solver = Solver.new(50)
  expect solver.verdict(annex()) fails OutOfReach {}
  nearly_won = played("pc//_^", 9, "abe-up wes-up").now
  expect solver.verdict(nearly_won) == Verdict { winner: :pink, last_turn: 3 }
}

test "earlier questions don't crowd out one that fits" {
  start = annex()
  var roomy = Solver.new(100_000)
  verdict = roomy.verdict(start)
  var tight = Solver.new(roomy.known.size + 100)
  _ = tight.verdict(opening("_^/_/c^/ppc", 20))
  expect tight.verdict(start) == verdict
}
