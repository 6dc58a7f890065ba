import random
import ./building { Closing, Office, Plan }
import ./model { Model, any_drawing }
import ./notation

// Plain minimax, with no memory and no cutoffs.
fn plain_verdict(game: Game) -> Verdict {
  if game.winner() is some(winner) { return Verdict { winner, last_turn: game.turn } }
  verdicts = game.moves().map(move => plain_verdict(game.after(move)))
  quickest_win = verdicts.filter(v => v.winner == game.mover()).min_by(v => v.last_turn)
  if quickest_win is some(verdict) { return verdict }
  verdicts.max_by(v => v.last_turn) else panic("there's a move")
}

test "it agrees with plain minimax all through a game" (office: Office, seed: u32) {
  var game = Game.new(Plan.parse(office.drawing, 10)), rng = random.new(seed)
  var solver = Solver.new(100_000)
  while rng.choice(game.moves()) is some(move) {
    game = game.after(move)
    if game.turns_left() > 4 { continue }
    verdict = plain_verdict(game)
    expect solver.verdict(game) == verdict
    end = solver.best_line(game).now
    expect end.winner() == verdict.winner and end.turn == verdict.last_turn
  }
}

test "it agrees with plain minimax on whole games" {
  game = Game.new(Plan.parse(each("c/ppc^/_/_^", "_^/_/c^/ppc", "pc/_^", "_/^/pc"), each(1, 9, 10)))
  var solver = Solver.new(100_000)
  expect solver.verdict(game) == plain_verdict(game)
}

// The same, but by the model's rules, so that it has nothing in common with the solver.
pub fn model_verdict(model: Model) -> Verdict {
  if model.winner() is some(winner) { return Verdict { winner, last_turn: model.turns } }
  verdicts = model.moves().map(move => model_verdict(model.after(move)))
  quickest_win = verdicts.filter(v => v.winner == model.mover()).min_by(v => v.last_turn)
  if quickest_win is some(verdict) { return verdict }
  verdicts.max_by(v => v.last_turn) else panic("there's a move")
}

test "on any plan, it agrees with minimax on the model" (seed: u32) {
  var rng = random.new(seed), solver = Solver.new(100_000)
  (drawing, closing) = (any_drawing(edit rng, 5), rng.between(1, 16))
  var game = Game.new(Plan.parse(drawing, Closing(closing))), model = Model.new(drawing, closing)
  while rng.choice(model.moves()) is some(move) {
    // With one clerk a side there are so few moves that minimax can see the whole game.
    if game.turns_left() <= 4 or model.clerk_count() == 2 {
      expect solver.verdict(game) == model_verdict(model)
    }

    (game, model) = (game.after(move), model.after(move))
  }
}

test "perfect play in the annex includes a squeeze" {
  var solver = Solver.new(100_000)
  line = solver.best_line(Game.new(Office.annex.plan()))
  expect line.now.winner() == :pink and line.now.turn == 13
  expect line.turns.any(turn => turn.before.ejected_by(turn.move) is not none)
}

test "a search that doesn't fit fails, and the solver still works afterward" {
  var solver = Solver.new(50)
  expect solver.verdict(Game.new(Office.annex.plan())) fails OutOfReach {}
  nearly_won = notation.play_written(Game.new(Plan.parse("pc//_^", 9)), "abe-up wes-up").now
  expect solver.verdict(nearly_won) == Verdict { winner: :pink, last_turn: 3 }
}

test "earlier questions don't crowd out one that fits" {
  start = Game.new(Office.annex.plan())
  var roomy = Solver.new(100_000)
  verdict = roomy.verdict(start)
  var tight = Solver.new(roomy.known.size + 100)
  _ = tight.verdict(Game.new(Plan.parse("_^/_/c^/ppc", 20)))
  expect tight.verdict(start) == verdict
}
