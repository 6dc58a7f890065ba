import random
import ./building { Closing }
import ./model { Model, any_drawing }
import ./sample_games { annex, opening }

fn model_advice(model: Model) -> Text {
  var text = ""
  for (word, move) in model.written_moves() {
    verdict = model.after(move).verdict()
    outcome = if verdict.winner == model.mover() { "wins" } else { "loses" }
    text.add("{word.pad_end(10)}{outcome} on turn {verdict.last_turn}\n")
  }

  text
}

test "on any plan, a hint agrees with minimax on the model, or else says nothing" (seed: u32) {
  var rng = random.new(seed)
  (drawing, closing) = (any_drawing(edit rng, 5), rng.between(1, 16))
  var game = opening(drawing, Closing(closing)), model = Model.new(drawing, closing)
  while rng.choice(model.moves()) is some(move) {
    // With one clerk a side there are so few moves that minimax can see the whole game.
    if game.turns_left() <= 4 or model.clerk_count() == 2 {
      expected = model_advice(model)
      expect advice(game, 100_000) == expected
      expect [expected, "Too hard to judge.\n"].has(advice(game, rng.between(1, 20)))
    }

    (game, model) = (game.after(move), model.after(move))
  }
}

test "one move that's out of reach hides the others" {
  game = annex()
  var solver = Solver.new(200)
  expect solver.verdict(game.after(board.moves(game)[0])).last_turn == 8
  expect advice(game, 200) == "Too hard to judge.\n"
}
