import random
import ./building { Office }
import ./notation
import ./sample_games { annex, random_game, reviewed }

test "taking the wrong shaft throws away a win" {
  review = reviewed("pc//_^", 12, "abe-down wes-up abe-off wes-off")
  [:oops(line), second, third, fourth] =
    review.judgments else panic("the first move is the blunder")
  expect notation.write_moves(line) == "abe-up wes-up abe-off"
  expect [second, third, fourth].all(judgment => judgment == :stands(:cyan))
}

test "a bad move in a game that's already lost isn't an OOPS" {
  expect reviewed("pc//_^", 12, "abe-up wes-down abe-off").judgments
    == List.filled(3, Judgment.stands(:pink))
}

test "what the solver can't reach is left unjudged, and the ending is still judged" {
  moves = "abe-up wes-up bob-up xan-up abe-off wes-off bob-off xan-off"
  review = reviewed(Office.annex.drawing, 12, moves, capacity: 60)
  expect review.judgments.first() == :unknown and review.judgments.last() != :unknown
}

test "in the annex every move is judged, and the winner changes only at an OOPS" (seed: u32) {
  var rng = random.new(seed)
  history = random_game(annex(closing: 14), edit rng)
  review = Review.new(history, 1_000_000)
  var favorite = Team.pink
  expect review.favorite(0) == favorite
  for i, judgment in review.judgments {
    if judgment is :oops(_) { favorite = favorite.rival() }
    expect review.favorite(i + 1) == favorite
  }

  expect history.now.winner() == favorite
}
