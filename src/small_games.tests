import random
import ./building { Office, Plan }
import ./history { History }
import ./model { any_drawing }
import ./review { Review }
import ./solver { default_capacity }

// The count is too long for the build to work out as a constant, so this runs it.
test "everything that can happen in the annex fits in the solver's memory" {
  count = count_positions(Game.new(Office.annex.plan()))
  expect count == 337_461 and count < default_capacity
}

test "on any plan, a memory that's just large enough judges every move" (seed: u32) {
  var rng = random.new(seed)
  start = Game.new(Plan.parse(any_drawing(edit rng, 5, 2), 7))
  var history = History.new(start)
  while rng.choice(history.now.moves()) is some(move) { history.play(move) }

  review = Review.new(history, count_positions(start) + 1)
  expect review.judgments.all(judgment => judgment is not :unknown)
}
