import random
import ./model { any_drawing }
import ./review { Review }
import ./sample_games { annex, opening, random_game }
import ./solver { default_capacity }

// The count is too long for the build to work out as a constant, so this runs it.
test "everything that can happen in the annex fits in the solver's memory" {
  count = count_positions(annex())
  expect count == 337_461 and count < default_capacity
}

test "on any plan, a memory that's just large enough judges every move" (seed: u32) {
  var rng = random.new(seed)
  start = opening(any_drawing(edit rng, 5, 2), 7)
  review = Review.new(random_game(start, edit rng), count_positions(start) + 1)
  expect review.judgments.all(judgment => judgment is not :unknown)
}
