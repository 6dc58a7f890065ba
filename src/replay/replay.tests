import ../building { Plan }
import ../game { Game }
import ../notation

fn replay_of(moves: Str, capacity: Int = 10_000) -> Text {
  svg(Review.new(notation.play_written(Game.new(Plan.parse("pc//_^", 12)), moves), capacity))
}

test "each clerk appears in the tower and in the puddle, even before the first move" {
  picture = replay_of(each("", "abe-up wes-up abe-off"))
  expect picture.count(">Abe</text>") == 2 and picture.count(">Wes</text>") == 2
  expect not picture.contains(">Bob</text>")
}

test "the sign and the winning line appear only if a win was thrown away" {
  blown = replay_of("abe-down wes-up abe-off wes-off")
  expect blown.contains("url(#alarm)")
  expect blown.contains("Pink throws away a won game with move 1, abe-down.")
  expect blown.contains("In the puddle, Abe steps off at the desk on 3.")
  expect blown.contains("In the puddle, Pink wins 1-0.")

  for quiet in [replay_of("abe-up wes-down abe-off"), replay_of("abe-down wes-down", capacity: 1)] {
    expect not quiet.contains("url(#alarm)") and not quiet.contains("In the puddle")
  }
}

test "a blunder on the last move gets its sign before the result" {
  start = Game.new(Plan.parse("ppcc/_^/_^", 3))
  review = Review.new(notation.play_written(start, "abe-up wes-up bob-up"), 1000)
  timing = Schedule.new(review)
  expect timing.blunders.size == 1 and timing.blunders[0].end < timing.finale
  expect svg(review).contains("Pink throws away a won game with move 3, bob-up.")
}
