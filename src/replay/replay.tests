import ../sample_games { reviewed }

test "each clerk appears in the tower and in the puddle, even before the first move" {
  picture = svg(reviewed("pc//_^", 12, each("", "abe-up wes-up abe-off")))
  expect picture.count(">Abe</text>") == 2 and picture.count(">Wes</text>") == 2
  expect not picture.contains(">Bob</text>")
}

test "the sign and the winning line appear only if a win was thrown away" {
  blown = svg(reviewed("pc//_^", 12, "abe-down wes-up abe-off wes-off"))
  expect blown.contains("url(#alarm)")
  expect blown.contains("Pink throws away a won game with move 1, abe-down.")
  expect blown.contains("In the puddle, Abe steps off at the desk on 3.")
  expect blown.contains("In the puddle, Pink wins 1-0.")

  for (moves, capacity) in [("abe-up wes-down abe-off", 10_000), ("abe-down wes-down", 1)] {
    quiet = svg(reviewed("pc//_^", 12, moves, capacity))
    expect not quiet.contains("url(#alarm)") and not quiet.contains("In the puddle")
  }
}

test "a blunder on the last move gets its sign before the result" {
  review = reviewed("ppcc/_^/_^", 3, "abe-up wes-up bob-up", capacity: 1000)
  timing = Schedule.new(review)
  expect timing.blunders.size == 1 and timing.blunders[0].end < timing.finale
  expect svg(review).contains("Pink throws away a won game with move 3, bob-up.")
}
