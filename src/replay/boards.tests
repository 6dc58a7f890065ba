import ../building { Closing }
import ../sample_games { opening, played, reviewed }

test "the clock counts down to five, from nine at the earliest" {
  closings: List<Closing> = [96, 61, 60, 48, 1]
  expect closings.map(closing => time_of_day(opening("pc//_^", closing)))
    == ["9:00 AM", "11:55 AM", "12:00 PM", "1:00 PM", "4:55 PM"]
}

test "in overtime, the clock runs on past five and past midnight" {
  history = played("pc//_^", 4, "abe-down wes-down abe-off wes-off ".repeat(73), has_overtime: true)
  expect [4, 5, 87, 88, 100, 196, 232, 292].map(
    turn => time_of_day(history.turns[turn - 1].after())
  ) == ["5:00 PM", "5:05 PM", "11:55 PM", "12:00 AM", "1:00 AM", "9:00 AM", "12:00 PM", "5:00 PM"]
}

test "the boards list the moves, mark a blunder and give the result" {
  review = reviewed("pc//_^", 12, "abe-down wes-up abe-off wes-off", capacity: 10_000)
  text = draw(review, Schedule.new(review)).into_text()
  for words in [">abe-down<", ">wes-off<", "Wes steps off at the desk on 3.", "Cyan wins 1-0."] {
    expect text.contains(words)
  }

  expect text.count(">OOPS<") == 1 and not text.contains("the solver can")
}

test "the boards admit it when the solver doesn't know" {
  review = reviewed("pc//_^", 12, "abe-down wes-down", capacity: 1)
  text = draw(review, Schedule.new(review)).into_text()
  expect text.count("the solver can") == 3 and text.contains("Moves 1-2 were too hard to judge.")
}
