import ./building { Closing, Plan }

fn played(drawing: Str, moves: Str, closing: Closing = 40) -> History {
  notation.play_written(Game.new(Plan.parse(drawing, closing)), moves)
}

test "a transcript tells of crossings, squeezes and arrivals" {
  history = played("_^/_/pc^/pc", "bob-up xan-down abe-down xan-off abe-off")
  expect transcript(history).lines() == [
    " 1. Pink  bob-up    Bob steps on, going up. Bob goes over the top.",
    " 2. Cyan  xan-down  Xan steps on, going down.",
    " 3. Pink  abe-down  Abe squeezes in, and Bob pops out at the ceiling desk on 3.",
    " 4. Cyan  xan-off   Xan steps off at the desk on 2.",
    " 5. Pink  abe-off   Abe steps off at the desk on 1.",
    "Pink wins 2-1.",
  ]
}

test "two riders cross together, and one gets off where there's no desk for him" {
  together = played("_^/_^/pc/pc", "abe-up xan-up abe-off")
  expect describe_turn(together.turns[1]) == "Xan steps on, going up. Abe and Xan go over the top."
  expect describe_turn(together.turns[2]) == "Abe steps off on 4, upside down."
  expect describe_result(together.now) == "Unfinished, with Cyan to move."
}

test "a result at closing time says how it was decided" {
  moves = ["abe-up", "wes-down", "abe-off", "wes-off"]
  results = [2, 3, 4].map(turns => {
    describe_result(played("ppcc/_^/_^", moves[..turns].join(" "), Closing(turns)).now)
  })

  expect results == [
    "Cyan wins 0-0 at closing time, for moving second.",
    "Pink wins 1-0 at closing time.",
    "Pink wins 1-1 at closing time, for getting there first.",
  ]
}
