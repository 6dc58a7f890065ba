import random
import ./building { Closing }
import ./model { Model, any_drawing }
import ./sample_games { opening, played }

test "riders are listed earliest first, and those who wait alphabetically" {
  expect draw(played("pc/ppcc^/_/_^/_^", 24, "bob-down xan-up abe-up").now).lines() == [
    "Floor  Up         Down       Desk  Ceiling  Waiting",
    "5      -          -          free  free     -",
    "4      Xan        -          free  free     -",
    "3      -          -          free  -        -",
    "2      Bob Abe    -          -     free     Cal Yul",
    "1      -          -          -     -        Wes",
    "Turn 4 of 24. Pink 0, Cyan 0. Cyan leads.",
    "Cyan to move: wes-up wes-down xan-off yul-up yul-down (or hint, undo, quit)",
  ]
}

test "anyone who is upside down is marked, and a tie's leader is whoever got there first" {
  expect draw(played("_^/_/pc^/pc", 24, "bob-up xan-down abe-down xan-off").now).lines() == [
    "Floor  Up         Down       Desk  Ceiling  Waiting",
    "4      -          -          -     -        -",
    "3      -          -          -     Bob^     Wes",
    "2      -          -          Xan   -        -",
    "1      -          Abe        free  free     -",
    "Turn 5 of 24. Pink 1, Cyan 1. Pink leads.",
    "Pink to move: abe-off (or hint, undo, quit)",
  ]
}

test "on any plan, every board of a game is the model's" (
  closing: Closing,
  has_overtime: Bool,
  seed: u32,
) {
  var rng = random.new(seed)
  drawing = any_drawing(edit rng)
  var game = opening(drawing, closing, has_overtime)
  var model = Model.new(drawing, closing, has_overtime)
  while rng.choice(model.moves()) is some(move) {
    expect draw(game) == model.board()
    (game, model) = (game.after(move), model.after(move))
  }
}
