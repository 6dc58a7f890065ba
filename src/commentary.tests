import random
import ./building { Closing }
import ./game { Move }
import ./model { Model, any_drawing, names }
import ./sample_games { opening, played, random_game, reviewed }

test "a transcript tells of crossings, squeezes and arrivals" {
  history = played("_^/_/pc^/pc", 40, "bob-up xan-down abe-down xan-off abe-off")
  expect transcript(history).lines() == [
    " 1. Pink  bob-up    Bob steps on, going up. Bob goes over the top.",
    " 2. Cyan  xan-down  Xan steps on, going down.",
    " 3. Pink  abe-down  Abe squeezes in, and Bob pops out at the ceiling desk on 3.",
    " 4. Cyan  xan-off   Xan steps off at the desk on 2.",
    " 5. Pink  abe-off   Abe steps off at the desk on 1.",
    "Pink wins 2-1.",
  ]
}

test "two riders cross together, and one gets off where there's no desk for him" {
  together = played("_^/_^/pc/pc", 40, "abe-up xan-up abe-off")
  expect describe_turn(together.turns[1]) == "Xan steps on, going up. Abe and Xan go over the top."
  expect describe_turn(together.turns[2]) == "Abe steps off on 4, upside down."
  expect describe_result(together.now) == "Unfinished, with Cyan to move."
}

test "a result at closing time says how it was decided" {
  moves = ["abe-up", "wes-down", "abe-off", "wes-off"]
  results = [2, 3, 4].map(turns => {
    describe_result(played("ppcc/_^/_^", Closing(turns), moves[..turns].join(" ")).now)
  })

  expect results == [
    "Cyan wins 0-0 at closing time, for moving second.",
    "Pink wins 1-0 at closing time.",
    "Pink wins 1-1 at closing time, for getting there first.",
  ]
}

// What a turn should say, going by the model.
fn retold(before: Model, move: Move) -> Text {
  var after = copy before
  ejected = after.play(move)
  leaver = after.clerk(ejected else move.clerk)
  floor = leaver.floor + 1
  landed = if leaver.place is :desk {
    "at the {if leaver.is_upside_down { "ceiling desk" } else { "desk" }} on {floor}"
  } else {
    "on {floor}{if leaver.is_upside_down { ", upside down" } else { "" }}"
  }

  step = match (move.step, ejected) {
    (:off, _) => "steps off {landed}"
    (:on(_), some(rider)) => "squeezes in, and {names[rider]} pops out {landed}"
    (:on(shaft), none) => "steps on, going {shaft.name}"
  }

  ids = List.filled_by(before.clerk_count(), id => id)
  flipped = ids.filter(id => before.clerk(id).is_upside_down != after.clerk(id).is_upside_down)
  crossing = match flipped {
    [one] => " {names[one]} goes over the top."
    [one, other] => " {names[one]} and {names[other]} go over the top."
    else => ""
  }

  "{names[move.clerk]} {step}.{crossing}"
}

test "on any plan, a transcript tells what happened in the model" (closing: Closing, seed: u32) {
  var rng = random.new(seed)
  drawing = any_drawing(edit rng)
  var history = History.new(opening(drawing, closing))
  var model = Model.new(drawing, closing), told = List<Text>()
  while rng.choice(model.moves()) is some(move) {
    told.push(
      "{model.turns + 1}. {model.mover().title} {notation.write_move(move)} {retold(model, move)}"
    )
    history.play(move)
    model = model.after(move)
  }

  lines = transcript(history).lines().map(line => line.words().list().join(" "))
  expect lines[..lines.size - 1] == told
  winner = model.winner() else panic("the game is over")
  score = "{model.seated(winner)}-{model.seated(winner.rival())}"
  expect lines[lines.size - 1].starts_with("{winner.title} wins {score}")
  expect notation.play_written(history.start, notation.write_moves(history)) == history
}

test "a reviewed transcript blames each blunderer under his move, and admits what it can't judge" (
  seed: u32,
) {
  var rng = random.new(seed)
  (drawing, closing) = (any_drawing(edit rng, 5, 3), rng.between(1, 14))
  history = random_game(opening(drawing, Closing(closing)), edit rng)
  review = Review.new(history, [1, 30, 10_000][rng.below(3)])

  var expected = List<Text>(), unjudged = 0
  for i, line in transcript(history).lines() {
    expected.push(line)
    match review.judgments.get(i) {
      some(:oops(better)) => {
        team = ["Pink", "Cyan"][i % 2]
        expected.push("    OOPS! {team} had a win: {notation.write_moves(better)}")
      }
      some(:unknown) => unjudged = i + 1
      some(:stands(_)) | none => {}
    }
  }

  if unjudged == 1 { expected.push("Move 1 was too hard to judge.") }
  if unjudged > 1 { expected.push("Moves 1-{unjudged} were too hard to judge.") }
  expect reviewed_transcript(review) == expected.join("\n") + "\n"
}

test "a single move that can't be judged is reported" {
  expect describe_unjudged(reviewed("pc//_^", 40, "abe-down", capacity: 1))
    == "Move 1 was too hard to judge."
}
