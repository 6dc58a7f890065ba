// Checks that a replay shows the game that was played. What a spectator sees in the SVG is compared
// with a storyboard that's made by playing the same moves on the model of the rules.
import random
import ../building { Closing, Office }
import ../commentary
import ../game { Move, Team }
import ../history { History, Turn }
import ../model { Model, any_drawing, names }
import ../notation
import ../review { Review }
import ../sample_games { opening, played, random_game, reviewed }
import ./replay
import ./schedule { Schedule, advance_end, step_end }
import ./spectator { Desk, Figure, Setting, Stage, View, watch, watch_closely }
import ./viewer { Picture }

fn stage_for(drawing: Str, model: Model) -> Stage {
  floors = drawing.split('/').list()
  var desks = List<Desk>()
  for i, symbols in floors {
    if symbols.has('_') { desks.push(Desk { floor: i + 1, is_on_ceiling: false }) }
    if symbols.has('^') { desks.push(Desk { floor: i + 1, is_on_ceiling: true }) }
  }

  figures = List.filled_by(model.clerk_count(), id => figure_for(model, id))
  Stage { floors: floors.size, desks, figures }
}

fn figure_for(model: Model, id: Int) -> Figure {
  clerk = model.clerk(id)
  team = [Team.pink, :cyan][id % 2]
  pose: Text = match clerk.place {
    :desk => if model.winner() == team { "cheer" } else { "work" }
    _ if model.winner() == team.rival() => "despair"
    :landing => "stand"
    :cabin(_) => "ride"
  }

  Figure {
    name: names[id],
    team,
    floor: Int(clerk.floor) + 1,
    place: clerk.place,
    is_upside_down: clerk.is_upside_down,
    poses: [pose],
  }
}

// How things should stand as a caption ends.
data Scene {
  caption: Text,
  tower: Model,
  puddle: Model,
  banners: List<Text> = [],
  ringed: List<Text> = [],
  puddle_left: List<Text> = [],
  puddle_right: List<Text> = [],
}

fn storyboard(start: Model, review: Review) -> List<Scene> {
  welcome = "Ride over the top, and you come out upside down."
  var scenes: List<Scene> = [Scene { caption: welcome, tower: start, puddle: start }]
  for i, turn in review.history.turns {
    before = scenes[scenes.size - 1].tower
    after = before.after(turn.move)
    real = Scene { caption: commentary.describe_turn(turn), tower: after, puddle: after }
    scenes.push(real)
    if review.judgments[i] is :oops(line) { scenes += digression(real, before, turn, line) }
  }

  result = commentary.describe_result(review.history.now)
  caption = "{result} {commentary.describe_unjudged(review) else ""}"
  var finale = Scene { ..scenes[scenes.size - 1], caption: caption.trim() }
  if finale.tower.winner() is some(team) { finale.banners = [wins(team)] }
  scenes + [finale]
}

// The tower waits, while the puddle goes back a move and plays the winning line.
fn digression(real: Scene, before: Model, blunder: Turn, line: History) -> List<Scene> {
  move = "move {real.tower.turns}, {notation.write_move(blunder.move)}"
  caption = "{before.mover().title} throws away a won game with {move}."
  team = before.mover()
  var scene = Scene {
    ..real,
    caption,
    puddle: before,
    banners: ["OOPS"],
    ringed: [names[blunder.move.clerk]],
    puddle_left: [
      "MEANWHILE,",
      "IN THE PUDDLE...",
      "{team.name}:what {team.title} should",
      "{team.name}:have played",
    ],
  }

  var scenes: List<Scene> = [scene]
  for turn in line.turns {
    scene.caption = "In the puddle, {commentary.describe_turn(turn)}"
    if scene.puddle_right.size == 9 { scene.puddle_right.clear() }
    scene.puddle_right.push(row(scene.puddle.turns, turn.move))
    scene.puddle = scene.puddle.after(turn.move)
    scenes.push(scene)
  }

  expect scene.puddle.winner() == team
  scene.puddle_left.push(wins(team))
  scene.caption = "In the puddle, {commentary.describe_result(line.now)}"
  scenes + [scene, Scene { ..real, caption: "" }]
}

fn wins(team: Team) -> Text { "{team.name}:{team.name.upper_ascii()} WINS" }

fn row(earlier_moves: Int, move: Move) -> Text {
  "{earlier_moves + 1} {Team.all[earlier_moves % 2].name}:{notation.write_move(move)}"
}

fn scoreboard(model: Model, review: Review) -> List<Text> {
  scores = Team.all.map(team => {
    bulbs = " {team.name}:*".repeat(model.seated(team))
      + " {team.name}:o".repeat(model.clerk_count() / 2 - model.seated(team))
    "{team.name}:{team.name.upper_ascii()}{bulbs}"
  })

  heading: Text = if model.winner() is none { "WITH PERFECT PLAY" } else { "GAME OVER" }
  favorite = model.winner() else review.favorite(model.turns)
  ["CLERKS SEATED", scores[0], scores[1], heading, favorite.map(wins) else "the solver can't say"]
}

fn clock(turns_left: Int, is_in_overtime: Bool) -> List<Text> {
  hours = ["9", "10", "11", "12", "1", "2", "3", "4", "5", "6", "7", "8"]
  since_nine = 8 * 60 - 5 * turns_left
  half = if 3 * 60 <= since_nine < 15 * 60 { "PM" } else { "AM" }
  time = "{hours[since_nine / 60 % 12]}:{(since_nine % 60).zero_pad(2)} {half}"
  if is_in_overtime { return [time, "overtime"] }
  match turns_left {
    0 => [time, "closing time"]
    1 => [time, "1 turn to closing"]
    else => [time, "{turns_left} turns to closing"]
  }
}

// The page of moves, each with any OOPS and a dot for the player who then had a won game.
fn moves_so_far(turns: Int, review: Review) -> List<Text> {
  var rows = List<Text>()
  for i in 0..turns {
    if rows.size == 18 { rows.clear() }
    var line = row(i, review.history.turns[i].move)
    if review.judgments[i] is :oops(_) { line.add(" OOPS") }
    if review.favorite(i + 1) is some(team) { line.add(" {team.name}:.") }
    rows.push(line)
  }

  rows
}

fn expect_to_see(view: View, scene: Scene, drawing: Str, review: Review) {
  turns = scene.tower.turns
  expect view.read(:scoreboard) == scoreboard(scene.tower, review)
  expect view.read(:move_list)
    == clock(review.history.start.building.closing - turns, scene.tower.is_in_overtime)
      + moves_so_far(turns, review)
  expect view.banners() == scene.banners and view.ringed() == scene.ringed
  expect view.read(:puddle_left) == scene.puddle_left
  expect view.read(:puddle_right) == scene.puddle_right
  expect view.is_puddle_murky() == scene.puddle_left.is_empty()

  expect view.stage(:tower) == stage_for(drawing, scene.tower)
  expect view.stage(:puddle) == stage_for(drawing, scene.puddle)
  for setting in Setting.all {
    expect view.neckties(setting) == List.filled(scene.tower.clerk_count(), true)
  }
}

fn expect_faithful(drawing: Str, review: Review) {
  building = review.history.start.building
  scenes = storyboard(Model.new(drawing, building.closing, building.has_overtime), review)
  svg = replay.svg(review)
  expect svg.contains("{commentary.describe_result(review.history.now)}</title>")
  views = watch(svg)
  expect views.map(view => view.caption()) == scenes.map(scene => scene.caption)
  for i, view in views { expect_to_see(view, scenes[i], drawing, review) }
}

test "a replay shows a written game" {
  (drawing, closing, moves) = each(
    ("pc//_^", 12, ""),
    ("pc//_^", 12, "abe-down"),
    ("pc//_^", 12, "abe-down wes-up abe-off wes-off"),
    ("ppcc/_^/_^", 3, "abe-up wes-up bob-up"),                        // a blunder at closing time
    ("ppcc/_^/_^", 4, "abe-up wes-down abe-off wes-off"),             // a tie
    ("_^/_/pc^/pc", 20, "bob-up xan-down abe-down xan-off abe-off"),  // a squeeze
  )
  expect_faithful(drawing, reviewed(drawing, Closing(closing), moves))
}

test "a replay shows overtime, but only in a game that was level at closing time" {
  (drawing, closing, moves) = each(
    ("c/ppc^/_/_^", 6, "bob-up wes-down abe-up wes-off bob-off xan-down bob-down wes-down"),
    ("ppcc/_^/_^", 3, "abe-up wes-up abe-off"),            // it isn't level
    ("ppcc/_^/_^", 4, "abe-up wes-down abe-off wes-off"),  // it stops at five, unfinished
    ("pc//_^", 1, "abe-down wes-up abe-off wes-off"),      // the puddle goes into overtime too
  )
  history = played(drawing, Closing(closing), moves, has_overtime: true)
  expect_faithful(drawing, Review.new(history, 100_000))
}

test "a replay shows a random game, on any plan" (seed: u32) {
  var rng = random.new(seed)
  drawing = any_drawing(edit rng)
  closing = Closing(rng.between(1, 14))
  expect_faithful(drawing, Review.new(random_game(opening(drawing, closing), edit rng), 2000))
}

// Both sides blunder. The game needs two pages of moves, and so does its first winning line.
fn long_game() -> Review {
  moves = "bob-up xan-up abe-up wes-up abe-off xan-off bob-off xan-up bob-down wes-off bob-off"
    + " xan-off bob-down xan-down bob-off xan-off bob-up xan-up bob-off xan-off"
  reviewed(Office.annex.drawing, 20, moves)
}

test "a replay shows a long game, with blunders by both sides" {
  review = long_game()
  expect review.judgments.filter_map(j => if j is :oops(line) { line.turns.size } else { none })
    == [13, 5, 3]
  expect_faithful(Office.annex.drawing, review)
}

test "a replay shows the largest plan" {
  var rng = random.new(3)
  drawing = "ppppcccc/////_^/_^/_^/_^"
  expect_faithful(drawing, Review.new(random_game(opening(drawing, 40), edit rng), 2000))
}

test "riders stay inside their cabins while the loop advances" {
  review = long_game()
  (picture, timing) = (Picture.parse(replay.svg(review)), Schedule.new(review))
  for i, turn in review.history.turns {
    (from, to) = (step_end(timing.turns[i]), advance_end(timing.turns[i]))
    riders = turn.after().roster.count(clerk => clerk.place is :cabin(_))
    for tenth in 1..10 {
      view = View.new(picture, F64(from + (to - from) * tenth / 10))
      expect view.riders(:tower) == riders and view.riders(:puddle) == riders
    }
  }
}

test "a bulb is lit exactly while a clerk is seen at a desk" {
  squeeze = reviewed("_^/_/pc^/pc", 20, "bob-up xan-down abe-down xan-off abe-off")
  for view in watch_closely(replay.svg(each(squeeze, long_game()))) {
    board = view.read(:scoreboard).join(" ")
    seated = view.stage(:tower).figures.filter(figure => figure.place is :desk)
    for team in Team.all {
      expect board.count("{team.name}:*") == seated.count(figure => figure.team == team)
    }
  }
}

test "each blunder gets a huge OOPS, and it never shows during the real game" {
  var blamed = Set<Text>()
  for view in watch_closely(replay.svg(long_game())) {
    height = view.oops_height() else continue
    caption = view.caption()
    expect caption.contains("throws away") or caption.starts_with("In the puddle")
    if height > 300.0 { _ = blamed.add(caption) }
  }

  expect blamed.keys() == [
    "Pink throws away a won game with move 1, bob-up.",
    "Cyan throws away a won game with move 4, wes-up.",
    "Pink throws away a won game with move 13, bob-down.",
  ]
}
