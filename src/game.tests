import random
import ./building { Closing, Office }
import ./model { Model, any_drawing }
import ./sample_games { opening }

fn up(clerk: ClerkId) -> Move { Move { clerk, step: :on(:up) } }
fn down(clerk: ClerkId) -> Move { Move { clerk, step: :on(:down) } }
fn off(clerk: ClerkId) -> Move { Move { clerk, step: :off } }

fn game_after(
  drawing: Str,
  moves: [Move],
  closing: Closing = 40,
  has_overtime: Bool = false,
) -> Game {
  var game = opening(drawing, closing, has_overtime)
  for move in moves { game = game.after(move) }
  game
}

test "over the top flips a rider, and under the bottom doesn't" {
  game = game_after("_^/pc", [up(0)])
  expect game.roster[0] == Clerk { floor: 1, place: :cabin(:down), is_upside_down: true }
  expect game_after("pc/_^", [down(0)]).roster[0] == Clerk { floor: 0, place: :cabin(:up) }
}

test "a clerk sits only at a desk that's his way up" {
  expect game_after("pc//_^", [up(0), up(1), off(0)]).winner() == :pink
  expect game_after("pc/_/^", [up(0), up(1), off(0)]).roster[0]
    == Clerk { floor: 2, place: :landing }
  expect game_after("^/pc/_", [up(0), up(1), off(0)]).roster[0]
    == Clerk { floor: 2, place: :landing, is_upside_down: true }
}

test "a desk that's taken seats nobody else" {
  game = game_after("ppcc//_^/_^", [up(0), up(1), off(0), off(1)])
  expect game.roster[0].place == :desk and game.roster[1] == Clerk { floor: 2, place: :landing }
}

test "a third rider ejects the earliest, who may land at a desk" {
  // Clerk 2 crosses the top, clerk 3 joins him there, and clerk 0 squeezes in a floor below.
  pair = game_after("_^/_/pc^/pc", [up(2), down(3)])
  expect pair.ejected_by(down(0)) == 2 and pair.ejected_by(up(0)) is none
  squeezed = pair.after(down(0))
  expect squeezed.roster[2] == Clerk { floor: 2, place: :desk, is_upside_down: true }
  expect squeezed.roster[3] == Clerk { floor: 1, place: :cabin(:down) }
  expect squeezed.roster[0] == Clerk { floor: 1, place: :cabin(:down), is_second: true }
}

test "at closing time, a tie goes to whoever got there first" {
  expect game_after("ppcc/_^/_^", [up(0), up(1)], closing: 2).winner() == :cyan
  level = game_after("ppcc/_^/_^", [up(0), down(1), off(0), off(1)], closing: 4)
  expect level.seated(:pink) == 1 and level.seated(:cyan) == 1 and level.winner() == :pink
}

test "with overtime, only a level game plays on, and the next clerk to sit down ends it" {
  moves = [up(0), down(1), off(0), off(1), up(2), up(3)]
  expect game_after("ppcc/_^/_^", moves[..3], 3, has_overtime: true).winner() == :pink
  expect game_after("ppcc/_^/_^", moves[..2], 2, has_overtime: true).winner() is none
  expect game_after("ppcc/_^/_^", moves[..3], 2, has_overtime: true).foul(off(1)) == :game_over
  expect game_after("ppcc/_^/_^", moves, 4, has_overtime: true).winner() is none
}

test "overtime begins after the closing turn, and only if the game plays on" {
  moves = [up(0), down(1), off(0)]
  games = [1, 2, 3].map(turns => game_after("ppcc/_^/_^", moves[..turns], 2, has_overtime: true))
  expect games.map(game => game.is_next_move_in_overtime()) == [false, true, false]
  expect games.map(game => game.was_last_move_in_overtime()) == [false, false, true]

  closed = game_after("ppcc/_^/_^", moves[..2], 2)
  expect not closed.is_next_move_in_overtime() and not closed.was_last_move_in_overtime()
}

test "in overtime, a clerk who is squeezed out at a desk wins for his own team" {
  moves = [up(2), down(1), up(0), off(1), off(2), down(3), down(2), down(1)]
  game = game_after(Office.annex.drawing, moves[..7], 6, has_overtime: true)
  expect game.mover() == :cyan and game.ejected_by(down(1)) == 0
  expect game.after(down(1)).winner() == :pink
}

// Abe and Wes only hop on and off, between the two lowest floors.
fn dawdling(turns: Int) -> List<Move> {
  List.filled_by(turns, turn => [down(0), down(1), off(0), off(1)][turn % 4])
}

test "an overtime in which nobody sits down ends after 288 turns, by the usual tie-break" {
  closing = Closing(each(1, 4, 63, 64, 96))
  moves = dawdling(Int(closing) + 288)
  expect game_after("pc//_^", moves[..moves.size - 1], closing, has_overtime: true).winner() is none
  expect game_after("pc//_^", moves, closing, has_overtime: true).winner() == :cyan
}

test "at the end of overtime, a tie goes to whoever got there first, unless someone sits down" {
  one_each = [up(2), up(3), off(2), off(3)]
  level = game_after("pc/p/c^/_/_^", one_each + dawdling(288), 4, has_overtime: true)
  expect level.seated(:cyan) == 1 and level.winner() == :pink

  just_in_time = dawdling(288) + [up(0), up(1), off(0)]
  expect game_after("pc//_^", just_in_time, 3, has_overtime: true).winner() == :pink
}

test "each foul has its reason" {
  game = game_after("ppcc/_^/_^", [up(0), up(1)])
  expect game.foul(up(4)) == :absent and game.foul(up(3)) == :out_of_turn
  expect game.foul(up(0)) == :riding and game.foul(off(2)) == :not_riding
  expect game.after(off(0)).after(up(3)).foul(up(0)) == :seated
  expect game_after("pc/_^", [up(0)], closing: 1).foul(up(1)) == :game_over
}

// Compares two positions, and asks the game about every move that can be written, legal or not.
fn expect_same(game: Game, model: Model) {
  expect game.clerk_count() == model.clerk_count() and game.mover() == model.mover()
  for id in 0..game.clerk_count() { expect game.roster[id] == model.clerk(id) }
  for team in Team.all { expect game.seated(team) == model.seated(team) }
  expect game.winner() == model.winner() and game.is_over() == (model.winner() is not none)

  legal = model.moves()
  expect game.moves().size == legal.size and legal.all(move => game.moves().has(move))
  for id in 0..max_clerks {
    for move in [up(ClerkId(id)), down(ClerkId(id)), off(ClerkId(id))] {
      expect game.allows(move) == legal.has(move)
    }
  }
}

// Returns how many squeezes there were.
fn play_against_model(
  drawing: Str,
  closing: Closing,
  edit rng: random.Rng,
  has_overtime: Bool = false,
) -> Int {
  var game = opening(drawing, closing, has_overtime)
  var model = Model.new(drawing, closing, has_overtime)
  var squeezes = 0
  expect_same(game, model)
  while rng.choice(model.moves()) is some(any_move) {
    // Squeezes are rare in random play, so take each one that's offered, and often fill a cabin.
    squeeze = model.moves().filter(move => game.ejected_by(move) is not none).first()
    filling = model.moves().filter(move => model.after(move).clerk(move.clerk).is_second).first()
    move = squeeze else (if rng.chance(0.5) { filling } else { none }) else any_move
    ejected = model.play(move)
    expect game.ejected_by(move).map(id => Int(id)) == ejected
    if ejected is not none { squeezes += 1 }
    game = game.after(move)
    expect_same(game, model)
  }

  expect game.is_over()
  squeezes
}

test "random games match the model" (office: Office, seed: u32) {
  var rng = random.new(seed)
  _ = play_against_model(office.drawing, office.closing, edit rng)
}

test "random games on any plan match the model" (closing: Closing, seed: u32) {
  var rng = random.new(seed)
  _ = play_against_model(any_drawing(edit rng), closing, edit rng)
}

test "random games with overtime match the model" (closing: Closing, seed: u32) {
  var rng = random.new(seed)
  _ = play_against_model(any_drawing(edit rng), closing, edit rng, has_overtime: true)
}

test "the random plans have every size, and their games have squeezes" {
  var rng = random.new(1), sizes = Set<(Int, Int)>(), squeezes = 0
  for _ in 0..300 {
    drawing = any_drawing(edit rng)
    _ = sizes.add((drawing.count("/") + 1, drawing.count("p")))
    squeezes += play_against_model(drawing, 48, edit rng)
  }

  // A team needs a floor for each desk and one to start on, which leaves 8 + 7 + 6 + 5 sizes.
  expect sizes.size == 26 and squeezes >= 100
}

fn expect_same_from_here(game: Game, model: Model) {
  expect_same(game, model)
  for move in model.moves() { expect_same_from_here(game.after(move), model.after(move)) }
}

test "every game on the smallest plans matches the model" {
  (drawing, closing) = each(
    ("pc/_^", 12),
    ("pc^/_", 12),
    ("_/pc^", 12),
    ("_^/pc", 12),
    ("ppcc/_^/_^", 7),
    ("_^/ppcc^/_", 7),
    ("_/_^/ppcc^", 7),
  )
  game = opening(drawing, Closing(closing))
  expect_same_from_here(game, Model.new(drawing, closing))
}
