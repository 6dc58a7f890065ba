import random
import ./building { Closing, Office }

fn up(clerk: ClerkId) -> Move { Move { clerk, step: :on(:up) } }
fn down(clerk: ClerkId) -> Move { Move { clerk, step: :on(:down) } }
fn off(clerk: ClerkId) -> Move { Move { clerk, step: :off } }

fn played(drawing: Str, moves: [Move], closing: Closing = 40) -> Game {
  var game = Game.new(Plan.parse(drawing, closing))
  for move in moves { game = game.after(move) }
  game
}

test "over the top flips a rider, and under the bottom doesn't" {
  game = played("_^/pc", [up(0)])
  expect game.roster[0] == Clerk { floor: 1, place: :cabin(:down), is_upside_down: true }
  expect played("pc/_^", [down(0)]).roster[0] == Clerk { floor: 0, place: :cabin(:up) }
}

test "a clerk sits only at a desk that's his way up" {
  expect played("pc//_^", [up(0), up(1), off(0)]).winner() == :pink
  expect played("pc/_/^", [up(0), up(1), off(0)]).roster[0] == Clerk { floor: 2, place: :landing }
  expect played("^/pc/_", [up(0), up(1), off(0)]).roster[0]
    == Clerk { floor: 2, place: :landing, is_upside_down: true }
}

test "a desk that's taken seats nobody else" {
  game = played("ppcc//_^/_^", [up(0), up(1), off(0), off(1)])
  expect game.roster[0].place == :desk and game.roster[1] == Clerk { floor: 2, place: :landing }
}

test "a third rider ejects the earliest, who may land at a desk" {
  // Clerk 2 crosses the top, clerk 3 joins him there, and clerk 0 squeezes in a floor below.
  pair = played("_^/_/pc^/pc", [up(2), down(3)])
  expect pair.ejected_by(down(0)) == 2 and pair.ejected_by(up(0)) is none
  squeezed = pair.after(down(0))
  expect squeezed.roster[2] == Clerk { floor: 2, place: :desk, is_upside_down: true }
  expect squeezed.roster[3] == Clerk { floor: 1, place: :cabin(:down) }
  expect squeezed.roster[0] == Clerk { floor: 1, place: :cabin(:down), is_second: true }
}

test "at closing time, a tie goes to whoever got there first" {
  expect played("ppcc/_^/_^", [up(0), up(1)], closing: 2).winner() == :cyan
  level = played("ppcc/_^/_^", [up(0), down(1), off(0), off(1)], closing: 4)
  expect level.seated(:pink) == 1 and level.seated(:cyan) == 1 and level.winner() == :pink
}

test "each foul has its reason" {
  game = played("ppcc/_^/_^", [up(0), up(1)])
  expect game.foul(up(4)) == :absent and game.foul(up(3)) == :out_of_turn
  expect game.foul(up(0)) == :riding and game.foul(off(2)) == :not_riding
  expect game.after(off(0)).after(up(3)).foul(up(0)) == :seated
  expect played("pc/_^", [up(0)], closing: 1).foul(up(1)) == :game_over
}

// A model that's written from the spec's words. It keeps a ring of cabins, each with a queue of
// riders. The ring starts at the bottom of the up shaft.
type Model {
  building: Building,
  ring: List<List<Int>>,
  landings: Map<Int, Int>,  // from a clerk to his floor
  desks: Map<(Int, Bool), Int> = Map(),
  flipped: List<Bool> = List.filled(8, false),
  sat_down: List<Int> = [],  // in order
}

fn Model.new(plan: Plan) -> Model {
  var landings = Map<Int, Int>()
  for rank, floor in plan.pink_starts { landings[2 * rank] = floor }
  for rank, floor in plan.cyan_starts { landings[2 * rank + 1] = floor }
  ring = List.filled(2 * (Int(plan.building.top) + 1), List<Int>())
  Model { building: plan.building, ring, landings }
}

fn Model.floor_at(self, stop: Int) -> Int { min(stop, @ring.size - 1 - stop) }

fn Model.put_out(edit self, clerk: Int, stop: Int) {
  @ring[stop].retain(rider => rider != clerk)
  desk = (@floor_at(stop), @flipped[clerk])
  if @building.has_desk(Floor(desk.0), desk.1) and not @desks.has(desk) {
    @desks[desk] = clerk
    @sat_down.push(clerk)
  } else {
    @landings[clerk] = desk.0
  }
}

fn Model.play(edit self, move: Move) {
  clerk = Int(move.clerk)
  if move.step is :on(shaft) {
    floor = @landings.swap_remove(clerk) else panic("he's on a landing")
    stop = if shaft is :up { floor } else { @ring.size - 1 - floor }
    @ring[stop].push(clerk)
    if @ring[stop].size == 3 { @put_out(@ring[stop][0], stop) }
  } else {
    @put_out(clerk, @ring.find_where(cabin => cabin.has(clerk)) else panic("he's riding"))
  }

  for rider in @ring[@building.top] { @flipped[rider] = not @flipped[rider] }
  @ring.insert(0, @ring.pop() else panic("there are cabins"))
}

fn Model.clerk(self, id: Int) -> Clerk {
  is_upside_down = @flipped[id]
  for stop, cabin in @ring {
    position = cabin.find(id) else continue
    place = Place.cabin(if stop <= @building.top { :up } else { :down })
    return Clerk { floor: Floor(@floor_at(stop)), place, is_upside_down, is_second: position == 1 }
  }

  for (floor, _), sitter in @desks {
    if sitter == id {
      return Clerk { floor: Floor(floor), place: :desk, is_upside_down }
    }
  }

  Clerk { floor: Floor(@landings.get(id) else panic("he's lost")), place: :landing, is_upside_down }
}

// The winner has the most clerks seated, or else seated that many first.
fn Model.winner(self, turns: Int) -> Team? {
  pinks = @sat_down.count(id => id % 2 == 0)
  cyans = @sat_down.size - pinks
  if turns < @building.closing and max(pinks, cyans) < @building.team_size { return none }
  if pinks != cyans {
    return if pinks > cyans { :pink } else { :cyan }
  }

  if @sat_down.last() is some(last) and last % 2 == 1 { :pink } else { :cyan }
}

test "random games match the model" (office: Office, seed: u32) {
  var game = Game.new(office.plan()), model = Model.new(office.plan()), rng = random.new(seed)
  while rng.choice(game.moves()) is some(any_move) {
    // Squeezes are rare in random play, so take each one that's offered.
    move = game.moves().filter(move => game.ejected_by(move) is not none).first() else any_move
    model.play(move)
    game = game.after(move)
    for id in 0..game.clerk_count() { expect game.roster[id] == model.clerk(id) }
    expect game.winner() == model.winner(game.turn)
  }

  expect game.is_over()
}
