// A model of the rules for tests to compare with, and plans for them to try. It's written from the
// spec's words, and calls none of the real code: it reads a drawing and lists its moves by itself.
import random
import ./building { Floor }
import ./game { Clerk, ClerkId, Move, Place, Step, Team }
import ./solver { Verdict }

// The clerks, by number. This repeats the list in notation.stet, so that a slip there shows.
pub const names: List<Text> = ["Abe", "Wes", "Bob", "Xan", "Cal", "Yul", "Dov", "Zed"]

// It keeps a ring of cabins, each with a queue of riders. The ring starts at the bottom of the up
// shaft.
pub type Model {
  floors: List<Text>,  // as they're drawn
  closing: Int,
  has_overtime: Bool,
  staff: List<Int>,
  ring: List<List<Int>>,
  landings: Map<Int, Int>,  // from a clerk to his floor
  desks: Map<(Int, Bool), Int> = Map(),
  flipped: List<Bool> = List.filled(8, false),
  sat_down: List<Int> = [],  // in order
  pub readonly turns: Int = 0,
  pub readonly is_in_overtime: Bool = false,  // it was level at closing time, and played on
  decider: Int? = none,                       // the clerk who sat down in overtime
}

pub fn Model.new(drawing: Str, closing: Int, has_overtime: Bool = false) -> Model {
  floors = drawing.split('/').map(symbols => Text(symbols))
  var landings = Map<Int, Int>()
  for (letter, first) in [("p", 0), ("c", 1)] {
    var clerk = first
    for floor, symbols in floors {
      for _ in 0..symbols.count(letter) {
        landings[clerk] = floor
        clerk += 2
      }
    }
  }

  ring = List.filled(2 * floors.size, List<Int>())
  Model { floors, closing, has_overtime, staff: landings.keys().sorted(), ring, landings }
}

pub fn Model.clerk_count(self) -> Int { @staff.size }
pub fn Model.mover(self) -> Team { side_of(@turns) }

pub fn Model.seated(self, team: Team) -> Int { @sat_down.count(clerk => side_of(clerk) == team) }

fn side_of(number: Int) -> Team { [Team.pink, :cyan][number % 2] }

pub fn Model.moves(self) -> List<Move> {
  var moves = List<Move>()
  if @winner() is not none { return moves }
  for id in @staff.filter(id => side_of(id) == @mover()) {
    clerk = ClerkId(id)
    if @landings.has(id) {
      moves += [Move { clerk, step: :on(:up) }, Move { clerk, step: :on(:down) }]
    }

    if @ring.any(cabin => cabin.has(id)) { moves.push(Move { clerk, step: :off }) }
  }

  moves
}

fn Model.floor_at(self, stop: Int) -> Int { min(stop, @ring.size - 1 - stop) }

fn Model.put_out(edit self, clerk: Int, stop: Int) {
  @ring[stop].retain(rider => rider != clerk)
  desk = (@floor_at(stop), @flipped[clerk])
  if @floors[desk.0].contains(if desk.1 { "^" } else { "_" }) and not @desks.has(desk) {
    @desks[desk] = clerk
    @sat_down.push(clerk)
    if @is_in_overtime { @decider = clerk }
  } else {
    @landings[clerk] = desk.0
  }
}

// Returns the rider who was squeezed out, if anyone was.
pub fn Model.play(edit self, move: Move) -> Int? {
  clerk = Int(move.clerk)
  var ejected: Int? = none
  if move.step is :on(shaft) {
    floor = @landings.swap_remove(clerk) else panic("he's on a landing")
    stop = if shaft is :up { floor } else { @ring.size - 1 - floor }
    @ring[stop].push(clerk)
    if @ring[stop].size == 3 {
      ejected = @ring[stop][0]
      @put_out(@ring[stop][0], stop)
    }
  } else {
    @put_out(clerk, @ring.find_where(cabin => cabin.has(clerk)) else panic("he's riding"))
  }

  for rider in @ring[@floors.size - 1] { @flipped[rider] = not @flipped[rider] }
  @ring.insert(0, @ring.pop() else panic("there are cabins"))
  @turns += 1
  if @has_overtime and @turns == @closing { @is_in_overtime = @seated(:pink) == @seated(:cyan) }
  ejected
}

pub fn Model.after(self, move: Move) -> Model {
  var next = copy self
  _ = next.play(move)
  next
}

pub fn Model.clerk(self, id: Int) -> Clerk {
  is_upside_down = @flipped[id]
  for stop, cabin in @ring {
    position = cabin.find(id) else continue
    place = Place.cabin(if stop < @floors.size { :up } else { :down })
    return Clerk { floor: Floor(@floor_at(stop)), place, is_upside_down, is_second: position == 1 }
  }

  for (floor, _), sitter in @desks {
    if sitter == id {
      return Clerk { floor: Floor(floor), place: :desk, is_upside_down }
    }
  }

  Clerk { floor: Floor(@landings.get(id) else panic("he's lost")), place: :landing, is_upside_down }
}

// Returns the game as it would be if the office closed now.
fn Model.closed(self) -> Model { Model { ..self, closing: @turns } }

// The winner has the most clerks seated, or else seated that many first. In overtime it's the team
// of the next clerk to sit down, if one does within 24 hours.
pub fn Model.winner(self) -> Team? {
  if @decider is some(clerk) { return side_of(clerk) }
  if @is_in_overtime and 5 * (@turns - @closing) < 24 * 60 { return none }

  (pinks, cyans) = (@seated(:pink), @seated(:cyan))
  if @turns < @closing and 2 * max(pinks, cyans) < @staff.size { return none }
  if pinks != cyans {
    return if pinks > cyans { :pink } else { :cyan }
  }

  if @sat_down.last() is some(last) and last % 2 == 1 { :pink } else { :cyan }
}

// How the game ends with perfect play, by plain minimax. It shares only its type with the solver's.
pub fn Model.verdict(self) -> Verdict {
  if @winner() is some(winner) { return Verdict { winner, last_turn: @turns } }
  verdicts = @moves().map(move => @after(move).verdict())
  quickest_win = verdicts.filter(v => v.winner == @mover()).min_by(v => v.last_turn)
  if quickest_win is some(verdict) { return verdict }
  verdicts.max_by(v => v.last_turn) else panic("there's a move")
}

// The legal moves as they're written, by name, up before down.
pub fn Model.written_moves(self) -> List<(Text, Move)> {
  var written = List<(Text, Move)>()
  for id in [0, 2, 4, 6, 1, 3, 5, 7] {
    for (word, step) in [("up", Step.on(:up)), ("down", :on(:down)), ("off", :off)] {
      move = Move { clerk: ClerkId(id), step }
      if @moves().has(move) { written.push(("{names[id].lower_ascii()}-{word}", move)) }
    }
  }

  written
}

fn Model.shown(self, clerks: [Int]) -> Text {
  if clerks.is_empty() { return "-" }
  clerks.map(id => names[id] + if @flipped[id] { "^" } else { "" }).join(" ")
}

fn Model.shown_desk(self, floor: Int, symbol: Str) -> Text {
  if @desks.get((floor, symbol == "^")) is some(sitter) { return @shown([sitter]) }
  if @floors[floor].contains(symbol) { "free" } else { "-" }
}

// The board that a person should see.
pub fn Model.board(self) -> Text {
  var lines: List<Text> = ["Floor  Up         Down       Desk  Ceiling  Waiting"]
  for floor in reverse 0..@floors.size {
    waiting = @staff.filter(id => @landings.get(id) == floor).sorted_by(id => names[id])
    var line = "{floor + 1}"
    for (at, text) in [
      (7, @shown(@ring[floor])),
      (18, @shown(@ring[@ring.size - 1 - floor])),
      (29, @shown_desk(floor, "_")),
      (35, @shown_desk(floor, "^")),
      (44, @shown(waiting)),
    ] {
      line = line.pad_end(at) + text
    }

    lines.push(line)
  }

  is_level = @seated(:pink) == @seated(:cyan)
  leader: Text = if @has_overtime and is_level {
    "Nobody"
  } else {
    (@closed().winner() else panic("there are no draws")).title
  }

  turn = if @is_in_overtime { "{@turns + 1}, overtime" } else { "{@turns + 1} of {@closing}" }
  score = "Pink {@seated(:pink)}, Cyan {@seated(:cyan)}"
  lines.push("Turn {turn}. {score}. {leader} leads.")
  choices = @written_moves().map(((word, _)) => word).join(" ")
  lines.push("{@mover().title} to move: {choices} (or hint, undo, quit)")
  lines.join("\n") + "\n"
}

// Draws a valid plan. Any that's within these sizes may come up.
pub fn any_drawing(edit rng: random.Rng, max_floors: Int = 9, max_team_size: Int = 4) -> Text {
  team_size = rng.between(1, min(max_team_size, max_floors - 1))
  var floors = List.filled(rng.between(team_size + 1, max_floors), Text(""))
  var order = List.filled_by(floors.size, floor => floor)
  rng.shuffle(edit order)
  for floor in order[..team_size] { floors[floor].add("_") }

  // Clerks often start on just a floor or two, since that crowds the cabins.
  lobbies = order[team_size..rng.between(team_size + 1, floors.size)]
  for _ in 0..team_size {
    for letter in ["p", "c"] { floors[lobbies[rng.below(lobbies.size)]].add(letter) }
  }

  rng.shuffle(edit order)
  for floor in order[..team_size] { floors[floor].add("^") }
  floors.join("/")
}
