// The board that a person sees before his turn.
import ./building { Floor }
import ./commentary { floor_number }
import ./game { ClerkId, Game, Move }
import ./notation { name_of }

// The columns that follow the floor's number.
table Column | title: Str | width: Size {
  up         | "Up"       | 11
  down       | "Down"     | 11
  desk       | "Desk"     | 6
  ceiling    | "Ceiling"  | 9
  waiting    | "Waiting"  | 0
}

const floor_width = 7

fn column_of(game: Game, id: ClerkId) -> Column {
  match game.roster[id].place {
    :cabin(:up) => :up
    :cabin(:down) => :down
    :desk => if game.roster[id].is_upside_down { :ceiling } else { :desk }
    :landing => :waiting
  }
}

// Lists riders earliest first, and anyone else alphabetically.
fn occupants(game: Game, floor: Floor, column: Column) -> List<ClerkId> {
  // A cell has each clerk who is really there, once, and nobody else.
  claim every id: ClerkId { result.has(id) == is_really_at(game, id, floor, column) }
  claim result.all_distinct(id => id)

  var ids = List<ClerkId>()
  for id in 0..game.clerk_count() {
    if game.roster[id].floor == floor and column_of(game, id) == column { ids.push(id) }
  }

  ids.sorted_by(id => (game.roster[id].is_second, name_of(id)))
}

spec fn is_really_at(game: Game, id: ClerkId, floor: Floor, column: Column) -> Bool {
  clerk = game.roster[id]
  id < 2 * game.building.team_size and clerk.floor == floor and match column {
    :up => clerk.place == :cabin(:up)
    :down => clerk.place == :cabin(:down)
    :desk => clerk.place is :desk and not clerk.is_upside_down
    :ceiling => clerk.place is :desk and clerk.is_upside_down
    :waiting => clerk.place is :landing
  }
}

// No clerk falls between the cells, or off the top of the board, and none is in two of them.
pub proof fn each_clerk_is_in_one_cell(game: Game, id: ClerkId, floor: Floor, column: Column) {
  require id < 2 * game.building.team_size

  claim game.roster[id].floor <= game.building.top
  claim occupants(game, floor, column).has(id)
    == (floor == game.roster[id].floor and column == column_of(game, id))
}

fn cell(game: Game, floor: Floor, column: Column) -> Text {
  names = occupants(game, floor, column).map(id => {
    name_of(id) + if game.roster[id].is_upside_down { "^" } else { "" }
  })

  if not names.is_empty() { return names.join(" ") }
  is_desk = column is :desk | :ceiling and game.building.has_desk(floor, column is :ceiling)
  if is_desk { "free" } else { "-" }
}

fn row(label: Str, text_of: fn(Column) -> Text) -> Text {
  cells = Column.all.map(column => text_of(column).pad_end(column.width))
  "{label.pad_end(floor_width)}{cells.join("")}\n"
}

// Lists the legal moves by name, up before down.
pub fn moves(game: Game) -> List<Move> {
  claim every move: Move { result.has(move) == game.allows(move) }

  game.moves().sorted_by(move => (name_of(move.clerk), move.step == :on(:down)))
}

pub fn draw(game: Game) -> Text {
  var text = row("Floor", column => column.title)
  for floor in reverse 0..=game.building.top {
    text.add(row("{floor_number(floor)}", column => cell(game, floor, column)))
  }

  score = "Pink {game.seated(:pink)}, Cyan {game.seated(:cyan)}"
  period = if game.is_next_move_in_overtime() {
    ", overtime"
  } else {
    " of {game.building.closing}"
  }

  leader = if game.building.has_overtime and game.is_level() { "Nobody" } else { game.leader.title }
  text.add("Turn {game.turn + 1}{period}. {score}. {leader} leads.\n")
  choices = moves(game).map(notation.write_move).join(" ")
  text + "{game.mover().title} to move: {choices} (or hint, undo, quit)\n"
}
