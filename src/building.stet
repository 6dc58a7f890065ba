// Floor plans: where the desks are, where the clerks start, and when the office closes.

pub const max_floors = 9
pub const max_team_size = 4

pub type Floor = u8 where it < max_floors  // The ground floor is 0.
pub type TeamSize = u8 where 1 <= it <= max_team_size

// A turn takes five minutes, so the longest day runs from nine to five.
const max_closing = 96
pub type Closing = u8 where 1 <= it <= max_closing

// Every game must end, even if nobody ever sits down, so overtime stops after a whole day.
const max_overtime = 288
pub const max_turns = max_closing + max_overtime

// The part of a plan that matters once a game has begun. It's small, because the solver keeps a
// copy with each position.
pub data Building {
  top: Floor,
  floor_desks: u16,    // a bit for each floor that has an ordinary desk
  ceiling_desks: u16,  // a bit for each floor that has one bolted to its ceiling
  team_size: TeamSize,
  closing: Closing,    // the number of turns after which the office closes
  has_overtime: Bool,  // a game that's level at closing time plays on
}

// No game goes beyond this turn.
pub fn Building.last_turn(self) -> Int {
  Int(@closing) + if @has_overtime { max_overtime } else { 0 }
}

pub fn Building.has_desk(self, floor: Floor, is_on_ceiling: Bool) -> Bool {
  desks = if is_on_ceiling { @ceiling_desks } else { @floor_desks }
  (desks >> floor) & 1 == 1
}

// A building, and the floor on which each player's clerks start.
pub type Plan {
  pub readonly drawing: Text,  // as it was typed
  pub readonly building: Building,
  pub readonly pink_starts: List<Floor>,
  pub readonly cyan_starts: List<Floor>,
}
  where pink_starts.size == building.team_size
    and cyan_starts.size == building.team_size
    and pink_starts.all(floor => floor <= building.top)
    and cyan_starts.all(floor => floor <= building.top)

pub table PlanError | message: Str {
  floor_count       | "a plan needs 2 to 9 floors, with a / between them"
  unknown_symbol    | "a floor may have p and c for clerks, _ for a desk and ^ for a ceiling desk"
  doubled_desk      | "a floor has room for one desk and one ceiling desk"
  team_sizes        | "both players need the same number of clerks, from 1 to 4"
  desk_count        | "a plan needs a desk for every clerk, with half of them on the ceiling"
  start_at_desk     | "clerks can't start on a floor that has an ordinary desk"
}

// Reads a drawing such as "pc/_/^", which lists the floors from the ground up.
pub fn Plan.parse(drawing: Str, closing: Closing, has_overtime: Bool = false) -> Plan {
  floors = drawing.split('/').list()
  if not 2 <= floors.size <= max_floors { fail PlanError.floor_count }

  var pink_starts = List<Floor>(), cyan_starts = List<Floor>()
  var floor_desks: u16 = 0, ceiling_desks: u16 = 0
  for floor, symbols in floors {
    for symbol in symbols.bytes {
      match symbol {
        'p' => pink_starts.push(Floor(floor))
        'c' => cyan_starts.push(Floor(floor))
        '_' => add_desk(edit floor_desks, Floor(floor))
        '^' => add_desk(edit ceiling_desks, Floor(floor))
        else => fail PlanError.unknown_symbol
      }
    }

    if symbols.has('_') and (symbols.has('p') or symbols.has('c')) { fail PlanError.start_at_desk }
  }

  team_size = TeamSize.of(pink_starts.size) else fail PlanError.team_sizes
  if cyan_starts.size != team_size { fail PlanError.team_sizes }
  if floor_desks.count_ones() != team_size or ceiling_desks.count_ones() != team_size {
    fail PlanError.desk_count
  }

  top = Floor(floors.size - 1)
  Plan {
    drawing,
    building: Building { top, floor_desks, ceiling_desks, team_size, closing, has_overtime },
    pink_starts,
    cyan_starts,
  }
}

// The same game can be drawn in several ways, since a floor's symbols may come in any order.
pub fn Plan.is_same_game(self, other: Plan) -> Bool {
  @building == other.building
    and @pink_starts == other.pink_starts
    and @cyan_starts == other.cyan_starts
}

fn add_desk(edit desks: u16, floor: Floor) {
  desk = u16(1) << floor
  if desks & desk != 0 { fail PlanError.doubled_desk }
  desks |= desk
}

// The buildings that come with the game. The starts are staggered so that cabins get crowded: in
// the first two, perfect play includes a squeeze.
pub table Office | drawing: Str             | closing: Closing {
  annex          | "c/ppc^/_/_^"            | 20
  headquarters   | "pc/ppcc^/_/_^/_^"       | 24
  skyscraper     | "pc/ppcc^/pc/_/_^/_^/_^" | 48
}
