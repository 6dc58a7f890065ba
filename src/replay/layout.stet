// Where things are in the tower. The origin is the middle of its base, and y grows downward.
//
// The up shaft is on the left and the down shaft on the right. Pink's clerks wait in the left wing,
// beside the ordinary desks, and Cyan's in the right wing, beside those on the ceiling.
import math { pi }
import ../building { Building, Floor }
import ../game { Clerk, ClerkId, Game, Shaft, team_of }
import ./track { Point, Track, point }

pub const floor_height = 100
pub const basement_height = 72
pub const attic_height = 100
pub const shaft_x = 56  // from the middle of the tower to the middle of a shaft
const rider_x = 21      // from the middle of a cabin to a rider
const first_waiting_x = 140
const waiting_gap = 42
const desk_width = 100

pub fn half_width(building: Building) -> Int {
  first_waiting_x + waiting_gap * building.team_size + desk_width
}

pub fn roof_y(building: Building) -> Int { floor_y(building.top) - floor_height / 2 }
pub fn height(building: Building) -> Int { attic_height - roof_y(building) }

// A clerk is drawn around the middle of his floor, so turning him over puts his feet on its
// ceiling.
pub fn floor_y(floor: Floor) -> Int { -basement_height - floor_height * floor - floor_height / 2 }

pub fn seat(building: Building, floor: Floor, is_on_ceiling: Bool) -> Point {
  x = half_width(building) - 30
  Point { x: if is_on_ceiling { x } else { -x }, y: floor_y(floor) }
}

// The place where a cabin stops.
pub data Stop { floor: Floor, shaft: Shaft }

pub fn Stop.is_before_top(self, building: Building) -> Bool {
  @shaft is :up and @floor == building.top
}

fn Stop.is_before_bottom(self) -> Bool { @shaft is :down and @floor == 0 }

// Returns where a point of the cabin is, a fraction of the way to its next stop. The point is
// `offset` to the right of its middle, and turns with the cabin as that goes over the top.
pub fn Stop.travel(self, building: Building, offset: Int, fraction: F64) -> Point {
  x = F64(if @shaft is :up { -shaft_x } else { shaft_x })
  y = F64(floor_y(@floor))
  (sin, cos) = ((pi * fraction).sin(), (pi * fraction).cos())
  if @is_before_top(building) {
    return point((x + F64(offset)) * cos, y - (80.0 - F64(offset)) * sin)
  }

  if @is_before_bottom() { return point(x * cos + F64(offset), y + 66.0 * sin) }
  climb = F64(if @shaft is :up { -floor_height } else { floor_height })
  point(x + F64(offset), y + climb * fraction)
}

// Adds that journey to a track. Only the turns at either end need more than a straight line.
pub fn Stop.carry(self, edit track: Track, building: Building, offset: Int, from: Int, to: Int) {
  if @is_before_top(building) or @is_before_bottom() {
    track.follow(from, to, fraction => @travel(building, offset, fraction))
  } else {
    track.glide(from, to, @travel(building, offset, 1.0))
  }
}

// Each trip over the top swaps a cabin's left and right, so the side on which its earliest rider
// stands depends on how many trips it has made.
pub fn rider_offset(game: Game, stop: Stop, is_second: Bool) -> Int {
  floors = Int(game.building.top) + 1
  position = if stop.shaft is :up { Int(stop.floor) } else { 2 * floors - 1 - stop.floor }
  start = (position - game.turn).floor_mod(2 * floors)
  trips = (start + game.turn + floors) / (2 * floors)
  if (trips % 2 == 0) == is_second { rider_x } else { -rider_x }
}

// Returns where a clerk is drawn while the loop is still, in this turn of the game.
pub fn spot(game: Game, id: ClerkId, clerk: Clerk) -> Point {
  match clerk.place {
    :desk => seat(game.building, clerk.floor, clerk.is_upside_down)
    :landing => {
      x = first_waiting_x + waiting_gap * (Int(id) / 2)
      Point { x: if team_of(id) is :pink { -x } else { x }, y: floor_y(clerk.floor) }
    }
    :cabin(shaft) => {
      stop = Stop { floor: clerk.floor, shaft }
      stop.travel(game.building, rider_offset(game, stop, clerk.is_second), 0.0)
    }
  }
}
