// The rules. A turn has two halves: the player steps one clerk on or off, and then the whole loop
// of cabins advances by one stop.
import ./building { Building, Floor, Plan, max_team_size, max_turns }

pub table Team | title: Str {
  pink         | "Pink"
  cyan         | "Cyan"
}

pub fn Team.rival(self) -> Team {
  if self is :pink { :cyan } else { :pink }
}

// Pink's clerks have the even numbers, and Cyan's have the odd ones.
pub const max_clerks = 2 * max_team_size
pub type ClerkId = u8 where it < max_clerks

pub fn team_of(id: ClerkId) -> Team {
  if id % 2 == 0 { :pink } else { :cyan }
}

// Each floor has one cabin in each shaft.
pub type Shaft = up | down
pub type Place = landing | desk | cabin(Shaft)

pub data Clerk {
  floor: Floor,
  place: Place,
  is_upside_down: Bool = false,
  is_second: Bool = false,  // he shares a cabin with someone who got in before him
}

pub fn Clerk.rides(self, floor: Floor, shaft: Shaft) -> Bool {
  @floor == floor and @place == :cabin(shaft)
}

fn Clerk.shares_cabin_with(self, other: Clerk) -> Bool {
  @place is :cabin(_) and @place == other.place and @floor == other.floor
}

fn Clerk.sits_at(self, floor: Floor, is_on_ceiling: Bool) -> Bool {
  @place is :desk and @floor == floor and @is_upside_down == is_on_ceiling
}

// Returns the clerk as he is after the loop has advanced.
fn Clerk.carried(self, top: Floor) -> Clerk {
  match @place {
    :landing | :desk => self
    :cabin(:up) if @floor >= top => Clerk {
      ..self,
      place: :cabin(:down),
      is_upside_down: not @is_upside_down,
    }
    :cabin(:up) => Clerk { ..self, floor: @floor + 1 }
    :cabin(:down) if @floor == 0 => Clerk { ..self, place: :cabin(:up) }
    :cabin(:down) => Clerk { ..self, floor: @floor - 1 }
  }
}

// The clerks, by number. It's an array so that the solver can copy a game without allocating. In a
// smaller office, the spare entries stay on the ground floor's landing and take no part.
pub type Roster = [Clerk; max_clerks]

pub type Step = on(Shaft) | off
pub data Move { clerk: ClerkId, step: Step }

pub table Foul | message: Str {
  game_over    | "the game is already over"
  absent       | "that clerk doesn't work in this building"
  out_of_turn  | "it's the other player's turn"
  seated       | "that clerk is already at a desk"
  riding       | "that clerk is already in a cabin"
  not_riding   | "that clerk isn't in a cabin"
}

type Turns = u16 where it <= max_turns

pub type Game {
  pub readonly building: Building,
  pub readonly roster: Roster,
  pub readonly turn: Turns,   // how many moves have been made
  pub readonly leader: Team,  // who would win if the game stopped now
}
  claim is_housed(@building, @roster)
  claim is_queued(@roster)
  claim @turn <= @building.last_turn()
  claim @seated(@leader) >= @seated(@leader.rival())
  claim if @leader is :pink { @seated(:pink) > 0 }

  // The roster's spare entries take no part.
  claim every i in 2 * @building.team_size..max_clerks { @roster[i].place is :landing }

  // The game stops as soon as one team is seated, so the other never is.
  claim @seated(@leader.rival()) < @building.team_size

// The claims use these three in place of Clerk's methods, so that a slip in one of those shows.
spec fn is_in_cabin(clerk: Clerk, floor: Floor, shaft: Shaft) -> Bool {
  clerk.place is :cabin(side) and side == shaft and clerk.floor == floor
}

spec fn ride_together(one: Clerk, other: Clerk) -> Bool {
  one.place is :cabin(shaft) and is_in_cabin(other, one.floor, shaft)
}

// Whether the sitter has the desk that this clerk would take.
spec fn has_desk_of(sitter: Clerk, clerk: Clerk) -> Bool {
  sitter.place is :desk
    and sitter.floor == clerk.floor
    and sitter.is_upside_down == clerk.is_upside_down
}

// Every clerk is on a floor that exists, and each who is seated has a real desk to himself.
spec fn is_housed(building: Building, roster: Roster) -> Bool {
  every i in 0..max_clerks {
    clerk = roster[i]
    clerk.floor <= building.top
      and if clerk.place is :desk {
        building.has_desk(clerk.floor, clerk.is_upside_down)
          and every j in 0..max_clerks { j == i or not has_desk_of(roster[j], clerk) }
      }
  }
}

// Of two riders in a cabin exactly one is second, and nobody is second on his own.
spec fn is_queued(roster: Roster) -> Bool {
  every i in 0..max_clerks {
    (if roster[i].is_second { has_company(roster, i) }) and every j in 0..max_clerks {
      if j != i and ride_together(roster[i], roster[j]) {
        roster[i].is_second != roster[j].is_second
      }
    }
  }
}

spec fn has_company(roster: Roster, i: Int) -> Bool {
  any j in 0..max_clerks { j != i and ride_together(roster[i], roster[j]) }
}

pub proof fn a_cabin_holds_two(game: Game, floor: Floor, shaft: Shaft) {
  claim game.roster.count(clerk => is_in_cabin(clerk, floor, shaft)) <= 2
}

pub fn Game.new(plan: Plan) -> Game {
  var roster = [Clerk { floor: 0, place: :landing }; max_clerks]
  for rank in 0..Int(plan.building.team_size) {
    roster[2 * rank].floor = plan.pink_starts[rank]
    roster[2 * rank + 1].floor = plan.cyan_starts[rank]
  }

  // Pink moves first, so Cyan wins if nobody ever sits down.
  Game { building: plan.building, roster, turn: 0, leader: :cyan }
}

pub fn Game.clerk_count(self) -> u8 { 2 * @building.team_size }

pub fn Game.mover(self) -> Team {
  if @turn % 2 == 0 { :pink } else { :cyan }
}

// The most turns that the game could still take.
pub fn Game.turns_left(self) -> Int { @building.last_turn() - @turn }

// This is negative after closing time.
pub fn Game.turns_to_closing(self) -> Int { Int(@building.closing) - @turn }

// The closing turn itself isn't in overtime. So just after it, if the game plays on, the next move
// is in overtime but the last one wasn't.
pub fn Game.is_next_move_in_overtime(self) -> Bool { @turns_to_closing() <= 0 and not @is_over() }
pub fn Game.was_last_move_in_overtime(self) -> Bool { @turns_to_closing() < 0 }

pub fn Game.seated(self, team: Team) -> Int { count_seated(@roster, team) }
pub fn Game.is_level(self) -> Bool { @seated(:pink) == @seated(:cyan) }

pub fn Game.is_over(self) -> Bool {
  @turns_left() <= 0
    or (@turns_to_closing() <= 0 and not @is_level())
    or max(@seated(:pink), @seated(:cyan)) >= @building.team_size
}

pub fn Game.winner(self) -> Team? {
  if @is_over() { @leader } else { none }
}

// Returns why the move is against the rules, or none if it's legal.
pub fn Game.foul(self, move: Move) -> Foul? {
  if @is_over() { return :game_over }
  if move.clerk >= @clerk_count() { return :absent }
  if team_of(move.clerk) != @mover() { return :out_of_turn }
  match (@roster[move.clerk].place, move.step) {
    (:desk, _) => :seated
    (:cabin(_), :on(_)) => :riding
    (:landing, :off) => :not_riding
    (:cabin(_), :off) | (:landing, :on(_)) => none
  }
}

pub fn Game.allows(self, move: Move) -> Bool { @foul(move) is none }

// Lists the legal moves. Steps off come first, since a search that tries them first ends sooner.
pub fn Game.moves(self) -> List<Move> {
  claim every move: Move { result.has(move) == @allows(move) }
  claim result.is_empty() == @is_over()

  var moves = List<Move>()
  if @is_over() { return moves }
  for clerk in 0..@clerk_count() {
    invariant every move: Move { moves.has(move) == (move.clerk < clerk and @allows(move)) }
    invariant if moves.is_empty() {
      every id in 0..clerk { team_of(id) != @mover() or @roster[id].place is :desk }
    }

    if team_of(clerk) != @mover() { continue }
    match @roster[clerk].place {
      :cabin(_) => moves.insert(0, Move { clerk, step: :off })
      :landing => {
        moves.push(Move { clerk, step: :on(:up) })
        moves.push(Move { clerk, step: :on(:down) })
      }
      :desk => {}
    }
  }

  moves
}

// Returns the rider whom the move squeezes out, if it's a step into a full cabin.
pub fn Game.ejected_by(self, move: Move) -> ClerkId? {
  :on(shaft) = move.step else return none
  floor = @roster[move.clerk].floor
  if not @roster.any(clerk => clerk.rides(floor, shaft) and clerk.is_second) { return none }
  ClerkId(try @roster.find_where(clerk => clerk.rides(floor, shaft) and not clerk.is_second))
}

// Returns the clerks halfway through a turn: after the step, but before the loop advances.
pub fn Game.after_step(self, move: Move) -> Roster {
  require @allows(move)

  :on(shaft) = move.step else return leave(@building, @roster, move.clerk)
  roster = if @ejected_by(move) is some(rider) { leave(@building, @roster, rider) } else { @roster }
  board(roster, move.clerk, shaft)
}

// Returns the game after a whole turn.
pub fn Game.after(self, move: Move) -> Game {
  require @allows(move)

  // Every move brings the last turn nearer, so every game ends.
  claim result.building == @building and result.turn == @turn + 1

  // The top of the down shaft is where a cabin arrives once it has crossed.
  claim every i in 0..max_clerks {
    (result.roster[i].is_upside_down != @roster[i].is_upside_down)
      == is_in_cabin(result.roster[i], @building.top, :down)
  }

  claim every i in 0..max_clerks { obeys(self, move, i, result.roster[i]) }

  // Whoever has just got in is the later of two riders, and nobody else loses his place.
  claim if move.step is :on(_) {
    result.roster[move.clerk].is_second == has_company(result.roster, move.clerk)
  }

  claim every i in 0..max_clerks {
    if i != move.clerk and result.roster[i].is_second { @roster[i].is_second }
  }

  roster = advance(@after_step(move), @building.top)

  // Drawing level isn't enough to take the lead, so a tie goes to whoever got there first.
  challenger = @leader.rival()
  overtakes = count_seated(roster, challenger) > count_seated(roster, @leader)
  leader = if overtakes { challenger } else { @leader }
  Game { building: @building, roster, turn: @turn + 1, leader }
}

// Says where a turn has to leave clerk i.
spec fn obeys(game: Game, move: Move, i: Int, now: Clerk) -> Bool {
  was = game.roster[i]
  if i == move.clerk and move.step is :on(shaft) {
    return is_one_stop_on(game, was.floor, shaft, now)
  }

  :cabin(shaft) = was.place else return now == was
  is_squeezed = move.step == :on(shaft)
    and game.roster[move.clerk].floor == was.floor
    and has_company(game.roster, i)
    and not was.is_second
  if i != move.clerk and not is_squeezed { return is_one_stop_on(game, was.floor, shaft, now) }

  finds_desk = game.building.has_desk(was.floor, was.is_upside_down)
    and every other in game.roster { not has_desk_of(other, was) }
  now.floor == was.floor and now.place == if finds_desk { :desk } else { :landing }
}

spec fn is_one_stop_on(game: Game, floor: Floor, shaft: Shaft, now: Clerk) -> Bool {
  match shaft {
    :up if floor == game.building.top => now.floor == floor and now.place == :cabin(:down)
    :up => now.floor == floor + 1 and now.place == :cabin(:up)
    :down if floor == 0 => now.floor == floor and now.place == :cabin(:up)
    :down => now.floor == floor - 1 and now.place == :cabin(:down)
  }
}

fn count_seated(roster: Roster, team: Team) -> Int {
  var count = 0
  for id, clerk in roster {
    if clerk.place is :desk and team_of(ClerkId(id)) == team { count += 1 }
  }

  count
}

// Puts a rider out on his floor, where he sits down if there's a free desk that's his way up.
fn leave(building: Building, roster: Roster, id: ClerkId) -> Roster {
  rider = roster[id]
  finds_desk = building.has_desk(rider.floor, rider.is_upside_down)
    and not roster.any(clerk => clerk.sits_at(rider.floor, rider.is_upside_down))

  var next = roster
  for i, clerk in roster {
    if clerk.shares_cabin_with(rider) { next[i].is_second = false }
  }

  next[id].place = if finds_desk { :desk } else { :landing }
  next
}

fn board(roster: Roster, id: ClerkId, shaft: Shaft) -> Roster {
  var next = roster
  next[id].place = :cabin(shaft)
  next[id].is_second = roster.any(clerk => clerk.rides(roster[id].floor, shaft))
  next
}

fn advance(roster: Roster, top: Floor) -> Roster {
  var next = roster
  for i, clerk in roster { next[i] = clerk.carried(top) }
  next
}
