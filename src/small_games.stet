// Shows that some games are always within the solver's reach. The command doesn't use this module.
import ./building { max_floors, max_turns }
import ./game { Clerk, Game, max_clerks }
import ./reach { can_arise, is_small, leads_to }
import ./solver { default_capacity }

// Whether each unfinished position that's one move from this one is in the set.
spec fn is_explored(game: Game, found: Set<Game>) -> Bool {
  every move in game.moves() { game.after(move).is_over() or found.has(game.after(move)) }
}

proof fn nothing_is_missed(game: Game, found: Set<Game>, position: Game) {
  require game.is_over() or found.has(game), every each in found { is_explored(each, found) }
  claim if can_arise(game, position) { found.has(position) }
  decreases game.turns_left()

  prove every move in game.moves() {
    if can_arise(game.after(move), position) { found.has(position) }
  } by {
    nothing_is_missed(game.after(move), found, position)
  }
}

// Tries every way to play on from the start, and counts the positions that it meets.
pub fn count_positions(start: Game) -> Int {
  claim is_small(start, result + 1)

  var found = Set.of([start]), waiting: List<Game> = [start]
  while waiting.pop() is some(game) {
    invariant found.has(start)
    invariant every each in found { waiting.has(each) or is_explored(each, found) }

    moves = game.moves()
    for at, move in moves {
      invariant found.has(start)
      invariant every each in found {
        each == game or waiting.has(each) or is_explored(each, found)
      }

      invariant every tried in moves[..at] {
        game.after(tried).is_over() or found.has(game.after(tried))
      }

      next = game.after(move)
      if not next.is_over() and not found.has(next) {
        _ = found.add(next)
        waiting.push(next)
      }
    }
  }

  proof all_are_counted(start, found)
  found.size
}

proof fn all_are_counted(start: Game, found: Set<Game>) {
  require found.has(start), every each in found { is_explored(each, found) }
  claim is_small(start, found.size + 1)

  prove every position: Game {
    if can_arise(start, position) { found.has(position) }
  } by {
    nothing_is_missed(start, found, position)
  }

  prove every positions: List<Game> {
    if positions.all_distinct(position => position)
        and every position in positions { can_arise(start, position) } {
      positions.size <= found.size
    }
  } by {
    pigeonhole(positions, position => position, found.keys())
  }
}

// With one clerk a side, each position that can arise has a different number, and those are too few
// to fill the memory. That holds for any plan and any closing time.
pub proof fn one_clerk_a_side_is_small(game: Game) {
  require game.building.team_size == 1
  claim is_small(game, default_capacity)

  prove every position: Game {
    if leads_to(game, position) { differs_only_in_play(game, position) }
  } by {
    the_rest_is_unchanged(game, position)
  }

  prove every positions: List<Game> {
    if positions.all_distinct(position => position)
        and every position in positions { can_arise(game, position) } {
      positions.size < default_capacity
    }
  } by {
    prove every i in 0..positions.size {
      every j in 0..positions.size {
        if position_number(positions[i]) == position_number(positions[j]) {
          positions[i] == positions[j]
        }
      }
    }

    pigeonhole_in_range(positions, position => position_number(position), 0, position_numbers)
  }
}

// The game would be over if either clerk were seated. So Cyan leads, and desks need no numbers.
const clerk_numbers = max_floors * 6
const position_numbers = max_turns * 2 * clerk_numbers * clerk_numbers

spec fn clerk_number(clerk: Clerk) -> Int {
  claim 0 <= result < clerk_numbers

  place = match clerk.place {
    :landing | :desk => 0
    :cabin(:up) => 1
    :cabin(:down) => 2
  }

  6 * clerk.floor + 2 * place + Int(clerk.is_upside_down)
}

spec fn position_number(game: Game) -> Int {
  claim if not game.is_over() { 0 <= result < position_numbers }

  // If the two share a cabin, one's place in it tells the other's.
  moment = 2 * game.turn + Int(game.roster[0].is_second)
  (moment * clerk_numbers + clerk_number(game.roster[0])) * clerk_numbers
    + clerk_number(game.roster[1])
}

// The building is the same, and so are the roster's spare entries.
spec fn differs_only_in_play(game: Game, other: Game) -> Bool {
  other.building == game.building
    and every i in 2 * game.building.team_size..max_clerks { other.roster[i] == game.roster[i] }
}

proof fn the_rest_is_unchanged(game: Game, position: Game) {
  claim if leads_to(game, position) { differs_only_in_play(game, position) }
  decreases game.turns_left()

  prove every move in game.moves() {
    if leads_to(game.after(move), position) { differs_only_in_play(game, position) }
  } by {
    the_rest_is_unchanged(game.after(move), position)
  }
}
