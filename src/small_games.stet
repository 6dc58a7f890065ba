// Shows that some games are always within the solver's reach. The command doesn't use this module.
import ./game { Game }
import ./reach { can_arise, is_small }

// Whether each unfinished position that's one move from this one is in the set.
spec fn is_explored(game: Game, found: Set<Game>) -> Bool {
  every move in game.moves() { game.after(move).is_over() or found.has(game.after(move)) }
}

proof fn nothing_is_missed(game: Game, found: Set<Game>, position: Game) {
  require game.is_over() or found.has(game), every each in found { is_explored(each, found) }
  claim if can_arise(game, position) { found.has(position) }
  decreases game.turns_left()

  prove every move in game.moves() {
    if can_arise(game.after(move), position) { found.has(position) }
  } by {
    nothing_is_missed(game.after(move), found, position)
  }
}

// Tries every way to play on from the start, and counts the positions that it meets.
pub fn count_positions(start: Game) -> Int {
  claim is_small(start, result + 1)

  var found = Set.of([start]), waiting: List<Game> = [start]
  while waiting.pop() is some(game) {
    invariant found.has(start)
    invariant every each in found { waiting.has(each) or is_explored(each, found) }

    moves = game.moves()
    for at, move in moves {
      invariant found.has(start)
      invariant every each in found {
        each == game or waiting.has(each) or is_explored(each, found)
      }

      invariant every tried in moves[..at] {
        game.after(tried).is_over() or found.has(game.after(tried))
      }

      next = game.after(move)
      if not next.is_over() and not found.has(next) {
        _ = found.add(next)
        waiting.push(next)
      }
    }
  }

  proof all_are_counted(start, found)
  found.size
}

proof fn all_are_counted(start: Game, found: Set<Game>) {
  require found.has(start), every each in found { is_explored(each, found) }
  claim is_small(start, found.size + 1)

  prove every position: Game {
    if can_arise(start, position) { found.has(position) }
  } by {
    nothing_is_missed(start, found, position)
  }

  prove every positions: List<Game> {
    if positions.all_distinct(position => position)
        and every position in positions { can_arise(start, position) } {
      positions.size <= found.size
    }
  } by {
    pigeonhole(positions, position => position, found.keys())
  }
}
