// What it means for a game to be small enough to solve.
import ./game { Game, Move }
import ./history { History }

// Whether legal moves can take a game from one position to the other. It may take none.
pub spec fn leads_to(from: Game, to: Game) -> Bool {
  decreases from.turns_left()

  from == to or any move in from.moves() { leads_to(from.after(move), to) }
}

// Whether play from this game can reach that position and still go on.
pub spec fn can_arise(game: Game, position: Game) -> Bool {
  leads_to(game, position) and not position.is_over()
}

// Whether the number of positions that can arise is below the limit, however the game is played.
pub spec fn is_small(game: Game, limit: Int) -> Bool {
  every positions: List<Game> {
    if positions.all_distinct(position => position)
        and every position in positions { can_arise(game, position) } {
      positions.size < limit
    }
  }
}

proof fn one_more_move(from: Game, to: Game, move: Move) {
  require to.allows(move)
  claim if leads_to(from, to) { leads_to(from, to.after(move)) }
  decreases from.turns_left()

  prove leads_to(to.after(move), to.after(move))
  prove every first in from.moves() {
    if leads_to(from.after(first), to) { leads_to(from.after(first), to.after(move)) }
  } by {
    one_more_move(from.after(first), to, move)
  }
}

pub proof fn still_within(game: Game, move: Move) {
  require game.allows(move)
  claim every root: Game {
    if leads_to(root, game) { leads_to(root, game.after(move)) }
  } by {
    one_more_move(root, game, move)
  }
}

pub spec fn position_after(history: History, turns: Size) -> Game {
  if turns < history.turns.size { history.turns[turns].before } else { history.now }
}

pub proof fn earlier_positions_lead_to_later(history: History, earlier: Int, later: Int) {
  require 0 <= earlier <= later <= history.turns.size
  claim leads_to(position_after(history, earlier), position_after(history, later))
  decreases later

  if earlier < later {
    earlier_positions_lead_to_later(history, earlier, later - 1)
    turn = history.turns[later - 1]
    one_more_move(position_after(history, earlier), turn.before, turn.move)
  }
}
