// Tells a person where each of his moves leads.
import ./board
import ./game { Game, Move }
import ./notation
import ./reach { is_small, leads_to, still_within }
import ./solver { Capacity, Solver, can_force_win, is_quickest_win }

// How the game ends for the mover, with perfect play after this move.
data Hint { move: Move, wins: Bool, last_turn: Int }

spec fn is_right(game: Game, hint: Hint) -> Bool {
  winner = if hint.wins { game.mover() } else { game.mover().rival() }
  game.allows(hint.move)
    and hint.wins != can_force_win(game.after(hint.move))  // It's the rival's move by then.
    and is_quickest_win(game.after(hint.move), winner, hint.last_turn)
}

// The solver is a new one, so that asking can't change what a computer player sees later.
fn judge_moves(game: Game, capacity: Capacity) -> List<Hint> {
  claim if succeeds {
    every hint in result { is_right(game, hint) }
  }

  claim if succeeds { result.map(hint => hint.move) == board.moves(game) }
  claim if is_small(game, capacity) { succeeds }

  var solver = Solver.new(capacity), hints = List<Hint>()
  for move in board.moves(game) {
    invariant if is_small(game, capacity) { solver.has_room_for(game) }

    prove leads_to(game, game)
    proof still_within(game, move)
    verdict = solver.verdict(game.after(move))
    hints.push(Hint { move, wins: verdict.winner == game.mover(), last_turn: verdict.last_turn })
  }

  hints
}

fn describe(hint: Hint) -> Text {
  outcome = if hint.wins { "wins" } else { "loses" }
  "{notation.write_move(hint.move).pad_end(10)}{outcome} on turn {hint.last_turn}\n"
}

pub fn advice(game: Game, capacity: Capacity) -> Text {
  hints = judge_moves(game, capacity) catch _ { return "Too hard to judge.\n" }
  hints.map(describe).join("")
}
