// Goes over a game to find the moves that threw away a win.
import ./game { Team }
import ./history { History, Turn }
import ./reach { earlier_positions_lead_to_later, is_small, leads_to, position_after, still_within }
import ./solver {
  Capacity, Solver, can_force_win, is_quickest_win, never_runs_out, rightful_winner,
}

pub type Judgment =
  | unknown        // the position was too large to solve
  | stands(Team)   // this player had a won game before the move, and still has
  | oops(History)  // the mover threw away a won game, which this line would have won

// There's a judgment for each turn.
pub type Review {
  pub readonly history: History,
  pub readonly judgments: List<Judgment>,
  final_favorite: Team?,  // who has a won game after the last move, if that's known
}
  claim @judgments.size == @history.turns.size
  claim every i in 0..@judgments.size { is_fair(@history.turns[i], @judgments[i]) }

  // The unjudged moves are the first ones, as the transcript says.
  claim every i in 1..@judgments.size {
    if @judgments[i] is :unknown { @judgments[i - 1] is :unknown }
  }

  claim if @final_favorite is some(team) { team == rightful_winner(@history.now) }
  claim if @judgments.last() is some(last) and last is not :unknown { @final_favorite is not none }

spec fn is_fair(turn: Turn, judgment: Judgment) -> Bool {
  match judgment {
    :unknown => true
    :stands(team) => rightful_winner(turn.before) == team and rightful_winner(turn.after()) == team
    :oops(line) => can_force_win(turn.before)
      and can_force_win(turn.after())  // It's the rival's move now.
      and line.start == turn.before
      and line.now.winner() == turn.before.mover()
      and is_quickest_win(turn.before, turn.before.mover(), line.now.turn)
  }
}

fn judge(edit solver: Solver, turn: Turn) -> Judgment {
  claim if succeeds { result is not :unknown and is_fair(turn, result) }
  claim never_runs_out(old solver, solver, turn.before, succeeds)

  proof still_within(turn.before, turn.move)
  winner_after = solver.verdict(turn.after()).winner
  if winner_after == turn.before.mover() { return :stands(winner_after) }
  if solver.verdict(turn.before).winner == winner_after { return :stands(winner_after) }
  :oops(solver.best_line(turn.before))
}

// Works back from the end, where positions are smallest, as far as the solver can reach.
pub fn Review.new(take history: History, capacity: Capacity) -> Review {
  claim result.history == old history
  claim terminates

  // A move is always judged if the positions that can arise from it fit in the solver's memory.
  claim every i, turn in result.history.turns {
    if is_small(turn.before, capacity) { result.judgments[i] is not :unknown }
  }

  // The same goes for saying who has a won game, from the first position to the last.
  claim every turns in 0..=result.history.turns.size {
    if is_small(position_after(result.history, turns), capacity) {
      result.favorite(turns) is not none
    }
  }

  var solver = Solver.new(capacity)
  var judgments = List.filled(history.turns.size, Judgment.unknown)
  prove every k in 0..=history.turns.size { leads_to(position_after(history, k), history.now) } by {
    earlier_positions_lead_to_later(history, k, history.turns.size)
  }

  last = solver.verdict(history.now) catch _ {
    return Review { history, judgments, final_favorite: none }
  }

  for i, turn in reverse history.turns {
    invariant every k in 0..history.turns.size { (judgments[k] is :unknown) == (k < i) }
    invariant every earlier in history.turns[..i] {
      if is_small(earlier.before, capacity) { solver.has_room_for(earlier.before) }
    }

    prove every k in 0..=i { leads_to(history.turns[k].before, turn.before) } by {
      earlier_positions_lead_to_later(history, k, i)
    }

    judgments[i] = judge(edit solver, turn) catch _ { break }
  }

  Review { history, judgments, final_favorite: last.winner }
}

// Returns who had a won game after this many turns, if that's known.
pub fn Review.favorite(self, turns: Size) -> Team? {
  require turns <= @history.turns.size
  claim if @judgments.get(min(turns, @judgments.size - 1)) is some(judgment)
      and judgment is not :unknown {
    result is not none
  }

  claim if result is some(team) { team == rightful_winner(position_after(@history, turns)) }

  if turns == @judgments.size { return @final_favorite }
  match @judgments[turns] {
    :unknown => none
    :stands(team) => team
    :oops(_) => @history.turns[turns].before.mover()
  }
}
