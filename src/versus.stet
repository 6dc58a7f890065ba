// What a game needs when people play it.
import ./game { Team }
import ./history { History, Turn }
import ./players { Player }

// Who plays a side.
pub table Contestant | computer: Player? {
  person             | none
  boss               | :boss
  clerk              | :clerk
  intern             | :intern
}

pub data Sides { pink: Contestant, cyan: Contestant }

pub const usual_sides = Sides { pink: :person, cyan: :clerk }

pub fn Sides.of(self, team: Team) -> Contestant {
  if team is :pink { @pink } else { @cyan }
}

// Finds the latest move of a side that a person plays, and returns how many came before it.
pub fn Sides.turns_kept_by_undo(self, history: History) -> Size? {
  claim if result is some(kept) {
    kept < history.turns.size and @is_by_person(history.turns[kept])
  }

  claim every i, turn in history.turns {
    if @is_by_person(turn) { result is some(kept) and i <= kept }
  }

  history.turns.find_last_where(turn => @of(turn.before.mover()) is :person)
}

spec fn Sides.is_by_person(self, turn: Turn) -> Bool {
  (if turn.before.turn % 2 == 0 { @pink } else { @cyan }) is :person
}
