// What a game needs when people play it.
import ./game { Team }
import ./players { Player }

// Who plays a side.
pub table Contestant | computer: Player? {
  person             | none
  boss               | :boss
  clerk              | :clerk
  intern             | :intern
}

pub data Sides { pink: Contestant, cyan: Contestant }

pub fn Sides.of(self, team: Team) -> Contestant {
  if team is :pink { @pink } else { @cyan }
}
