// Puts a game into words, for the transcript and for the replay's captions.
import ./building { Floor }
import ./game { Clerk, Game }
import ./history { History, Turn }
import ./notation { name_of }

// Floors are numbered from 1 for people.
pub fn floor_number(floor: Floor) -> Int { Int(floor) + 1 }

// Says what the step did, as in "Abe steps on, going up".
pub fn describe_step(turn: Turn) -> Text {
  name = name_of(turn.move.clerk)
  roster = turn.before.after_step(turn.move)
  :on(shaft) = turn.move.step else return "{name} steps off {arrival(roster[turn.move.clerk])}"
  rider = turn.before.ejected_by(turn.move) else return "{name} steps on, going {shaft.name}"
  "{name} squeezes in, and {name_of(rider)} pops out {arrival(roster[rider])}"
}

fn arrival(clerk: Clerk) -> Text {
  floor = floor_number(clerk.floor)
  match (clerk.place is :desk, clerk.is_upside_down) {
    (true, false) => "at the desk on {floor}"
    (true, true) => "at the ceiling desk on {floor}"
    (false, false) => "on {floor}"
    (false, true) => "on {floor}, upside down"
  }
}

// Says who went over the top as the loop advanced, if anyone did.
pub fn describe_crossing(turn: Turn) -> Text? {
  after = turn.after()
  var flipped = List<Text>()
  for id in 0..after.clerk_count() {
    if after.roster[id].is_upside_down != turn.before.roster[id].is_upside_down {
      flipped.push(name_of(id))
    }
  }

  if flipped.is_empty() { return none }
  "{flipped.join(" and ")} {if flipped.size == 1 { "goes" } else { "go" }} over the top"
}

pub fn describe_turn(turn: Turn) -> Text {
  crossing = describe_crossing(turn) else return "{describe_step(turn)}."
  "{describe_step(turn)}. {crossing}."
}

pub fn describe_result(game: Game) -> Text {
  winner = game.winner() else return "Unfinished, with {game.mover().title} to move."
  won = game.seated(winner)
  lost = game.seated(winner.rival())
  how = if won == game.building.team_size {
    ""
  } else if won > lost {
    " at closing time"
  } else if won > 0 {
    " at closing time, for getting there first"
  } else {
    " at closing time, for moving second"
  }

  "{winner.title} wins {won}-{lost}{how}."
}

pub fn transcript(history: History) -> Text {
  var text = ""
  for turn in history.turns {
    number = "{turn.before.turn + 1}".pad_start(2)
    move = notation.write_move(turn.move).pad_end(8)
    text.add("{number}. {turn.before.mover().title}  {move}  {describe_turn(turn)}\n")
  }

  text + "{describe_result(history.now)}\n"
}
