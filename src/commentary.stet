// Puts a game into words, for the transcript and for the replay's captions.
import ./building { Floor }
import ./game { Clerk, Game }
import ./history { History, Turn }
import ./notation { name_of }
import ./review { Review }

// Floors are numbered from 1 for people.
pub fn floor_number(floor: Floor) -> Int { Int(floor) + 1 }

// Says what the step did, as in "Abe steps on, going up".
pub fn describe_step(turn: Turn) -> Text {
  name = name_of(turn.move.clerk)
  roster = turn.before.after_step(turn.move)
  :on(shaft) = turn.move.step else return "{name} steps off {arrival(roster[turn.move.clerk])}"
  rider = turn.before.ejected_by(turn.move) else return "{name} steps on, going {shaft.name}"
  "{name} squeezes in, and {name_of(rider)} pops out {arrival(roster[rider])}"
}

fn arrival(clerk: Clerk) -> Text {
  floor = floor_number(clerk.floor)
  match (clerk.place is :desk, clerk.is_upside_down) {
    (true, false) => "at the desk on {floor}"
    (true, true) => "at the ceiling desk on {floor}"
    (false, false) => "on {floor}"
    (false, true) => "on {floor}, upside down"
  }
}

// Says who went over the top as the loop advanced, if anyone did.
pub fn describe_crossing(turn: Turn) -> Text? {
  after = turn.after()
  var flipped = List<Text>()
  for id in 0..after.clerk_count() {
    if after.roster[id].is_upside_down != turn.before.roster[id].is_upside_down {
      flipped.push(name_of(id))
    }
  }

  if flipped.is_empty() { return none }
  "{flipped.join(" and ")} {if flipped.size == 1 { "goes" } else { "go" }} over the top"
}

pub fn describe_turn(turn: Turn) -> Text {
  crossing = describe_crossing(turn) else return "{describe_step(turn)}."
  "{describe_step(turn)}. {crossing}."
}

pub fn describe_result(game: Game) -> Text {
  winner = game.winner() else return "Unfinished, with {game.mover().title} to move."
  won = game.seated(winner)
  lost = game.seated(winner.rival())
  when = if game.was_last_move_in_overtime() {
    " in overtime"
  } else if won == game.building.team_size {
    ""
  } else {
    " at closing time"
  }

  why = if won > lost {
    ""
  } else if won > 0 {
    ", for getting there first"
  } else {
    ", for moving second"
  }

  "{winner.title} wins {won}-{lost}{when}{why}."
}

pub fn transcript_line(turn: Turn) -> Text {
  number = "{turn.before.turn + 1}".pad_start(2)
  move = notation.write_move(turn.move).pad_end(8)
  "{number}. {turn.before.mover().title}  {move}  {describe_turn(turn)}\n"
}

pub fn transcript(history: History) -> Text {
  history.turns.map(transcript_line).join("") + "{describe_result(history.now)}\n"
}

// Says which moves the solver couldn't reach. They're always the first ones.
pub fn describe_unjudged(review: Review) -> Text? {
  count = review.judgments.count(judgment => judgment is :unknown)
  if count == 0 { return none }
  if count == 1 {
    "Move 1 was too hard to judge."
  } else {
    "Moves 1-{count} were too hard to judge."
  }
}

// A transcript that points out each blunder.
pub fn reviewed_transcript(review: Review) -> Text {
  var text = ""
  for i, turn in review.history.turns {
    text.add(transcript_line(turn))
    if review.judgments[i] is :oops(line) {
      text.add("    OOPS! {turn.before.mover().title} had a win: {notation.write_moves(line)}\n")
    }
  }

  text.add("{describe_result(review.history.now)}\n")
  if describe_unjudged(review) is some(note) { text.add("{note}\n") }
  text
}
