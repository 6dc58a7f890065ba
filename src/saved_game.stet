// The file that `versus --save` keeps. Its heading names the game, and its second line says who
// plays. Both are comments, so it's also a file of moves.
import ./building { Closing, Plan }
import ./game { Game }
import ./history { History }
import ./notation
import ./versus { Contestant, Sides }

pub fn heading(plan: Plan) -> Text {
  overtime = if plan.building.has_overtime { " --overtime" } else { "" }
  "# --plan '{plan.drawing}' --closing {plan.building.closing}{overtime}"
}

pub fn first_line(text: Str) -> Str { notation.lines(text).first() else "" }

// Such a line is never taken for an ordinary comment, even if the rest of it is damaged.
pub fn is_meant_as_heading(line: Str) -> Bool { line.starts_with("# --plan") }

// Returns none unless the line is exactly the heading of some game.
pub fn read_heading(line: Str) -> Plan? {
  [_, _, quoted, _, turns, ..] = line.words().list() else return none
  drawing = quoted.trim_chars("'")
  closing = try Closing.of(try turns.to_int())
  plan = Plan.parse(drawing, closing, line.ends_with(" --overtime")) catch _ { return none }
  if line == heading(plan) { plan } else { none }
}

pub fn write(plan: Plan, sides: Sides, history: History) -> Text {
  "{heading(plan)}\n# --pink {sides.pink.name} --cyan {sides.cyan.name}\n"
    + history.turns.map(turn => "{notation.write_move(turn.move)}\n").join("")
}

pub data OtherGame {}
pub data UnknownContestant { line: Text }

// Older saves don't name their sides. A misspelled name is refused, since a guess could hand a
// person's side to the computer.
fn read_sides(text: Str) -> Sides? {
  line = try notation.lines(text).get(1)
  ["#", "--pink", pink, "--cyan", cyan] = line.words().list() else return none
  Sides {
    pink: Contestant.from_name(pink) else fail UnknownContestant { line },
    cyan: Contestant.from_name(cyan) else fail UnknownContestant { line },
  }
}

pub fn read(plan: Plan, text: Str) -> (Sides?, History) {
  if first_line(text) != heading(plan) { fail OtherGame {} }
  (read_sides(text), notation.play_written(Game.new(plan), text))
}
