// The format of the file that `versus --save` keeps. Its heading names the game, and its second
// line says who plays. Both are comments, so it's also a file of moves.
import ./building { Closing, Plan }
import ./history { History }
import ./notation
import ./versus { Contestant, Sides }

pub fn heading(plan: Plan) -> Text {
  overtime = if plan.building.has_overtime { " --overtime" } else { "" }
  "# --plan '{plan.drawing}' --closing {plan.building.closing}{overtime}"
}

pub fn write(plan: Plan, sides: Sides, history: History) -> Text {
  "{heading(plan)}\n# --pink {sides.pink.name} --cyan {sides.cyan.name}\n"
    + history.turns.map(turn => "{notation.write_move(turn.move)}\n").join("")
}

// What the first line of a text says about its game.
pub type Heading =
  | missing        // nothing, so the text is just moves
  | damaged(Text)  // this line begins as a heading does, so it's never taken for a comment
  | valid(Plan)    // it's exactly this plan's heading

pub fn read_heading(text: Str) -> Heading {
  line = notation.lines(text).first() else return :missing
  if not line.starts_with("# --plan") { return :missing }
  if read_plan(line) is some(plan) and heading(plan) == line {
    :valid(plan)
  } else {
    :damaged(line)
  }
}

fn read_plan(line: Str) -> Plan? {
  [_, _, quoted, _, turns, ..] = line.words().list() else return none
  closing = try Closing.of(try turns.to_int())
  Plan.parse(quoted.trim_chars("'"), closing, line.ends_with(" --overtime")) catch _ { return none }
}

pub data UnknownContestant { line: Text }

// Older saves don't name their sides. A misspelled name is refused, since a guess could hand a
// person's side to the computer.
pub fn read_sides(text: Str) -> Sides? {
  line = try notation.lines(text).get(1)
  ["#", "--pink", pink, "--cyan", cyan] = line.words().list() else return none
  Sides {
    pink: Contestant.from_name(pink) else fail UnknownContestant { line },
    cyan: Contestant.from_name(cyan) else fail UnknownContestant { line },
  }
}
