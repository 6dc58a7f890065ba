// The file that `versus --save` keeps. Its heading is a comment, so `play --file` can read it too.
import ./building { Building }
import ./game { Game }
import ./history { History }
import ./notation

pub fn heading(drawing: Str, building: Building) -> Text {
  overtime = if building.has_overtime { " --overtime" } else { "" }
  "# --plan '{drawing}' --closing {building.closing}{overtime}"
}

pub fn write(heading: Str, history: History) -> Text {
  "{heading}\n" + history.turns.map(turn => "{notation.write_move(turn.move)}\n").join("")
}

pub data OtherGame {}

pub fn read(heading: Str, start: Game, text: Str) -> History {
  if text.cut('\n').0.cut('\r').0 != heading { fail OtherGame {} }
  notation.play_written(start, text)
}
