import ../building { Plan }
import ../game { Game }
import ../notation

fn replay_of(moves: Str, capacity: Int = 10_000) -> Text {
  svg(Review.new(notation.play_written(Game.new(Plan.parse("pc//_^", 12)), moves), capacity))
}

test "each clerk appears in the tower and in the puddle, even before the first move" {
  picture = replay_of(each("", "abe-up wes-up abe-off"))
  expect picture.count(">Abe</text>") == 2 and picture.count(">Wes</text>") == 2
  expect not picture.contains(">Bob</text>")
}
