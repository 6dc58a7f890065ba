// Reads a game that has been written down. `versus` is stricter about the heading than `play` and
// `solve` are, since it goes on to write over the file.
//
//   If the heading                            `play` and `solve`    `versus`
//   is exactly what the options would write   follow it             resumes
//   only agrees with those that are given     follow it             refuses
//   is missing                                follow the options    refuses
//   disagrees with an option, or is damaged   refuse                refuses
import cli
import io
import ../building { Plan }
import ../game { Game }
import ../history { History }
import ../notation
import ../saved_game { heading, read_heading }
import ../versus { Sides }
import ./options { Options }
import ./stopping { Stop, reading_input }

// For `play` and `solve`. The file's moves come before those on the command line.
pub fn read_to_review(options: Options, file: cli.FileOrDash?, moves: [Text]) -> History {
  var text = ""
  if file is some(source) {
    text = decode(reading_input(() => io.reader_or_stdin(source.path()).read_all())) + "\n"
  }

  text.add(moves.join("\n"))
  plan = match read_heading(text) {
    :missing => options.chosen_plan()
    :damaged(line) => fail Stop(:bad_input, "the saved game's first line isn't valid: {line}")
    :valid(saved) if options.agree_with(saved) => saved
    :valid(saved) =>
      fail Stop(:bad_input, "the options don't agree with the saved game: {heading(saved)}")
  }

  notation.play_written(Game.new(plan), text)
}

// For `versus`. Also returns the sides, if the save names them.
pub fn read_to_resume(plan: Plan, saved: [u8]) -> (Sides?, History) {
  text = decode(saved)
  if read_heading(text) != :valid(plan) {
    fail Stop(:bad_input, "--save: the file's first line isn't {heading(plan)}")
  }

  sides = saved_game.read_sides(text) catch e {
    fail Stop(:bad_input, "--save: each side has to be person, boss, clerk or intern: {e.line}")
  }

  (sides, notation.play_written(Game.new(plan), text))
}

fn decode(bytes: [u8]) -> Text { bytes.utf8_lossy().trim_prefix(notation.byte_order_mark) }
