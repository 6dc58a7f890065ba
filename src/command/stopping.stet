// Why a run stops early, and the code that it then exits with. Two other failures pass up to main
// as they are: a notation.BadMove, and an io.Error from the replay or the saved game.
import io

pub table Trouble | exit_code: u8 {
  bad_move        | 1
  bad_input       | 2
  cannot_save     | 3
  lost_output     | 3
  too_large       | 4  // for the solver
}

pub data Stop { trouble: Trouble, message: Text }

pub fn Stop.new(trouble: Trouble, message: Str) -> Stop { Stop { trouble, message } }

// An input that can't be read is bad input, unlike a file that the run has to save.
pub fn reading_input<T>(read_it: fn() -> T fails io.Error) -> T {
  read_it() catch e { fail Stop(:bad_input, "{e}") }
}
