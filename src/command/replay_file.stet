// Saves the replay, and guards the files that it mustn't replace.
import file_details
import io
import unix { FileInfo }
import ../replay/replay
import ../review { Review }
import ./stopping { Stop, reading_input }

pub fn save_replay(review: Review, out: Path) {
  io.save_or_print(out, add => add(replay.svg(review)))
}

// `versus` checks this before it shows or writes anything, so that nobody plays a game whose replay
// has nowhere to go. The order decides which complaint is given.
pub fn check_place_before_play(out: Path, save_path: Path?) {
  // This is first, since trying a replay that's aimed at the save may fail for a vaguer reason, as
  // `--out /dev/fd/3` does with "access is denied".
  refuse_to_overwrite_save(save_path, out)
  check_replay_can_be_saved(out)

  // This is last, since it would take an `out` that can't be reached for bad input.
  refuse_to_overwrite_moves(none, out)
}

// With no path, the moves come from standard input, which may be redirected from a file. Only a
// regular file can be lost, so a terminal may be both the input and the output.
pub fn refuse_to_overwrite_moves(moves_path: Path?, out: Path) {
  source: Path = moves_path else "/dev/stdin"
  is_at_risk = reading_input(() => io.stat(source)?.kind == :file and io.is_same_file(source, out))
  if is_at_risk {
    fail Stop(:bad_input, "the replay would overwrite the file of moves")
  }
}

pub fn refuse_to_overwrite_save(save_path: Path?, out: Path) {
  if save_path is some(path) and is_one_file(path, out) {
    fail Stop(:bad_input, "the replay would overwrite the saved game")
  }
}

// Neither file need exist yet, and either name may be a link to where the other will be.
fn is_one_file(save_path: Path, out: Path) -> Bool {
  if io.stat(save_path) is some(found) {
    if found.kind is not :file { return io.is_same_file(save_path, out) }

    // It's held open, or another run could replace it, and a new replay be given its identity.
    file = io.open(save_path)
    return io.stat(out) is some(target) and file.stat().is_same_file(target)
  }

  // Names are only compared if there's nothing else to go by, since a pipe may not have one.
  if io.stat(out) is not none { return false }
  (one, other) = (file_details.resolve_link(save_path), file_details.resolve_link(out))
  io.is_within(one, other) and io.is_within(other, one)
}

data Abandoned {}

// Begins to save the replay and then abandons it, which leaves any earlier one as it was.
fn check_replay_can_be_saved(out: Path) {
  if io.stat(out)?.kind == :pipe { return check_pipe_can_be_written(out) }
  io.save_or_print(out, _ => fail Abandoned {}) catch Abandoned(_) {}
}

// Doesn't open the pipe, since that would wait for its reader, and closing it would end his input.
fn check_pipe_can_be_written(pipe: Path) {
  // One that has no name was handed to us already open, so its permissions needn't matter.
  _ = io.real_path(pipe) catch io.Error { reason: :missing, .. } { return }
  if FileInfo.check_access(pipe, :write) is :failed(reason) { fail io.error(pipe, reason) }
}
