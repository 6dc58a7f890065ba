// Keeps a game of `versus` in its save file, without ever writing over another run's moves.
import file_changes { Snapshot }
import io
import ../building { Plan }
import ../game { Game }
import ../history { History }
import ../saved_game
import ../versus { Sides }
import ./stopping { Stop }
import ./written_games { read_to_resume }

pub data SaveFile {
  path: Path,
  plan: Plan,
  sides: Sides,
  last_seen: List<u8>?,  // what this run last read from it or wrote to it
}

pub spec fn is_same_save(one: SaveFile?, other: SaveFile?) -> Bool {
  one?.path == other?.path and one?.plan == other?.plan and one?.sides == other?.sides
}

// Returns none if there's no game to resume.
pub fn read_save(save_path: Path?) -> List<u8>? {
  path = try save_path
  found = try io.stat(path)

  // A pipe or a device can't keep a game, and reading one may never end.
  if found.kind is not :file { fail io.error(path, :not_file) }
  io.read(path)
}

pub fn resume(plan: Plan, saved: List<u8>?) -> (Sides?, History) {
  bytes = saved else return (none, History.new(Game.new(plan)))
  read_to_resume(plan, bytes)
}

// Whether these are the contents of a missing file, of the game that this run resumed, or of one
// that this run saved. A claim in main.stet allows a write only over those.
pub spec fn has_seen(contents: List<u8>?) -> Bool {
  contents is none
    or (any resume(_, saved) returned _ { saved == contents })
    or any Snapshot.replace_if_unchanged(_, _, written, _) returned _ { contents == written }
}

// Stops if anyone else has changed the file. One that was deleted has no moves to lose, so it's
// made again.
pub fn keep(history: History, edit save_file: SaveFile?) {
  claim if succeeds and old save_file is some(file) {
    last Snapshot.replace_if_unchanged(_, path, bytes, _) returned _
      and path == file.path
      and bytes == saved_game.write(file.plan, file.sides, history).bytes
  }

  edit file = save_file else return
  bytes = saved_game.write(file.plan, file.sides, history).into_bytes()
  {
    expected = if io.stat(file.path) is none { none } else { copy file.last_seen }
    Snapshot { bytes: expected }.replace_if_unchanged(file.path, bytes)
  } catch io.Error { reason: :changed, .. } {
    fail Stop(
      :cannot_save,
      "--save: another run or program has changed the saved game, so resume it to go on",
    )
  }

  file.last_seen = bytes
}
