// Runs the command that's asked for. Only this module and src/command/ read or write anything.
import cli
import file_changes { Snapshot }
import io
import ./building { Office }
import ./command/options { Options, replay_path }
import ./command/printing { complain, print_text }
import ./command/replay_file { refuse_to_overwrite_moves, save_replay }
import ./command/save_file { has_seen }
import ./command/session { play_versus }
import ./command/stopping { Stop }
import ./command/written_games { read_to_review }
import ./commentary
import ./game { Game }
import ./history { History }
import ./notation
import ./players
import ./review { Review }
import ./solver { Capacity, Solver }

// These two claims cover the whole program only so long as they're in main's file.
// Apart from a replay, a file is only ever written by a call that first checks what it holds.
claim never uses files except [files.read, io.save_or_print, Snapshot.replace_if_unchanged]

// What it holds has to be the game that this run resumed, or one that this run saved.
claim before Snapshot.replace_if_unchanged(expected, _, _, _) { has_seen(expected.bytes) }

// Saves the replay before it prints, so that a closed pipe can't lose it.
fn present(take history: History, capacity: Capacity, out: Path) {
  review = Review.new(history, capacity)
  save_replay(review, out)
  print_text(commentary.reviewed_transcript(review))
}

fn print_solution(game: Game, capacity: Capacity) {
  var solver = Solver.new(capacity)
  line = solver.best_line(game) catch _ {
    fail Stop(:too_large, "too large to solve with --positions {capacity}")
  }

  Console.print("With perfect play from here:")
  print_text(commentary.transcript(line))
}

fn list_buildings() {
  for office in Office.all {
    Console.print("{office.name.pad_end(14)}--plan '{office.drawing}' --closing {office.closing}")
  }
}

fn run(options: Options) {
  match options.command {
    :play(moves, play) => {
      out = replay_path(play.out)
      history = read_to_review(options, play.file, moves)
      if play.file is some(source) { refuse_to_overwrite_moves(source.path(), out) }
      present(history, options.positions, out)
    }
    :versus(setup) => play_versus(options.chosen_plan(), setup, options.positions)
    :seeded(setup) => {
      start = Game.new(options.chosen_plan())
      history = players.play_match(start, setup.pink, setup.cyan, setup.seed, options.positions)
      present(history, options.positions, replay_path(setup.out))
    }
    :solve(moves, solve) =>
      print_solution(read_to_review(options, solve.file, moves).now, options.positions)
    :buildings => {
      _ = options.chosen_plan()  // Every command refuses a bad --plan.
      list_buildings()
    }
  }
}

fn main() -> u8 {
  options = cli.read<Options>("clerks") catch e { return cli.report(e) }
  run(options) catch e {
    stop = match e {
      Stop(stop) => stop
      notation.BadMove(bad) => Stop(:bad_move, bad.message())
      io.Error(error) => Stop(:cannot_save, "{error}")
    }

    complain(stop.message)
    return stop.trouble.exit_code
  }

  0
}
