// Runs the command that's asked for. Only this module and src/command/ read or write anything.
import cli
import file_changes { Snapshot }
import io
import ./board
import ./building { Office, Plan }
import ./command/options { Options, Versus, replay_path }
import ./command/printing { complain, print_text, show }
import ./command/replay_file {
  check_place_before_play, refuse_to_overwrite_moves, refuse_to_overwrite_save, save_replay,
}
import ./command/save_file { SaveFile, has_seen, is_same_save, keep, read_save, resume }
import ./command/stopping { Stop, reading_input }
import ./command/written_games { read_to_review }
import ./commentary
import ./game { Game, Move }
import ./hints
import ./history { History, Turn }
import ./notation
import ./players
import ./review { Review }
import ./solver { Capacity, Solver }
import ./versus { Sides, usual_sides }

// Apart from a replay, a file is only ever written by a call that first checks what it holds.
claim never uses files except [files.read, io.save_or_print, Snapshot.replace_if_unchanged]

// What it holds has to be the game that this run resumed, or one that this run saved.
claim before Snapshot.replace_if_unchanged(expected, _, _, _) { has_seen(expected.bytes) }

// Saves the replay before it prints, so that a closed pipe can't lose it.
fn present(take history: History, capacity: Capacity, out: Path) {
  review = Review.new(history, capacity)
  save_replay(review, out)
  print_text(commentary.reviewed_transcript(review))
}

fn print_solution(game: Game, capacity: Capacity) {
  var solver = Solver.new(capacity)
  line = solver.best_line(game) catch _ {
    fail Stop(:too_large, "too large to solve with --positions {capacity}")
  }

  Console.print("With perfect play from here:")
  print_text(commentary.transcript(line))
}

type Choice = move(Move) | undo(turns_kept: Size) | quit

// Shows the board, and reads lines until one changes the game or ends it.
fn ask(history: History, sides: Sides, capacity: Capacity, edit input: io.Reader) -> Choice {
  show("\n{board.draw(history.now)}")
  loop {
    line = reading_input(() => input.read_line())
    typed = (line else return :quit).utf8_lossy()
    match typed.trim().lower_ascii() {
      "" => {}
      "hint" => show(hints.advice(history.now, capacity))
      "undo" => {
        if sides.turns_kept_by_undo(history) is some(kept) { return :undo(kept) }
        show("Nothing to undo.\n")
      }
      "quit" => return :quit
      else => return :move(notation.read_next_move(history, typed.trim())) catch e {
        complain(e.message())
        continue
      }
    }
  }
}

// Saves the move before it prints it, so that an interruption can't lose one that was seen.
fn make_move(edit history: History, move: Move, edit save_file: SaveFile?) {
  require history.now.allows(move)
  claim before show(_) {
    last keep(kept, file) returned _
      and is_same_save(file, old save_file)
      and kept.turns == (old history).turns + [Turn { before: (old history).now, move }]
  }

  turn = Turn { before: history.now, move }
  history.play(move)
  keep(history, edit save_file)
  show(commentary.transcript_line(turn))
}

// A game that was typed can't just be run again, so its review is printed even without a replay.
fn present_versus(review: Review, save_path: Path?, out: Path) {
  transcript = commentary.reviewed_transcript(review)
  {
    // Some clashes only show once the file exists, as on a disk that ignores letter case.
    refuse_to_overwrite_save(save_path, out)
    save_replay(review, out)
  } catch e {
    show(transcript)
    fail e
  }

  print_text(transcript)
}

fn play_versus(plan: Plan, setup: Versus, capacity: Capacity) {
  (out, save_path) = (replay_path(setup.out), setup.save_path())
  check_place_before_play(out, save_path)

  saved = read_save(save_path)
  (saved_sides, resumed) = resume(plan, saved)
  sides = setup.choose_sides(saved_sides else usual_sides)
  var save_file = save_path.map(path => SaveFile { path, plan, sides, last_seen: saved })
  var history = resumed
  has_new_sides = saved_sides is some(earlier) and earlier != sides
  if has_new_sides or not history.now.is_over() { keep(history, edit save_file) }

  var input = io.stdin()
  while not history.now.is_over() {
    invariant if save_file is some(file) { has_seen(file.last_seen) }

    choice: Choice = match sides.of(history.now.mover()).computer {
      some(player) => :move(players.reply(player, history, setup.seed, capacity))
      none => ask(history, sides, capacity, edit input)
    }

    match choice {
      // allow(slow-guard): it checks once a turn that the move is legal.
      :move(move) => make_move(edit history, move, edit save_file)
      :undo(turns_kept) => {
        history.rewind(turns_kept)
        keep(history, edit save_file)
      }
      :quit => break
    }
  }

  show("\n")
  present_versus(Review.new(history, capacity), save_path, out)
}

fn list_buildings() {
  for office in Office.all {
    Console.print("{office.name.pad_end(14)}--plan '{office.drawing}' --closing {office.closing}")
  }
}

fn run(options: Options) {
  match options.command {
    :play(moves, play) => {
      out = replay_path(play.out)
      history = read_to_review(options, play.file, moves)
      if play.file is some(source) { refuse_to_overwrite_moves(source.path(), out) }
      present(history, options.positions, out)
    }
    :versus(setup) => play_versus(options.chosen_plan(), setup, options.positions)
    :seeded(setup) => {
      start = Game.new(options.chosen_plan())
      history = players.play_match(start, setup.pink, setup.cyan, setup.seed, options.positions)
      present(history, options.positions, replay_path(setup.out))
    }
    :solve(moves, solve) =>
      print_solution(read_to_review(options, solve.file, moves).now, options.positions)
    :buildings => {
      _ = options.chosen_plan()  // Every command refuses a bad --plan.
      list_buildings()
    }
  }
}

fn main() -> u8 {
  options = cli.read<Options>("clerks") catch e { return cli.report(e) }
  run(options) catch e {
    stop = match e {
      Stop(stop) => stop
      notation.BadMove(bad) => Stop(:bad_move, bad.message())
      io.Error(error) => Stop(:cannot_save, "{error}")
    }

    complain(stop.message)
    return stop.trouble.exit_code
  }

  0
}
