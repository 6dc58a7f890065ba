// One run of `versus`, from its first check to its review.
import io
import ../board
import ../building { Plan }
import ../commentary
import ../game { Move }
import ../hints
import ../history { History, Turn }
import ../notation
import ../players
import ../review { Review }
import ../solver { Capacity }
import ../versus { Sides, usual_sides }
import ./options { Versus, replay_path }
import ./printing { complain, print_text, show }
import ./replay_file { check_place_before_play, refuse_to_overwrite_save, save_replay }
import ./save_file { SaveFile, has_seen, is_same_save, keep, read_save, resume }
import ./stopping { reading_input }

pub fn play_versus(plan: Plan, setup: Versus, capacity: Capacity) {
  (out, save_path) = (replay_path(setup.out), setup.save_path())
  check_place_before_play(out, save_path)
  var session = Session.begin(plan, setup)
  session.take_turns(setup.seed, capacity)
  show("\n")
  present_review(Review.new(session.history, capacity), save_path, out)
}

data Session { history: History, sides: Sides, save_file: SaveFile? }

// Resumes the saved game, or starts a new one if there's none.
fn Session.begin(plan: Plan, setup: Versus) -> Session {
  save_path = setup.save_path()
  saved = read_save(save_path)
  (saved_sides, history) = resume(plan, saved)
  sides = setup.choose_sides(saved_sides else usual_sides)
  var save_file = save_path.map(path => SaveFile { path, plan, sides, last_seen: saved })

  // Writing now finds a file that can't be saved before any move is made. A finished game is left
  // alone, comments and all, unless a side has changed hands, which the next run has to know.
  has_new_sides = saved_sides is some(earlier) and earlier != sides
  if not history.now.is_over() or has_new_sides { keep(history, edit save_file) }
  Session { history, sides, save_file }
}

type Choice = move(Move) | undo(turns_kept: Size) | quit

// Goes on until the game is over, or a person quits.
fn Session.take_turns(edit self, seed: u64, capacity: Capacity) {
  var input = io.stdin()
  while not @history.now.is_over() {
    // The file is expected to hold what it did as this began, or what has been saved since.
    invariant if @save_file is some(file) {
      file.last_seen == (old @save_file)?.last_seen or has_seen(file.last_seen)
    }

    choice: Choice = match @sides.of(@history.now.mover()).computer {
      some(player) => :move(players.reply(player, @history, seed, capacity))
      none => ask(@history, @sides, capacity, edit input)
    }

    match choice {
      // allow(slow-guard): it checks once a turn that the move is legal.
      :move(move) => make_move(edit @history, move, edit @save_file)
      :undo(turns_kept) => {
        @history.rewind(turns_kept)
        keep(@history, edit @save_file)
      }
      :quit => break
    }
  }
}

// Shows the board, and reads lines until one changes the game or ends it.
fn ask(history: History, sides: Sides, capacity: Capacity, edit input: io.Reader) -> Choice {
  show("\n{board.draw(history.now)}")
  loop {
    line = reading_input(() => input.read_line())
    typed = (line else return :quit).utf8_lossy()
    match typed.trim().lower_ascii() {
      "" => {}
      "hint" => show(hints.advice(history.now, capacity))
      "undo" => {
        if sides.turns_kept_by_undo(history) is some(kept) { return :undo(kept) }
        show("Nothing to undo.\n")
      }
      "quit" => return :quit
      else => return :move(notation.read_next_move(history, typed.trim())) catch e {
        complain(e.message())
        continue
      }
    }
  }
}

// Saves the move before it prints it, so that an interruption can't lose one that was seen.
fn make_move(edit history: History, move: Move, edit save_file: SaveFile?) {
  require history.now.allows(move)
  claim before show(_) {
    last keep(kept, file) returned _
      and is_same_save(file, old save_file)
      and kept.turns == (old history).turns + [Turn { before: (old history).now, move }]
  }

  turn = Turn { before: history.now, move }
  history.play(move)
  keep(history, edit save_file)
  show(commentary.transcript_line(turn))
}

// A game that was typed can't just be run again, so its review is printed even without a replay.
fn present_review(review: Review, save_path: Path?, out: Path) {
  transcript = commentary.reviewed_transcript(review)
  {
    // Some clashes only show once the file exists, as on a disk that ignores letter case.
    refuse_to_overwrite_save(save_path, out)
    save_replay(review, out)
  } catch e {
    show(transcript)
    fail e
  }

  print_text(transcript)
}
