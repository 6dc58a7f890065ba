// Several runs of `versus` that have the same save file open.
import io
import random
import server/scenarios {
  HostProcess, becomes_true, main_host, read_file, remove_file, run_command, start_command,
}
import sim
import ../model { Model }
import ./simulated { announced, saved_moves, with_tool }

const saving = "versus -b annex --positions 1 --cyan person --save game"

fn save_of(moves: [Text]) -> Text {
  "# --plan 'c/ppc^/_/_^' --closing 20\n# --pink person --cyan person\n"
    + moves.map(move => "{move}\n").join("")
}

fn open_game() -> HostProcess {
  run = start_command(saving)
  expect becomes_true(1s, () => run.stdout().contains(" to move: "))
  run
}

fn expect_refusal(run: HostProcess, line: Str) {
  (printed, saved) = (run.stdout(), read_file("game"))
  run.type_text("{line}\n")
  expect run.wait_for_exit(1s) == 3 and run.stderr().contains("has changed")
  expect run.stdout() == printed and read_file("game") == saved
}

test "a run that's out of date stops, and leaves the other's moves" with scenarios {
  with_tool(() => {
    (first, second) = (open_game(), open_game())
    first.type_text("abe-up\nwes-up\nabe-off\nquit\n")
    expect first.wait_for_exit(1s) == 0
    expect_refusal(second, "bob-up")
    expect read_file("game") == save_of(["abe-up", "wes-up", "abe-off"])
  })
}

fn legal_after(moves: [Text]) -> List<Text> {
  var model = Model.new("c/ppc^/_/_^", 20, false)
  for word in moves {
    (_, move) = model.written_moves().first_where(legal => legal.0 == word) else panic("it's legal")
    _ = model.play(move)
  }

  model.written_moves().map(legal => legal.0)
}

test "however runs take turns, one may move or undo exactly if it has seen the saved game" (
  seed: u32,
) with scenarios {
  var rng = random.new(seed)
  with_tool(() => {
    var saved = List<Text>()
    var runs = [0, 1, 2].map(_ => (open_game(), List<Text>()))  // each with the moves it has seen
    for _ in 0..12 {
      i = rng.below(runs.size)
      (run, seen) = runs[i]

      // No game in the annex is over after six moves.
      is_undo = seen.size == 6 or seen.size > 0 and rng.chance(0.3)
      line: Text = if is_undo { "undo" } else { rng.choice(legal_after(seen)) else panic("a move") }
      if rng.chance(0.1) {
        run.signal(:kill)
        runs[i] = (open_game(), saved)
      } else if seen != saved {
        expect_refusal(run, line)
        runs[i] = (open_game(), saved)
      } else {
        boards = run.stdout().count(" to move: ")
        run.type_text("{line}\n")
        expect becomes_true(1s, () => run.stdout().count(" to move: ") == boards + 1)
        if is_undo { saved.truncate(saved.size - 1) } else { saved.push(line) }
        runs[i] = (run, saved)
      }

      expect read_file("game") == save_of(saved)
    }
  })
}

test "a run doesn't save over sides that another has changed" with scenarios {
  with_tool(() => {
    run = open_game()
    expect run_command(saving.replace("person", "boss")).exit_code == 0
    expect_refusal(run, "abe-up")
  })
}

test "a save that's deleted during play is made again" with scenarios {
  with_tool(() => {
    run = open_game()
    remove_file("game")
    run.type_text("abe-up\nquit\n")
    expect run.wait_for_exit(1s) == 0 and read_file("game") == save_of(["abe-up"])
  })
}

test "another run's new replay isn't mistaken for the save that it has replaced" with scenarios {
  with_tool(() => {
    expect run_command(saving).exit_code == 0
    (result, _) = sim.pause_at_file_operation(
      each(1..=6),  // It compares the two files first of all.
      1m,
      () => run_command(saving),
      _ => main_host().run_function(() => {
        {
          io.save("game", save_of(["abe-up"]))
          io.save("replay.svg", "theirs")
        } catch e {
          panic("{e}")
        }
      }),
    )

    expect result.exit_code == 0 and read_file("game") == save_of(["abe-up"])
  })
}

const racing = "versus --plan ppcc//_^/_^ --closing 8 --positions 50 --cyan person --save game"

// The simulation may pause a run before each of its file operations, and those pauses add up.
const time_for_pauses = 10m

test "of two runs that move at once, one plays on and the other stops with 3" with scenarios {
  with_tool(() => {
    games = [0, 1].map(_ => {
      game = start_command(racing)
      expect becomes_true(1s, () => game.stdout().contains("Pink to move"))
      game
    })

    exit_codes = simulate(only: [], () => {
      games[0].type_text("abe-up\nwes-up\nquit\n")
      games[1].type_text("bob-down\nxan-down\nquit\n")
      games.map(game => game.wait_for_exit(time_for_pauses))
    })

    if exit_codes == [0, 3] {
      expect saved_moves() == ["abe-up", "wes-up"] and announced(games[1].stdout()).is_empty()
    } else {
      expect exit_codes == [3, 0]
      expect saved_moves() == ["bob-down", "xan-down"] and announced(games[0].stdout()).is_empty()
    }
  })
}

test "a run that starts as another moves loses none of its moves" with scenarios {
  with_tool(() => {
    games = simulate(only: [], () => {
      started = ["abe-up\nwes-up\n", "bob-down\n"].map(
        typed => start_command(racing, piped_input: typed.bytes)
      )
      expect started.all(game => game.wait_for_exit(time_for_pauses) is 0 | 3)
      started
    })

    expect games.any(game => game.exit_code() == 0)
    expect games.all(game => announced(game.stdout()).all(move => saved_moves().has(move)))
  })
}
