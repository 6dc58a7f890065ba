// These tests have several runs of `versus` share a save file, on a simulated machine.
import server/scenarios { HostProcess, becomes_true, read_file, start_command }
import ./playing { with_tool }

const saving = "versus -b annex --positions 1 --cyan person --save game.txt"

fn save_of(moves: [Text]) -> Text {
  "# --plan 'c/ppc^/_/_^' --closing 20\n# --pink person --cyan person\n"
    + moves.map(move => "{move}\n").join("")
}

fn open_game() -> HostProcess {
  run = start_command(saving)
  expect becomes_true(1s, () => run.stdout().contains(" to move: "))
  run
}

fn expect_refusal(run: HostProcess, line: Str) {
  (printed, saved) = (run.stdout(), read_file("game.txt"))
  run.type_text("{line}\n")
  expect run.wait_for_exit(1s) == 3 and run.stderr().contains("has changed")
  expect run.stdout() == printed and read_file("game.txt") == saved
}

test "a run that's out of date stops, and leaves the other's moves" with scenarios {
  with_tool(() => {
    (first, second) = (open_game(), open_game())
    first.type_text("abe-up\nwes-up\nabe-off\nquit\n")
    expect first.wait_for_exit(1s) == 0
    expect_refusal(second, "bob-up")
    expect read_file("game.txt") == save_of(["abe-up", "wes-up", "abe-off"])
  })
}
