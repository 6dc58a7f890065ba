// These tests give `versus` a replay that can't be saved, on a simulated machine.
import server/scenarios {
  HostProcess, becomes_true, main_host, read_file, run_command, start_command, write_file,
}
import io
import ./playing { with_tool }

const command = "versus -b annex --cyan person -o replays/x.svg"

test "a missing folder is refused before any board" with scenarios {
  with_tool(() => {
    result = run_command(command, input: "abe-up\nwes-up\nquit\n")
    expect result.exit_code == 3 and result.stdout == "" and result.stderr.contains("replays")
  })
}

fn start_and_blunder(options: Str) -> HostProcess {
  write_file("replays/x.svg", "earlier")
  game = start_command("{command}{options}")
  game.type_text("abe-up\n")
  expect becomes_true(1s, () => game.stdout().contains("Cyan to move"))
  expect read_file("replays/x.svg") == "earlier"
  game
}

test "the review is printed even if the folder has gone by the end" with scenarios {
  with_tool(() => {
    review = run_command("play -b annex abe-up").stdout
    game = start_and_blunder("")
    main_host().run_function(() => io.remove_tree("replays") catch e { panic("{e}") })
    game.type_text("quit\n")
    expect game.wait_for_exit(1s) == 3 and game.stderr().contains("replays")
    expect review.contains("OOPS") and game.stdout().ends_with("\n\n{review}")
  })
}
