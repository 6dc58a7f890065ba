// These tests play `versus` through the real main, on a simulated machine.
import server/scenarios { becomes_true, read_file, run_command, start_command }
import ./main

pub fn with_tool(scene: fn()) { scenarios.run(main.main, autostart: false, scene) }

test "however it ends, it prints and saves what play would" with scenarios {
  with_tool(() => {
    for (typed, moves) in [
      ("", ""),
      ("abe-down\nwes-up", "abe-down wes-up"),
      ("abe-down\r\n\t QUIT \r\nwes-up\r\n", "abe-down"),
      ("abe-up\nwes-up\nabe-off\nwes-off\n", "abe-up wes-up abe-off"),
    ] {
      played = run_command("versus --plan pc//_^ -o versus.svg", input: typed)
      expect played.exit_code == 0 and played.stderr == ""
      expect played.stdout.ends_with("\n\n" + run_command("play --plan pc//_^ {moves}").stdout)
      expect read_file("versus.svg") is some(svg) and read_file("replay.svg") == svg
    }

    expect run_command("versus --plan pc//_^ -o missing/replay.svg").exit_code == 3
  })
}

test "a mistyped line gets play's complaint, and changes nothing" with scenarios {
  with_tool(() => {
    command = "versus --plan pc//_^"
    clean = run_command(command, input: "abe-up\nwes-up\n")
    for word in ["abe-off", "WES-off", "xan-up", "wes", "quit!", "é"] {
      result = run_command(command, input: "abe-up\n{word}\nwes-up\n")
      expect result.exit_code == 0 and result.stdout == clean.stdout
      expect result.stderr == run_command("play --plan pc//_^ abe-up {word}").stderr
    }

    for line in ["wes-down abe-off".bytes, "wes-down # why not", "# note", "quit now", [0xff, 0]] {
      result = run_command(command, input: concat(["abe-up\n", line, "\nwes-up\n"]))
      expect result.exit_code == 0 and result.stdout == clean.stdout
      expect result.stderr.lines() is [complaint] and complaint.contains("expected a clerk")
    }
  })
}

test "everything is shown before it waits, and a finished game doesn't wait" with scenarios {
  with_tool(() => {
    game = start_command("versus --plan pc//_^")
    for (prompt, move) in [
      ("Pink to move: abe-up abe-down", "abe-up"),
      ("Cyan to move: wes-up wes-down", "wes-up"),
      ("Pink to move: abe-off", "abe-off"),
    ] {
      expect becomes_true(1s, () => game.stdout().ends_with("{prompt} (or hint, undo, quit)\n"))
      game.type_text("{move}\n")
    }

    expect game.wait_for_exit(1s) == 0 and game.stdout().ends_with("Pink wins 1-0.\n")
  })
}
