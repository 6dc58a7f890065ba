// What `versus --save` writes as a game goes on, and what happens when it can't.
import server/scenarios {
  becomes_true, read_file, run_command, set_disk_fault, start_command, write_file,
}
import ./simulated { announced, saved_moves, with_tool }

test "the file is there from the start, and follows every move and undo" with scenarios {
  with_tool(() => {
    command = "versus --plan pc//_^ --closing 9 --cyan person --save game"
    for (typed, moves) in [
      ("", ""),
      ("ABE-down\nwes-up\n", "abe-down\nwes-up\n"),
      ("undo\n", "abe-down\n"),
      ("wes-down\nhint\nabe-up\nquit\n", "abe-down\nwes-down\n"),
    ] {
      expect run_command(command, input: typed).exit_code == 0
      expect read_file("game")
        == "# --plan 'pc//_^' --closing 9\n# --pink person --cyan person\n{moves}"
    }
  })
}

test "a file that can't be written stops the game with 3, before any board" with scenarios {
  with_tool(() => {
    write_file("plain", "")
    for path in ["missing/game", "plain/game", "."] {
      result = run_command("versus -b annex --save {path}", input: "abe-up\n")
      expect result.exit_code == 3 and result.stdout == "" and read_file("replay.svg") is none
    }
  })
}

const saving = "versus --plan ppcc//_^/_^ --closing 8 --positions 50 --save game"

test "a kill, a power cut or a failing disk never loses a move that was printed" with scenarios {
  with_tool(() => {
    typed = "abe-up\nbob-down\n"
    _ = run_command(saving.replace("game", "rehearsal"), input: typed)
    whole = read_file("rehearsal") else panic("it was saved")

    result = simulate(() => run_command(saving, input: typed))
    expect announced(result.stdout).all(move => saved_moves().has(move))
    expect read_file("game") is not some(text) or whole.starts_with(text) and text.ends_with("\n")

    // Resuming, and typing the rest, leads to the same game.
    rest = typed.lines().filter(move => not saved_moves().has(Text(move))).join("\n")
    expect run_command(saving, input: rest).exit_code == 0 and read_file("game") == whole
  })
}

test "a move or an undo that can't be saved stops the game with 3, unprinted" with scenarios {
  with_tool(() => {
    game = start_command("{saving} --cyan person")
    game.type_text("abe-up\n")
    expect becomes_true(1s, () => game.stdout().contains("Cyan to move"))
    printed = game.stdout()

    set_disk_fault(:full)
    game.type_text(each("wes-up\n", "undo\n"))
    expect game.wait_for_exit(1s) == 3 and game.stdout() == printed
    expect saved_moves() == ["abe-up"]
  })
}
