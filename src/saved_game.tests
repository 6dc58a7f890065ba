// These tests run `versus --save` on a simulated machine.
import server/scenarios { CommandResult, read_file, run_command, write_file }
import ./playing { with_tool }

const saving = "versus --plan pc//_^ --closing 9 --cyan person --save game"
const plan_line = "# --plan 'pc//_^' --closing 9"

test "the file is there from the start, and follows every move and undo" with scenarios {
  with_tool(() => {
    for (typed, moves) in [
      ("", ""),
      ("ABE-down\nwes-up\n", "abe-down\nwes-up\n"),
      ("undo\n", "abe-down\n"),
      ("wes-down\nhint\nabe-up\nquit\n", "abe-down\nwes-down\n"),
    ] {
      expect run_command(saving, input: typed).exit_code == 0
      expect read_file("game") == "{plan_line}\n{moves}"
    }
  })
}

test "a file that was edited by hand is read as play reads it" with scenarios {
  with_tool(() => {
    write_file("game", "{plan_line}\nabe-up\nwes-up\n")
    plain = run_command(saving)
    for ending in ["\n", "\r\n", "\r"] {
      write_file("game", "\u{feff}{plan_line}{ending}# hmm{ending}{ending}Abe-up wes-up")
      expect run_command(saving) == plain
    }
  })
}

test "a finished game goes straight to the end, and its file is left alone" with scenarios {
  with_tool(() => {
    text = "{plan_line}\nabe-up wes-up abe-off # at last\n"
    write_file("game", text)
    played = run_command("play --plan pc//_^ --closing 9 -f game -o played.svg")
    expect run_command(saving, input: "undo\n") == CommandResult { stdout: "\n{played.stdout}" }
    expect read_file("replay.svg") == read_file("played.svg") and read_file("game") == text
  })
}

test "another first line exits with 2 and a bad move with 1, and nothing is touched"
    with scenarios {
  with_tool(() => {
    for (text, exit_code) in [
      ("", 2),
      ("abe-up\n", 2),
      ("\n{plan_line}\n", 2),
      ("{plan_line}0\n", 2),
      ("{plan_line} abe-up\n", 2),
      ("# --plan 'pc/_^' --closing 9\nwes-up\n", 2),
      ("{plan_line}\nabe-up\nabe-off\n", 1),
      ("{plan_line}\nabe-up\nundo\n", 1),
      ("{plan_line}\nabe-up\nwes-up\nabe-off\nwes-off\n", 1),
    ] {
      write_file("game", text)
      result = run_command(saving, input: "abe-up\n")
      expect result.exit_code == exit_code and result.stdout == "" and result.stderr != ""
      expect read_file("game") == text and read_file("replay.svg") is none
    }
  })
}

test "a file that can't be written stops the game with 3, before any board" with scenarios {
  with_tool(() => {
    write_file("plain", "")
    for path in ["missing/game", "plain/game", "."] {
      result = run_command("versus -b annex --save {path}", input: "abe-up\n")
      expect result.exit_code == 3 and result.stdout == "" and read_file("replay.svg") is none
    }
  })
}
