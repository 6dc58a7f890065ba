// These tests run `versus --save` on a simulated machine.
import server/scenarios { CommandResult, read_file, run_command, write_file }
import ../versus { Contestant }
import ./simulated { with_tool }

const saving = "versus --plan pc//_^ --closing 9 --cyan person --save game"
const plan_line = "# --plan 'pc//_^' --closing 9"

test "the file is there from the start, and follows every move and undo" with scenarios {
  with_tool(() => {
    for (typed, moves) in [
      ("", ""),
      ("ABE-down\nwes-up\n", "abe-down\nwes-up\n"),
      ("undo\n", "abe-down\n"),
      ("wes-down\nhint\nabe-up\nquit\n", "abe-down\nwes-down\n"),
    ] {
      expect run_command(saving, input: typed).exit_code == 0
      expect read_file("game") == "{plan_line}\n# --pink person --cyan person\n{moves}"
    }
  })
}

test "a file that was edited by hand is read as play reads it" with scenarios {
  with_tool(() => {
    write_file("game", "{plan_line}\nabe-up\nwes-up\n")
    plain = run_command(saving)
    for ending in ["\n", "\r\n", "\r"] {
      write_file("game", "\u{feff}{plan_line}{ending}# hmm{ending}{ending}Abe-up wes-up")
      expect run_command(saving) == plain
    }
  })
}

test "a finished game goes straight to the end, and its file is left alone" with scenarios {
  with_tool(() => {
    text = "{plan_line}\nabe-up wes-up abe-off # at last\n"
    write_file("game", text)
    played = run_command("play --plan pc//_^ --closing 9 -f game -o played.svg")
    expect run_command(saving, input: "undo\n") == CommandResult { stdout: "\n{played.stdout}" }
    expect read_file("replay.svg") == read_file("played.svg") and read_file("game") == text
  })
}

test "another first line exits with 2 and a bad move with 1, and nothing is touched"
    with scenarios {
  with_tool(() => {
    for (text, exit_code) in [
      ("", 2),
      ("abe-up\n", 2),
      ("\n{plan_line}\n", 2),
      ("{plan_line}0\n", 2),
      ("{plan_line} abe-up\n", 2),
      ("# --plan 'pc/_^' --closing 9\nwes-up\n", 2),
      ("{plan_line}\nabe-up\nabe-off\n", 1),
      ("{plan_line}\nabe-up\nundo\n", 1),
      ("{plan_line}\nabe-up\nwes-up\nabe-off\nwes-off\n", 1),
    ] {
      write_file("game", text)
      result = run_command(saving, input: "abe-up\n")
      expect result.exit_code == exit_code and result.stdout == "" and result.stderr != ""
      expect read_file("game") == text and read_file("replay.svg") is none
    }
  })
}

test "a file that can't be written stops the game with 3, before any board" with scenarios {
  with_tool(() => {
    write_file("plain", "")
    for path in ["missing/game", "plain/game", "."] {
      result = run_command("versus -b annex --save {path}", input: "abe-up\n")
      expect result.exit_code == 3 and result.stdout == "" and read_file("replay.svg") is none
    }
  })
}

const resuming = "versus --plan pc//_^ --closing 9 --save game"

test "a side that's named replaces the saved one, so long as a person is left" with scenarios {
  with_tool(() => {
    for pink in Contestant.all {
      for cyan in Contestant.all {
        for (options, sides) in [
          ("", "--pink {pink.name} --cyan {cyan.name}"),
          (" --pink boss", "--pink boss --cyan {cyan.name}"),
          (" --cyan intern", "--pink {pink.name} --cyan intern"),
          (" --cyan person", "--pink {pink.name} --cyan person"),
          (" --pink person --cyan clerk", "--pink person --cyan clerk"),
        ] {
          text = "{plan_line}\n# --pink {pink.name} --cyan {cyan.name}\n"
          write_file("game", text)
          result = run_command(resuming + options)
          if sides.contains("person") {
            expect result.exit_code == 0
            expect read_file("game") is some(kept) and kept.starts_with("{plan_line}\n# {sides}\n")
          } else {
            expect result.exit_code == 2 and result.stdout == "" and read_file("game") == text
          }
        }
      }
    }
  })
}

test "the sides are read whatever the line endings" with scenarios {
  with_tool(() => {
    lines = [plan_line, "# --pink person --cyan person", "abe-up", ""]
    for ending in ["\n", "\r\n", "\r"] {
      write_file("game", "\u{feff}" + lines.join(ending))
      expect run_command(resuming).exit_code == 0 and read_file("game") == lines.join("\n")
    }
  })
}

test "a misspelled side is refused, and any other second line is a comment" with scenarios {
  with_tool(() => {
    for line in ["# --pink person --cyan persn", "# --pink me --cyan person"] {
      text = "{plan_line}\n{line}\nabe-up\n"
      write_file("game", text)
      result = run_command(resuming)
      expect result.exit_code == 2 and result.stdout == "" and result.stderr.contains(line)
      expect read_file("game") == text
    }

    for rest in ["", "\n", "\n# --pink is me\n", "\n\n# --pink boss --cyan person\n"] {
      write_file("game", "{plan_line}{rest}")
      expect run_command(resuming).exit_code == 0
      expect read_file("game") == "{plan_line}\n# --pink person --cyan clerk\n"
    }
  })
}

test "a finished game is written again only if a side changes hands" with scenarios {
  with_tool(() => {
    text = "{plan_line}\n# --pink person --cyan clerk\nabe-up wes-up abe-off # at last\n"
    write_file("game", text)
    for options in ["", " --cyan clerk"] {
      expect run_command(resuming + options).exit_code == 0 and read_file("game") == text
    }

    for options in [" --cyan person", " --pink boss"] {
      expect run_command(resuming + options).exit_code == 0
    }

    expect read_file("game")
      == "{plan_line}\n# --pink boss --cyan person\nabe-up\nwes-up\nabe-off\n"
  })
}
