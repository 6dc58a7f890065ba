// Who plays each side when `versus` resumes a saved game.
import server/scenarios { read_file, run_command, write_file }
import ../versus { Contestant }
import ./simulated { with_tool }

const resuming = "versus --plan pc//_^ --closing 9 --save game"
const plan_line = "# --plan 'pc//_^' --closing 9"

test "a side that's named replaces the saved one, so long as a person is left" with scenarios {
  with_tool(() => {
    for pink in Contestant.all {
      for cyan in Contestant.all {
        for (options, sides) in [
          ("", "--pink {pink.name} --cyan {cyan.name}"),
          (" --pink boss", "--pink boss --cyan {cyan.name}"),
          (" --cyan intern", "--pink {pink.name} --cyan intern"),
          (" --cyan person", "--pink {pink.name} --cyan person"),
          (" --pink person --cyan clerk", "--pink person --cyan clerk"),
        ] {
          text = "{plan_line}\n# --pink {pink.name} --cyan {cyan.name}\n"
          write_file("game", text)
          result = run_command(resuming + options)
          if sides.contains("person") {
            expect result.exit_code == 0
            expect read_file("game") is some(kept) and kept.starts_with("{plan_line}\n# {sides}\n")
          } else {
            expect result.exit_code == 2 and result.stdout == "" and read_file("game") == text
          }
        }
      }
    }
  })
}

test "the sides are read whatever the line endings" with scenarios {
  with_tool(() => {
    lines = [plan_line, "# --pink person --cyan person", "abe-up", ""]
    for ending in ["\n", "\r\n", "\r"] {
      write_file("game", "\u{feff}" + lines.join(ending))
      expect run_command(resuming).exit_code == 0 and read_file("game") == lines.join("\n")
    }
  })
}

test "a misspelled side is refused, and any other second line is a comment" with scenarios {
  with_tool(() => {
    for line in ["# --pink person --cyan persn", "# --pink me --cyan person"] {
      text = "{plan_line}\n{line}\nabe-up\n"
      write_file("game", text)
      result = run_command(resuming)
      expect result.exit_code == 2 and result.stdout == "" and result.stderr.contains(line)
      expect read_file("game") == text
    }

    for rest in ["", "\n", "\n# --pink is me\n", "\n\n# --pink boss --cyan person\n"] {
      write_file("game", "{plan_line}{rest}")
      expect run_command(resuming).exit_code == 0
      expect read_file("game") == "{plan_line}\n# --pink person --cyan clerk\n"
    }
  })
}

test "a misspelled side is refused even if an option names that side" with scenarios {
  with_tool(() => {
    write_file(
      "game.txt",
      "# --plan 'pc//_^' --closing 32\r\n# --pink person --cyan persn\r\nabe-up\r\n",
    )
    result = run_command("versus --plan pc//_^ --cyan person --save game.txt", input: "wes-up\n")
    expect result.exit_code == 2 and result.stdout == "" and result.stderr.contains("persn")
  })
}

test "a finished game is written again only if a side changes hands" with scenarios {
  with_tool(() => {
    text = "{plan_line}\n# --pink person --cyan clerk\nabe-up wes-up abe-off # at last\n"
    write_file("game", text)
    for options in ["", " --cyan clerk"] {
      expect run_command(resuming + options).exit_code == 0 and read_file("game") == text
    }

    for options in [" --cyan person", " --pink boss"] {
      expect run_command(resuming + options).exit_code == 0
    }

    expect read_file("game")
      == "{plan_line}\n# --pink boss --cyan person\nabe-up\nwes-up\nabe-off\n"
  })
}

test "a resumed game waits for Cyan, until Cyan is handed to a boss" with scenarios {
  with_tool(() => {
    first = run_command(
      "versus --plan pc//_^ --cyan person --save game.txt",
      input: "abe-down\nwes-up\nabe-off\n",
    )
    expect first.exit_code == 0
    expect first.stdout == """

      Floor  Up         Down       Desk  Ceiling  Waiting
      3      -          -          free  free     -
      2      -          -          -     -        -
      1      -          -          -     -        Abe Wes
      Turn 1 of 32. Pink 0, Cyan 0. Cyan leads.
      Pink to move: abe-up abe-down (or hint, undo, quit)
       1. Pink  abe-down  Abe steps on, going down.

      Floor  Up         Down       Desk  Ceiling  Waiting
      3      -          -          free  free     -
      2      -          -          -     -        -
      1      Abe        -          -     -        Wes
      Turn 2 of 32. Pink 0, Cyan 0. Cyan leads.
      Cyan to move: wes-up wes-down (or hint, undo, quit)
       2. Cyan  wes-up    Wes steps on, going up.

      Floor  Up         Down       Desk  Ceiling  Waiting
      3      -          -          free  free     -
      2      Abe Wes    -          -     -        -
      1      -          -          -     -        -
      Turn 3 of 32. Pink 0, Cyan 0. Cyan leads.
      Pink to move: abe-off (or hint, undo, quit)
       3. Pink  abe-off   Abe steps off on 2.

      Floor  Up         Down       Desk  Ceiling  Waiting
      3      Wes        -          free  free     -
      2      -          -          -     -        Abe
      1      -          -          -     -        -
      Turn 4 of 32. Pink 0, Cyan 0. Cyan leads.
      Cyan to move: wes-off (or hint, undo, quit)

       1. Pink  abe-down  Abe steps on, going down.
          OOPS! Pink had a win: abe-up wes-up abe-off
       2. Cyan  wes-up    Wes steps on, going up.
       3. Pink  abe-off   Abe steps off on 2.
      Unfinished, with Cyan to move.

      """

    second = run_command("versus --plan pc//_^ --save game.txt", input: "undo\nquit\n")
    expect second.exit_code == 0
    expect second.stdout == """

      Floor  Up         Down       Desk  Ceiling  Waiting
      3      Wes        -          free  free     -
      2      -          -          -     -        Abe
      1      -          -          -     -        -
      Turn 4 of 32. Pink 0, Cyan 0. Cyan leads.
      Cyan to move: wes-off (or hint, undo, quit)

      Floor  Up         Down       Desk  Ceiling  Waiting
      3      -          -          free  free     -
      2      Abe Wes    -          -     -        -
      1      -          -          -     -        -
      Turn 3 of 32. Pink 0, Cyan 0. Cyan leads.
      Pink to move: abe-off (or hint, undo, quit)

       1. Pink  abe-down  Abe steps on, going down.
          OOPS! Pink had a win: abe-up wes-up abe-off
       2. Cyan  wes-up    Wes steps on, going up.
      Unfinished, with Pink to move.

      """

    third = run_command("versus --plan pc//_^ --cyan boss --save game.txt", input: "abe-off\n")
    expect third.exit_code == 0
    expect third.stdout == """

      Floor  Up         Down       Desk  Ceiling  Waiting
      3      -          -          free  free     -
      2      Abe Wes    -          -     -        -
      1      -          -          -     -        -
      Turn 3 of 32. Pink 0, Cyan 0. Cyan leads.
      Pink to move: abe-off (or hint, undo, quit)
       3. Pink  abe-off   Abe steps off on 2.
       4. Cyan  wes-off   Wes steps off at the desk on 3.

       1. Pink  abe-down  Abe steps on, going down.
          OOPS! Pink had a win: abe-up wes-up abe-off
       2. Cyan  wes-up    Wes steps on, going up.
       3. Pink  abe-off   Abe steps off on 2.
       4. Cyan  wes-off   Wes steps off at the desk on 3.
      Cyan wins 1-0.

      """
  })
}

test "a save that doesn't name its sides resumes against a clerk" with scenarios {
  with_tool(() => {
    write_file("game.txt", "# --plan 'pc//_^' --closing 32\nabe-down\nwes-up\nabe-off\n")
    result = run_command("versus --plan pc//_^ --save game.txt")
    expect result.exit_code == 0
    expect result.stdout == """
       4. Cyan  wes-off   Wes steps off at the desk on 3.

       1. Pink  abe-down  Abe steps on, going down.
          OOPS! Pink had a win: abe-up wes-up abe-off
       2. Cyan  wes-up    Wes steps on, going up.
       3. Pink  abe-off   Abe steps off on 2.
       4. Cyan  wes-off   Wes steps off at the desk on 3.
      Cyan wins 1-0.

      """
  })
}
