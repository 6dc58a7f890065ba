// Which saved games `versus` resumes, and how they go on. Who plays is in resuming_sides.tests.
import server/scenarios { CommandResult, read_file, run_command, write_file }
import ./simulated { with_tool }

const saving = "versus --plan pc//_^ --closing 9 --cyan person --save game"
const plan_line = "# --plan 'pc//_^' --closing 9"

test "a file that was edited by hand is read as play reads it" with scenarios {
  with_tool(() => {
    write_file("game", "{plan_line}\nabe-up\nwes-up\n")
    plain = run_command(saving)
    for ending in ["\n", "\r\n", "\r"] {
      write_file("game", "\u{feff}{plan_line}{ending}# hmm{ending}{ending}Abe-up wes-up")
      expect run_command(saving) == plain
    }
  })
}

test "a finished game goes straight to the end, and its file is left alone" with scenarios {
  with_tool(() => {
    text = "{plan_line}\nabe-up wes-up abe-off # at last\n"
    write_file("game", text)
    played = run_command("play --plan pc//_^ --closing 9 -f game -o played.svg")
    expect run_command(saving, input: "undo\n") == CommandResult { stdout: "\n{played.stdout}" }
    expect read_file("replay.svg") == read_file("played.svg") and read_file("game") == text
  })
}

test "another first line exits with 2 and a bad move with 1, and nothing is touched"
    with scenarios {
  with_tool(() => {
    for (text, exit_code) in [
      ("", 2),
      ("abe-up\n", 2),
      ("\n{plan_line}\n", 2),
      ("{plan_line}0\n", 2),
      ("{plan_line} abe-up\n", 2),
      ("# --plan 'pc/_^' --closing 9\nwes-up\n", 2),
      ("{plan_line}\nabe-up\nabe-off\n", 1),
      ("{plan_line}\nabe-up\nundo\n", 1),
      ("{plan_line}\nabe-up\nwes-up\nabe-off\nwes-off\n", 1),
    ] {
      write_file("game", text)
      result = run_command(saving, input: "abe-up\n")
      expect result.exit_code == exit_code and result.stdout == "" and result.stderr != ""
      expect read_file("game") == text and read_file("replay.svg") is none
    }
  })
}

test "a saved game is resumed, refused in another building, and read by play" with scenarios {
  with_tool(() => {
    command = "versus -b annex --pink boss --cyan person --save game.txt"
    first = run_command(command, input: "undo\nwes-up\n")
    expect first.exit_code == 0
    expect first.stdout == """
       1. Pink  abe-down  Abe steps on, going down.

      Floor  Up         Down       Desk  Ceiling  Waiting
      4      -          -          free  free     -
      3      -          -          free  -        -
      2      -          -          -     free     Bob Xan
      1      -          Abe        -     -        Wes
      Turn 2 of 20. Pink 0, Cyan 0. Cyan leads.
      Cyan to move: wes-up wes-down xan-up xan-down (or hint, undo, quit)
      Nothing to undo.
       2. Cyan  wes-up    Wes steps on, going up.
       3. Pink  bob-up    Bob steps on, going up.

      Floor  Up         Down       Desk  Ceiling  Waiting
      4      -          -          free  free     -
      3      Wes Bob    -          free  -        -
      2      Abe        -          -     free     Xan
      1      -          -          -     -        -
      Turn 4 of 20. Pink 0, Cyan 0. Cyan leads.
      Cyan to move: wes-off xan-up xan-down (or hint, undo, quit)

       1. Pink  abe-down  Abe steps on, going down.
       2. Cyan  wes-up    Wes steps on, going up.
       3. Pink  bob-up    Bob steps on, going up.
      Unfinished, with Cyan to move.

      """

    second = run_command(command, input: "undo\nxan-up\nquit\n")
    expect second.exit_code == 0
    expect second.stdout == """

      Floor  Up         Down       Desk  Ceiling  Waiting
      4      -          -          free  free     -
      3      Wes Bob    -          free  -        -
      2      Abe        -          -     free     Xan
      1      -          -          -     -        -
      Turn 4 of 20. Pink 0, Cyan 0. Cyan leads.
      Cyan to move: wes-off xan-up xan-down (or hint, undo, quit)

      Floor  Up         Down       Desk  Ceiling  Waiting
      4      -          -          free  free     -
      3      -          -          free  -        -
      2      -          -          -     free     Bob Xan
      1      -          Abe        -     -        Wes
      Turn 2 of 20. Pink 0, Cyan 0. Cyan leads.
      Cyan to move: wes-up wes-down xan-up xan-down (or hint, undo, quit)
       2. Cyan  xan-up    Xan steps on, going up.
       3. Pink  bob-down  Bob steps on, going down.

      Floor  Up         Down       Desk  Ceiling  Waiting
      4      Xan        -          free  free     -
      3      -          -          free  -        -
      2      Abe        -          -     free     -
      1      -          Bob        -     -        Wes
      Turn 4 of 20. Pink 0, Cyan 0. Cyan leads.
      Cyan to move: wes-up wes-down xan-off (or hint, undo, quit)

       1. Pink  abe-down  Abe steps on, going down.
       2. Cyan  xan-up    Xan steps on, going up.
       3. Pink  bob-down  Bob steps on, going down.
      Unfinished, with Cyan to move.

      """

    expect run_command("versus --save game.txt", input: "quit\n")
      is CommandResult { exit_code: 2, stdout: "", .. }
    expect read_file("game.txt")
      == "# --plan 'c/ppc^/_/_^' --closing 20\n# --pink boss --cyan person\nabe-down\nxan-up\nbob-down\n"
    played = run_command("play -b annex --file game.txt")
    expect played.exit_code == 0 and played.stdout == """
       1. Pink  abe-down  Abe steps on, going down.
       2. Cyan  xan-up    Xan steps on, going up.
       3. Pink  bob-down  Bob steps on, going down.
      Unfinished, with Cyan to move.

      """
  })
}

test "undo goes back through a resumed game to its start" with scenarios {
  with_tool(() => {
    write_file("hq.txt", "# --plan 'pc/ppcc^/_/_^/_^' --closing 24\nbob-down\nxan-up\nabe-up\n")
    result = run_command(
      "versus --cyan person --positions 1 --save hq.txt",
      input: "hint\nyul-up\nundo\nundo\nundo\nundo\nundo\n",
    )
    expect result.exit_code == 0
    expect result.stdout == """

      Floor  Up         Down       Desk  Ceiling  Waiting
      5      -          -          free  free     -
      4      Xan        -          free  free     -
      3      -          -          free  -        -
      2      Bob Abe    -          -     free     Cal Yul
      1      -          -          -     -        Wes
      Turn 4 of 24. Pink 0, Cyan 0. Cyan leads.
      Cyan to move: wes-up wes-down xan-off yul-up yul-down (or hint, undo, quit)
      Too hard to judge.
       4. Cyan  yul-up    Yul squeezes in, and Bob pops out on 2.

      Floor  Up         Down       Desk  Ceiling  Waiting
      5      Xan        -          free  free     -
      4      -          -          free  free     -
      3      Abe Yul    -          free  -        -
      2      -          -          -     free     Bob Cal
      1      -          -          -     -        Wes
      Turn 5 of 24. Pink 0, Cyan 0. Cyan leads.
      Pink to move: abe-off bob-up bob-down cal-up cal-down (or hint, undo, quit)

      Floor  Up         Down       Desk  Ceiling  Waiting
      5      -          -          free  free     -
      4      Xan        -          free  free     -
      3      -          -          free  -        -
      2      Bob Abe    -          -     free     Cal Yul
      1      -          -          -     -        Wes
      Turn 4 of 24. Pink 0, Cyan 0. Cyan leads.
      Cyan to move: wes-up wes-down xan-off yul-up yul-down (or hint, undo, quit)

      Floor  Up         Down       Desk  Ceiling  Waiting
      5      -          -          free  free     -
      4      -          -          free  free     -
      3      Xan        -          free  -        -
      2      -          -          -     free     Cal Yul
      1      Bob        -          -     -        Abe Wes
      Turn 3 of 24. Pink 0, Cyan 0. Cyan leads.
      Pink to move: abe-up abe-down bob-off cal-up cal-down (or hint, undo, quit)

      Floor  Up         Down       Desk  Ceiling  Waiting
      5      -          -          free  free     -
      4      -          -          free  free     -
      3      -          -          free  -        -
      2      -          -          -     free     Cal Xan Yul
      1      -          Bob        -     -        Abe Wes
      Turn 2 of 24. Pink 0, Cyan 0. Cyan leads.
      Cyan to move: wes-up wes-down xan-up xan-down yul-up yul-down (or hint, undo, quit)

      Floor  Up         Down       Desk  Ceiling  Waiting
      5      -          -          free  free     -
      4      -          -          free  free     -
      3      -          -          free  -        -
      2      -          -          -     free     Bob Cal Xan Yul
      1      -          -          -     -        Abe Wes
      Turn 1 of 24. Pink 0, Cyan 0. Cyan leads.
      Pink to move: abe-up abe-down bob-up bob-down cal-up cal-down (or hint, undo, quit)
      Nothing to undo.

      Unfinished, with Pink to move.

      """
    expect read_file("hq.txt")
      == "# --plan 'pc/ppcc^/_/_^/_^' --closing 24\n# --pink person --cyan person\n"
  })
}

const annex_line = "# --plan 'c/ppc^/_/_^' --closing 6"
const opening_moves = "abe-down\nxan-down\nbob-down\nxan-off\nbob-off\n"

test "a saved game resumes only with the same choice of overtime" with scenarios {
  with_tool(() => {
    command = "versus -b annex --closing 6 --save game.txt"
    for (saved, other) in [("", " --overtime"), (" --overtime", "")] {
      text = "{annex_line}{saved}\n{opening_moves}"
      write_file("game.txt", text)
      expect run_command("{command}{other}") is CommandResult { exit_code: 2, stdout: "", .. }
      expect read_file("game.txt") == text
      expect run_command("{command}{saved} --cyan person").exit_code == 0
      expect read_file("game.txt")
        == "{annex_line}{saved}\n# --pink person --cyan person\n{opening_moves}"
    }
  })
}

test "undo goes back across closing time, and the game resumes in overtime" with scenarios {
  with_tool(() => {
    command = "versus -b annex --closing 6 --overtime --cyan person --save game.txt"
    write_file("game.txt", "{annex_line} --overtime\n{opening_moves}")
    first = run_command(command, input: "wes-up\nhint\nundo\nwes-up\nbob-up\n")
    expect first.exit_code == 0
    expect first.stdout == """

      Floor  Up         Down       Desk  Ceiling  Waiting
      4      Abe        -          free  free     -
      3      -          -          free  -        -
      2      -          -          -     free     -
      1      -          -          -     -        Bob Wes Xan
      Turn 6 of 6. Pink 0, Cyan 0. Nobody leads.
      Cyan to move: wes-up wes-down xan-up xan-down (or hint, undo, quit)
       6. Cyan  wes-up    Wes steps on, going up. Abe goes over the top.

      Floor  Up         Down       Desk  Ceiling  Waiting
      4      -          Abe^       free  free     -
      3      -          -          free  -        -
      2      Wes        -          -     free     -
      1      -          -          -     -        Bob Xan
      Turn 7, overtime. Pink 0, Cyan 0. Nobody leads.
      Pink to move: abe-off bob-up bob-down (or hint, undo, quit)
      abe-off   wins on turn 7
      bob-up    loses on turn 8
      bob-down  loses on turn 8

      Floor  Up         Down       Desk  Ceiling  Waiting
      4      Abe        -          free  free     -
      3      -          -          free  -        -
      2      -          -          -     free     -
      1      -          -          -     -        Bob Wes Xan
      Turn 6 of 6. Pink 0, Cyan 0. Nobody leads.
      Cyan to move: wes-up wes-down xan-up xan-down (or hint, undo, quit)
       6. Cyan  wes-up    Wes steps on, going up. Abe goes over the top.

      Floor  Up         Down       Desk  Ceiling  Waiting
      4      -          Abe^       free  free     -
      3      -          -          free  -        -
      2      Wes        -          -     free     -
      1      -          -          -     -        Bob Xan
      Turn 7, overtime. Pink 0, Cyan 0. Nobody leads.
      Pink to move: abe-off bob-up bob-down (or hint, undo, quit)
       7. Pink  bob-up    Bob steps on, going up.

      Floor  Up         Down       Desk  Ceiling  Waiting
      4      -          -          free  free     -
      3      Wes        Abe^       free  -        -
      2      Bob        -          -     free     -
      1      -          -          -     -        Xan
      Turn 8, overtime. Pink 0, Cyan 0. Nobody leads.
      Cyan to move: wes-off xan-up xan-down (or hint, undo, quit)

       1. Pink  abe-down  Abe steps on, going down.
       2. Cyan  xan-down  Xan steps on, going down.
       3. Pink  bob-down  Bob steps on, going down.
       4. Cyan  xan-off   Xan steps off on 1.
       5. Pink  bob-off   Bob steps off on 1.
       6. Cyan  wes-up    Wes steps on, going up. Abe goes over the top.
       7. Pink  bob-up    Bob steps on, going up.
          OOPS! Pink had a win: abe-off
      Unfinished, with Cyan to move.

      """

    second = run_command("{command} --pink boss", input: "xan-up\n")
    expect second.exit_code == 0
    expect second.stdout == """

      Floor  Up         Down       Desk  Ceiling  Waiting
      4      -          -          free  free     -
      3      Wes        Abe^       free  -        -
      2      Bob        -          -     free     -
      1      -          -          -     -        Xan
      Turn 8, overtime. Pink 0, Cyan 0. Nobody leads.
      Cyan to move: wes-off xan-up xan-down (or hint, undo, quit)
       8. Cyan  xan-up    Xan steps on, going up.
       9. Pink  bob-off   Bob steps off at the desk on 3. Wes goes over the top.

       1. Pink  abe-down  Abe steps on, going down.
       2. Cyan  xan-down  Xan steps on, going down.
       3. Pink  bob-down  Bob steps on, going down.
       4. Cyan  xan-off   Xan steps off on 1.
       5. Pink  bob-off   Bob steps off on 1.
       6. Cyan  wes-up    Wes steps on, going up. Abe goes over the top.
       7. Pink  bob-up    Bob steps on, going up.
          OOPS! Pink had a win: abe-off
       8. Cyan  xan-up    Xan steps on, going up.
          OOPS! Cyan had a win: wes-off
       9. Pink  bob-off   Bob steps off at the desk on 3. Wes goes over the top.
      Pink wins 1-0 in overtime.

      """
    expect read_file("game.txt")
      == "{annex_line} --overtime\n# --pink boss --cyan person\n"
        + "{opening_moves}wes-up\nbob-up\nxan-up\nbob-off\n"
  })
}
