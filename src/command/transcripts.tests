// Whole sessions of `versus`, each with everything that it prints.
import server/scenarios { CommandResult, read_file, run_command, write_file }
import ./simulated { with_tool }

test "two people play to the end, and OOPS waits until then" with scenarios {
  with_tool(() => {
    result = run_command(
      "versus --plan pc//_^ --cyan person",
      input: "abe-off\nabe-down wes-up\n\n  ABE-Down \nwes-up\nabe-off\nwes-off\nhint\n",
    )
    expect result.exit_code == 0
    expect result.stdout == """

      Floor  Up         Down       Desk  Ceiling  Waiting
      3      -          -          free  free     -
      2      -          -          -     -        -
      1      -          -          -     -        Abe Wes
      Turn 1 of 32. Pink 0, Cyan 0. Cyan leads.
      Pink to move: abe-up abe-down (or hint, undo, quit)
       1. Pink  abe-down  Abe steps on, going down.

      Floor  Up         Down       Desk  Ceiling  Waiting
      3      -          -          free  free     -
      2      -          -          -     -        -
      1      Abe        -          -     -        Wes
      Turn 2 of 32. Pink 0, Cyan 0. Cyan leads.
      Cyan to move: wes-up wes-down (or hint, undo, quit)
       2. Cyan  wes-up    Wes steps on, going up.

      Floor  Up         Down       Desk  Ceiling  Waiting
      3      -          -          free  free     -
      2      Abe Wes    -          -     -        -
      1      -          -          -     -        -
      Turn 3 of 32. Pink 0, Cyan 0. Cyan leads.
      Pink to move: abe-off (or hint, undo, quit)
       3. Pink  abe-off   Abe steps off on 2.

      Floor  Up         Down       Desk  Ceiling  Waiting
      3      Wes        -          free  free     -
      2      -          -          -     -        Abe
      1      -          -          -     -        -
      Turn 4 of 32. Pink 0, Cyan 0. Cyan leads.
      Cyan to move: wes-off (or hint, undo, quit)
       4. Cyan  wes-off   Wes steps off at the desk on 3.

       1. Pink  abe-down  Abe steps on, going down.
          OOPS! Pink had a win: abe-up wes-up abe-off
       2. Cyan  wes-up    Wes steps on, going up.
       3. Pink  abe-off   Abe steps off on 2.
       4. Cyan  wes-off   Wes steps off at the desk on 3.
      Cyan wins 1-0.

      """
    expect result.stderr.lines() == [
      "clerks: move 1, abe-off: that clerk isn't in a cabin",
      "clerks: move 1, abe-down wes-up: expected a clerk and a step, as in abe-up, abe-down or abe-off",
    ]
  })
}

test "a person asks for hints against a boss, and takes a move back" with scenarios {
  with_tool(() => {
    result = run_command(
      "versus -b annex --cyan boss",
      input: "undo\nhint\nabe-up\nhint\nundo\nabe-down\nquit\nbob-up\n",
    )
    expect result.exit_code == 0
    expect result.stdout == """

      Floor  Up         Down       Desk  Ceiling  Waiting
      4      -          -          free  free     -
      3      -          -          free  -        -
      2      -          -          -     free     Abe Bob Xan
      1      -          -          -     -        Wes
      Turn 1 of 20. Pink 0, Cyan 0. Cyan leads.
      Pink to move: abe-up abe-down bob-up bob-down (or hint, undo, quit)
      Nothing to undo.
      abe-up    loses on turn 8
      abe-down  wins on turn 13
      bob-up    loses on turn 8
      bob-down  wins on turn 13
       1. Pink  abe-up    Abe steps on, going up.
       2. Cyan  wes-up    Wes steps on, going up.

      Floor  Up         Down       Desk  Ceiling  Waiting
      4      Abe        -          free  free     -
      3      -          -          free  -        -
      2      Wes        -          -     free     Bob Xan
      1      -          -          -     -        -
      Turn 3 of 20. Pink 0, Cyan 0. Cyan leads.
      Pink to move: abe-off bob-up bob-down (or hint, undo, quit)
      abe-off   loses on turn 8
      bob-up    loses on turn 8
      bob-down  loses on turn 8

      Floor  Up         Down       Desk  Ceiling  Waiting
      4      -          -          free  free     -
      3      -          -          free  -        -
      2      -          -          -     free     Abe Bob Xan
      1      -          -          -     -        Wes
      Turn 1 of 20. Pink 0, Cyan 0. Cyan leads.
      Pink to move: abe-up abe-down bob-up bob-down (or hint, undo, quit)
       1. Pink  abe-down  Abe steps on, going down.
       2. Cyan  wes-down  Wes steps on, going down.

      Floor  Up         Down       Desk  Ceiling  Waiting
      4      -          -          free  free     -
      3      -          -          free  -        -
      2      -          -          -     free     Bob Xan
      1      Abe Wes    -          -     -        -
      Turn 3 of 20. Pink 0, Cyan 0. Cyan leads.
      Pink to move: abe-off bob-up bob-down (or hint, undo, quit)

       1. Pink  abe-down  Abe steps on, going down.
       2. Cyan  wes-down  Wes steps on, going down.
      Unfinished, with Pink to move.

      """
  })
}

test "a saved game is resumed, refused in another building, and read by play" with scenarios {
  with_tool(() => {
    command = "versus -b annex --pink boss --cyan person --save game.txt"
    first = run_command(command, input: "undo\nwes-up\n")
    expect first.exit_code == 0
    expect first.stdout == """
       1. Pink  abe-down  Abe steps on, going down.

      Floor  Up         Down       Desk  Ceiling  Waiting
      4      -          -          free  free     -
      3      -          -          free  -        -
      2      -          -          -     free     Bob Xan
      1      -          Abe        -     -        Wes
      Turn 2 of 20. Pink 0, Cyan 0. Cyan leads.
      Cyan to move: wes-up wes-down xan-up xan-down (or hint, undo, quit)
      Nothing to undo.
       2. Cyan  wes-up    Wes steps on, going up.
       3. Pink  bob-up    Bob steps on, going up.

      Floor  Up         Down       Desk  Ceiling  Waiting
      4      -          -          free  free     -
      3      Wes Bob    -          free  -        -
      2      Abe        -          -     free     Xan
      1      -          -          -     -        -
      Turn 4 of 20. Pink 0, Cyan 0. Cyan leads.
      Cyan to move: wes-off xan-up xan-down (or hint, undo, quit)

       1. Pink  abe-down  Abe steps on, going down.
       2. Cyan  wes-up    Wes steps on, going up.
       3. Pink  bob-up    Bob steps on, going up.
      Unfinished, with Cyan to move.

      """

    second = run_command(command, input: "undo\nxan-up\nquit\n")
    expect second.exit_code == 0
    expect second.stdout == """

      Floor  Up         Down       Desk  Ceiling  Waiting
      4      -          -          free  free     -
      3      Wes Bob    -          free  -        -
      2      Abe        -          -     free     Xan
      1      -          -          -     -        -
      Turn 4 of 20. Pink 0, Cyan 0. Cyan leads.
      Cyan to move: wes-off xan-up xan-down (or hint, undo, quit)

      Floor  Up         Down       Desk  Ceiling  Waiting
      4      -          -          free  free     -
      3      -          -          free  -        -
      2      -          -          -     free     Bob Xan
      1      -          Abe        -     -        Wes
      Turn 2 of 20. Pink 0, Cyan 0. Cyan leads.
      Cyan to move: wes-up wes-down xan-up xan-down (or hint, undo, quit)
       2. Cyan  xan-up    Xan steps on, going up.
       3. Pink  bob-down  Bob steps on, going down.

      Floor  Up         Down       Desk  Ceiling  Waiting
      4      Xan        -          free  free     -
      3      -          -          free  -        -
      2      Abe        -          -     free     -
      1      -          Bob        -     -        Wes
      Turn 4 of 20. Pink 0, Cyan 0. Cyan leads.
      Cyan to move: wes-up wes-down xan-off (or hint, undo, quit)

       1. Pink  abe-down  Abe steps on, going down.
       2. Cyan  xan-up    Xan steps on, going up.
       3. Pink  bob-down  Bob steps on, going down.
      Unfinished, with Cyan to move.

      """

    expect run_command("versus --save game.txt", input: "quit\n")
      is CommandResult { exit_code: 2, stdout: "", .. }
    expect read_file("game.txt")
      == "# --plan 'c/ppc^/_/_^' --closing 20\n# --pink boss --cyan person\nabe-down\nxan-up\nbob-down\n"
    played = run_command("play -b annex --file game.txt")
    expect played.exit_code == 0 and played.stdout == """
       1. Pink  abe-down  Abe steps on, going down.
       2. Cyan  xan-up    Xan steps on, going up.
       3. Pink  bob-down  Bob steps on, going down.
      Unfinished, with Cyan to move.

      """
  })
}

test "undo goes back through a resumed game to its start" with scenarios {
  with_tool(() => {
    write_file("hq.txt", "# --plan 'pc/ppcc^/_/_^/_^' --closing 24\nbob-down\nxan-up\nabe-up\n")
    result = run_command(
      "versus --cyan person --positions 1 --save hq.txt",
      input: "hint\nyul-up\nundo\nundo\nundo\nundo\nundo\n",
    )
    expect result.exit_code == 0
    expect result.stdout == """

      Floor  Up         Down       Desk  Ceiling  Waiting
      5      -          -          free  free     -
      4      Xan        -          free  free     -
      3      -          -          free  -        -
      2      Bob Abe    -          -     free     Cal Yul
      1      -          -          -     -        Wes
      Turn 4 of 24. Pink 0, Cyan 0. Cyan leads.
      Cyan to move: wes-up wes-down xan-off yul-up yul-down (or hint, undo, quit)
      Too hard to judge.
       4. Cyan  yul-up    Yul squeezes in, and Bob pops out on 2.

      Floor  Up         Down       Desk  Ceiling  Waiting
      5      Xan        -          free  free     -
      4      -          -          free  free     -
      3      Abe Yul    -          free  -        -
      2      -          -          -     free     Bob Cal
      1      -          -          -     -        Wes
      Turn 5 of 24. Pink 0, Cyan 0. Cyan leads.
      Pink to move: abe-off bob-up bob-down cal-up cal-down (or hint, undo, quit)

      Floor  Up         Down       Desk  Ceiling  Waiting
      5      -          -          free  free     -
      4      Xan        -          free  free     -
      3      -          -          free  -        -
      2      Bob Abe    -          -     free     Cal Yul
      1      -          -          -     -        Wes
      Turn 4 of 24. Pink 0, Cyan 0. Cyan leads.
      Cyan to move: wes-up wes-down xan-off yul-up yul-down (or hint, undo, quit)

      Floor  Up         Down       Desk  Ceiling  Waiting
      5      -          -          free  free     -
      4      -          -          free  free     -
      3      Xan        -          free  -        -
      2      -          -          -     free     Cal Yul
      1      Bob        -          -     -        Abe Wes
      Turn 3 of 24. Pink 0, Cyan 0. Cyan leads.
      Pink to move: abe-up abe-down bob-off cal-up cal-down (or hint, undo, quit)

      Floor  Up         Down       Desk  Ceiling  Waiting
      5      -          -          free  free     -
      4      -          -          free  free     -
      3      -          -          free  -        -
      2      -          -          -     free     Cal Xan Yul
      1      -          Bob        -     -        Abe Wes
      Turn 2 of 24. Pink 0, Cyan 0. Cyan leads.
      Cyan to move: wes-up wes-down xan-up xan-down yul-up yul-down (or hint, undo, quit)

      Floor  Up         Down       Desk  Ceiling  Waiting
      5      -          -          free  free     -
      4      -          -          free  free     -
      3      -          -          free  -        -
      2      -          -          -     free     Bob Cal Xan Yul
      1      -          -          -     -        Abe Wes
      Turn 1 of 24. Pink 0, Cyan 0. Cyan leads.
      Pink to move: abe-up abe-down bob-up bob-down cal-up cal-down (or hint, undo, quit)
      Nothing to undo.

      Unfinished, with Pink to move.

      """
    expect read_file("hq.txt")
      == "# --plan 'pc/ppcc^/_/_^/_^' --closing 24\n# --pink person --cyan person\n"
  })
}

test "the replay may not overwrite a save file that doesn't exist yet" with scenarios {
  with_tool(() => {
    expect run_command("versus -b annex --save new.txt --out ./new.txt", input: "abe-down\n")
      is CommandResult { exit_code: 2, stdout: "", .. }
    expect read_file("new.txt") is none
  })
}

test "a resumed game waits for Cyan, until Cyan is handed to a boss" with scenarios {
  with_tool(() => {
    first = run_command(
      "versus --plan pc//_^ --cyan person --save game.txt",
      input: "abe-down\nwes-up\nabe-off\n",
    )
    expect first.exit_code == 0
    expect first.stdout == """

      Floor  Up         Down       Desk  Ceiling  Waiting
      3      -          -          free  free     -
      2      -          -          -     -        -
      1      -          -          -     -        Abe Wes
      Turn 1 of 32. Pink 0, Cyan 0. Cyan leads.
      Pink to move: abe-up abe-down (or hint, undo, quit)
       1. Pink  abe-down  Abe steps on, going down.

      Floor  Up         Down       Desk  Ceiling  Waiting
      3      -          -          free  free     -
      2      -          -          -     -        -
      1      Abe        -          -     -        Wes
      Turn 2 of 32. Pink 0, Cyan 0. Cyan leads.
      Cyan to move: wes-up wes-down (or hint, undo, quit)
       2. Cyan  wes-up    Wes steps on, going up.

      Floor  Up         Down       Desk  Ceiling  Waiting
      3      -          -          free  free     -
      2      Abe Wes    -          -     -        -
      1      -          -          -     -        -
      Turn 3 of 32. Pink 0, Cyan 0. Cyan leads.
      Pink to move: abe-off (or hint, undo, quit)
       3. Pink  abe-off   Abe steps off on 2.

      Floor  Up         Down       Desk  Ceiling  Waiting
      3      Wes        -          free  free     -
      2      -          -          -     -        Abe
      1      -          -          -     -        -
      Turn 4 of 32. Pink 0, Cyan 0. Cyan leads.
      Cyan to move: wes-off (or hint, undo, quit)

       1. Pink  abe-down  Abe steps on, going down.
          OOPS! Pink had a win: abe-up wes-up abe-off
       2. Cyan  wes-up    Wes steps on, going up.
       3. Pink  abe-off   Abe steps off on 2.
      Unfinished, with Cyan to move.

      """

    second = run_command("versus --plan pc//_^ --save game.txt", input: "undo\nquit\n")
    expect second.exit_code == 0
    expect second.stdout == """

      Floor  Up         Down       Desk  Ceiling  Waiting
      3      Wes        -          free  free     -
      2      -          -          -     -        Abe
      1      -          -          -     -        -
      Turn 4 of 32. Pink 0, Cyan 0. Cyan leads.
      Cyan to move: wes-off (or hint, undo, quit)

      Floor  Up         Down       Desk  Ceiling  Waiting
      3      -          -          free  free     -
      2      Abe Wes    -          -     -        -
      1      -          -          -     -        -
      Turn 3 of 32. Pink 0, Cyan 0. Cyan leads.
      Pink to move: abe-off (or hint, undo, quit)

       1. Pink  abe-down  Abe steps on, going down.
          OOPS! Pink had a win: abe-up wes-up abe-off
       2. Cyan  wes-up    Wes steps on, going up.
      Unfinished, with Pink to move.

      """

    third = run_command("versus --plan pc//_^ --cyan boss --save game.txt", input: "abe-off\n")
    expect third.exit_code == 0
    expect third.stdout == """

      Floor  Up         Down       Desk  Ceiling  Waiting
      3      -          -          free  free     -
      2      Abe Wes    -          -     -        -
      1      -          -          -     -        -
      Turn 3 of 32. Pink 0, Cyan 0. Cyan leads.
      Pink to move: abe-off (or hint, undo, quit)
       3. Pink  abe-off   Abe steps off on 2.
       4. Cyan  wes-off   Wes steps off at the desk on 3.

       1. Pink  abe-down  Abe steps on, going down.
          OOPS! Pink had a win: abe-up wes-up abe-off
       2. Cyan  wes-up    Wes steps on, going up.
       3. Pink  abe-off   Abe steps off on 2.
       4. Cyan  wes-off   Wes steps off at the desk on 3.
      Cyan wins 1-0.

      """
  })
}

test "a save that doesn't name its sides resumes against a clerk" with scenarios {
  with_tool(() => {
    write_file("game.txt", "# --plan 'pc//_^' --closing 32\nabe-down\nwes-up\nabe-off\n")
    result = run_command("versus --plan pc//_^ --save game.txt")
    expect result.exit_code == 0
    expect result.stdout == """
       4. Cyan  wes-off   Wes steps off at the desk on 3.

       1. Pink  abe-down  Abe steps on, going down.
          OOPS! Pink had a win: abe-up wes-up abe-off
       2. Cyan  wes-up    Wes steps on, going up.
       3. Pink  abe-off   Abe steps off on 2.
       4. Cyan  wes-off   Wes steps off at the desk on 3.
      Cyan wins 1-0.

      """
  })
}
