// What `--overtime` does to a game, in each command.
import server/scenarios { CommandResult, read_file, run_command, write_file }
import ./simulated { with_tool }

test "a level game plays on, which it can't without the option" with scenarios {
  with_tool(() => {
    moves = "abe-up xan-down abe-off wes-up bob-up xan-down bob-off wes-off bob-down xan-off"
    result = run_command("play -b annex --closing 8 --overtime {moves}")
    expect result.exit_code == 0
    expect result.stdout == """
       1. Pink  abe-up    Abe steps on, going up.
       2. Cyan  xan-down  Xan steps on, going down.
       3. Pink  abe-off   Abe steps off at the desk on 4.
       4. Cyan  wes-up    Wes steps on, going up.
       5. Pink  bob-up    Bob squeezes in, and Xan pops out on 2.
       6. Cyan  xan-down  Xan steps on, going down.
       7. Pink  bob-off   Bob steps off on 4. Wes goes over the top.
       8. Cyan  wes-off   Wes steps off at the ceiling desk on 4.
       9. Pink  bob-down  Bob steps on, going down.
      10. Cyan  xan-off   Xan steps off at the desk on 3.
      Cyan wins 2-1 in overtime.

      """

    for command in ["--closing 8 {moves}", "--closing 8 --overtime {moves} bob-off"] {
      refused = run_command("play -b annex {command}")
      expect refused is CommandResult { exit_code: 1, stdout: "", .. }
      expect refused.stderr.contains("the game is already over")
    }
  })
}

test "a game that isn't level ends at closing time" with scenarios {
  with_tool(() => {
    moves = "abe-down xan-up abe-off xan-off bob-up wes-down bob-off wes-off"
    result = run_command("play -b annex --closing 8 --overtime {moves}")
    expect result.exit_code == 0
    expect result.stdout == """
       1. Pink  abe-down  Abe steps on, going down.
       2. Cyan  xan-up    Xan steps on, going up.
       3. Pink  abe-off   Abe steps off on 1.
       4. Cyan  xan-off   Xan steps off at the desk on 4.
       5. Pink  bob-up    Bob steps on, going up.
       6. Cyan  wes-down  Wes steps on, going down.
       7. Pink  bob-off   Bob steps off on 4.
       8. Cyan  wes-off   Wes steps off on 2.
      Cyan wins 1-0 at closing time.

      """
  })
}

test "a squeeze can lose in overtime, and OOPS goes by the new rule from the start" with scenarios {
  with_tool(() => {
    moves = "bob-up wes-down abe-up wes-off bob-off xan-down bob-down wes-down"
    result = run_command("play -b annex --closing 6 --overtime {moves}")
    expect result.exit_code == 0
    expect result.stdout == """
       1. Pink  bob-up    Bob steps on, going up.
          OOPS! Pink had a win: abe-down wes-up bob-up xan-up bob-off wes-off abe-off xan-off abe-up xan-up abe-off
       2. Cyan  wes-down  Wes steps on, going down.
          OOPS! Cyan had a win: wes-up bob-off xan-down abe-up wes-off abe-off xan-off
       3. Pink  abe-up    Abe steps on, going up. Bob goes over the top.
       4. Cyan  wes-off   Wes steps off on 2.
       5. Pink  bob-off   Bob steps off on 3, upside down. Abe goes over the top.
          OOPS! Pink had a win: abe-off wes-up
       6. Cyan  xan-down  Xan steps on, going down.
          OOPS! Cyan had a win: wes-up abe-off wes-off
       7. Pink  bob-down  Bob steps on, going down.
          OOPS! Pink had a win: bob-up xan-off bob-off
       8. Cyan  wes-down  Wes squeezes in, and Abe pops out at the ceiling desk on 2.
          OOPS! Cyan had a win: wes-up bob-off xan-off
      Pink wins 1-0 in overtime.

      """
  })
}

test "solve plays on past closing time" with scenarios {
  with_tool(() => {
    result = run_command("solve --plan pc//_^ --closing 2 --overtime")
    expect result.exit_code == 0
    expect result.stdout == """
      With perfect play from here:
       1. Pink  abe-up    Abe steps on, going up.
       2. Cyan  wes-up    Wes steps on, going up.
       3. Pink  abe-off   Abe steps off at the desk on 3.
      Pink wins 1-0 in overtime.

      """
  })
}

test "a team that's seated on the closing turn doesn't win in overtime" with scenarios {
  with_tool(() => {
    expect run_command("solve --plan pc//_^ --closing 3 --overtime").stdout.ends_with("wins 1-0.\n")
  })
}

test "an overtime that nobody wins still ends, and says how it was decided" with scenarios {
  with_tool(() => {
    dawdling = "abe-down wes-down abe-off wes-off ".repeat(72)
    for (plan, opening, result) in [
      (
        "pc//_^",
        "abe-down wes-down abe-off wes-off",
        "Cyan wins 0-0 in overtime, for moving second.",
      ),
      (
        "pc/p/c^/_/_^",
        "bob-up xan-up bob-off xan-off",
        "Pink wins 1-1 in overtime, for getting there first.",
      ),
    ] {
      command = "play --plan {plan} --closing 4 --overtime -f -"
      expect run_command(command, input: "{opening} {dawdling}").stdout.ends_with("\n{result}\n")
      expect run_command(command, input: "{opening} {dawdling} abe-up").stderr
        == "clerks: move 293, abe-up: the game is already over\n"
    }
  })
}

test "every command takes the option, and a match that was level plays on" with scenarios {
  with_tool(() => {
    expect run_command("buildings --overtime") == run_command("buildings")
    for seed in 1..=4 {
      result = run_command("--overtime match -b annex --closing 2 --seed {seed} --pink intern")
      expect result.exit_code == 0 and result.stdout.ends_with(" wins 1-0 in overtime.\n")
    }
  })
}

const heading = "# --plan 'c/ppc^/_/_^' --closing 6"
const opening_moves = "abe-down\nxan-down\nbob-down\nxan-off\nbob-off\n"

test "a saved game resumes only with the same choice" with scenarios {
  with_tool(() => {
    command = "versus -b annex --closing 6 --save game.txt"
    for (saved, other) in [("", " --overtime"), (" --overtime", "")] {
      text = "{heading}{saved}\n{opening_moves}"
      write_file("game.txt", text)
      expect run_command("{command}{other}") is CommandResult { exit_code: 2, stdout: "", .. }
      expect read_file("game.txt") == text
      expect run_command("{command}{saved} --cyan person").exit_code == 0
      expect read_file("game.txt")
        == "{heading}{saved}\n# --pink person --cyan person\n{opening_moves}"
    }
  })
}

test "undo goes back across closing time, and the game resumes in overtime" with scenarios {
  with_tool(() => {
    command = "versus -b annex --closing 6 --overtime --cyan person --save game.txt"
    write_file("game.txt", "{heading} --overtime\n{opening_moves}")
    first = run_command(command, input: "wes-up\nhint\nundo\nwes-up\nbob-up\n")
    expect first.exit_code == 0
    expect first.stdout == """

      Floor  Up         Down       Desk  Ceiling  Waiting
      4      Abe        -          free  free     -
      3      -          -          free  -        -
      2      -          -          -     free     -
      1      -          -          -     -        Bob Wes Xan
      Turn 6 of 6. Pink 0, Cyan 0. Nobody leads.
      Cyan to move: wes-up wes-down xan-up xan-down (or hint, undo, quit)
       6. Cyan  wes-up    Wes steps on, going up. Abe goes over the top.

      Floor  Up         Down       Desk  Ceiling  Waiting
      4      -          Abe^       free  free     -
      3      -          -          free  -        -
      2      Wes        -          -     free     -
      1      -          -          -     -        Bob Xan
      Turn 7, overtime. Pink 0, Cyan 0. Nobody leads.
      Pink to move: abe-off bob-up bob-down (or hint, undo, quit)
      abe-off   wins on turn 7
      bob-up    loses on turn 8
      bob-down  loses on turn 8

      Floor  Up         Down       Desk  Ceiling  Waiting
      4      Abe        -          free  free     -
      3      -          -          free  -        -
      2      -          -          -     free     -
      1      -          -          -     -        Bob Wes Xan
      Turn 6 of 6. Pink 0, Cyan 0. Nobody leads.
      Cyan to move: wes-up wes-down xan-up xan-down (or hint, undo, quit)
       6. Cyan  wes-up    Wes steps on, going up. Abe goes over the top.

      Floor  Up         Down       Desk  Ceiling  Waiting
      4      -          Abe^       free  free     -
      3      -          -          free  -        -
      2      Wes        -          -     free     -
      1      -          -          -     -        Bob Xan
      Turn 7, overtime. Pink 0, Cyan 0. Nobody leads.
      Pink to move: abe-off bob-up bob-down (or hint, undo, quit)
       7. Pink  bob-up    Bob steps on, going up.

      Floor  Up         Down       Desk  Ceiling  Waiting
      4      -          -          free  free     -
      3      Wes        Abe^       free  -        -
      2      Bob        -          -     free     -
      1      -          -          -     -        Xan
      Turn 8, overtime. Pink 0, Cyan 0. Nobody leads.
      Cyan to move: wes-off xan-up xan-down (or hint, undo, quit)

       1. Pink  abe-down  Abe steps on, going down.
       2. Cyan  xan-down  Xan steps on, going down.
       3. Pink  bob-down  Bob steps on, going down.
       4. Cyan  xan-off   Xan steps off on 1.
       5. Pink  bob-off   Bob steps off on 1.
       6. Cyan  wes-up    Wes steps on, going up. Abe goes over the top.
       7. Pink  bob-up    Bob steps on, going up.
          OOPS! Pink had a win: abe-off
      Unfinished, with Cyan to move.

      """

    second = run_command("{command} --pink boss", input: "xan-up\n")
    expect second.exit_code == 0
    expect second.stdout == """

      Floor  Up         Down       Desk  Ceiling  Waiting
      4      -          -          free  free     -
      3      Wes        Abe^       free  -        -
      2      Bob        -          -     free     -
      1      -          -          -     -        Xan
      Turn 8, overtime. Pink 0, Cyan 0. Nobody leads.
      Cyan to move: wes-off xan-up xan-down (or hint, undo, quit)
       8. Cyan  xan-up    Xan steps on, going up.
       9. Pink  bob-off   Bob steps off at the desk on 3. Wes goes over the top.

       1. Pink  abe-down  Abe steps on, going down.
       2. Cyan  xan-down  Xan steps on, going down.
       3. Pink  bob-down  Bob steps on, going down.
       4. Cyan  xan-off   Xan steps off on 1.
       5. Pink  bob-off   Bob steps off on 1.
       6. Cyan  wes-up    Wes steps on, going up. Abe goes over the top.
       7. Pink  bob-up    Bob steps on, going up.
          OOPS! Pink had a win: abe-off
       8. Cyan  xan-up    Xan steps on, going up.
          OOPS! Cyan had a win: wes-off
       9. Pink  bob-off   Bob steps off at the desk on 3. Wes goes over the top.
      Pink wins 1-0 in overtime.

      """
    expect read_file("game.txt")
      == "{heading} --overtime\n# --pink boss --cyan person\n"
        + "{opening_moves}wes-up\nbob-up\nxan-up\nbob-off\n"
  })
}
