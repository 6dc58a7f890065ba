// What `--overtime` does to a game. Resuming one is in resuming.tests.
import server/scenarios { CommandResult, run_command }
import ./simulated { with_tool }

test "a level game plays on, which it can't without the option" with scenarios {
  with_tool(() => {
    moves = "abe-up xan-down abe-off wes-up bob-up xan-down bob-off wes-off bob-down xan-off"
    result = run_command("play -b annex --closing 8 --overtime {moves}")
    expect result.exit_code == 0
    expect result.stdout == """
       1. Pink  abe-up    Abe steps on, going up.
       2. Cyan  xan-down  Xan steps on, going down.
       3. Pink  abe-off   Abe steps off at the desk on 4.
       4. Cyan  wes-up    Wes steps on, going up.
       5. Pink  bob-up    Bob squeezes in, and Xan pops out on 2.
       6. Cyan  xan-down  Xan steps on, going down.
       7. Pink  bob-off   Bob steps off on 4. Wes goes over the top.
       8. Cyan  wes-off   Wes steps off at the ceiling desk on 4.
       9. Pink  bob-down  Bob steps on, going down.
      10. Cyan  xan-off   Xan steps off at the desk on 3.
      Cyan wins 2-1 in overtime.

      """

    for command in ["--closing 8 {moves}", "--closing 8 --overtime {moves} bob-off"] {
      refused = run_command("play -b annex {command}")
      expect refused is CommandResult { exit_code: 1, stdout: "", .. }
      expect refused.stderr.contains("the game is already over")
    }
  })
}

test "a game that isn't level ends at closing time" with scenarios {
  with_tool(() => {
    moves = "abe-down xan-up abe-off xan-off bob-up wes-down bob-off wes-off"
    result = run_command("play -b annex --closing 8 --overtime {moves}")
    expect result.exit_code == 0
    expect result.stdout == """
       1. Pink  abe-down  Abe steps on, going down.
       2. Cyan  xan-up    Xan steps on, going up.
       3. Pink  abe-off   Abe steps off on 1.
       4. Cyan  xan-off   Xan steps off at the desk on 4.
       5. Pink  bob-up    Bob steps on, going up.
       6. Cyan  wes-down  Wes steps on, going down.
       7. Pink  bob-off   Bob steps off on 4.
       8. Cyan  wes-off   Wes steps off on 2.
      Cyan wins 1-0 at closing time.

      """
  })
}

test "a squeeze can lose in overtime, and OOPS goes by the new rule from the start" with scenarios {
  with_tool(() => {
    moves = "bob-up wes-down abe-up wes-off bob-off xan-down bob-down wes-down"
    result = run_command("play -b annex --closing 6 --overtime {moves}")
    expect result.exit_code == 0
    expect result.stdout == """
       1. Pink  bob-up    Bob steps on, going up.
          OOPS! Pink had a win: abe-down wes-up bob-up xan-up bob-off wes-off abe-off xan-off abe-up xan-up abe-off
       2. Cyan  wes-down  Wes steps on, going down.
          OOPS! Cyan had a win: wes-up bob-off xan-down abe-up wes-off abe-off xan-off
       3. Pink  abe-up    Abe steps on, going up. Bob goes over the top.
       4. Cyan  wes-off   Wes steps off on 2.
       5. Pink  bob-off   Bob steps off on 3, upside down. Abe goes over the top.
          OOPS! Pink had a win: abe-off wes-up
       6. Cyan  xan-down  Xan steps on, going down.
          OOPS! Cyan had a win: wes-up abe-off wes-off
       7. Pink  bob-down  Bob steps on, going down.
          OOPS! Pink had a win: bob-up xan-off bob-off
       8. Cyan  wes-down  Wes squeezes in, and Abe pops out at the ceiling desk on 2.
          OOPS! Cyan had a win: wes-up bob-off xan-off
      Pink wins 1-0 in overtime.

      """
  })
}

test "solve plays on past closing time" with scenarios {
  with_tool(() => {
    result = run_command("solve --plan pc//_^ --closing 2 --overtime")
    expect result.exit_code == 0
    expect result.stdout == """
      With perfect play from here:
       1. Pink  abe-up    Abe steps on, going up.
       2. Cyan  wes-up    Wes steps on, going up.
       3. Pink  abe-off   Abe steps off at the desk on 3.
      Pink wins 1-0 in overtime.

      """
  })
}

test "a team that's seated on the closing turn doesn't win in overtime" with scenarios {
  with_tool(() => {
    expect run_command("solve --plan pc//_^ --closing 3 --overtime").stdout.ends_with("wins 1-0.\n")
  })
}

test "an overtime that nobody wins still ends, and says how it was decided" with scenarios {
  with_tool(() => {
    dawdling = "abe-down wes-down abe-off wes-off ".repeat(72)
    for (plan, opening, result) in [
      (
        "pc//_^",
        "abe-down wes-down abe-off wes-off",
        "Cyan wins 0-0 in overtime, for moving second.",
      ),
      (
        "pc/p/c^/_/_^",
        "bob-up xan-up bob-off xan-off",
        "Pink wins 1-1 in overtime, for getting there first.",
      ),
    ] {
      command = "play --plan {plan} --closing 4 --overtime -f -"
      expect run_command(command, input: "{opening} {dawdling}").stdout.ends_with("\n{result}\n")
      expect run_command(command, input: "{opening} {dawdling} abe-up").stderr
        == "clerks: move 293, abe-up: the game is already over\n"
    }
  })
}

test "every command takes the option, and a match that was level plays on" with scenarios {
  with_tool(() => {
    expect run_command("buildings --overtime") == run_command("buildings")
    for seed in 1..=4 {
      result = run_command("--overtime match -b annex --closing 2 --seed {seed} --pink intern")
      expect result.exit_code == 0 and result.stdout.ends_with(" wins 1-0 in overtime.\n")
    }
  })
}
