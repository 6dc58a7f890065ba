// These tests give saved games to `play` and `solve`, on a simulated machine.
import server/scenarios { CommandResult, read_file, run_command, write_file }
import ./playing { with_tool }

const heading = "# --plan 'c/ppc^/_/_^' --closing 4"
const level_game = "abe-up\nwes-up\nabe-off\nwes-off\n"

test "play takes the plan, closing time and overtime from a save" with scenarios {
  with_tool(() => {
    write_file("game.txt", "{heading} --overtime\n{level_game}")
    result = run_command("play --file game.txt")
    expect result.exit_code == 0 and result.stdout == """
       1. Pink  abe-up    Abe steps on, going up.
       2. Cyan  wes-up    Wes steps on, going up.
       3. Pink  abe-off   Abe steps off at the desk on 4.
       4. Cyan  wes-off   Wes steps off at the desk on 3.
      Unfinished, with Pink to move.

      """
  })
}

test "solve takes them from standard input, and a building agrees if its plan does" with scenarios {
  with_tool(() => {
    result = run_command(
      "solve -b annex --file -",
      input: "{heading} --overtime\n# --pink person --cyan person\n{level_game}",
    )
    expect result.exit_code == 0 and result.stdout == """
      With perfect play from here:
       5. Pink  bob-down  Bob steps on, going down.
       6. Cyan  xan-up    Xan steps on, going up.
       7. Pink  bob-off   Bob steps off on 1.
       8. Cyan  xan-off   Xan steps off on 4.
       9. Pink  bob-up    Bob steps on, going up.
      10. Cyan  xan-up    Xan steps on, going up. Xan goes over the top.
      11. Pink  bob-off   Bob steps off on 3.
      12. Cyan  xan-off   Xan steps off on 3, upside down.
      13. Pink  bob-up    Bob steps on, going up.
      14. Cyan  xan-up    Xan steps on, going up. Bob goes over the top.
      15. Pink  bob-off   Bob steps off at the ceiling desk on 4. Xan goes over the top.
      Pink wins 2-1 in overtime.

      """
  })
}

fn expect_refusal(result: CommandResult, line: Str) {
  expect result.exit_code == 2 and result.stdout == "" and result.stderr.contains(line)
  expect read_file("replay.svg") is none
}

test "--overtime is refused for a game that was saved without it" with scenarios {
  with_tool(() => {
    write_file("game.txt", "{heading}\n{level_game}")
    expect_refusal(run_command("play -b annex --overtime --file game.txt"), heading)
  })
}
