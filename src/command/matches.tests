// `match`, in which the computer plays both sides.
import server/scenarios { CommandResult, read_file, run_command }
import ../commentary
import ../players { play_match }
import ../replay/replay
import ../review { Review }
import ../sample_games { annex }
import ./simulated { with_tool }

test "a match's moves give the same transcript when they're played as written" with scenarios {
  with_tool(() => {
    result = run_command("match -b annex --seed 3 --cyan intern")
    numbered = result.stdout.lines().filter(line => line.bytes[2] == '.')
    moves = numbered.map(line => line[10..18].trim()).join(" ")
    expect result.exit_code == 0 and run_command("play -b annex {moves}") == result
  })
}

test "match prints and saves the game that its options ask for" with scenarios {
  with_tool(() => {
    start = annex(closing: 15)
    for (seed, positions) in [(7, 100_000), (8, 300)] {
      options = "--seed {seed} --positions {positions} --pink boss --cyan intern -o m.svg"
      result = run_command("match -b annex --closing 15 {options}")
      review = Review.new(play_match(start, :boss, :intern, u64(seed), positions), positions)
      expect result == CommandResult { stdout: commentary.reviewed_transcript(review) }
      expect read_file("m.svg") == replay.svg(review)
    }
  })
}

test "a boss who couldn't solve the opening still keeps a win that's within reach" with scenarios {
  with_tool(() => {
    result = run_command("match -b annex --seed 107 --positions 532 --pink boss --cyan intern")
    expect result.exit_code == 0 and result.stdout.contains("too hard to judge")
    expect not result.stdout.contains("OOPS! Pink")
  })
}

test "two bosses play the annex perfectly" with scenarios {
  with_tool(() => {
    result = run_command("match -b annex --closing 14 --seed 9 --pink boss --cyan boss")
    expect result.exit_code == 0 and result.stdout == """
       1. Pink  abe-down  Abe steps on, going down.
       2. Cyan  wes-down  Wes steps on, going down.
       3. Pink  bob-up    Bob steps on, going up.
       4. Cyan  xan-up    Xan squeezes in, and Abe pops out on 2.
       5. Pink  bob-off   Bob steps off at the desk on 4.
       6. Cyan  xan-off   Xan steps off on 4. Wes goes over the top.
       7. Pink  abe-down  Abe steps on, going down.
       8. Cyan  wes-off   Wes steps off on 3, upside down.
       9. Pink  abe-off   Abe steps off on 1.
      10. Cyan  wes-up    Wes steps on, going up.
      11. Pink  abe-up    Abe steps on, going up. Wes goes over the top.
      12. Cyan  wes-off   Wes steps off on 4.
      13. Pink  abe-off   Abe steps off at the desk on 3.
      Pink wins 2-0.

      """
  })
}
