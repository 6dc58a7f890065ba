// Giving a saved game to `play` or `solve`.
import random
import server/scenarios { CommandResult, read_file, run_command, write_file }
import ../model { Model, any_drawing }
import ./simulated { with_tool }

const heading = "# --plan 'c/ppc^/_/_^' --closing 4"
const level_game = "abe-up\nwes-up\nabe-off\nwes-off\n"

test "play takes the plan, closing time and overtime from a save" with scenarios {
  with_tool(() => {
    write_file("game.txt", "{heading} --overtime\n{level_game}")
    result = run_command("play --file game.txt")
    expect result.exit_code == 0 and result.stdout == """
       1. Pink  abe-up    Abe steps on, going up.
       2. Cyan  wes-up    Wes steps on, going up.
       3. Pink  abe-off   Abe steps off at the desk on 4.
       4. Cyan  wes-off   Wes steps off at the desk on 3.
      Unfinished, with Pink to move.

      """
  })
}

test "solve takes them from standard input, and a building agrees if its plan does" with scenarios {
  with_tool(() => {
    result = run_command(
      "solve -b annex --file -",
      input: "{heading} --overtime\n# --pink person --cyan person\n{level_game}",
    )
    expect result.exit_code == 0 and result.stdout == """
      With perfect play from here:
       5. Pink  bob-down  Bob steps on, going down.
       6. Cyan  xan-up    Xan steps on, going up.
       7. Pink  bob-off   Bob steps off on 1.
       8. Cyan  xan-off   Xan steps off on 4.
       9. Pink  bob-up    Bob steps on, going up.
      10. Cyan  xan-up    Xan steps on, going up. Xan goes over the top.
      11. Pink  bob-off   Bob steps off on 3.
      12. Cyan  xan-off   Xan steps off on 3, upside down.
      13. Pink  bob-up    Bob steps on, going up.
      14. Cyan  xan-up    Xan steps on, going up. Bob goes over the top.
      15. Pink  bob-off   Bob steps off at the ceiling desk on 4. Xan goes over the top.
      Pink wins 2-1 in overtime.

      """
  })
}

fn expect_refusal(result: CommandResult, line: Str) {
  expect result.exit_code == 2 and result.stdout == "" and result.stderr.contains(line)
  expect read_file("replay.svg") is none
}

test "--overtime is refused for a game that was saved without it" with scenarios {
  with_tool(() => {
    write_file("game.txt", "{heading}\n{level_game}")
    expect_refusal(run_command("play -b annex --overtime --file game.txt"), heading)
  })
}

data Save { drawing: Text, closing: Int, has_overtime: Bool, moves: List<Text> }

fn Save.options(self) -> List<Text> {
  var options: List<Text> = ["--plan {@drawing}", "--closing {@closing}"]
  if @has_overtime { options.push("--overtime") }
  options
}

fn any_save(edit rng: random.Rng) -> Save {
  drawing = any_drawing(edit rng)
  (closing, has_overtime) = (rng.between(1, [6, 96][rng.below(2)]), rng.chance(0.5))
  var model = Model.new(drawing, closing, has_overtime), moves = List<Text>()
  for _ in 0..rng.below(10) {
    (word, move) = rng.choice(model.written_moves()) else break
    _ = model.play(move)
    moves.push(word)
  }

  Save { drawing, closing, has_overtime, moves }
}

// Has `versus` save it as "game", and returns that file's text.
fn Save.write(self) -> Text {
  command = "versus {@options().join(" ")} --positions 1 --cyan person --save game -o versus.svg"
  expect run_command(command, input: @moves.join("\n")).exit_code == 0
  read_file("game") else panic("it was saved")
}

test "any save is played and solved as itself, whichever of its options are given" (seed: u32)
    with scenarios {
  var rng = random.new(seed)
  save = any_save(edit rng)
  given = rng.sample(save.options(), rng.below(4)).join(" ")
  (mark, ending) = (["", "\u{feff}"][rng.below(2)], ["\n", "\r\n", "\r"][rng.below(3)])
  source = ["game", "-"][rng.below(2)]
  with_tool(() => {
    text = mark + save.write().replace("\n", ending)
    write_file("game", text)
    for command in ["play --positions 300", "solve --positions 300"] {
      spelled_out = run_command("{command} {(save.options() + save.moves).join(" ")}")
      replay = read_file("replay.svg")
      expect run_command("{command} -f {source} {given}".trim(), input: text) == spelled_out
      expect read_file("replay.svg") == replay
    }
  })
}

test "any option that names another game is refused, whatever the command" (seed: u32)
    with scenarios {
  var rng = random.new(seed)
  save = any_save(edit rng)
  var clashes: List<Text> = ["--closing {save.closing % 96 + 1}", "--plan /{save.drawing}"]
  if not save.has_overtime { clashes.push("--overtime") }
  with_tool(() => {
    text = save.write()
    for clash in clashes {
      others = save.options().filter(option => option.cut(' ').0 != clash.cut(' ').0).join(" ")
      for command in ["play -f game", "solve -f - {others}"] {
        expect_refusal(run_command("{command} {clash}", input: text), text.lines()[0])
      }

      expect run_command("versus --save game {others} {clash}")
        is CommandResult { exit_code: 2, stdout: "", .. }
      expect read_file("game") == text
    }
  })
}

test "a building or a plan agrees exactly if it has the save's desks and clerks" with scenarios {
  with_tool(() => {
    line = "# --plan 'c/^cpp/_/^_' --closing 4"
    write_file("game", line)
    for other in ["-b headquarters", "-b skyscraper", "--plan p/pcc^/_/_^", "--plan nonsense"] {
      expect_refusal(run_command("play -f game {other}"), line)
    }

    for same in ["-b annex", "--plan c/pcp^/_/_^"] {
      expect run_command("solve -f game {same}") == run_command("solve -b annex --closing 4")
    }
  })
}

test "a first line that only begins as a save's does is refused" with scenarios {
  with_tool(() => {
    for line in [
      "# --plan",
      "# --planned",
      "# --plan 'pc//_^'",
      "# --plan pc//_^ --closing 9",
      "# --plan 'pc' --closing 9",
      "# --plan 'pc//_^' --closing 0",
      "# --plan 'pc//_^' --closing 09",
      "# --plan 'pc//_^' --closing 97",
      "# --plan 'pc//_^' --closing 99999999999999999999",
      "# --plan 'pc//_^' --closing 9 --over",
      "# --plan 'pc//_^' --closing 9 --overtime --overtime",
      "# --plan 'pc//_^' --overtime --closing 9",
    ] {
      for command in ["play -f -", "solve -f - --plan pc//_^"] {
        expect_refusal(run_command(command, input: "{line}\nabe-up\n"), line)
      }
    }
  })
}

test "any other first line leaves the choice to the options" with scenarios {
  with_tool(() => {
    plain = run_command("play --plan pc//_^ abe-up")
    for start in [
      "# my plan",
      "# --closing 1",
      "\n{heading}",
      "# from\n{heading}",
      "\u{feff}\u{feff}{heading}",
    ] {
      expect run_command("play --plan pc//_^ -f -", input: "{start}\nabe-up\n") == plain
    }
  })
}

test "play goes on from a save whose plan is drawn another way, which versus refuses"
    with scenarios {
  with_tool(() => {
    text = "\u{feff}# --plan 'c/^cpp/_/^_' --closing 4\r# --pink person --cyan person\r"
      + "abe-up wes-up # so far so good\rABE-off\r"
    write_file("game.txt", text)
    played = run_command("play -b annex --file game.txt wes-off")
    expect played.exit_code == 0 and played.stdout == """
       1. Pink  abe-up    Abe steps on, going up.
       2. Cyan  wes-up    Wes steps on, going up.
       3. Pink  abe-off   Abe steps off at the desk on 4.
       4. Cyan  wes-off   Wes steps off at the desk on 3.
      Pink wins 1-1 at closing time, for getting there first.

      """

    resumed = run_command("versus -b annex --closing 4 --save game.txt", input: "wes-off\n")
    expect resumed.exit_code == 2 and resumed.stdout == "" and resumed.stderr.contains(heading)
    expect read_file("game.txt") == text
  })
}
