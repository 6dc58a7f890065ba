// `play` and `solve`, on written moves. Saved games are in reviewing_saves.tests.
import server/scenarios { CommandResult, read_file, run_command, write_file }
import ../replay/spectator
import ./simulated { with_tool }

test "play takes moves from the command line, a file or standard input" with scenarios {
  with_tool(() => {
    result = run_command("play --plan pc//_^ abe-up wes-up abe-off")
    expect result.exit_code == 0 and result.stdout.contains("Pink wins 1-0.")
    write_file("moves", "\u{feff}abe-up wes-up # no newline")
    expect run_command("play --plan pc//_^ -f moves abe-off") == result
    expect run_command("play --plan pc//_^ -f -", input: "abe-up wes-up abe-off") == result
  })
}

test "solve prints the best line, or admits that it can't" with scenarios {
  with_tool(() => {
    expect run_command("solve --plan pc//_^ abe-up wes-up").stdout.lines() == [
      "With perfect play from here:",
      " 3. Pink  abe-off   Abe steps off at the desk on 3.",
      "Pink wins 1-0.",
    ]
    expect run_command("solve --positions 10")
      == CommandResult { exit_code: 4, stderr: "clerks: too large to solve with --positions 10\n" }
  })
}

test "play points out a blunder, and says when it couldn't look for one" with scenarios {
  with_tool(() => {
    expect run_command("play --plan pc//_^ abe-down wes-up").stdout.lines() == [
      " 1. Pink  abe-down  Abe steps on, going down.",
      "    OOPS! Pink had a win: abe-up wes-up abe-off",
      " 2. Cyan  wes-up    Wes steps on, going up.",
      "Unfinished, with Pink to move.",
    ]
    expect run_command("play --positions 10 abe-down wes-up").stdout
      .ends_with("Moves 1-2 were too hard to judge.\n")
  })
}

test "the saved picture shows the game, and the puddle shows the win that was missed"
    with scenarios {
  with_tool(() => {
    expect run_command("play --plan pc//_^ abe-down wes-up abe-off wes-off").exit_code == 0
    views = spectator.watch(read_file("replay.svg") else "")

    // The floor that Abe is on in the tower and in the puddle, and then the caption.
    story = views.map(view => {
      floors = [view.stage(:tower), view.stage(:puddle)].map(stage => stage.figures[0].floor)
      "{floors[0]} {floors[1]} {view.caption()}"
    })

    expect story == [
      "1 1 Ride over the top, and you come out upside down.",
      "1 1 Abe steps on, going down.",
      "1 1 Pink throws away a won game with move 1, abe-down.",
      "1 2 In the puddle, Abe steps on, going up.",
      "1 3 In the puddle, Wes steps on, going up.",
      "1 3 In the puddle, Abe steps off at the desk on 3.",
      "1 3 In the puddle, Pink wins 1-0.",
      "1 1 ",
      "2 2 Wes steps on, going up.",
      "2 2 Abe steps off on 2.",
      "2 2 Wes steps off at the desk on 3.",
      "2 2 Cyan wins 1-0.",
    ]
    expect views[0].read(:scoreboard) == [
      "CLERKS SEATED", "pink:PINK pink:o", "cyan:CYAN cyan:o", "WITH PERFECT PLAY",
      "pink:PINK WINS",
    ]
    expect views[11].read(:scoreboard)
      == ["CLERKS SEATED", "pink:PINK pink:o", "cyan:CYAN cyan:*", "GAME OVER", "cyan:CYAN WINS"]
    expect views[2].banners() == ["OOPS"] and views[11].banners() == ["cyan:CYAN WINS"]
  })
}

test "the scoreboard says who wins from the last position, even if no move was judged"
    with scenarios {
  with_tool(() => {
    for (options, sign) in [
      ("--plan pc//_^", "pink:PINK WINS"),
      ("-b annex --positions 200 abe-up", "cyan:CYAN WINS"),
    ] {
      expect run_command("play {options}").exit_code == 0
      views = spectator.watch(read_file("replay.svg") else "")
      expect views[views.size - 1].read(:scoreboard).last() == sign
    }
  })
}
