// These tests run the real main on a simulated machine.
import server/scenarios { CommandResult, read_file, run_command, write_file }
import ./command/simulated { with_tool }
import ./players { play_match }
import ./replay/spectator

test "buildings lists each plan as it would be typed" with scenarios {
  with_tool(() => {
    expect run_command("buildings").stdout.lines()[0]
      == "annex         --plan 'c/ppc^/_/_^' --closing 20"
  })
}

test "play takes moves from the command line, a file or standard input" with scenarios {
  with_tool(() => {
    result = run_command("play --plan pc//_^ abe-up wes-up abe-off")
    expect result.exit_code == 0 and result.stdout.contains("Pink wins 1-0.")
    write_file("moves", "\u{feff}abe-up wes-up # no newline")
    expect run_command("play --plan pc//_^ -f moves abe-off") == result
    expect run_command("play --plan pc//_^ -f -", input: "abe-up wes-up abe-off") == result
  })
}

test "--closing cuts a built-in game short" with scenarios {
  with_tool(() => {
    expect run_command("play -b annex --closing 1 abe-up").stdout.contains("Cyan wins 0-0")
  })
}

test "a bad move exits with 1, and other bad input with 2" with scenarios {
  with_tool(() => {
    expect run_command("play abe-up bob-up") == CommandResult {
      exit_code: 1,
      stderr: "clerks: move 2, bob-up: it's the other player's turn\n",
    }

    expect run_command("play -f missing")
      == CommandResult { exit_code: 2, stderr: "clerks: \"missing\": no such file or folder\n" }
    for options in ["--plan pc", "--plan pc/_^ -b annex", "--closing 0", "--closing 97"] {
      expect run_command("play {options}").exit_code == 2
    }
  })
}

test "solve prints the best line, or admits that it can't" with scenarios {
  with_tool(() => {
    expect run_command("solve --plan pc//_^ abe-up wes-up").stdout.lines() == [
      "With perfect play from here:",
      " 3. Pink  abe-off   Abe steps off at the desk on 3.",
      "Pink wins 1-0.",
    ]
    expect run_command("solve --positions 10")
      == CommandResult { exit_code: 4, stderr: "clerks: too large to solve with --positions 10\n" }
  })
}

test "play points out a blunder, and says when it couldn't look for one" with scenarios {
  with_tool(() => {
    expect run_command("play --plan pc//_^ abe-down wes-up").stdout.lines() == [
      " 1. Pink  abe-down  Abe steps on, going down.",
      "    OOPS! Pink had a win: abe-up wes-up abe-off",
      " 2. Cyan  wes-up    Wes steps on, going up.",
      "Unfinished, with Pink to move.",
    ]
    expect run_command("play --positions 10 abe-down wes-up").stdout
      .ends_with("Moves 1-2 were too hard to judge.\n")
  })
}

test "a match's moves give the same transcript when they're played as written" with scenarios {
  with_tool(() => {
    result = run_command("match -b annex --seed 3 --cyan intern")
    numbered = result.stdout.lines().filter(line => line.bytes[2] == '.')
    moves = numbered.map(line => line[10..18].trim()).join(" ")
    expect result.exit_code == 0 and run_command("play -b annex {moves}") == result
  })
}

test "the replay goes to replay.svg, or where --out says, but never over the moves" with scenarios {
  with_tool(() => {
    write_file("moves", "abe-up")
    expect run_command("play -b annex -f moves").exit_code == 0
    expect run_command("play -b annex -f moves -o other.svg").exit_code == 0
    expect read_file("replay.svg") is some(svg) and svg.starts_with("<svg ")
    expect read_file("other.svg") == read_file("replay.svg")
    expect run_command("play -b annex -f moves -o ./moves").exit_code == 2
    expect read_file("moves") == "abe-up"
    expect run_command("play -b annex -o missing/replay.svg").exit_code == 3
  })
}

test "the saved picture shows the game, and the puddle shows the win that was missed"
    with scenarios {
  with_tool(() => {
    expect run_command("play --plan pc//_^ abe-down wes-up abe-off wes-off").exit_code == 0
    views = spectator.watch(read_file("replay.svg") else "")

    // The floor that Abe is on in the tower and in the puddle, and then the caption.
    story = views.map(view => {
      floors = [view.stage(:tower), view.stage(:puddle)].map(stage => stage.figures[0].floor)
      "{floors[0]} {floors[1]} {view.caption()}"
    })

    expect story == [
      "1 1 Ride over the top, and you come out upside down.",
      "1 1 Abe steps on, going down.",
      "1 1 Pink throws away a won game with move 1, abe-down.",
      "1 2 In the puddle, Abe steps on, going up.",
      "1 3 In the puddle, Wes steps on, going up.",
      "1 3 In the puddle, Abe steps off at the desk on 3.",
      "1 3 In the puddle, Pink wins 1-0.",
      "1 1 ",
      "2 2 Wes steps on, going up.",
      "2 2 Abe steps off on 2.",
      "2 2 Wes steps off at the desk on 3.",
      "2 2 Cyan wins 1-0.",
    ]
    expect views[0].read(:scoreboard) == [
      "CLERKS SEATED", "pink:PINK pink:o", "cyan:CYAN cyan:o", "WITH PERFECT PLAY",
      "pink:PINK WINS",
    ]
    expect views[11].read(:scoreboard)
      == ["CLERKS SEATED", "pink:PINK pink:o", "cyan:CYAN cyan:*", "GAME OVER", "cyan:CYAN WINS"]
    expect views[2].banners() == ["OOPS"] and views[11].banners() == ["cyan:CYAN WINS"]
  })
}

test "the scoreboard says who wins from the last position, even if no move was judged"
    with scenarios {
  with_tool(() => {
    for (options, sign) in [
      ("--plan pc//_^", "pink:PINK WINS"),
      ("-b annex --positions 200 abe-up", "cyan:CYAN WINS"),
    ] {
      expect run_command("play {options}").exit_code == 0
      views = spectator.watch(read_file("replay.svg") else "")
      expect views[views.size - 1].read(:scoreboard).last() == sign
    }
  })
}

test "match prints and saves the game that its options ask for" with scenarios {
  with_tool(() => {
    start = Game.new(Plan.parse(Office.annex.drawing, 15))
    for (seed, positions) in [(7, 100_000), (8, 300)] {
      options = "--seed {seed} --positions {positions} --pink boss --cyan intern -o m.svg"
      result = run_command("match -b annex --closing 15 {options}")
      review = Review.new(play_match(start, :boss, :intern, u64(seed), positions), positions)
      expect result == CommandResult { stdout: commentary.reviewed_transcript(review) }
      expect read_file("m.svg") == replay.svg(review)
    }
  })
}

test "a boss who couldn't solve the opening still keeps a win that's within reach" with scenarios {
  with_tool(() => {
    result = run_command("match -b annex --seed 107 --positions 532 --pink boss --cyan intern")
    expect result.exit_code == 0 and result.stdout.contains("too hard to judge")
    expect not result.stdout.contains("OOPS! Pink")
  })
}

test "each building has its floors, clerks and closing time, and a plan closes after 32"
    with scenarios {
  with_tool(() => {
    for (options, floors, clerks, turns) in [
      ("", 5, 6, 24),
      ("-b annex", 4, 4, 20),
      ("-b skyscraper", 7, 8, 48),
      ("--plan pc/_^", 2, 2, 32),
    ] {
      expect run_command("play --positions 1000 {options}".trim()).exit_code == 0
      view = spectator.watch(read_file("replay.svg") else "")[0]
      expect view.stage(:tower).floors == floors and view.stage(:tower).figures.size == clerks
      expect view.read(:move_list)[1] == "{turns} turns to closing"
    }
  })
}

test "an illegal move leaves the earlier replay alone, and a legal game replaces it"
    with scenarios {
  with_tool(() => {
    write_file("replay.svg", "earlier")
    expect run_command("play -b annex abe-up wes-off").exit_code == 1
    expect read_file("replay.svg") == "earlier"
    expect run_command("play -b annex abe-up").exit_code == 0
    expect read_file("replay.svg") is some(svg) and svg.starts_with("<svg ")
  })
}
