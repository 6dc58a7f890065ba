// These tests run the real main on a simulated machine.
import server/scenarios { CommandResult, read_file, run_command, write_file }

fn with_tool(scene: fn()) { scenarios.run(main, autostart: false, scene) }

test "buildings lists each plan as it would be typed" with scenarios {
  with_tool(() => {
    expect run_command("buildings").stdout.lines()[0]
      == "annex         --plan 'c/ppc^/_/_^' --closing 20"
  })
}

test "play takes moves from the command line, a file or standard input" with scenarios {
  with_tool(() => {
    result = run_command("play --plan pc//_^ abe-up wes-up abe-off")
    expect result.exit_code == 0 and result.stdout.contains("Pink wins 1-0.")
    write_file("moves", "\u{feff}abe-up wes-up # no newline")
    expect run_command("play --plan pc//_^ -f moves abe-off") == result
    expect run_command("play --plan pc//_^ -f -", input: "abe-up wes-up abe-off") == result
  })
}

test "--closing cuts a built-in game short" with scenarios {
  with_tool(() => {
    expect run_command("play -b annex --closing 1 abe-up").stdout.contains("Cyan wins 0-0")
  })
}

test "a bad move exits with 1, and other bad input with 2" with scenarios {
  with_tool(() => {
    expect run_command("play abe-up bob-up") == CommandResult {
      exit_code: 1,
      stderr: "clerks: move 2, bob-up: it's the other player's turn\n",
    }

    expect run_command("play -f missing")
      == CommandResult { exit_code: 2, stderr: "clerks: \"missing\": no such file or folder\n" }
    for options in ["--plan pc", "--plan pc/_^ -b annex", "--closing 0", "--closing 97"] {
      expect run_command("play {options}").exit_code == 2
    }
  })
}

test "solve prints the best line, or admits that it can't" with scenarios {
  with_tool(() => {
    expect run_command("solve --plan pc//_^ abe-up wes-up").stdout.lines() == [
      "With perfect play from here:",
      " 3. Pink  abe-off   Abe steps off at the desk on 3.",
      "Pink wins 1-0.",
    ]
    expect run_command("solve --positions 10")
      == CommandResult { exit_code: 4, stderr: "clerks: too large to solve with --positions 10\n" }
  })
}

test "play points out a blunder, and says when it couldn't look for one" with scenarios {
  with_tool(() => {
    expect run_command("play --plan pc//_^ abe-down wes-up").stdout.lines() == [
      " 1. Pink  abe-down  Abe steps on, going down.",
      "    OOPS! Pink had a win: abe-up wes-up abe-off",
      " 2. Cyan  wes-up    Wes steps on, going up.",
      "Unfinished, with Pink to move.",
    ]
    expect run_command("play --positions 10 abe-down wes-up").stdout
      .ends_with("Moves 1-2 were too hard to judge.\n")
  })
}

test "a match's moves give the same transcript when they're played as written" with scenarios {
  with_tool(() => {
    result = run_command("match -b annex --seed 3 --cyan intern")
    numbered = result.stdout.lines().filter(line => line.bytes[2] == '.')
    moves = numbered.map(line => line[10..18].trim()).join(" ")
    expect result.exit_code == 0 and run_command("play -b annex {moves}") == result
  })
}

test "the replay goes to replay.svg, or where --out says, but never over the moves" with scenarios {
  with_tool(() => {
    write_file("moves", "abe-up")
    expect run_command("play -b annex -f moves").exit_code == 0
    expect run_command("play -b annex -f moves -o other.svg").exit_code == 0
    expect read_file("replay.svg") is some(svg) and svg.starts_with("<svg ")
    expect read_file("other.svg") == read_file("replay.svg")
    expect run_command("play -b annex -f moves -o ./moves").exit_code == 2
    expect read_file("moves") == "abe-up"
    expect run_command("play -b annex -o missing/replay.svg").exit_code == 3
  })
}
