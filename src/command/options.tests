// The options that choose a game, and the command lines that are refused.
import server/scenarios { CommandResult, read_file, run_command, write_file }
import ../replay/spectator
import ./simulated { with_tool }

test "buildings lists each plan as it would be typed" with scenarios {
  with_tool(() => {
    result = run_command("buildings")
    expect result.exit_code == 0 and result.stdout == """
      annex         --plan 'c/ppc^/_/_^' --closing 20
      headquarters  --plan 'pc/ppcc^/_/_^/_^' --closing 24
      skyscraper    --plan 'pc/ppcc^/pc/_/_^/_^/_^' --closing 48

      """
  })
}

test "--closing cuts a built-in game short" with scenarios {
  with_tool(() => {
    expect run_command("play -b annex --closing 1 abe-up").stdout.contains("Cyan wins 0-0")
  })
}

test "each building has its floors, clerks and closing time, and a plan closes after 32"
    with scenarios {
  with_tool(() => {
    for (options, floors, clerks, turns) in [
      ("", 5, 6, 24),
      ("-b annex", 4, 4, 20),
      ("-b skyscraper", 7, 8, 48),
      ("--plan pc/_^", 2, 2, 32),
    ] {
      expect run_command("play --positions 1000 {options}".trim()).exit_code == 0
      view = spectator.watch(read_file("replay.svg") else "")[0]
      expect view.stage(:tower).floors == floors and view.stage(:tower).figures.size == clerks
      expect view.read(:move_list)[1] == "{turns} turns to closing"
    }
  })
}

test "a bad move exits with 1, and other bad input with 2" with scenarios {
  with_tool(() => {
    expect run_command("play abe-up bob-up") == CommandResult {
      exit_code: 1,
      stderr: "clerks: move 2, bob-up: it's the other player's turn\n",
    }

    expect run_command("play -f missing")
      == CommandResult { exit_code: 2, stderr: "clerks: \"missing\": no such file or folder\n" }
    for options in ["--plan pc", "--plan pc/_^ -b annex", "--closing 0", "--closing 97"] {
      expect run_command("play {options}").exit_code == 2
    }
  })
}

test "two computers are refused, and match still refuses a person" with scenarios {
  with_tool(() => {
    for command in [
      "versus --pink boss",
      "versus --pink intern --cyan boss",
      "match --seed 1 --pink person",
    ] {
      result = run_command(command)
      expect result.exit_code == 2 and result.stdout == "" and read_file("replay.svg") is none
    }
  })
}

test "of an option that's given twice, the last counts" with scenarios {
  with_tool(() => {
    write_file("one.txt", "abe-up wes-up\n")
    write_file("two.txt", "abe-down wes-up\n")
    result = run_command("play --plan pc//_^ -f one.txt -f two.txt")
    expect result.exit_code == 0 and result.stdout == """
       1. Pink  abe-down  Abe steps on, going down.
          OOPS! Pink had a win: abe-up wes-up abe-off
       2. Cyan  wes-up    Wes steps on, going up.
      Unfinished, with Pink to move.

      """
  })
}
