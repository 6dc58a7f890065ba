// Playing `versus`: typed moves, hints, undo and the computer's replies.
import server/scenarios { becomes_true, read_file, run_command, start_command }
import ../commentary
import ../history { History }
import ../notation
import ../players { Player }
import ../sample_games { annex }
import ./simulated { with_tool }

const two_people = "versus --plan pc//_^ --cyan person"

test "however it ends, it prints and saves what play would" with scenarios {
  with_tool(() => {
    for (typed, moves) in [
      ("", ""),
      ("abe-down\nwes-up", "abe-down wes-up"),
      ("abe-down\r\n\t QUIT \r\nwes-up\r\n", "abe-down"),
      ("abe-up\nwes-up\nabe-off\nwes-off\n", "abe-up wes-up abe-off"),
    ] {
      played = run_command("{two_people} -o versus.svg", input: typed)
      expect played.exit_code == 0 and played.stderr == ""
      expect played.stdout.ends_with("\n\n" + run_command("play --plan pc//_^ {moves}").stdout)
      expect read_file("versus.svg") is some(svg) and read_file("replay.svg") == svg
    }

    expect run_command("{two_people} -o missing/replay.svg").exit_code == 3
  })
}

test "a mistyped line gets play's complaint, and changes nothing" with scenarios {
  with_tool(() => {
    clean = run_command(two_people, input: "abe-up\nwes-up\n")
    for word in ["abe-off", "WES-off", "xan-up", "wes", "quit!", "é"] {
      result = run_command(two_people, input: "abe-up\n{word}\nwes-up\n")
      expect result.exit_code == 0 and result.stdout == clean.stdout
      expect result.stderr == run_command("play --plan pc//_^ abe-up {word}").stderr
    }

    for line in ["wes-down abe-off".bytes, "wes-down # why not", "# note", "quit now", [0xff, 0]] {
      result = run_command(two_people, input: concat(["abe-up\n", line, "\nwes-up\n"]))
      expect result.exit_code == 0 and result.stdout == clean.stdout
      expect result.stderr.lines() is [complaint] and complaint.contains("expected a clerk")
    }
  })
}

test "everything is shown before it waits, and a finished game doesn't wait" with scenarios {
  with_tool(() => {
    game = start_command(two_people)
    for (prompt, move) in [
      ("Pink to move: abe-up abe-down", "abe-up"),
      ("Cyan to move: wes-up wes-down", "wes-up"),
      ("Pink to move: abe-off", "abe-off"),
    ] {
      expect becomes_true(1s, () => game.stdout().ends_with("{prompt} (or hint, undo, quit)\n"))
      game.type_text("{move}\n")
    }

    expect game.wait_for_exit(1s) == 0 and game.stdout().ends_with("Pink wins 1-0.\n")
  })
}

// Plays the first legal move for the person, and returns what he typed and the whole game.
fn rehearse(computer: Player, computer_turn: Int, seed: u64, positions: Int) -> (Text, History) {
  var history = History.new(annex(closing: 14)), typed = ""
  while history.now.moves().first() is some(first) {
    if history.turns.size % 2 == computer_turn {
      history.play(players.reply(computer, history, seed, positions))
    } else {
      typed.add("{notation.write_move(first)}\n")
      history.play(first)
    }
  }

  (typed, history)
}

test "the computer is the one that the options ask for, and a clerk with seed 0 by default"
    with scenarios {
  with_tool(() => {
    for (options, (typed, history)) in [
      ("", rehearse(:clerk, 1, 0, 4_000_000)),
      ("--seed 7", rehearse(:clerk, 1, 7, 4_000_000)),
      ("--cyan intern --seed 8", rehearse(:intern, 1, 8, 4_000_000)),
      ("--pink boss --cyan person --positions 1", rehearse(:boss, 0, 0, 1)),
    ] {
      result = run_command("versus -b annex --closing 14 {options}", input: typed)
      expect result.exit_code == 0 and result.stderr == ""

      // Each move is printed as it's made, and again at the end.
      transcript = history.turns.map(commentary.transcript_line).join("")
      printed = result.stdout.lines().filter(line => line.get(2) == '.')
      expect printed == transcript.repeat(2).lines()
    }
  })
}

fn boards(output: Str) -> List<Text> {
  output.split_text("\nFloor").list()[1..].map(rest => "Floor{rest.cut(')').0})\n")
}

test "undo takes back one move between two people, and can be repeated" with scenarios {
  with_tool(() => {
    result = run_command(two_people, input: "abe-down\nwes-up\nundo\n UNDO\nundo\nabe-up\n")
    [first, second, _, undone, undone_twice, _] = boards(result.stdout) else panic("six boards")
    expect undone == second and undone_twice == first
    expect result.stdout.contains("{first}Nothing to undo.\n 1. Pink  abe-up ")
    expect result.stdout.ends_with("\n\n" + run_command("play --plan pc//_^ abe-up").stdout)
  })
}

test "undo takes back the computer's reply too, but never its opening move" with scenarios {
  with_tool(() => {
    command = "versus -b annex --closing 14 --pink intern --cyan person"
    result = run_command(command, input: "wes-up\nundo\nundo\nwes-up\n")
    [first, second, undone, redone] = boards(result.stdout) else panic("four boards")
    expect undone == first and redone == second and first.contains("Turn 2 of 14.")
    expect result.stdout.contains("{second}\n{first}Nothing to undo.\n 2. Cyan  wes-up ")
  })
}

test "two people play to the end, and OOPS waits until then" with scenarios {
  with_tool(() => {
    result = run_command(
      "versus --plan pc//_^ --cyan person",
      input: "abe-off\nabe-down wes-up\n\n  ABE-Down \nwes-up\nabe-off\nwes-off\nhint\n",
    )
    expect result.exit_code == 0
    expect result.stdout == """

      Floor  Up         Down       Desk  Ceiling  Waiting
      3      -          -          free  free     -
      2      -          -          -     -        -
      1      -          -          -     -        Abe Wes
      Turn 1 of 32. Pink 0, Cyan 0. Cyan leads.
      Pink to move: abe-up abe-down (or hint, undo, quit)
       1. Pink  abe-down  Abe steps on, going down.

      Floor  Up         Down       Desk  Ceiling  Waiting
      3      -          -          free  free     -
      2      -          -          -     -        -
      1      Abe        -          -     -        Wes
      Turn 2 of 32. Pink 0, Cyan 0. Cyan leads.
      Cyan to move: wes-up wes-down (or hint, undo, quit)
       2. Cyan  wes-up    Wes steps on, going up.

      Floor  Up         Down       Desk  Ceiling  Waiting
      3      -          -          free  free     -
      2      Abe Wes    -          -     -        -
      1      -          -          -     -        -
      Turn 3 of 32. Pink 0, Cyan 0. Cyan leads.
      Pink to move: abe-off (or hint, undo, quit)
       3. Pink  abe-off   Abe steps off on 2.

      Floor  Up         Down       Desk  Ceiling  Waiting
      3      Wes        -          free  free     -
      2      -          -          -     -        Abe
      1      -          -          -     -        -
      Turn 4 of 32. Pink 0, Cyan 0. Cyan leads.
      Cyan to move: wes-off (or hint, undo, quit)
       4. Cyan  wes-off   Wes steps off at the desk on 3.

       1. Pink  abe-down  Abe steps on, going down.
          OOPS! Pink had a win: abe-up wes-up abe-off
       2. Cyan  wes-up    Wes steps on, going up.
       3. Pink  abe-off   Abe steps off on 2.
       4. Cyan  wes-off   Wes steps off at the desk on 3.
      Cyan wins 1-0.

      """
    expect result.stderr.lines() == [
      "clerks: move 1, abe-off: that clerk isn't in a cabin",
      "clerks: move 1, abe-down wes-up: expected a clerk and a step, as in abe-up, abe-down or abe-off",
    ]
  })
}

test "a person asks for hints against a boss, and takes a move back" with scenarios {
  with_tool(() => {
    result = run_command(
      "versus -b annex --cyan boss",
      input: "undo\nhint\nabe-up\nhint\nundo\nabe-down\nquit\nbob-up\n",
    )
    expect result.exit_code == 0
    expect result.stdout == """

      Floor  Up         Down       Desk  Ceiling  Waiting
      4      -          -          free  free     -
      3      -          -          free  -        -
      2      -          -          -     free     Abe Bob Xan
      1      -          -          -     -        Wes
      Turn 1 of 20. Pink 0, Cyan 0. Cyan leads.
      Pink to move: abe-up abe-down bob-up bob-down (or hint, undo, quit)
      Nothing to undo.
      abe-up    loses on turn 8
      abe-down  wins on turn 13
      bob-up    loses on turn 8
      bob-down  wins on turn 13
       1. Pink  abe-up    Abe steps on, going up.
       2. Cyan  wes-up    Wes steps on, going up.

      Floor  Up         Down       Desk  Ceiling  Waiting
      4      Abe        -          free  free     -
      3      -          -          free  -        -
      2      Wes        -          -     free     Bob Xan
      1      -          -          -     -        -
      Turn 3 of 20. Pink 0, Cyan 0. Cyan leads.
      Pink to move: abe-off bob-up bob-down (or hint, undo, quit)
      abe-off   loses on turn 8
      bob-up    loses on turn 8
      bob-down  loses on turn 8

      Floor  Up         Down       Desk  Ceiling  Waiting
      4      -          -          free  free     -
      3      -          -          free  -        -
      2      -          -          -     free     Abe Bob Xan
      1      -          -          -     -        Wes
      Turn 1 of 20. Pink 0, Cyan 0. Cyan leads.
      Pink to move: abe-up abe-down bob-up bob-down (or hint, undo, quit)
       1. Pink  abe-down  Abe steps on, going down.
       2. Cyan  wes-down  Wes steps on, going down.

      Floor  Up         Down       Desk  Ceiling  Waiting
      4      -          -          free  free     -
      3      -          -          free  -        -
      2      -          -          -     free     Bob Xan
      1      Abe Wes    -          -     -        -
      Turn 3 of 20. Pink 0, Cyan 0. Cyan leads.
      Pink to move: abe-off bob-up bob-down (or hint, undo, quit)

       1. Pink  abe-down  Abe steps on, going down.
       2. Cyan  wes-down  Wes steps on, going down.
      Unfinished, with Pink to move.

      """
  })
}

test "a save's first line is just a mistyped line when it comes from standard input"
    with scenarios {
  with_tool(() => {
    result = run_command(two_people, input: "# --plan 'pc/_^' --closing 1\nabe-up\n")
    expect result.exit_code == 0 and result.stderr.contains("expected a clerk and a step")
    expect result.stdout == """

      Floor  Up         Down       Desk  Ceiling  Waiting
      3      -          -          free  free     -
      2      -          -          -     -        -
      1      -          -          -     -        Abe Wes
      Turn 1 of 32. Pink 0, Cyan 0. Cyan leads.
      Pink to move: abe-up abe-down (or hint, undo, quit)
       1. Pink  abe-up    Abe steps on, going up.

      Floor  Up         Down       Desk  Ceiling  Waiting
      3      -          -          free  free     -
      2      Abe        -          -     -        -
      1      -          -          -     -        Wes
      Turn 2 of 32. Pink 0, Cyan 0. Cyan leads.
      Cyan to move: wes-up wes-down (or hint, undo, quit)

       1. Pink  abe-up    Abe steps on, going up.
      Unfinished, with Cyan to move.

      """
  })
}
