// Where a replay goes, what it may not overwrite, and what happens when it can't be saved.
import file_details
import io
import server/scenarios {
  CommandResult, HostProcess, becomes_true, main_host, read_file, run_command, start_command,
  write_file,
}
import ./simulated { with_tool }

test "the replay goes to replay.svg, or where --out says, but never over the moves" with scenarios {
  with_tool(() => {
    write_file("moves", "abe-up")
    expect run_command("play -b annex -f moves").exit_code == 0
    expect run_command("play -b annex -f moves -o other.svg").exit_code == 0
    expect read_file("replay.svg") is some(svg) and svg.starts_with("<svg ")
    expect read_file("other.svg") == read_file("replay.svg")
    expect run_command("play -b annex -f moves -o ./moves").exit_code == 2
    expect read_file("moves") == "abe-up"
    expect run_command("play -b annex -o missing/replay.svg").exit_code == 3
  })
}

test "an illegal move leaves the earlier replay alone, and a legal game replaces it"
    with scenarios {
  with_tool(() => {
    write_file("replay.svg", "earlier")
    expect run_command("play -b annex abe-up wes-off").exit_code == 1
    expect read_file("replay.svg") == "earlier"
    expect run_command("play -b annex abe-up").exit_code == 0
    expect read_file("replay.svg") is some(svg) and svg.starts_with("<svg ")
  })
}

test "the replay may not overwrite a save file that doesn't exist yet" with scenarios {
  with_tool(() => {
    expect run_command("versus -b annex --save new.txt --out ./new.txt", input: "abe-down\n")
      is CommandResult { exit_code: 2, stdout: "", .. }
    expect read_file("new.txt") is none
  })
}

const command = "versus -b annex --cyan person -o replays/x.svg"

type Obstacle =
  | missing_folder
  | file_for_folder
  | read_only_folder
  | closed_folder
  | folder_for_file
  | read_only_file
  | read_only_pipe
  | link_to_nowhere
  | link_to_itself

fn Obstacle.set_up(self) {
  if self is not :read_only_folder | :closed_folder | :read_only_file { io.remove("replays/x.svg") }
  match self {
    :missing_folder => io.remove("replays")
    :file_for_folder => {
      io.remove("replays")
      io.save("replays", "")
    }
    :read_only_folder => file_details.chmod("replays", 0o555)
    :closed_folder => file_details.chmod("replays", 0)
    :folder_for_file => io.make_folders("replays/x.svg")
    :read_only_file => file_details.chmod("replays/x.svg", 0o444)
    :read_only_pipe => file_details.make_pipe("replays/x.svg", 0o444)
    :link_to_nowhere => file_details.make_symlink("missing/x.svg", "replays/x.svg")
    :link_to_itself => file_details.make_symlink("x.svg", "replays/x.svg")
  }
}

fn put_in_the_way(obstacle: Obstacle) {
  main_host().run_function(() => obstacle.set_up() catch e { panic("{e}") })
}

test "whatever is in the replay's way at the start, nothing is shown or changed" with scenarios {
  with_tool(() => {
    write_file("replays/x.svg", "earlier")
    write_file("old", "# --plan 'c/ppc^/_/_^' --closing 20\n")
    put_in_the_way(each(Obstacle.all))
    files = main_host().edit_disk(disk => copy disk.files)
    for options in ["", " --save new", " --save old --pink boss"] {
      result = run_command("{command}{options}", input: "abe-up\nwes-up\nquit\n")
      expect result.exit_code == 3 and result.stdout == "" and result.stderr.contains("replays")
      expect main_host().edit_disk(disk => disk.files == files)
    }
  })
}

fn start_and_blunder(options: Str) -> HostProcess {
  write_file("replays/x.svg", "earlier")
  game = start_command("{command}{options}")
  game.type_text("abe-up\n")
  expect becomes_true(1s, () => game.stdout().contains("Cyan to move"))
  expect read_file("replays/x.svg") == "earlier"
  game
}

test "whatever gets in the replay's way during play, the whole review is printed" with scenarios {
  with_tool(() => {
    review = run_command("play -b annex abe-up").stdout
    game = start_and_blunder(each("", " --save game"))
    put_in_the_way(each(Obstacle.all))
    game.type_text("quit\n")
    expect game.wait_for_exit(1s) == 3 and game.stderr().contains("replays")
    expect review.contains("OOPS") and game.stdout().ends_with("\n\n{review}")
  })
}
