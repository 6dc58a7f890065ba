// Random sessions of `versus`, whose output has to follow from just the moves that stand.
import random
import server/scenarios { read_file, run_command }
import ../building { Closing }
import ../commentary
import ../game { Move }
import ../hints
import ../history { History, Turn }
import ../model { Model, any_drawing }
import ../notation
import ../players { Player }
import ../sample_games { opening }
import ./simulated { saved_moves, with_tool }

// What a session should print. It remembers only the options and the moves that stand, and works
// everything out afresh from those, so nothing else that was typed can have an effect.
data Expected {
  drawing: Text,
  closing: Int,
  has_overtime: Bool,
  computers: List<Player?>,  // for Pink and then Cyan
  seed: u64,
  positions: Int,
  moves: List<Move> = [],
  output: Text = "",
}

fn Expected.building(self) -> Text {
  overtime = if @has_overtime { " --overtime" } else { "" }
  "--plan {@drawing} --closing {@closing}{overtime} --positions {@positions}"
}

fn Expected.history(self) -> History {
  var history = History.new(opening(@drawing, Closing(@closing), @has_overtime))
  for move in @moves { history.play(move) }
  history
}

fn Expected.model(self) -> Model {
  var model = Model.new(@drawing, @closing, @has_overtime)
  for move in @moves { _ = model.play(move) }
  model
}

fn Expected.play(edit self, move: Move) {
  @output.add(commentary.transcript_line(Turn { before: @history().now, move }))
  @moves.push(move)
}

// Goes on until it's a person's turn, or the game is over.
fn Expected.go_on(edit self) {
  while @model().winner() is none {
    computer = @computers[@moves.size % 2] else return @output.add("\n{@model().board()}")
    @play(players.reply(computer, @history(), @seed, @positions))
  }
}

fn Expected.undo(edit self) {
  for i in reverse 0..@moves.size {
    if @computers[i % 2] is not none { continue }
    @moves.truncate(i)
    return @go_on()
  }

  @output.add("Nothing to undo.\n")
}

// Picks a line for the person to type, and acts on it.
fn Expected.type_a_line(edit self, edit rng: random.Rng) -> Text {
  line: Text = ["hint", "undo", "undo", "", "abe-sideways", "move", "move", "move"][rng.below(8)]
  if line == "hint" { @output.add(hints.advice(@history().now, @positions)) }
  if line == "undo" { @undo() }
  if line != "move" { return line }

  (word, move) = rng.choice(@model().written_moves()) else panic("the game isn't over")
  @play(move)
  @go_on()
  word
}

// Picks who plays the next run, and returns its options. They name each side that changes hands,
// and may leave out one that doesn't.
fn Expected.choose_sides(edit self, edit rng: random.Rng) -> Text {
  before = @computers
  if rng.chance(0.6) {
    @computers = [none, none]
    @computers[rng.below(2)] = Player.all.get(rng.below(4))
  }

  var options = ""
  for i, team in ["pink", "cyan"] {
    if @computers[i] != before[i] or rng.chance(0.3) {
      options.add(" --{team} {@computers[i]?.name else "person"}")
    }
  }

  options
}

test "hints, mistakes, undoing and resuming never change the game" (has_overtime: Bool, seed: u32)
    with scenarios {
  var rng = random.new(seed)
  var expected = Expected {
    drawing: any_drawing(edit rng, 5, 3),
    closing: rng.between(2, 10),
    has_overtime,
    computers: [none, :clerk],
    seed: rng.next(),
    positions: [1, 40, 5000][rng.below(3)],  // The small ones bring in hunches.
  }

  options = "{expected.building()} --seed {expected.seed} --save game"
  with_tool(() => {
    for _ in 0..3 {
      sides = expected.choose_sides(edit rng)
      expected.output = ""
      expected.go_on()
      var typed = ""
      for _ in 0..rng.below(10) {
        if expected.model().winner() is none { typed.add(expected.type_a_line(edit rng) + "\n") }
      }

      result = run_command("versus {options}{sides}", input: typed)
      standing = expected.moves.map(notation.write_move)
      played = run_command("play {expected.building()} -o played.svg {standing.join(" ")}")
      expect result.exit_code == 0 and result.stdout == "{expected.output}\n{played.stdout}"
      expect read_file("replay.svg") == read_file("played.svg") and saved_moves() == standing
    }
  })
}
