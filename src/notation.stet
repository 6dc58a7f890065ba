// Written moves, such as "abe-up wes-down abe-off".
import ./game { ClerkId, Foul, Game, Move, Step }
import ./history { History }

// Pink's clerks are from the start of the alphabet, and Cyan's are from the end.
const names: List<Text> = ["Abe", "Wes", "Bob", "Xan", "Cal", "Yul", "Dov", "Zed"]

pub fn name_of(clerk: ClerkId) -> Text { names[clerk] }

table step_word(step: Step) -> Str {
  :on(:up)   => "up"
  :on(:down) => "down"
  :off       => "off"
}

pub fn write_move(move: Move) -> Text {
  "{name_of(move.clerk).lower_ascii()}-{step_word(move.step)}"
}

pub fn write_moves(history: History) -> Text {
  history.turns.map(turn => write_move(turn.move)).join(" ")
}

fn read_move(word: Str) -> Move? {
  (name, rest) = word.cut('-')
  action = try rest
  clerk = try names.find_where(known => known.equals_no_case_ascii(name))
  steps: List<Step> = [:on(:up), :on(:down), :off]
  step = try steps.first_where(known => step_word(known).equals_no_case_ascii(action))
  Move { clerk: ClerkId(clerk), step }
}

// The foul is none if the word isn't a move at all.
pub data BadMove { number: Int, word: Text, foul: Foul? }

pub fn BadMove.message(self) -> Text {
  reason = @foul?.message else "expected a clerk and a step, as in abe-up, abe-down or abe-off"
  "move {@number}, {@word}: {reason}"
}

// Fails unless the word is a move that can be played next.
pub fn read_next_move(history: History, word: Str) -> Move {
  claim if succeeds { history.now.allows(result) }

  number = history.turns.size + 1
  move = read_move(word) else fail BadMove { number, word, foul: none }
  if history.now.foul(move) is some(foul) { fail BadMove { number, word, foul } }
  move
}

// The lines of a text, each of which may end with LF, CR LF or a CR alone.
pub type Lines { rest: Str }

pub fn lines(text: Str) -> Lines { Lines { rest: text } }

const line_endings = ascii_set("\r\n")

pub Lines is Iterator {
  fn next(edit self) -> Str? {
    if @rest.is_empty() { return none }
    text = @rest
    end = text.find_in(line_endings) else text.size
    @rest = text[end..].trim_prefix("\r").trim_prefix("\n")
    text[..end]
  }
}

pub const byte_order_mark = "\u{feff}"

// Plays moves that are separated by white space. A # begins a comment, which ends with its line.
pub fn play_written(start: Game, text: Str) -> History {
  var history = History.new(start)
  for line in lines(text.trim_prefix(byte_order_mark)) {
    for word in line.cut('#').0.words() { history.play(read_next_move(history, word)) }
  }

  history
}
