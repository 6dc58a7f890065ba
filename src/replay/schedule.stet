// Decides when each thing happens in a replay. Times are in milliseconds.
import ../game { Game }
import ../history { History, Turn }
import ../review { Review }
import ./track { Span }

const opening_pause = 1800
const turn_length = 2000
const oops_length = 2800
const line_pause = 1200  // before the winning line, and twice as long after it
const line_turn_length = 1200
const finale_length = 6000

// A stage either plays a turn, or cuts straight to another position.
pub type Shot = play(Span, Turn) | cut(Int, Game)

// The tower freezes from the OOPS until the puddle has shown the winning line.
pub data Blunder { turn: Turn, line: History, sign: Span, line_turns: List<Span>, end: Int }

pub data Schedule {
  turns: List<Span> = [],
  blunders: List<Blunder> = [],
  tower: List<Shot> = [],
  puddle: List<Shot> = [],  // the same as the tower's, except during a blunder
  finale: Int = 0,          // when the result goes up
  length: Int = 0,
}

pub fn Schedule.new(review: Review) -> Schedule {
  var schedule = Schedule { length: opening_pause }
  for i, turn in review.history.turns {
    span = schedule.extend(turn_length)
    schedule.turns.push(span)
    schedule.tower.push(:play(span, turn))
    schedule.puddle.push(:play(span, turn))
    if review.judgments[i] is :oops(line) { schedule.add_blunder(turn, line) }
  }

  schedule.finale = schedule.extend(finale_length).from
  schedule
}

fn Schedule.extend(edit self, length: Int) -> Span {
  @length += length
  Span { from: @length - length, to: @length }
}

fn Schedule.add_blunder(edit self, turn: Turn, line: History) {
  sign = @extend(oops_length)
  @puddle.push(:cut(@extend(line_pause).from, line.start))
  var line_turns = List<Span>()
  for better in line.turns {
    span = @extend(line_turn_length)
    line_turns.push(span)
    @puddle.push(:play(span, better))
  }

  end = @extend(2 * line_pause).to
  @puddle.push(:cut(end, turn.after()))
  @blunders.push(Blunder { turn, line, sign, line_turns, end })
  _ = @extend(line_pause / 2)
}

// The moments in a turn at which the step is finished, and the loop has finished advancing.
pub fn step_end(turn: Span) -> Int { turn.from + (turn.to - turn.from) * 50 / 100 }
pub fn advance_end(turn: Span) -> Int { turn.from + (turn.to - turn.from) * 95 / 100 }
