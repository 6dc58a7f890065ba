// The signs around the tower that follow the game: the score, the clock, the moves and the result.
import markup
import ../commentary
import ../game { Game, Team }
import ../history { Turn }
import ../notation
import ../review { Review }
import ./lettering { sign }
import ./neon { gas_of, label, lit, placed, tube }
import ./scenery { middle }
import ./schedule { Schedule, step_end }
import ./track { Span, shown }

const left_x = 185
const right_x = 1315
const caption_y = 760
const rows_per_page = 18

pub fn draw(review: Review, timing: Schedule) -> Html {
  // Each position goes up as soon as the step that led to it is finished.
  var positions: List<(Int, Game)> = [(0, review.history.start)]
  for i, turn in review.history.turns { positions.push((step_end(timing.turns[i]), turn.after())) }

  var parts: List<Html> = [panel(left_x, 330, 360), panel(right_x, 30, 660)]
  for team in Team.all {
    parts.push(
      placed(left_x - 72, score_y(team), lit(gas_of(team), sign(team.title.upper_ascii(), 34)))
    )
  }

  for i, (from, game) in positions {
    to = if positions.get(i + 1) is some((next, _)) { next } else { timing.length }
    status: Html = "{score(game)}{forecast(game, review.favorite(i))}{clock(game)}"
    parts.push(shown([Span { from, to }], timing.length, status))
  }

  Html.join(parts + move_list(review, timing) + captions(review, timing))
}

pub fn wins_sign(team: Team, height: Int) -> Html {
  lit(gas_of(team), sign("{team.title.upper_ascii()} WINS", height))
}

fn panel(x: Int, y: Int, height: Int) -> Html {
  """
    <rect x="{x - 150}" y="{y}" width="300" height="{height}" rx="16" fill="#07041a" fill-opacity=".72" stroke="#8a63ff" stroke-opacity=".45" stroke-width="2"/>
    """
}

fn score_y(team: Team) -> Int {
  if team is :pink { 420 } else { 490 }
}

// A bulb for each clerk, which lights when one sits down.
fn score(game: Game) -> Html {
  var parts: List<Html> = [label(left_x, 368, 18, :white, "CLERKS SEATED")]
  for team in Team.all {
    for i in 0..Int(game.building.team_size) {
      bulb = neon.circle(left_x + 20 + 34 * i, score_y(team), 11)
      drawing: Html = if i < game.seated(team) {
        "<path d=\"{bulb}\" fill=\"currentColor\"/>{tube(bulb, 3.0)}"
      } else {
        "<path d=\"{bulb}\" stroke=\"currentColor\" stroke-width=\"2\" opacity=\".4\"/>"
      }

      parts.push(lit(gas_of(team), drawing))
    }
  }

  Html.join(parts)
}

fn forecast(game: Game, favorite: Team?) -> Html {
  heading = if game.is_over() { "GAME OVER" } else { "WITH PERFECT PLAY" }
  answer = if favorite is some(team) {
    placed(left_x, 630, wins_sign(team, 34))
  } else {
    label(left_x, 638, 22, :violet, "the solver can't say")
  }

  "{label(left_x, 580, 18, :white, heading)}{answer}"
}

// The office closes at five, and a turn takes five minutes. Overtime may run past midnight.
fn time_of_day(game: Game) -> Text {
  minutes = 17 * 60 - 5 * game.turns_to_closing()
  hour = minutes / 60 % 24
  "{(hour + 11) % 12 + 1}:{(minutes % 60).zero_pad(2)} {if hour < 12 { "AM" } else { "PM" }}"
}

fn clock(game: Game) -> Html {
  left = game.turns_to_closing()
  note = if game.is_next_move_in_overtime() or game.was_last_move_in_overtime() {
    "overtime"
  } else if left == 0 {
    "closing time"
  } else {
    "{left.with_noun("turn", "turns")} to closing"
  }

  Html.join([
    label(right_x, 96, 52, :amber, time_of_day(game)),
    label(right_x, 130, 18, :white, note),
  ])
}

// The moves so far, a page at a time. The dot beside each shows who then had a won game.
fn move_list(review: Review, timing: Schedule) -> List<Html> {
  var rows = List<Html>()
  for i, turn in review.history.turns {
    Slot { row, to } = slot_for(i, rows_per_page, timing.turns, timing.length)
    y = 184 + 28 * row
    move = placed(right_x - 104, y, move_row(turn))
    rows.push(shown([Span { from: timing.turns[i].from, to }], timing.length, move))

    favorite = review.favorite(i + 1) else continue
    dot = lit(gas_of(favorite), tube(neon.circle(right_x + 118, y - 7, 3), 5.0))
    is_oops = review.judgments[i] is :oops(_)
    mark: Html = if is_oops { "{dot}{label(right_x + 64, y, 20, :red, "OOPS")}" } else { dot }
    rows.push(shown([Span { from: step_end(timing.turns[i]), to }], timing.length, mark))
  }

  rows
}

// The row of its page that a move is listed on, and the time at which that page is turned.
pub data Slot { row: Int, to: Int }

// A page stays up until the first move of the next page begins, and the last one until the end.
pub fn slot_for(move_index: Int, page_size: Int, turns: [Span], end: Int) -> Slot {
  row = move_index % page_size
  first_of_next_page = move_index - row + page_size
  Slot { row, to: turns.get(first_of_next_page)?.from else end }
}

pub fn move_row(turn: Turn) -> Html {
  Html.join([
    label(0, 0, 20, :violet, "{turn.before.turn + 1}", :end),
    label(16, 0, 20, gas_of(turn.before.mover()), notation.write_move(turn.move), :start),
  ])
}

pub fn caption(gas: neon.Gas, text: Str) -> Html { label(middle, caption_y, 22, gas, text) }

fn captions(review: Review, timing: Schedule) -> List<Html> {
  first = if timing.turns.first() is some(span) { span.from } else { timing.finale }
  welcome = caption(:white, "Ride over the top, and you come out upside down.")
  var parts: List<Html> = [shown([Span { from: 0, to: first }], timing.length, welcome)]
  for i, turn in review.history.turns {
    text = caption(gas_of(turn.before.mover()), commentary.describe_turn(turn))
    parts.push(shown([timing.turns[i]], timing.length, text))
  }

  end = review.history.now
  result = "{commentary.describe_result(end)} {commentary.describe_unjudged(review) else ""}"
  var finale = caption(:white, result)
  if end.winner() is some(team) { finale.add(victory(team)) }
  parts + [shown([Span { from: timing.finale, to: timing.length }], timing.length, finale)]
}

// This goes over the puddle, to leave the winners in view.
fn victory(team: Team) -> Html {
  placed(middle, 985, track.blinking([100, 100, 100, 55], 900, wins_sign(team, 150)))
}
