// What happens when someone throws away a won game: the sign buzzes on over the dimmed tower, the
// culprit is ringed, and the puddle lights up to show the line that would have won.
import markup
import ../commentary
import ../notation
import ./boards { Slot, caption, slot_for }
import ./layout
import ./lettering { sign }
import ./neon { gas_of, label, lit, placed }
import ./scenery { middle, street_y, width }
import ./schedule { Blunder, Schedule }
import ./track { Point, Span, Track, shown }

const sign_height = 380
const left_x = 225
const right_x = 1275
const rows_per_page = 9

// The stretch of time in which the puddle stops reflecting the real game.
fn daydream(blunder: Blunder) -> Span { Span { from: blunder.sign.to, to: blunder.end } }
fn whole(blunder: Blunder) -> Span { Span { from: blunder.sign.from, to: blunder.end } }

pub fn draw(timing: Schedule) -> Html {
  shade: Html = "<rect width=\"{width}\" height=\"{street_y}\" fill=\"#14000a\" opacity=\".45\"/>"
  var parts: List<Html> = [
    shown(timing.blunders.map(whole), timing.length, shade),
    big_sign(timing),
  ]
  for blunder in timing.blunders { parts += commentate(blunder, timing.length) }
  Html.join(parts)
}

// It stutters on at full size, and then shrinks to the roof so that the tower can be seen.
fn big_sign(timing: Schedule) -> Html {
  (center, full) = (Point { x: middle, y: 360 }, Point { x: 100 })
  var position = Track.new(center), size = Track.new(full), flashes = List<Span>()
  for blunder in timing.blunders {
    Span { from, to } = blunder.sign
    for (on, off) in [(0, 70), (190, 250), (330, 520)] {
      flashes.push(Span { from: from + on, to: from + off })
    }

    flashes.push(Span { from: from + 580, to: blunder.end })
    position.glide(to - 400, to, Point { x: middle, y: 78 })
    size.glide(to - 400, to, Point { x: 26 })
    position.jump(blunder.end, center)
    size.jump(blunder.end, full)
  }

  glow: Html = "<ellipse rx=\"860\" ry=\"400\" fill=\"url(#alarm)\"/>"
  letters = track.blinking([100, 90, 100, 94, 100, 86], 300, lit(:red, sign("OOPS", sign_height)))
  tilted: Html = "<g transform=\"rotate(-5)\">{glow}{letters}</g>"
  moving = position.moving(:translate, timing.length, size.moving(:scale, timing.length, tilted))
  shown(flashes, timing.length, moving)
}

fn commentate(blunder: Blunder, length: Int) -> List<Html> {
  team = blunder.turn.before.mover()
  gas = gas_of(team)
  move = "move {blunder.turn.before.turn + 1}, {notation.write_move(blunder.turn.move)}"
  blame = caption(:red, "{team.title} throws away a won game with {move}.")
  heading = Html.join([
    label(left_x, 900, 24, :white, "MEANWHILE,"),
    label(left_x, 932, 24, :white, "IN THE PUDDLE..."),
    label(left_x, 980, 20, gas, "what {team.title} should"),
    label(left_x, 1006, 20, gas, "have played"),
  ])

  // A winning line has at least one move, since the game wasn't over.
  began = blunder.line_turns[0].from
  ended = Span { from: blunder.line_turns[blunder.line_turns.size - 1].to, to: blunder.end }
  outcome = Html.join([
    placed(left_x, 1072, boards.wins_sign(team, 28)),
    caption(gas, "In the puddle, {commentary.describe_result(blunder.line.now)}"),
  ])

  parts: List<Html> = [
    shown([Span { from: blunder.sign.from, to: began }], length, blame),
    shown([daydream(blunder)], length, heading),
    shown([ended], length, outcome),
  ]
  parts + line_moves(blunder, length)
}

fn line_moves(blunder: Blunder, length: Int) -> List<Html> {
  var parts = List<Html>()
  for i, turn in blunder.line.turns {
    span = blunder.line_turns[i]
    gas = gas_of(turn.before.mover())
    parts.push(
      shown([span], length, caption(gas, "In the puddle, {commentary.describe_turn(turn)}"))
    )

    Slot { row, to } = slot_for(i, rows_per_page, blunder.line_turns, blunder.end)
    move = placed(right_x - 60, 876 + 30 * row, boards.move_row(turn))
    parts.push(shown([Span { from: span.from, to }], length, move))
  }

  parts
}

// Rings the clerk who made each blunder. This is in the tower's coordinates.
pub fn culprits(timing: Schedule) -> Html {
  ring = track.blinking([100, 45], 700, lit(:red, neon.tube(neon.circle(0, 0, 52), 4.0)))
  Html.join(timing.blunders.map(blunder => {
    (game, id) = (blunder.turn.after(), blunder.turn.move.clerk)
    spot = layout.spot(game, id, game.roster[id])
    shown([whole(blunder)], timing.length, placed(spot.x, spot.y, ring))
  }))
}

// The puddle is murky while it's only a reflection.
pub fn murk(timing: Schedule) -> Html {
  var spans = List<Span>(), from = 0
  for bright in timing.blunders.map(daydream) {
    spans.push(Span { from, to: bright.from })
    from = bright.to
  }

  spans.push(Span { from, to: timing.length })
  veil: Html = """
    <rect y="{street_y}" width="{width}" height="{scenery.height - street_y}" fill="#0b0a28" opacity=".5"/>
    """
  shown(spans, timing.length, veil)
}
