// Draws the building, with its cabins and clerks playing a list of shots.
import markup
import ../building { Building, Floor }
import ../commentary
import ../game { Game, Shaft }
import ./acting { Acting }
import ./figure
import ./layout { Stop, attic_height, floor_height, shaft_x }
import ./neon { label, lit, placed, tube }
import ./schedule { Shot, advance_end, step_end }
import ./track { Point, Track }

pub fn draw(start: Game, shots: [Shot], length: Int, is_reflected: Bool) -> Html {
  building = start.building
  var parts: List<Html> = [shell(building), machinery(building)]
  for floor in 0..=building.top {
    parts.push(furnish(building, floor, is_reflected))
    for shaft in Shaft.all {
      parts.push(cabin(building, Stop { floor, shaft }, shots, length))
    }
  }

  for id in 0..start.clerk_count() {
    parts.push(figure.draw(Acting.new(start, id, shots), id, length, is_reflected))
  }

  Html.join(parts)
}

fn shell(building: Building) -> Html {
  half = layout.half_width(building)
  roof = layout.roof_y(building)
  shoulder = roof - attic_height / 2
  outline = "M{-half} 0V{roof}H-170V{shoulder}H-124L-84 {roof - attic_height}H84L124 {shoulder}H170"
    + "V{roof}H{half}V0"
  var floors = "M{-half} {roof}H-108M108 {roof}H{half}"
  for floor in 0..=building.top {
    y = layout.floor_y(floor) + floor_height / 2
    floors.add("M{-half} {y}H-108M108 {y}H{half}")
  }

  // An arcade runs along the street, on both sides of the pit.
  var arches = ""
  for x in 132..half - 44 by 54 {
    arches.add("M{x} 0v-34a18 18 0 0 1 36 0v34M{-x} 0v-34a18 18 0 0 0-36 0v34")
  }

  """
    <path d="{outline}z" fill="#0d0826" opacity=".94"/>
    <rect x="-108" y="{roof}" width="216" height="{-roof}" fill="#061a1f" opacity=".7"/>
    <g opacity=".55">{lit(:violet, tube(arches, 1.8))}</g>
    {lit(:violet, "{tube(floors, 2.2)}{tube(outline, 4.0)}")}
    """
}

// The chain, its two wheels, and the arrows that say which shaft is which.
fn machinery(building: Building) -> Html {
  top = layout.floor_y(building.top) - 24
  bottom = layout.floor_y(0) + 10
  turn = "a{shaft_x} {shaft_x} 0 0 1"
  chain = "M{-shaft_x} {bottom}V{top}{turn} {2 * shaft_x} 0V{bottom}{turn} {-2 * shaft_x} 0"
  spokes = "{neon.circle(0, 0, 50)}{neon.circle(0, 0, 7)}M-50 0H50M-25-43L25 43M25-43L-25 43"
  rim: Html = "<path d=\"{spokes}\" stroke=\"currentColor\" stroke-width=\"2\"/>"
  spin: Html = """
    <animateTransform attributeName="transform" type="rotate" values="0;360" dur="9s" repeatCount="indefinite"/>
    """
  wheel: Html = "<g opacity=\".22\">{spin}{rim}</g>"
  roof = layout.roof_y(building)
  arrows = "M-142 {roof - 12}v-26m-9 9l9-9l9 9M142 {roof - 38}v26m-9-9l9 9l9-9"
  lit(:green, """
    <path d="{chain}" stroke="currentColor" stroke-width="2" stroke-dasharray="2 7" opacity=".4"/>
    {placed(0, top, wheel)}{placed(0, bottom, wheel)}{tube(arrows, 2.4)}
    """)
}

fn furnish(building: Building, floor: Floor, is_reflected: Bool) -> Html {
  half = layout.half_width(building)
  y = layout.floor_y(floor)
  number = label(0, 8, 22, :violet, "{commentary.floor_number(floor)}")
  var parts: List<Html> = [placed(-half - 22, y, neon.legible(number, is_reflected))]
  for is_on_ceiling in [false, true] {
    if not building.has_desk(floor, is_on_ceiling) { continue }
    seat = layout.seat(building, floor, is_on_ceiling)
    angle = if is_on_ceiling { 180 } else { 0 }
    parts.push(placed(seat.x, seat.y, "<g transform=\"rotate({angle})\">{desk(is_on_ceiling)}</g>"))
  }

  Html.join(parts)
}

// A chair, a desk with a typewriter, a lamp and a mug. On the ceiling, the mug drips.
fn desk(is_on_ceiling: Bool) -> Html {
  furniture = "M-10 6V30H8M-2 30V46M-10 47H6M18 16H82M28 16V47M76 16V47M56 16V34H76M64 25h4"
  clutter = "M26 14l3-7h14l3 7M34 6v-9h8v9M76 14L80-4L68-14M61-8l12-12l-13 0zM53 14v-8h7v8"
  coffee: Html = if is_on_ceiling {
    """
      <circle cx="56" cy="2" r="2" fill="#ffab3d"><animate attributeName="cy" values="3;0;-46" keyTimes="0;.75;1" dur="1.7s" repeatCount="indefinite"/></circle>
      """
  } else {
    ""
  }

  lit(:amber, """
    <path d="M62-10L34 15H70L66-12z" fill="#ffd98a" opacity=".13"/>
    {tube(furniture, 2.2)}{tube(clutter, 1.4)}{coffee}
    """)
}

// The cabins all look alike, so this one moves a single stop in each turn, and then jumps back just
// as the next cabin takes its place.
fn cabin(building: Building, stop: Stop, shots: [Shot], length: Int) -> Html {
  home = stop.travel(building, 0, 0.0)
  var position = Track.new(home), angle = Track.new(Point { x: 0 })
  for shot in shots {
    :play(span, _) = shot else continue
    (from, to) = (step_end(span), advance_end(span))
    stop.carry(edit position, building, 0, from, to)
    position.jump(to, home)
    if stop.is_before_top(building) {
      angle.glide(from, to, Point { x: 180 })
      angle.jump(to, Point { x: 0 })
    }
  }

  frame = "M-44-30v-10q0-6 6-6h76q6 0 6 6v10M-44 30v10q0 6 6 6h76q6 0 6-6v-10"
  drawing = lit(:green, """
    <rect x="-44" y="-46" width="88" height="92" rx="6" fill="#062a26" fill-opacity=".75" stroke="currentColor" stroke-opacity=".3"/>
    {tube(frame, 2.0)}
    """)
  position.moving(:translate, length, angle.moving(:rotate, length, drawing))
}
