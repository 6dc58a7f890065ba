// Puts a whole replay together, as one SVG picture that loops.
import markup
import ../commentary
import ../review { Review }
import ./boards
import ./figure
import ./layout
import ./lettering { sign }
import ./neon { lit, placed }
import ./oops
import ./scenery { height, middle, street_y, width }
import ./schedule { Schedule }
import ./tower
import ./track

// The reflection begins here, and is foreshortened to this share of the tower's height.
const reflection_y = 768
const foreshortening = 0.59

pub fn svg(review: Review) -> Text {
  timing = Schedule.new(review)
  start = review.history.start

  // The tower has to fit between the street, the top of the picture and the signs on either side.
  scale =
    min(695.0 / F64(layout.height(start.building)), 355.0 / F64(layout.half_width(start.building)))
  upright = tower.draw(start, timing.tower, timing.length, is_reflected: false)
  reflected = tower.draw(start, timing.puddle, timing.length, is_reflected: true)
  reflection = placed(middle, reflection_y, scaled(scale, -scale * foreshortening, reflected))

  picture: Html = """
    <svg xmlns="http://www.w3.org/2000/svg" viewBox="0 0 {width} {height}" style="background:#05030f" fill="none" stroke-linecap="round" stroke-linejoin="round" font-family="'DejaVu Sans Mono',Menlo,Consolas,monospace" font-weight="bold">
    <title>Clerks Over the Top. {commentary.describe_result(review.history.now)}</title>
    <defs>{scenery.definitions()}{figure.definitions()}</defs>
    <g clip-path="url(#frame)">
    {scenery.backdrop()}
    {title()}
    {placed(middle, street_y, scaled(scale, scale, upright))}
    {scenery.puddle(Html.join([reflection, oops.murk(timing)]))}
    {boards.draw(review, timing)}
    {oops.draw(timing)}
    {placed(middle, street_y, scaled(scale, scale, oops.culprits(timing)))}
    {scenery.rain()}
    </g>
    </svg>
    """
  picture.xml() + "\n"
}

fn scaled(x: F64, y: F64, content: Html) -> Html {
  "<g transform=\"scale({x.to_fixed(3)} {y.to_fixed(3)})\">{content}</g>"
}

// The last word has been over the top itself, and its wiring is loose.
fn title() -> Html {
  levels = [100, 100, 100, 100, 100, 100, 100, 100, 100, 100, 100, 100, 30, 100, 20, 100]
  flipped = track.blinking(levels, 2300, scaled(-1.0, -1.0, sign("TOP", 92)))
  Html.join([
    placed(185, 70, lit(:pink, sign("CLERKS", 58))),
    placed(185, 146, lit(:amber, sign("OVER THE", 38))),
    placed(185, 240, lit(:cyan, flipped)),
  ])
}
