// Puts a whole replay together, as one SVG picture that loops.
import markup
import ../building { Building }
import ../commentary
import ../review { Review }
import ./figure
import ./layout
import ./schedule { Schedule }
import ./tower

const width = 1500
const height = 1200
const middle = width / 2
const street_y = 720

pub fn svg(review: Review) -> Text {
  timing = Schedule.new(review)
  start = review.history.start
  scale = tower_scale(start.building).to_fixed(3)
  picture: Html = """
    <svg xmlns="http://www.w3.org/2000/svg" viewBox="0 0 {width} {height}" style="background:#05030f" fill="none" stroke-linecap="round" stroke-linejoin="round" font-family="'DejaVu Sans Mono',Menlo,Consolas,monospace" font-weight="bold">
    <title>Clerks Over the Top. {commentary.describe_result(review.history.now)}</title>
    <defs>{figure.definitions()}</defs>
    <g transform="translate({middle} {street_y}) scale({scale})">{tower.draw(start, timing.tower, timing.length, false)}</g>
    </svg>
    """
  picture.xml() + "\n"
}

// Fits the tower between the street, the top of the picture and the signs on either side.
fn tower_scale(building: Building) -> F64 {
  min(695.0 / F64(layout.height(building)), 355.0 / F64(layout.half_width(building)))
}
