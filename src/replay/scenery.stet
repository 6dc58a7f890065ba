// The city at night: the sky, the skyline, the wet street, the puddle and the rain.
import markup
import random
import ./neon
import ./track

pub const width = 1500
pub const height = 1200
pub const middle = width / 2
pub const street_y = 720

const shore = "M250 800C420 776 600 790 760 784S1120 772 1270 802C1400 826 1478 880 1462 960"
  + "C1452 1020 1484 1070 1420 1126C1340 1190 1060 1184 780 1190S260 1196 120 1140"
  + "C20 1096 56 1030 36 970C10 880 110 820 250 800z"

pub fn definitions() -> Html {
  """
    <linearGradient id="sky" x2="0" y2="1"><stop stop-color="#05030f"/><stop offset=".6" stop-color="#150a33"/><stop offset="1" stop-color="#42124f"/></linearGradient>
    <linearGradient id="street" x2="0" y2="1"><stop stop-color="#150c28"/><stop offset=".3" stop-color="#090612"/></linearGradient>
    <linearGradient id="water" x2="0" y2="1"><stop stop-color="#261148"/><stop offset=".5" stop-color="#0c1236"/><stop offset="1" stop-color="#060a20"/></linearGradient>
    <radialGradient id="haze"><stop stop-color="#7a45ff" stop-opacity=".42"/><stop offset="1" stop-color="#7a45ff" stop-opacity="0"/></radialGradient>
    <radialGradient id="alarm"><stop stop-color="#ff1020" stop-opacity=".4"/><stop offset="1" stop-color="#ff1020" stop-opacity="0"/></radialGradient>
    <clipPath id="shore"><path d="{shore}"/></clipPath>
    <clipPath id="frame"><rect width="{width}" height="{height}"/></clipPath>
    """
}

pub fn backdrop() -> Html {
  var rng = random.new(1926)
  far = skyline(edit rng, 200, 430)
  near = skyline(edit rng, 60, 220)
  """
    <rect width="{width}" height="{street_y}" fill="url(#sky)"/>
    <ellipse cx="{middle}" cy="400" rx="680" ry="520" fill="url(#haze)"/>
    <g opacity=".45">{far}</g>{near}
    <rect y="{street_y}" width="{width}" height="{height - street_y}" fill="url(#street)"/>
    <path d="M0 {street_y}H{width}" stroke="#8a63ff" stroke-width="2" opacity=".5"/>
    """
}

fn skyline(edit rng: random.Rng, lowest: Int, highest: Int) -> Html {
  var blocks = "", windows = "", x = -20
  while x < width {
    (wide, tall) = (rng.between(60, 120), rng.between(lowest, highest))
    blocks.add("M{x} {street_y}v{-tall}h{wide}v{tall}z")
    for row in 16..tall - 10 by 22 {
      for column in 10..wide - 12 by 16 {
        if rng.chance(0.13) { windows.add("M{x + column} {street_y - tall + row}h6v9h-6z") }
      }
    }

    x += wide + rng.between(2, 16)
  }

  "<path d=\"{blocks}\" fill=\"#0a0620\"/><path d=\"{windows}\" fill=\"#ffab3d\" opacity=\".2\"/>"
}

// Shows the content in the water, where it sways a little.
pub fn puddle(content: Html) -> Html {
  sway: Html = """
    <animateTransform attributeName="transform" type="translate" values="-3 0;3 0;-3 0" calcMode="spline" keySplines=".4 0 .6 1;.4 0 .6 1" dur="2.6s" repeatCount="indefinite"/>
    """
  var rng = random.new(7), streaks = ""
  for y in 792..height by 7 {
    streaks.add("M{rng.between(0, 700)} {y}h{rng.between(200, 800)}")
  }

  """
    <path d="{shore}" fill="url(#water)"/>
    <g clip-path="url(#shore)"><g>{sway}{content}</g>
    <path d="{streaks}" stroke="#0a0c2c" stroke-width="1.2" opacity=".45"/>{ripples(edit rng)}</g>
    <path d="{shore}" stroke="#8a63ff" stroke-width="2" opacity=".3"/>
    """
}

fn ripples(edit rng: random.Rng) -> List<Html> {
  var rings = List<Html>()
  for _ in 0..22 {
    period = rng.between(1500, 3200)
    var size = track.Track.new(track.Point { x: 5 })
    size.glide(0, period, track.Point { x: 100 })
    ring: Html = """
      <ellipse rx="52" ry="12" stroke="#b9c4ff" stroke-width="1.6"/><ellipse rx="30" ry="7" stroke="#b9c4ff"/>
      """
    fading = track.blinking([45, 40, 32, 24, 17, 11, 6, 2], period, ring)
    (x, y) = (rng.between(80, width - 80), rng.between(810, height - 30))
    rings.push(neon.placed(x, y, size.moving(:scale, period, fading)))
  }

  rings
}

// Two sheets of rain, near and far. Each repeats every `tile` pixels, so its loop has no seam.
pub fn rain() -> Html {
  tile = 600
  var rng = random.new(42), sheets = List<Html>()
  for (count, drop, period, opacity) in [(120, 18, 1100, 0.16), (45, 40, 620, 0.26)] {
    var drops = ""
    for _ in 0..count {
      (x, y) = (rng.between(0, width + 240), rng.below(tile))
      for top in y - 2 * tile..height by tile { drops.add("M{x} {top}v{drop}") }
    }

    var fall = track.Track.new(track.Point { x: 0 })
    fall.glide(0, period, track.Point { x: 0, y: tile })
    sheet: Html =
      "<path d=\"{drops}\" stroke=\"#b9c4ff\" stroke-width=\"1.4\" opacity=\"{opacity}\"/>"
    sheets.push(fall.moving(:translate, period, sheet))
  }

  "<g transform=\"skewX(-10)\">{sheets}</g>"
}
