// The colors, and lines that look like neon tubes.
import markup
import ../game { Team }

pub table Gas | color: Literal {
  pink        | "#ff4fb8"
  cyan        | "#2fe6ff"
  violet      | "#8a63ff"
  amber       | "#ffab3d"
  green       | "#4dffa6"
  red         | "#ff3030"
  white       | "#d9d6ff"
}

pub fn gas_of(team: Team) -> Gas {
  if team is :pink { :pink } else { :cyan }
}

// Draws a path as a tube in the current color. Its glow is made of wide, faint strokes, since a
// blur filter would be too slow to redraw at each frame.
pub fn tube(path: Str, width: F64) -> Html { glowing(path, width, [(5.0, 0.07), (2.6, 0.18)]) }

// At the size of a sign those two strokes would show as bands, so this fades through more of them.
pub fn wide_tube(path: Str, width: F64) -> Html {
  halo = [
    (6.4, 0.02),
    (5.4, 0.025),
    (4.5, 0.03),
    (3.7, 0.04),
    (3.0, 0.05),
    (2.3, 0.08),
    (1.6, 0.14),
  ]
  glowing(path, width, halo)
}

// Each stroke of the halo is a multiple of the tube's width, and an opacity.
fn glowing(path: Str, width: F64, halo: [(F64, F64)]) -> Html {
  strokes = halo.map(((spread, opacity)) => stroke(path, "currentColor", width * spread, opacity))
  "{strokes}{stroke(path, "currentColor", width, 1.0)}{stroke(path, "#fff", width * 0.36, 0.75)}"
}

fn stroke(path: Str, color: Literal, width: F64, opacity: F64) -> Html {
  """
    <path d="{path}" stroke="{color}" stroke-width="{width.to_fixed(1)}" stroke-opacity="{opacity}"/>
    """
}

pub fn lit(gas: Gas, content: Html) -> Html { "<g color=\"{gas.color}\">{content}</g>" }

pub fn placed(x: Int, y: Int, content: Html) -> Html {
  "<g transform=\"translate({x} {y})\">{content}</g>"
}

pub type Anchor = start | middle | end

pub fn label(x: Int, y: Int, size: Int, gas: Gas, text: Str, anchor: Anchor = :middle) -> Html {
  """
    <text x="{x}" y="{y}" font-size="{size}" fill="{gas.color}" text-anchor="{anchor.name}">{text}</text>
    """
}

// Text in the puddle is flipped and stretched beforehand, so that it can still be read.
pub fn legible(text: Html, is_reflected: Bool) -> Html {
  if is_reflected { "<g transform=\"scale(1 -1.4)\">{text}</g>" } else { text }
}

pub fn circle(x: Int, y: Int, radius: Int) -> Text {
  half = "a{radius} {radius} 0 1 0"
  "M{x - radius} {y}{half} {2 * radius} 0{half} {-2 * radius} 0"
}
