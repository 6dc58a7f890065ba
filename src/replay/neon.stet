// The colors, and lines that look like neon tubes.
import markup
import ../game { Team }

pub table Gas | color: Literal {
  pink        | "#ff4fb8"
  cyan        | "#2fe6ff"
  violet      | "#8a63ff"
  amber       | "#ffab3d"
  green       | "#4dffa6"
  yellow      | "#fff04d"
  red         | "#ff3030"
  white       | "#d9d6ff"
}

pub fn gas_of(team: Team) -> Gas {
  if team is :pink { :pink } else { :cyan }
}

// Draws a path as a tube in the current color. Its glow is made of wide, faint strokes, since a
// blur filter would be too slow to redraw at each frame.
pub fn tube(path: Str, width: F64) -> Html {
  """
    <path d="{path}" stroke-width="{(width * 5.0).to_fixed(1)}" stroke="currentColor" opacity=".07"/>
    <path d="{path}" stroke-width="{(width * 2.6).to_fixed(1)}" stroke="currentColor" opacity=".18"/>
    <path d="{path}" stroke-width="{width}" stroke="currentColor"/>
    <path d="{path}" stroke-width="{(width * 0.36).to_fixed(1)}" stroke="#fff" opacity=".75"/>
    """
}

pub fn lit(gas: Gas, content: Html) -> Html { "<g color=\"{gas.color}\">{content}</g>" }

pub fn placed(x: Int, y: Int, content: Html) -> Html {
  "<g transform=\"translate({x} {y})\">{content}</g>"
}

pub type Anchor = start | middle | end

pub fn label(x: Int, y: Int, size: Int, gas: Gas, text: Str, anchor: Anchor = :middle) -> Html {
  """
    <text x="{x}" y="{y}" font-size="{size}" fill="{gas.color}" text-anchor="{anchor.name}">{text}</text>
    """
}

// Text in the puddle is flipped and stretched beforehand, so that it can still be read.
pub fn legible(text: Html, is_reflected: Bool) -> Html {
  if is_reflected { "<g transform=\"scale(1 -1.4)\">{text}</g>" } else { text }
}

pub fn circle(x: Int, y: Int, radius: Int) -> Text {
  half = "a{radius} {radius} 0 1 0"
  "M{x - radius} {y}{half} {2 * radius} 0{half} {-2 * radius} 0"
}
