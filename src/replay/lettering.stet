// Sign letters that are bent out of tubes, so that they don't depend on the viewer's fonts.
import markup
import ./neon

// Each letter is 60 wide and 100 high. There are only those that the signs need.
table glyph(letter: u8) -> Str? {
  'A'  => "M0 100V30a30 30 0 0 1 60 0V100M0 62H60"
  'C'  => "M60 28a30 28 0 0 0-60 0V72a30 28 0 0 0 60 0"
  'E'  => "M56 0H0V100H56M0 50H42"
  'H'  => "M0 0V100M60 0V100M0 50H60"
  'I'  => "M30 0V100M10 0H50M10 100H50"
  'K'  => "M0 0V100M56 0L0 60M20 40L60 100"
  'L'  => "M0 0V100H56"
  'N'  => "M0 100V0L60 100V0"
  'O'  => "M0 30a30 30 0 0 1 60 0V70a30 30 0 0 1-60 0z"
  'P'  => "M0 100V0H31a29 29 0 0 1 0 58H0"
  'R'  => "M0 100V0H31a27 27 0 0 1 0 54H0M30 54L60 100"
  'S'  => "M58 20C52-8 2-6 2 26C2 56 60 42 60 74C60 108 4 108 0 78"
  'T'  => "M0 0H60M30 0V100"
  'V'  => "M0 0L30 100L60 0"
  'W'  => "M-4 0L12 100L30 40L48 100L64 0"
  'Y'  => "M0 0L30 54L60 0M30 54V100"
  ' '  => ""
  else => none
}

const pitch = 86

// Draws the text around the origin, in the current color.
pub fn sign(text: Str, height: Int) -> Html {
  var letters = List<Html>()
  left = -(pitch * text.size - (pitch - 60)) / 2
  for i, letter in text.bytes {
    path = glyph(letter) else panic("there's a tube for each letter of a sign")
    letters.push(neon.placed(left + pitch * i, -50, neon.wide_tube(path, 8.0)))
  }

  "<g transform=\"scale({F64(height) / 100.0})\">{letters}</g>"
}
