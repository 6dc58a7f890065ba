// Plays an animated SVG as a browser would, so that tests can see what's on show at any moment. It
// knows nothing of the game, and only as much SVG as a replay uses. Times are in milliseconds.

// An SVG transform, which takes (x, y) to (a x + c y + e, b x + d y + f).
pub data Matrix {
  a: F64 = 1.0,
  b: F64 = 0.0,
  c: F64 = 0.0,
  d: F64 = 1.0,
  e: F64 = 0.0,
  f: F64 = 0.0,
}

fn Matrix.times(self, inner: Matrix) -> Matrix {
  Matrix {
    a: @a * inner.a + @c * inner.b,
    b: @b * inner.a + @d * inner.b,
    c: @a * inner.c + @c * inner.d,
    d: @b * inner.c + @d * inner.d,
    e: @a * inner.e + @c * inner.f + @e,
    f: @b * inner.e + @d * inner.f + @f,
  }
}

fn transform(kind: Str, values: [F64]) -> Matrix {
  match kind {
    "translate" => Matrix { e: values[0], f: values[1] }
    "scale" => Matrix { a: values[0], d: values[values.size - 1] }
    "skewX" => Matrix { c: values[0].to_radians().tan() }
    "rotate" => {
      (sin, cos) = (values[0].to_radians().sin(), values[0].to_radians().cos())
      Matrix { a: cos, b: sin, c: -sin, d: cos }
    }
    else => panic("an unknown transform")
  }
}

fn number(text: Str) -> F64 { text.to_float() else panic("not a number") }
fn numbers(text: Str) -> List<F64> { text.words().map(word => number(word)) }

// A value for each key. For `display`, it's 1 if the element is shown.
data Animation {
  attribute: Str,
  kind: Str,
  values: List<List<F64>>,
  times: List<F64>,
  period: F64,
  is_discrete: Bool,
}

fn Animation.new(attributes: Map<Str, Str>) -> Animation {
  if attributes.get("repeatCount") != "indefinite" { panic("every animation loops") }
  duration = attributes["dur"]
  period = if duration.strip_suffix("ms") is some(ms) {
    number(ms)
  } else {
    1000.0 * number(duration.trim_suffix("s"))
  }

  values = attributes["values"].split(';').map(value => {
    numbers(if value == "inline" { "1" } else if value == "none" { "0" } else { value })
  })

  times = if attributes.get("keyTimes") is some(keys) {
    keys.split(';').map(key => period * number(key))
  } else {
    List.filled_by(values.size, i => period * F64(i) / F64(values.size - 1))
  }

  is_discrete = attributes.get("calcMode") == "discrete"
  Animation {
    attribute: attributes["attributeName"],
    kind: attributes.get("type") else "",
    values,
    times,
    period,
    is_discrete,
  }
}

fn Animation.value_at(self, time: F64) -> List<F64> {
  at = time - @period * (time / @period).floor()
  i = @times.partition_point(key => key <= at) - 1
  if @is_discrete or i + 1 == @times.size { return @values[i] }
  share = (at - @times[i]) / (@times[i + 1] - @times[i])
  List.filled_by(@values[i].size, k => @values[i][k] + share * (@values[i + 1][k] - @values[i][k]))
}

// What an element passes on to those inside it.
data Style { matrix: Matrix = Matrix {}, color: Str = "", clip: Str = "", opacity: F64 = 1.0 }

// Something that's drawn. Its shape is a text's words, a path's data or what a `use` refers to.
pub data Mark {
  tag: Str,
  shape: Str,
  color: Str,  // the current color
  fill: Str,
  stroke: Str,
  clip: Str,               // the innermost clip path
  matrix: Matrix,          // from around the element's own x and y to the picture
  is_faint: Bool = false,  // its opacity is under a half
  size: (F64, F64),        // a rect's width and height
}

pub fn Mark.x(self) -> F64 { @matrix.e }
pub fn Mark.y(self) -> F64 { @matrix.f }

// Whether the other mark's origin is inside this rect.
pub fn Mark.surrounds(self, other: Mark) -> Bool {
  Matrix { a, b, c, d, e, f } = @matrix
  (x, y, area) = (other.x() - e, other.y() - f, a * d - b * c)
  0.0 < (d * x - c * y) / area < @size.0 and 0.0 < (a * y - b * x) / area < @size.1
}

type Element {
  mark: Mark,
  opacity: F64,
  is_shown: Bool,
  animations: List<Animation> = [],
  children: List<Int> = [],
}

fn Element.new(tag: Str, attributes: Map<Str, Str>, text: Str) -> Element {
  var matrix = Matrix {}
  if attributes.get("transform") is some(written) {
    (kind, some(values)) = written.trim_suffix(")").cut('(') else panic("a bad transform")
    matrix = transform(kind, numbers(values))
  }

  offset = Matrix {
    e: number(attributes.get("x") else "0"),
    f: number(attributes.get("y") else "0"),
  }

  mark = Mark {
    tag,
    shape: attributes.get("d") else attributes.get("href") else text,
    color: attributes.get("color") else "",
    fill: attributes.get("fill") else "",
    stroke: attributes.get("stroke") else "",
    clip: attributes.get("clip-path") else "",
    matrix: matrix.times(offset),
    size: (number(attributes.get("width") else "0"), number(attributes.get("height") else "0")),
  }

  is_shown = attributes.get("display") != "none" and tag != "defs" and tag != "title"
  Element { mark, opacity: number(attributes.get("opacity") else "1"), is_shown }
}

// The first element is the `svg`.
pub type Picture { elements: List<Element>, by_id: Map<Str, Int> }

pub fn Picture.parse(svg: Str) -> Picture {
  var elements = List<Element>(), open = List<Int>(), by_id = Map<Str, Int>()
  for piece in svg.trim_prefix("<").split('<') {
    (inside, some(text)) = piece.cut('>') else panic("a tag isn't closed")
    if inside.starts_with("/") {
      _ = open.pop()
      continue
    }

    (tag, rest) = inside.cut(' ')
    parts = (rest else "").split('"').list()
    var attributes = Map<Str, Str>()
    for i in 0..parts.size / 2 {
      attributes[parts[2 * i].trim().trim_suffix("=")] = parts[2 * i + 1]
    }

    parent = open.last() else 0
    if tag.starts_with("animate") {
      elements[parent].animations.push(Animation.new(attributes))
      continue
    }

    if not open.is_empty() { elements[parent].children.push(elements.size) }
    if not inside.ends_with("/") { open.push(elements.size) }
    if attributes.get("id") is some(id) { by_id[id] = elements.size }
    elements.push(Element.new(tag, attributes, text))
  }

  Picture { elements, by_id }
}

// Returns each time at which something appears or disappears, and then the end of the loop.
pub fn Picture.switches(self) -> List<F64> {
  var times = List<F64>()
  for element in @elements {
    for animation in element.animations {
      if animation.attribute == "display" { times += animation.times + [animation.period] }
    }
  }

  times.sort_by(time => time)
  times.dedup()
  times
}

// Returns what can be seen at that time, in the order in which it's drawn.
pub fn Picture.marks_at(self, time: F64) -> List<Mark> {
  var marks = List<Mark>(), waiting: List<(Int, Style)> = [(0, Style {})]
  while waiting.pop() is some((index, outer)) {
    element = @elements[index]
    var matrix = element.mark.matrix, opacity = element.opacity, is_shown = element.is_shown
    for animation in element.animations {
      value = animation.value_at(time)
      match animation.attribute {
        "display" => is_shown = value[0] == 1.0
        "opacity" => opacity = value[0]
        "transform" => matrix = transform(animation.kind, value)
        else => {}
      }
    }

    style = Style {
      matrix: outer.matrix.times(matrix),
      color: if element.mark.color == "" { outer.color } else { element.mark.color },
      clip: if element.mark.clip == "" { outer.clip } else { element.mark.clip },
      opacity: outer.opacity * opacity,
    }

    if not is_shown or style.opacity < 0.1 { continue }
    for child in element.children.reversed() { waiting.push((child, style)) }
    if element.mark.tag == "use" { waiting.push((@by_id[element.mark.shape[1..]], style)) }
    if element.mark.tag is not "g" | "svg" {
      marks.push(Mark {
        ..element.mark,
        color: style.color,
        clip: style.clip,
        matrix: style.matrix,
        is_faint: style.opacity < 0.5,
      })
    }
  }

  marks
}

test "the viewer follows groups, switches and glides, and loops" {
  looping = `dur="2s" repeatCount="indefinite"/>`
  svg = `<svg><defs><text>unused</text></defs><g color="red" transform="scale(2 -1)">`
    + `<g transform="translate(9 9)"><animateTransform attributeName="transform" type="translate"`
    + ` values="0 0;10 20;10 20" keyTimes="0;0.5;1" `
    + looping
    + `<text x="1">moving</text></g></g><g display="none"><animate attributeName="display"`
    + ` calcMode="discrete" values="none;inline" keyTimes="0;0.75" `
    + looping
    + `<g transform="rotate(90)"><text x="5">late</text></g></g></svg>`
  picture = Picture.parse(svg)
  expect picture.switches() == [0.0, 1500.0, 2000.0]
  seen = [500.0, 1600.0, 2500.0].map(time => {
    picture.marks_at(time).map(m => "{m.color} {m.shape} {m.x().round()} {m.y().round()}").join(",")
  })

  expect seen == ["red moving 12 -10", "red moving 22 -20, late 0 5", "red moving 12 -10"]
}

test "a rect surrounds what's inside it, however it's turned" {
  svg = `<svg><g transform="rotate(90)"><rect x="1" width="9" height="2"/></g>`
    + `<text x="-1" y="5">in</text><text x="5" y="1">out</text></svg>`
  [rect, inside, outside] = Picture.parse(svg).marks_at(0.0) else panic("there are three")
  expect rect.surrounds(inside) and not rect.surrounds(outside)
}
