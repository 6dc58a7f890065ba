// Keyframes, and the SVG elements that play them. Times are in milliseconds, and every track in a
// replay has the same length, so they all loop together.
import markup

pub data Point { x: Int, y: Int = 0 }  // A track of one number uses only x.
data Key { at: Int, value: Point }

// A value that moves in a straight line from each key to the next.
pub type Track { keys: List<Key> } where keys.size > 0

pub fn Track.new(value: Point) -> Track { Track { keys: [Key { at: 0, value }] } }

fn Track.last_key(self) -> Key { @keys[@keys.size - 1] }

// Stays still until `from`, and then moves to the value by `to`.
pub fn Track.glide(edit self, from: Int, to: Int, value: Point) {
  last = @last_key()
  if from < last.at or to < from { panic("a track is written in order") }
  if value == last.value { return }
  if from > last.at { @keys.push(Key { at: from, value: last.value }) }
  @keys.push(Key { at: to, value })
}

pub fn Track.jump(edit self, at: Int, value: Point) { @glide(at, at, value) }

// Follows a curve, which is given a fraction from 0 to 1.
pub fn Track.follow(edit self, from: Int, to: Int, curve: fn(F64) -> Point) {
  pieces = 12
  for i in 0..pieces {
    value = curve(F64(i + 1) / F64(pieces))
    @glide(from + (to - from) * i / pieces, from + (to - from) * (i + 1) / pieces, value)
  }
}

pub fn Track.value_at(self, at: Int) -> Point {
  i = @keys.find_last_where(key => key.at <= at) else panic("time starts at 0")
  key = @keys[i]
  next = @keys.get(i + 1) else return key.value
  between(key.value, next.value, F64(at - key.at) / F64(next.at - key.at))
}

pub fn Track.negated(self) -> Track {
  Track {
    keys: @keys.map(key => Key { at: key.at, value: Point { x: -key.value.x, y: -key.value.y } }),
  }
}

pub fn point(x: F64, y: F64) -> Point { Point { x: pixel(x), y: pixel(y) } }
fn pixel(length: F64) -> Int { length.round().to_int() else panic("a length is finite") }

pub fn between(a: Point, b: Point, fraction: F64) -> Point {
  point(F64(a.x) + F64(b.x - a.x) * fraction, F64(a.y) + F64(b.y - a.y) * fraction)
}

// How a track's values are used. A scale is in percent.
pub type Motion = translate | rotate | scale

fn Motion.write(self, value: Point) -> Text {
  match self {
    :translate => "{value.x} {value.y}"
    :rotate => "{value.x}"
    :scale => "{F64(value.x) / 100.0}"
  }
}

// Wraps the content in a group that follows the track. A viewer that can't animate shows its start.
pub fn Track.moving(self, motion: Motion, length: Int, content: Html) -> Html {
  keys = @keys + [Key { at: length, value: @last_key().value }]
  values = keys.map(key => motion.write(key.value))
  animation: Html = if @keys.size == 1 {
    ""
  } else {
    tag = "animateTransform attributeName=\"transform\" type=\"{motion.name}\""
    animate(tag, values, keys.map(key => key.at), length)
  }

  "<g transform=\"{motion.name}({values[0]})\">{animation}{content}</g>"
}

pub data Span { from: Int, to: Int }

// Shows the content only during the spans, which have to be in order.
pub fn shown(spans: [Span], length: Int, content: Html) -> Html {
  if spans.is_empty() { return "" }

  // The display switches at each of these times.
  var switches = List<Int>()
  for span in spans {
    if switches.last() == span.from { _ = switches.pop() } else { switches.push(span.from) }
    if span.to < length { switches.push(span.to) }
  }

  starts_shown = spans[0].from == 0
  times = if starts_shown { switches } else { [0] + switches }
  values = List.filled_by(times.size, i => Text(display((i % 2 == 0) == starts_shown)))
  animation = animate(`animate attributeName="display" calcMode="discrete"`, values, times, length)
  "<g display=\"{display(starts_shown)}\">{animation}{content}</g>"
}

fn display(is_shown: Bool) -> Literal {
  if is_shown { "inline" } else { "none" }
}

// Steps the content through these percentages of its brightness, again and again.
pub fn blinking(levels: [Int], period: Int, content: Html) -> Html {
  require levels.size > 0

  values = levels.map(level => "{F64(level) / 100.0}")
  times = List.filled_by(levels.size, i => period * i / levels.size)
  animation = animate(`animate attributeName="opacity" calcMode="discrete"`, values, times, period)
  "<g opacity=\"{values[0]}\">{animation}{content}</g>"
}

// A template won't take a list of values for an animation, so this builds the element as text.
// That's safe because it's private, and its callers pass only numbers and fixed words.
fn animate(tag: Str, values: [Text], times: [Int], length: Int) -> Html {
  if not times.is_sorted() or times.any(at => at > length) { panic("keys are in order") }
  fractions = times.map(at => (F64(at) / F64(length)).to_fixed(7).without_trailing_zeros())
  markup.any_html(
    "<{tag} values=\"{values.join(";")}\" keyTimes=\"{fractions.join(";")}\""
      + " dur=\"{length}ms\" repeatCount=\"indefinite\"/>"
  )
}
