// Watches a replay and says what it shows, from the SVG alone. It calls none of the code that times
// or lays out a replay, and goes by what a person would: colors, floor numbers and furniture.
import ../game { Place, Team }
import ./lettering
import ./viewer { Mark, Picture }

const violet = "#8a63ff"

fn team_in(color: Str) -> Team? {
  match color {
    "#ff4fb8" => :pink
    "#2fe6ff" => :cyan
    else => none
  }
}

pub data Figure {
  name: Text,
  team: Team?,
  floor: Int,  // from 1, as it's shown
  place: Place,
  is_upside_down: Bool,
  poses: List<Text>,
}

pub data Desk { floor: Int, is_on_ceiling: Bool }

// The tower, or its image in the puddle.
pub data Stage { floors: Int, desks: List<Desk>, figures: List<Figure> }

// What's on show at one moment.
pub type View { marks: List<Mark> }

pub fn View.new(picture: Picture, time: F64) -> View {
  View { marks: picture.marks_at(time).filter(is_in_frame) }
}

// A rect's origin is only its corner, so that may be outside.
fn is_in_frame(mark: Mark) -> Bool {
  mark.tag == "rect" or (0.0 <= mark.x() <= 1500.0 and 0.0 <= mark.y() <= 1200.0)
}

// The words between the street and the puddle.
pub fn View.caption(self) -> Text {
  captions =
    @marks.filter(mark => mark.tag == "text" and mark.x() == 750.0 and 720.0 < mark.y() < 780.0)
  captions.map(mark => mark.shape.trim()).join(" AND ON TOP OF THAT ")
}

// Returns the view at the last moment of each caption, and of each gap between two.
pub fn watch(svg: Str) -> List<View> {
  picture = Picture.parse(svg)
  var views = List<View>()
  for time in picture.switches()[1..] {
    view = View.new(picture, time - 2.0)
    if views.last()?.caption() == view.caption() { _ = views.pop() }
    views.push(view)
  }

  views
}

// Returns a view from between each two changes.
pub fn watch_closely(svg: Str) -> List<View> {
  picture = Picture.parse(svg)
  times = picture.switches()
  List.filled_by(times.size - 1, i => View.new(picture, (times[i] + times[i + 1]) / 2.0))
}

pub type Setting = tower | puddle

fn View.marks_in(self, setting: Setting) -> List<Mark> {
  @marks.filter(mark => (mark.clip == "url(#shore)") == (setting is :puddle))
}

fn is_cabin(mark: Mark) -> Bool { mark.tag == "rect" and mark.fill == "#062a26" }

// A neon tube is several strokes, of which one is white.
fn is_tube(mark: Mark) -> Bool { mark.tag == "path" and mark.stroke == "#fff" }
fn is_chair(mark: Mark) -> Bool { is_tube(mark) and mark.shape.starts_with("M-10 6V30H8") }

fn is_floor_number(mark: Mark) -> Bool {
  mark.tag == "text"
    and mark.fill == violet
    and mark.x() < 750.0
    and mark.shape.to_int() is not none
}

fn floor_of(mark: Mark, numbers: [Mark]) -> Int {
  nearest =
    numbers.min_by(number => (number.y() - mark.y()).abs()) else panic("floors have numbers")
  nearest.shape.to_int() else panic("it's a number")
}

// The puddle mirrors everything.
fn is_inverted(mark: Mark, setting: Setting) -> Bool {
  (mark.matrix.d < 0.0) != (setting is :puddle)
}

fn distance(one: Mark, other: Mark) -> F64 { (one.x() - other.x()).hypot(one.y() - other.y()) }

fn place_of(body: Mark, furniture: [Mark], setting: Setting) -> Place {
  for thing in furniture {
    if is_cabin(thing) and thing.surrounds(body) {
      return :cabin(if body.x() < 750.0 { :up } else { :down })
    }

    is_his_way_up = is_inverted(thing, setting) == is_inverted(body, setting)
    if is_chair(thing) and is_his_way_up and distance(thing, body) < 1.0 { return :desk }
  }

  :landing
}

pub fn View.stage(self, setting: Setting) -> Stage {
  marks = @marks_in(setting)
  numbers = marks.filter(is_floor_number)
  furniture = marks.filter(mark => is_cabin(mark) or is_chair(mark))
  desks = furniture.filter(is_chair).map(chair => {
    Desk { floor: floor_of(chair, numbers), is_on_ceiling: is_inverted(chair, setting) }
  })

  // A clerk is drawn as his pose, and then his name.
  var figures = List<Figure>(), bodies = List<Mark>()
  for i, mark in marks {
    is_drawn = marks.get(i + 1) is some(limb) and limb.tag == "path" and distance(limb, mark) < 1.0
    if mark.tag == "use" and is_drawn { bodies.push(mark) }
    if mark.tag != "text" or bodies.is_empty() { continue }
    body = bodies[0]

    // half a floor, at the tower's scale
    is_near = distance(mark, body) < 50.0 * body.matrix.a.abs()
    figures.push(Figure {
      name: if is_near { mark.shape } else { "" },
      team: team_in(body.color),
      floor: floor_of(body, numbers),
      place: place_of(body, furniture, setting),
      is_upside_down: is_inverted(body, setting),
      poses: bodies.map(each => Text(each.shape.trim_prefix("#pose-"))),
    })

    bodies.clear()
  }

  Stage { floors: numbers.size, desks, figures }
}

// Returns, for each necktie, whether it hangs down.
pub fn View.neckties(self, setting: Setting) -> List<Bool> {
  @marks_in(setting)
    .filter(mark => mark.fill == "#ffd21f")
    .map(tie => not is_inverted(tie, setting))
}

// Returns how many clerks are in a cabin, even one that's between floors.
pub fn View.riders(self, setting: Setting) -> Int {
  marks = @marks_in(setting)
  cabins = marks.filter(is_cabin)
  marks.count(mark => mark.tag == "use" and cabins.any(cabin => cabin.surrounds(mark)))
}

// Something to read: a text, a neon sign, a bulb that's lit (*) or dark (o), or a dot (.).
data Item { x: F64, y: F64, words: Text, color: Str, height: F64 = 0.0 }

// The tubes of each letter, learned by looking at a sign that has them all.
fn alphabet() -> Map<Text, Text> {
  letters = "ACEHIKLNOPRSTVWY "
  svg = "<svg>" + lettering.sign(letters, 100).into_text() + "</svg>"
  picture = Picture.parse(svg)
  var shapes = Map<Text, Text>()
  for i, tube in picture.marks_at(0.0).filter(is_tube) { shapes[tube.shape] = letters[i..i + 1] }
  shapes
}

// A letter is 100 high, and belongs to the same sign as the one before it if it's next to that one.
fn signs(marks: [Mark]) -> List<Item> {
  shapes = alphabet()
  letters = marks.filter(mark => is_tube(mark) and shapes.has(mark.shape))
  var found = List<Item>()
  for i, letter in letters {
    if i == 0 or distance(letters[i - 1], letter) > 100.0 * letter.matrix.a.abs() {
      y = letter.y() + 50.0 * letter.matrix.d
      found.push(Item {
        x: letter.x(),
        y,
        words: "",
        color: letter.color,
        height: 100.0 * letter.matrix.d,
      })
    }

    // Keep x in the middle of the sign.
    edit sign = found[found.size - 1]
    sign.words.add(shapes[letter.shape])
    sign.x += (letter.x() - sign.x) / F64(sign.words.size)
  }

  found
}

fn lamp(mark: Mark) -> Item? {
  (start, some(arc)) = mark.shape.trim_prefix("M").cut('a') else return none
  words = if arc.starts_with("11 11 ") and mark.fill == "currentColor" {
    "*"
  } else if arc.starts_with("11 11 ") and mark.stroke == "currentColor" and mark.is_faint {
    "o"
  } else if arc.starts_with("3 3 ") and is_tube(mark) {
    "."
  } else {
    return none
  }

  (x, y) = start.cut(' ')
  Item {
    x: mark.x() + (try x.to_float()),
    y: mark.y() + (try y?.to_float()),
    words,
    color: mark.color,
  }
}

// The parts of the picture that have something to read.
pub table Region | left: F64 | right: F64 | top: F64 | bottom: F64 {
  scoreboard     | 35.0      | 335.0      | 330.0    | 690.0
  move_list      | 1165.0    | 1465.0     | 30.0     | 690.0
  puddle_left    | 0.0       | 340.0      | 800.0    | 1200.0
  puddle_right   | 1165.0    | 1500.0     | 800.0    | 1200.0
}

// Reads a region line by line. What's in a team's color follows its name, as in "pink:abe-up".
pub fn View.read(self, region: Region) -> List<Text> {
  marks = @marks_in(:tower)
  texts = marks.filter(mark => mark.tag == "text").map(mark => {
    Item { x: mark.x(), y: mark.y(), words: mark.shape.replace("&#39;", "'"), color: mark.fill }
  })

  items = (texts + signs(marks) + marks.filter_map(lamp)).filter(item => {
    region.left < item.x < region.right and region.top < item.y < region.bottom
  })

  var rows = List<List<Item>>()
  for item in items.sorted_by(item => item.y) {
    if rows.is_empty() or item.y - rows[rows.size - 1][0].y > 10.0 { rows.push([]) }
    rows[rows.size - 1].push(item)
  }

  rows.map(row => row.sorted_by(item => item.x).map(spell).join(" "))
}

fn spell(item: Item) -> Text {
  if team_in(item.color) is some(team) { "{team.name}:{item.words}" } else { item.words }
}

// The large signs in the middle.
pub fn View.banners(self) -> List<Text> {
  signs(@marks_in(:tower)).filter(sign => 340.0 < sign.x < 1165.0).map(spell)
}

pub fn View.oops_height(self) -> F64? {
  signs(@marks_in(:tower)).first_where(sign => sign.words == "OOPS")?.height
}

// Returns the names of the clerks who have a red ring around them.
pub fn View.ringed(self) -> List<Text> {
  marks = @marks_in(:tower)
  rings = marks.filter(
    mark => is_tube(mark) and mark.color == "#ff3030" and mark.shape.contains("a52 52")
  )
  bodies = marks.filter(mark => mark.tag == "use")
  figures = @stage(:tower).figures
  rings.map(ring => {
    if bodies.find_where(body => distance(body, ring) < 1.0) is some(i) {
      figures[i].name
    } else {
      "nobody"
    }
  })
}

pub fn View.is_puddle_murky(self) -> Bool { @marks_in(:puddle).any(mark => mark.fill == "#0b0a28") }
