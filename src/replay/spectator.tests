// Watches a replay and says what it shows, from the SVG alone. It calls none of the code that times
// or lays out a replay, and goes by what a person would: colors, floor numbers and furniture.
import ../game { Place, Team }
import ./viewer { Mark, Picture }

const violet = "#8a63ff"

fn team_in(color: Str) -> Team? {
  match color {
    "#ff4fb8" => :pink
    "#2fe6ff" => :cyan
    else => none
  }
}

pub data Figure {
  name: Text,
  team: Team?,
  floor: Int,  // from 1, as it's shown
  place: Place,
  is_upside_down: Bool,
  poses: List<Text>,
}

pub data Desk { floor: Int, is_on_ceiling: Bool }

// The tower, or its image in the puddle.
pub data Stage { floors: Int, desks: List<Desk>, figures: List<Figure> }

// What's on show at one moment.
pub type View { marks: List<Mark> }

pub fn View.new(picture: Picture, time: F64) -> View {
  // What's beyond the picture's edge can't be seen.
  View {
    marks: picture.marks_at(time).filter(m => 0.0 <= m.x() <= 1500.0 and 0.0 <= m.y() <= 1200.0),
  }
}

// The words between the street and the puddle.
pub fn View.caption(self) -> Text {
  captions =
    @marks.filter(mark => mark.tag == "text" and mark.x() == 750.0 and 720.0 < mark.y() < 780.0)
  captions.map(mark => mark.shape.trim()).join(" AND ON TOP OF THAT ")
}

// Returns the view at the last moment of each caption, and of each gap between two.
pub fn watch(svg: Str) -> List<View> {
  picture = Picture.parse(svg)
  var views = List<View>()
  for time in picture.switches()[1..] {
    view = View.new(picture, time - 2.0)
    if views.last()?.caption() == view.caption() { _ = views.pop() }
    views.push(view)
  }

  views
}

pub type Setting = tower | puddle

fn View.marks_in(self, setting: Setting) -> List<Mark> {
  @marks.filter(mark => (mark.clip == "url(#shore)") == (setting is :puddle))
}

fn is_cabin(mark: Mark) -> Bool { mark.tag == "rect" and mark.fill == "#062a26" }

// A neon tube is several strokes, of which one is white.
fn is_tube(mark: Mark) -> Bool { mark.tag == "path" and mark.stroke == "#fff" }
fn is_chair(mark: Mark) -> Bool { is_tube(mark) and mark.shape.starts_with("M-10 6V30H8") }

fn is_floor_number(mark: Mark) -> Bool {
  mark.tag == "text"
    and mark.fill == violet
    and mark.x() < 750.0
    and mark.shape.to_int() is not none
}

fn floor_of(mark: Mark, numbers: [Mark]) -> Int {
  nearest =
    numbers.min_by(number => (number.y() - mark.y()).abs()) else panic("floors have numbers")
  nearest.shape.to_int() else panic("it's a number")
}

// The puddle mirrors everything.
fn is_inverted(mark: Mark, setting: Setting) -> Bool {
  (mark.matrix.d < 0.0) != (setting is :puddle)
}

fn distance(one: Mark, other: Mark) -> F64 { (one.x() - other.x()).hypot(one.y() - other.y()) }

fn place_of(body: Mark, furniture: [Mark], setting: Setting) -> Place {
  for thing in furniture {
    if is_cabin(thing) and thing.surrounds(body) {
      return :cabin(if body.x() < 750.0 { :up } else { :down })
    }

    is_his_way_up = is_inverted(thing, setting) == is_inverted(body, setting)
    if is_chair(thing) and is_his_way_up and distance(thing, body) < 1.0 { return :desk }
  }

  :landing
}

pub fn View.stage(self, setting: Setting) -> Stage {
  marks = @marks_in(setting)
  numbers = marks.filter(is_floor_number)
  furniture = marks.filter(mark => is_cabin(mark) or is_chair(mark))
  desks = furniture.filter(is_chair).map(chair => {
    Desk { floor: floor_of(chair, numbers), is_on_ceiling: is_inverted(chair, setting) }
  })

  // A clerk is drawn as his pose, and then his name.
  var figures = List<Figure>(), bodies = List<Mark>()
  for mark in marks {
    if mark.tag == "use" { bodies.push(mark) }
    if mark.tag != "text" or bodies.is_empty() { continue }
    body = bodies[0]

    // half a floor, at the tower's scale
    is_near = distance(mark, body) < 50.0 * body.matrix.a.abs()
    figures.push(Figure {
      name: if is_near { mark.shape } else { "" },
      team: team_in(body.color),
      floor: floor_of(body, numbers),
      place: place_of(body, furniture, setting),
      is_upside_down: is_inverted(body, setting),
      poses: bodies.map(each => Text(each.shape.trim_prefix("#pose-"))),
    })

    bodies.clear()
  }

  Stage { floors: numbers.size, desks, figures }
}

// Returns, for each necktie, whether it hangs down.
pub fn View.neckties(self, setting: Setting) -> List<Bool> {
  @marks_in(setting)
    .filter(mark => mark.fill == "#ffd21f")
    .map(tie => not is_inverted(tie, setting))
}

// Returns how many clerks are in a cabin, even one that's between floors.
pub fn View.riders(self, setting: Setting) -> Int {
  marks = @marks_in(setting)
  cabins = marks.filter(is_cabin)
  marks.count(mark => mark.tag == "use" and cabins.any(cabin => cabin.surrounds(mark)))
}
