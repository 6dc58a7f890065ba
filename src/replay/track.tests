fn sample() -> Track {
  var track = Track.new(Point { x: 0 })
  track.glide(100, 300, Point { x: 10, y: 20 })
  track.jump(500, Point { x: 7 })
  track
}

test "a track waits, glides and jumps" {
  expect [100, 200, 499, 500, 9000].map(at => sample().value_at(at).x) == [0, 5, 10, 7, 7]
}

test "a curve is followed to its end" {
  var track = Track.new(Point { x: 0 })
  track.follow(0, 1200, fraction => point(100.0 * fraction * fraction, 0.0))
  expect track.value_at(600).x == 25 and track.value_at(1200).x == 100
}

test "a track becomes an animation that lasts the whole replay" {
  expect sample().moving(:translate, 1000, "<a/>").text()
    == `<g transform="translate(0 0)"><animateTransform attributeName="transform" type="translate"`
      + ` values="0 0;0 0;10 20;10 20;7 0;7 0" keyTimes="0;0.1;0.3;0.5;0.5;1"`
      + ` dur="1000ms" repeatCount="indefinite"/><a/></g>`
  expect Track.new(Point { x: 50 }).moving(:scale, 1000, "").text()
    == `<g transform="scale(0.5)"></g>`
}

test "spans that touch are joined, and one may run to the end" {
  spans = [Span { from: 0, to: 100 }, Span { from: 100, to: 200 }, Span { from: 500, to: 1000 }]
  expect shown(spans, 1000, "").text().contains(`values="inline;none;inline" keyTimes="0;0.2;0.5"`)
  expect shown([], 1000, "<a/>").text() == ""
}
