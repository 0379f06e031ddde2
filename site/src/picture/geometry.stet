// Points, lines and ovals, and their SVG paths. Nothing here knows about caves.
pub data Point { x: F64, y: F64 }

pub fn point(x: F64, y: F64) -> Point { Point { x, y } }

pub fn Point.distance(self, other: Point) -> F64 { (@x - other.x).hypot(@y - other.y) }

// This is quicker than `distance`, and will do for comparing.
pub fn Point.squared_distance(self, other: Point) -> F64 {
  (@x - other.x) * (@x - other.x) + (@y - other.y) * (@y - other.y)
}

// The distance to the nearest of a line's points, which should be closely spaced.
pub fn Point.distance_to_line(self, line: [Point]) -> F64 {
  nearest = line.min_by(it => it.squared_distance(self)) else panic("a line has points")
  nearest.distance(self)
}

// The point that's this part of the way from one to the other.
pub fn between(from: Point, to: Point, part: F64) -> Point {
  point(from.x + (to.x - from.x) * part, from.y + (to.y - from.y) * part)
}

// A line from a point inside a shape crosses its rim an odd number of times.
pub fn encloses(rim: [Point], at: Point) -> Bool {
  var is_inside = false
  for i, to in rim {
    from = rim[if i == 0 { rim.size - 1 } else { i - 1 }]
    if (from.y < at.y) == (to.y < at.y) { continue }
    x = from.x + (to.x - from.x) * (at.y - from.y) / (to.y - from.y)
    if x < at.x { is_inside = not is_inside }
  }

  is_inside
}

// The first and last of each run of a line's points that's chosen, with one more at each end to
// meet the rest of the line.
pub fn runs(is_chosen: [Bool]) -> List<(Int, Int)> {
  var found = List<(Int, Int)>()
  for i in 1..is_chosen.size {
    if not is_chosen[i - 1] and not is_chosen[i] { continue }
    if found.last()?.1 == i - 1 { found[found.size - 1].1 = i } else { found.push((i - 1, i)) }
  }

  found
}

pub data Oval { center: Point, half_width: F64, half_height: F64 }

pub fn circle(center: Point, radius: F64) -> Oval {
  Oval { center, half_width: radius, half_height: radius }
}

pub fn Oval.has(self, at: Point) -> Bool {
  (across, down) = ((at.x - @center.x) / @half_width, (at.y - @center.y) / @half_height)
  across * across + down * down < 1.0
}

pub fn Oval.grown(self, margin: F64) -> Oval {
  Oval { ..self, half_width: @half_width + margin, half_height: @half_height + margin }
}

// The point as an SVG path or transform has it.
pub fn Point.pair(self) -> Text { "{@x.to_fixed(1)} {@y.to_fixed(1)}" }

pub fn polyline(points: [Point]) -> Text { "M " + points.map(it => it.pair()).join(" L ") }

pub fn closed(rim: [Point]) -> Text { polyline(rim) + " Z" }

// The path of just the chosen runs of a line.
pub fn lines(points: [Point], is_chosen: [Bool]) -> Text {
  runs(is_chosen).map(((from, to)) => polyline(points[from..=to])).join(" ")
}

// A smooth path through these points.
pub fn curve(points: [Point]) -> Text {
  var path = "M {points[0].pair()}"
  for i in 1..points.size {
    (before, from) = (points[max(i - 2, 0)], points[i - 1])
    (to, after) = (points[i], points[min(i + 1, points.size - 1)])
    leaving = point(from.x + (to.x - before.x) / 6.0, from.y + (to.y - before.y) / 6.0)
    arriving = point(to.x - (after.x - from.x) / 6.0, to.y - (after.y - from.y) / 6.0)
    path.add(" C {leaving.pair()} {arriving.pair()} {to.pair()}")
  }

  path
}

expect point(3.0, 9.0).distance_to_line([point(0.0, 0.0), point(0.0, 5.0), point(0.0, 20.0)]) == 5.0
expect runs([false, false, true, false, false, true]) == [(1, 3), (4, 5)]
expect runs([true, false, true]) == [(0, 2)] and runs([false, false]) == []
