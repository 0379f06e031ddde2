// Where things are in the picture of the hill, in the units of its viewBox.
import ../rules/grid { Spot }

pub const width = 1000.0
pub const height = 730.0
pub const square = 58.0
const origin = Point { x: 94.0, y: 172.0 }

pub data Point { x: F64, y: F64 }

pub fn point(x: F64, y: F64) -> Point { Point { x, y } }

// The point as an SVG path or transform has it.
pub fn Point.pair(self) -> Text { "{@x.to_fixed(1)} {@y.to_fixed(1)}" }

pub fn point_of(place: Spot) -> Point {
  point(origin.x + F64(place.column) * square, origin.y + F64(place.row) * square)
}

pub fn translation(place: Spot) -> Text { "translate({point_of(place).pair()})" }

// A smooth path through these points.
pub fn curve(points: [Point]) -> Text {
  var path = "M {points[0].pair()}"
  for i in 1..points.size {
    (before, from) = (points[max(i - 2, 0)], points[i - 1])
    (to, after) = (points[i], points[min(i + 1, points.size - 1)])
    leaving = point(from.x + (to.x - before.x) / 6.0, from.y + (to.y - before.y) / 6.0)
    arriving = point(to.x - (after.x - from.x) / 6.0, to.y - (after.y - from.y) / 6.0)
    path.add(" C {leaving.pair()} {arriving.pair()} {to.pair()}")
  }

  path
}
