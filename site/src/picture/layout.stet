// Where things are in the picture of the hill, in the units of its viewBox.
import math { pi }
import ../rules/grid { Passage, Spot }
import ../rules/network { Network }
import ./geometry { Oval, Point, point }

pub const width = 1000.0
pub const height = 730.0
pub const square = 58.0
const origin = Point { x: 94.0, y: 172.0 }

pub fn point_of(place: Spot) -> Point {
  point(origin.x + F64(place.column) * square, origin.y + F64(place.row) * square)
}

pub fn translation(place: Spot) -> Text { "translate({point_of(place).pair()})" }

// A chamber as it's drawn on the map, to the middle of its wall.
pub fn chamber_oval(map: Network, place: Spot) -> Oval {
  (half_width, half_height) = if map.pools.has(place) { (27.0, 17.0) } else { (11.0, 11.0) }
  Oval { center: point_of(place), half_width, half_height }
}

pub fn chamber_ovals(map: Network) -> List<Oval> { map.chambers().map(it => chamber_oval(map, it)) }

// The point that's this part of the way along a passage, from 0 to 1. A passage meanders by
// steepening and flattening in turn, so it's never drawn going uphill.
pub fn along(passage: Passage, part: F64) -> Point {
  (from, to) = (point_of(passage.from), point_of(passage.to))
  turns = 2.0 * pi * max(1.0, (from.distance(to) / 190.0).round())
  wave = (turns * part).sin()
  lead = 0.55 * wave / turns
  sway = if passage.from.column == passage.to.column { 4.0 * wave } else { 0.0 }
  point(from.x + (to.x - from.x) * (part - lead) + sway, from.y + (to.y - from.y) * (part + lead))
}

// Closely spaced points along a passage, between two parts of the way.
pub fn course(passage: Passage, start: F64 = 0.0, end: F64 = 1.0) -> List<Point> {
  steps = (F64(passage.hours()) * 6.0 * (end - start)).ceil().to_int_clamped(1, 200)
  List.filled_by(steps + 1, i => along(passage, start + (end - start) * F64(i) / F64(steps)))
}

test "a passage is drawn from end to end, and downhill all the way" (passage: Passage) {
  points = course(passage)
  expect points[0].distance(point_of(passage.from)) < 0.01
  expect points[points.size - 1].distance(point_of(passage.to)) < 0.01
  for i in 1..points.size { expect points[i].y > points[i - 1].y }
}
