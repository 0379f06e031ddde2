// Finds a place on each passage for the label that gives its hours, and beside each dead end for
// the one that gives what it traps.
import ../rules/grid { Passage, Spot }
import ../rules/network { Network }
import ../rules/spread { Spread }
import ./geometry { Oval, Point, circle, point }
import ./layout { along, chamber_oval, chamber_ovals, course, point_of }

// A label's letters have a halo of paper, which hides what's under it too.
const halo = 4.8

// Half the width of a chamber's wall, and of a passage.
const half_wall = 1.5
const half_passage = 5.5

// The room that it takes to see that two passages cross.
const crossing_radius = 9.0

// A label that has to move keeps this far from chambers and other passages, if it can.
const elbow_room = 22.0

// How far apart the places are that a label is tried at.
const stride = 4.0

// The mouth of a sinkhole or a spring.
const opening_radius = 26.0

// What the labels add while a dose is followed. `carried` has the units of each passage.
pub data Figures { carried: List<Int> = [], traps: List<Trap> = [], openings: List<Spot> = [] }
pub data Trap { key spot: Spot, units: Int }

pub fn figures_of(spread: Spread) -> Figures {
  dead_ends = spread.stops.filter(it => it.trapped() > 0)
  Figures {
    carried: spread.carried(),
    traps: dead_ends.map(it => Trap { spot: it.spot, units: it.trapped() }),
    openings: spread.dosing.hill.opening_spots(),
  }
}

pub fn Figures.units_of(self, passage: Int) -> Int { @carried.get(passage) else 0 }

data Label { at: Point, half_width: F64, half_height: F64 }

// A straight piece of a passage's course.
data Piece { passage: Int, top: Point, foot: Point }

// The places of the passages' labels, and then of the traps'.
//
// Every label starts at the middle of its passage, or on the emptiest side of its dead end. One
// that isn't clear there moves to a clear place, if it has any. None moves onto another, so one
// that's clear stays so, and this ends.
pub fn label_places(map: Network, font_size: F64, figures: Figures = Figures {}) -> List<Point> {
  chambers = chamber_ovals(map).map(it => it.grown(half_wall))
  courses = map.passages.map(it => course(it))
  sides = figures.traps.map(it => places_beside(it.spot, map, font_size, figures.openings))
  var labels = List<Label>()
  for i, passage in map.passages {
    labels.push(label_at_middle(passage, font_size, units: figures.units_of(i)))
  }

  for places in sides {
    emptiest = places.min_by(it => crowding(it, labels.size, chambers, courses))
    labels.push(emptiest else panic("the openings are too far apart to be on every side"))
  }

  loop {
    var has_moved = false

    // The newest gives way first, so that drawing a passage disturbs the others least.
    for own in reverse 0..labels.size {
      if is_clear(labels[own], own, labels, chambers, courses) { continue }
      places = if map.passages.get(own) is some(passage) {
        places_along(passage, labels[own])
      } else {
        sides[own - map.passages.size]
      }

      clear = places.filter(it => is_clear(it, own, labels, chambers, courses))
      labels[own] = clear.min_by(it => crowding(it, own, chambers, courses)) else continue
      has_moved = true
    }

    if not has_moved { return labels.map(it => it.at) }
  }
}

// These are the sizes of bold digits and " h" in the usual fonts, with a little to spare.
fn label_at_middle(passage: Passage, font_size: F64, units: Int = 0) -> Label {
  letters = if passage.hours() < 10 { 1.5 } else { 2.1 }
  hours = Label {
    at: along(passage, 0.5),
    half_width: letters * font_size / 2.0 + halo,
    half_height: 0.4 * font_size + halo,
  }

  if units == 0 { return hours }

  // The units go on a line below the hours.
  digits = if units >= 1000 { 2.6 } else if units >= 100 { 1.75 } else { 1.2 }
  Label {
    ..hours,
    half_width: max(hours.half_width, digits * units_size(font_size) / 2.0 + halo),
    half_height: half_of_two_lines(font_size),
  }
}

// Units in a phone's letters wouldn't fit between a pool and a chamber that's close to it.
fn units_size(font_size: F64) -> F64 { min(font_size, 20.0) }

fn half_of_two_lines(font_size: F64) -> F64 { 0.47 * (font_size + units_size(font_size)) + halo }

// Below a dead end is best, since no passage leaves it.
const directions = [
  (0.0, 1.0), (1.0, 0.0), (-1.0, 0.0), (0.8, 0.9), (-0.8, 0.9), (0.8, -0.9), (-0.8, -0.9),
  (0.0, -1.0),
]

// A trap's label says "traps", with the units below that.
fn places_beside(spot: Spot, map: Network, font_size: F64, openings: [Spot]) -> List<Label> {
  wall = chamber_oval(map, spot).grown(2.0 * half_wall)
  label = Label {
    at: wall.center,
    half_width: 1.35 * units_size(font_size) + halo,
    half_height: half_of_two_lines(font_size),
  }

  (wide, high) = (wall.half_width + label.half_width, wall.half_height + label.half_height)
  mouths = openings.filter(it => it != spot).map(it => circle(point_of(it), opening_radius))
  directions
    .map(((across, down)) => Label {
      ..label,
      at: point(label.at.x + across * wide, label.at.y + down * high),
    })
    .filter(place => not mouths.any(it => place.covers(it)))
}

// From the middle outward, and short of the ends, where there may be a sinkhole or a spring.
fn places_along(passage: Passage, label: Label) -> List<Label> {
  ends = [point_of(passage.from), point_of(passage.to)]
  steps = (ends[0].distance(ends[1]) / stride).to_int_clamped(1, 1000)
  var places = List<Label>()
  for step in 1..steps / 2 {
    for side in [1.0, -1.0] {
      moved = Label { ..label, at: along(passage, 0.5 + side * F64(step) / F64(steps)) }
      if not ends.any(it => moved.covers(circle(it, crossing_radius))) { places.push(moved) }
    }
  }

  places
}

fn is_clear(
  label: Label,
  own: Int,
  labels: [Label],
  chambers: [Oval],
  courses: [List<Point>],
) -> Bool {
  not chambers.any(it => label.covers(it))
    and not (any i, other in labels { i != own and label.overlaps(other) })
    and not covers_crossing(label, courses)
}

// A label that's on another passage could be taken for that one's, which is worst. One that's close
// to a chamber could hide the gap by which its passage is seen to pass.
fn crowding(label: Label, own: Int, chambers: [Oval], courses: [List<Point>]) -> Int {
  if is_by_another(label, half_passage, own, courses) { return 2 }
  is_by_chamber = chambers.any(it => label.covers(it.grown(elbow_room)))
  if is_by_chamber or is_by_another(label, elbow_room, own, courses) { 1 } else { 0 }
}

fn is_by_another(label: Label, margin: F64, own: Int, courses: [List<Point>]) -> Bool {
  pieces_near(label, margin, courses).any(it => it.passage != own)
}

fn Label.overlaps(self, other: Label) -> Bool {
  (@at.x - other.at.x).abs() < @half_width + other.half_width
    and (@at.y - other.at.y).abs() < @half_height + other.half_height
}

fn Label.covers(self, oval: Oval) -> Bool {
  oval.has(
    point(
      oval.center.x.clamp(@at.x - @half_width, @at.x + @half_width),
      oval.center.y.clamp(@at.y - @half_height, @at.y + @half_height),
    )
  )
}

// A crowded map has too many crossings to list, so they're looked for only under a label.
fn covers_crossing(label: Label, courses: [List<Point>]) -> Bool {
  pieces = pieces_near(label, crossing_radius, courses)
  any i, a in pieces {
    pieces[..i].any(b => crossing(a, b) is some(at) and label.covers(circle(at, crossing_radius)))
  }
}

fn pieces_near(label: Label, margin: F64, courses: [List<Point>]) -> List<Piece> {
  (left, right) = (label.at.x - label.half_width - margin, label.at.x + label.half_width + margin)
  (high, low) = (label.at.y - label.half_height - margin, label.at.y + label.half_height + margin)
  var pieces = List<Piece>()
  for passage, points in courses {
    // A course goes downhill all the way, so its points are in order of height.
    for i in max(1, points.partition_point(it => it.y < high))..points.size {
      (top, foot) = (points[i - 1], points[i])
      if top.y > low { break }
      if min(top.x, foot.x) <= right and max(top.x, foot.x) >= left {
        pieces.push(Piece { passage, top, foot })
      }
    }
  }

  pieces
}

// Two passages cross where they change sides.
fn crossing(a: Piece, b: Piece) -> Point? {
  (high, low) = (max(a.top.y, b.top.y), min(a.foot.y, b.foot.y))
  if a.passage == b.passage or high > low { return none }
  (above, below) = (a.x_at(high) - b.x_at(high), a.x_at(low) - b.x_at(low))
  if (above < 0.0) == (below < 0.0) { return none }
  y = high + (low - high) * above / (above - below)
  point(a.x_at(y), y)
}

fn Piece.x_at(self, y: F64) -> F64 {
  part = (y - @top.y) / (@foot.y - @top.y)
  @top.x * (1.0 - part) + @foot.x * part
}
