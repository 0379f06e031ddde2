// Finds a place on each passage for the label that gives its hours, and beside each dead end for
// the one that gives what it traps.
import ../rules/grid { Passage, Spot }
import ../rules/network { Network }
import ../rules/spread { Spread }
import ./geometry { Oval, Point, circle, point }
import ./layout { along, chamber_oval, chamber_ovals, course, point_of }

// A label's letters have a halo of paper, which hides what's under it too.
const halo = 4.8

// Half the width of a chamber's wall, and of a passage.
const half_wall = 1.5
const half_passage = 5.5

// The room that it takes to see that two passages cross.
const crossing_radius = 9.0

// A label that has to move keeps this far from chambers and other passages, if it can.
const elbow_room = 22.0

// How far apart the places are that a label is tried at.
const stride = 4.0

// The mouth of a sinkhole or a spring.
const opening_radius = 26.0

// The sizes of a label's letters, in the picture's units: for hours, and for units and traps.
pub data Lettering { size: F64, units_size: F64 }

pub const usual_lettering = Lettering { size: 16.0, units_size: 16.0 }

// A small picture has larger letters. Units as large as its hours wouldn't fit between a pool and a
// chamber that's close to it.
pub const large_lettering = Lettering { size: 26.0, units_size: 20.0 }

// What the labels add while a dose is followed. `carried` has the units of each passage.
pub data Figures { carried: List<Int> = [], traps: List<Trap> = [], openings: List<Spot> = [] }
pub data Trap { key spot: Spot, units: Int }

pub fn figures_of(spread: Spread) -> Figures {
  dead_ends = spread.stops.filter(it => it.trapped() > 0)
  Figures {
    carried: spread.carried(),
    traps: dead_ends.map(it => Trap { spot: it.spot, units: it.trapped() }),
    openings: spread.dosing.hill.opening_spots(),
  }
}

pub fn Figures.units_of(self, passage: Int) -> Int { @carried.get(passage) else 0 }

// Where the labels go. These are in the order of the map's passages, and of the figures' traps.
pub data Places { passages: List<Point>, traps: List<Point> }

pub fn label_places(map: Network, lettering: Lettering, figures: Figures = Figures {}) -> Places {
  labels = Labeler(map, lettering, figures).placed_labels()
  Places {
    passages: labels.filter(it => it.subject is :passage(_)).map(it => it.at),
    traps: labels.filter(it => it.subject is :trap(_)).map(it => it.at),
  }
}

// What a label is about: a passage, by its place in the map's list, or the dead end at a spot.
type Subject = passage(Int) | trap(Spot)
data Label { subject: Subject, at: Point, half_width: F64, half_height: F64 }

// A straight piece of a passage's course.
data Piece { passage: Int, top: Point, foot: Point }

// Places one map's labels. It has the shapes that they keep clear of.
type Labeler {
  map: Network,
  lettering: Lettering,
  figures: Figures,
  chambers: List<Oval>,
  courses: List<List<Point>>,
}

fn Labeler.new(map: Network, lettering: Lettering, figures: Figures) -> Labeler {
  chambers = chamber_ovals(map).map(it => it.grown(half_wall))
  Labeler { map, lettering, figures, chambers, courses: map.passages.map(it => course(it)) }
}

// Every label starts at the middle of its passage, or on the emptiest side of its dead end. One
// that isn't clear there moves to a clear place, if it has any. None moves onto another, so one
// that's clear stays so, and this ends.
fn Labeler.placed_labels(self) -> List<Label> {
  var labels = List.filled_by(@map.passages.size, i => @label_at_middle(i))
  for trap in @figures.traps {
    emptiest = @least_crowded(@places_beside(trap.spot))
    labels.push(emptiest else panic("the openings are too far apart to be on every side"))
  }

  loop {
    var has_moved = false

    // The newest gives way first, so that drawing a passage disturbs the others least.
    for i in reverse 0..labels.size {
      if @is_clear(labels[i], labels) { continue }
      clear = @places_for(labels[i]).filter(it => @is_clear(it, labels))
      labels[i] = @least_crowded(clear) else continue
      has_moved = true
    }

    if not has_moved { return labels }
  }
}

fn Labeler.places_for(self, label: Label) -> List<Label> {
  match label.subject {
    :passage(index) => places_along(@map.passages[index], label)
    :trap(spot) => @places_beside(spot)
  }
}

// These are the sizes of bold digits and " h" in the usual fonts, with a little to spare.
fn Labeler.label_at_middle(self, index: Int) -> Label {
  (passage, units) = (@map.passages[index], @figures.units_of(index))
  letters = if passage.hours() < 10 { 1.5 } else { 2.1 }
  hours = Label {
    subject: :passage(index),
    at: along(passage, 0.5),
    half_width: letters * @lettering.size / 2.0 + halo,
    half_height: 0.4 * @lettering.size + halo,
  }

  if units == 0 { return hours }

  // The units go on a line below the hours.
  digits = if units >= 1000 { 2.6 } else if units >= 100 { 1.75 } else { 1.2 }
  Label {
    ..hours,
    half_width: max(hours.half_width, digits * @lettering.units_size / 2.0 + halo),
    half_height: @lettering.half_of_two_lines(),
  }
}

fn Lettering.half_of_two_lines(self) -> F64 { 0.47 * (@size + @units_size) + halo }

// Below a dead end is best, since no passage leaves it.
const directions = [
  (0.0, 1.0), (1.0, 0.0), (-1.0, 0.0), (0.8, 0.9), (-0.8, 0.9), (0.8, -0.9), (-0.8, -0.9),
  (0.0, -1.0),
]

// A trap's label says "traps", with the units below that.
fn Labeler.places_beside(self, spot: Spot) -> List<Label> {
  wall = chamber_oval(@map, spot).grown(2.0 * half_wall)
  label = Label {
    subject: :trap(spot),
    at: wall.center,
    half_width: 1.35 * @lettering.units_size + halo,
    half_height: @lettering.half_of_two_lines(),
  }

  (wide, high) = (wall.half_width + label.half_width, wall.half_height + label.half_height)
  mouths =
    @figures.openings.filter(it => it != spot).map(it => circle(point_of(it), opening_radius))
  directions
    .map(((across, down)) => Label {
      ..label,
      at: point(label.at.x + across * wide, label.at.y + down * high),
    })
    .filter(place => not mouths.any(it => place.covers(it)))
}

// From the middle outward, and short of the ends, where there may be a sinkhole or a spring.
fn places_along(passage: Passage, label: Label) -> List<Label> {
  ends = [point_of(passage.from), point_of(passage.to)]
  steps = (ends[0].distance(ends[1]) / stride).to_int_clamped(1, 1000)
  var places = List<Label>()
  for step in 1..steps / 2 {
    for side in [1.0, -1.0] {
      moved = Label { ..label, at: along(passage, 0.5 + side * F64(step) / F64(steps)) }
      if not ends.any(it => moved.covers(circle(it, crossing_radius))) { places.push(moved) }
    }
  }

  places
}

fn Labeler.is_clear(self, label: Label, labels: [Label]) -> Bool {
  not @chambers.any(it => label.covers(it))
    and not labels.any(it => label.overlaps(it) and it.subject != label.subject)
    and not @covers_crossing(label)
}

// From best to worst. A label that's close to a chamber could hide the gap by which its passage is
// seen to pass, and one that's on another passage could be taken for that one's.
type Crowding = roomy | close | on_another_passage

fn Labeler.crowding(self, label: Label) -> Crowding {
  if @is_by_another(label, half_passage) { return :on_another_passage }
  is_by_chamber = @chambers.any(it => label.covers(it.grown(elbow_room)))
  if is_by_chamber or @is_by_another(label, elbow_room) { :close } else { :roomy }
}

// Of those that are equally crowded, the first is taken.
fn Labeler.least_crowded(self, places: [Label]) -> Label? {
  places.min_by(it => Int(@crowding(it)))
}

fn Labeler.is_by_another(self, label: Label, margin: F64) -> Bool {
  @pieces_near(label, margin).any(it => label.subject != :passage(it.passage))
}

// Labels are wider than they're high, so most pairs are told apart by their heights alone.
fn Label.overlaps(self, other: Label) -> Bool {
  (@at.y - other.at.y).abs() < @half_height + other.half_height
    and (@at.x - other.at.x).abs() < @half_width + other.half_width
}

fn Label.covers(self, oval: Oval) -> Bool {
  oval.has(
    point(
      oval.center.x.clamp(@at.x - @half_width, @at.x + @half_width),
      oval.center.y.clamp(@at.y - @half_height, @at.y + @half_height),
    )
  )
}

// A crowded map has too many crossings to list, so they're looked for only under a label.
fn Labeler.covers_crossing(self, label: Label) -> Bool {
  pieces = @pieces_near(label, crossing_radius)
  any i, a in pieces {
    pieces[..i].any(b => crossing(a, b) is some(at) and label.covers(circle(at, crossing_radius)))
  }
}

fn Labeler.pieces_near(self, label: Label, margin: F64) -> List<Piece> {
  (left, right) = (label.at.x - label.half_width - margin, label.at.x + label.half_width + margin)
  (high, low) = (label.at.y - label.half_height - margin, label.at.y + label.half_height + margin)
  var pieces = List<Piece>()
  for passage, points in @courses {
    // A course goes downhill all the way, so its points are in order of height.
    for i in max(1, points.partition_point(it => it.y < high))..points.size {
      (top, foot) = (points[i - 1], points[i])
      if top.y > low { break }
      if min(top.x, foot.x) <= right and max(top.x, foot.x) >= left {
        pieces.push(Piece { passage, top, foot })
      }
    }
  }

  pieces
}

// Two passages cross where they change sides.
fn crossing(a: Piece, b: Piece) -> Point? {
  (high, low) = (max(a.top.y, b.top.y), min(a.foot.y, b.foot.y))
  if a.passage == b.passage or high > low { return none }
  (above, below) = (a.x_at(high) - b.x_at(high), a.x_at(low) - b.x_at(low))
  if (above < 0.0) == (below < 0.0) { return none }
  y = high + (low - high) * above / (above - below)
  point(a.x_at(y), y)
}

fn Piece.x_at(self, y: F64) -> F64 {
  part = (y - @top.y) / (@foot.y - @top.y)
  @top.x * (1.0 - part) + @foot.x * part
}
