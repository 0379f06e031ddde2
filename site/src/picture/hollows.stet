// The paths that draw a network's hollows in the cutaway. Hollows that share a spot run together.
// Where two others overlap, they're strangers, and the one in front keeps its walls.
import ../rules/grid { Passage, Spot }
import ../rules/network { Network }
import ./geometry { Point, between, closed, lines, runs }
import ./hollow_shapes { ChamberShape, PassageShape, Sides, rough_rim, rough_sides }
import ./layout { point_of }

// How far a wall shows beyond the darkness.
const wall_width = 3.0

// A pool's rim is about this much further out than a chamber's.
const pool_spread = 20.0

// `wall` is the part of its wall that's in front of a stranger.
pub data ChamberPaths { key place: Spot, is_pool: Bool, outline: Text, wall: Text }

// `bypass` is the part of it that's in front of a stranger, and `hidden` has a shape round each
// part that's behind one.
pub data PassagePaths { passage: Passage, outline: Text, bypass: Bypass?, hidden: Text }
pub data Bypass { wall: Text, darkness: Text, water: Text }

// Each list goes from back to front, and the chambers are behind the passages.
pub data Hollows { chambers: List<ChamberPaths>, passages: List<PassagePaths> }

pub fn Hollows.new(network: Network) -> Hollows {
  // A pool could hide most of the chamber next to it.
  places = network.chambers().sorted_by(it => not network.pools.has(it))
  chambers = places.map(it => ChamberShape(it, network.pools.has(it)))
  passages = back_to_front(network)
  Hollows {
    chambers: List.filled_by(chambers.size, i => ChamberPaths {
      place: chambers[i].place,
      is_pool: chambers[i].is_pool,
      outline: closed(chambers[i].rim),
      wall: chamber_wall(chambers[i], chambers[..i], network),
    }),
    passages: List.filled_by(passages.size, i => PassagePaths {
      passage: passages[i].passage,
      outline: closed(passages[i].rim),
      bypass: bypass_of(passages[i], chambers, passages[..i]),
      hidden: hidden_parts(passages[i], passages[i + 1..]),
    }),
  }
}

// A passage should be in front of all those that end where it runs by. So the spots are taken in
// turn, each with its passages, and next is the one whose passages keep furthest from the rest.
fn back_to_front(network: Network) -> List<PassageShape> {
  var waiting = network.passages.map(it => PassageShape(it)), placed = List<PassageShape>()
  var ends = Set.of(network.passages.flat_map(it => [it.from, it.to])).keys()
  gaps = gaps_between(ends, waiting, network.pools)
  while ends.max_by(own => ends.filter_map(it => gaps.get((own, it))).min() else F64.infinity())
      is some(next) {
    placed.append(waiting.filter(it => it.passage.touches(next)))
    waiting.retain(it => not it.passage.touches(next))
    ends.retain(it => it != next)
  }

  placed
}

// For two spots, how close the first one's passages come to the second without ending there.
fn gaps_between(ends: [Spot], shapes: [PassageShape], pools: [Spot]) -> Map<(Spot, Spot), F64> {
  var gaps = Map<(Spot, Spot), F64>()
  for shape in shapes {
    for passed in ends.filter(it => not shape.passage.touches(it)) {
      spread = if pools.has(passed) { pool_spread } else { 0.0 }
      gap = point_of(passed).distance_to_line(shape.middle) - spread
      for own in [shape.passage.from, shape.passage.to] {
        edit least = gaps.get_or_insert((own, passed), gap)
        least = min(least, gap)
      }
    }
  }

  gaps
}

fn chamber_wall(own: ChamberShape, behind: [ChamberShape], network: Network) -> Text {
  beyond = rough_rim(own.oval.grown(wall_width))
  is_walled = beyond.map(it => is_chamber_walled(own, it, behind, network))
  wall_along(own.rim, beyond, is_walled, it => is_chamber_walled(own, it, behind, network))
}

// Two chambers are open to each other only if a passage joins them.
fn is_chamber_walled(
  own: ChamberShape,
  at: Point,
  behind: [ChamberShape],
  network: Network,
) -> Bool {
  other = behind.last_where(it => it.has(at)) else return false
  not network.passages.any(it => it.touches(own.place) and it.touches(other.place))
}

// The passage is drawn again wherever its middle or either wall is over a stranger.
fn bypass_of(own: PassageShape, all_chambers: [ChamberShape], behind: [PassageShape]) -> Bypass? {
  chambers = all_chambers.filter(it => own.may_overlap(it))
  beyond = rough_sides(own.middle, margin: wall_width)
  is_walled = Sides {
    left: beyond.left.map(it => is_over_stranger(own, it, chambers, behind)),
    right: beyond.right.map(it => is_over_stranger(own, it, chambers, behind)),
  }

  is_passing = List.filled_by(own.middle.size, i => {
    is_walled.left[i]
      or is_walled.right[i]
      or is_over_stranger(own, own.middle[i], chambers, behind)
  })

  if not is_passing.has(true) { return none }
  Bypass {
    wall: wall_along(
      own.rim,
      beyond.all_round(),
      is_walled.all_round(),
      it => is_over_stranger(own, it, chambers, behind),
    ),
    darkness: runs(is_passing).map(((from, to)) => closed(own.rim_between(from, to))).join(" "),
    water: lines(own.middle, is_passing),
  }
}

// Whether what's seen just behind this point is something that the passage doesn't join. A chamber
// that it runs right over counts even where another passage lies between them.
fn is_over_stranger(
  own: PassageShape,
  at: Point,
  chambers: [ChamberShape],
  behind: [PassageShape],
) -> Bool {
  foremost = behind.find_last_where(it => it.has(at))
  if foremost is some(i) and not share_an_end(own.passage, behind[i].passage) { return true }
  chamber = chambers.last_where(it => it.has(at)) else return false
  if own.passage.touches(chamber.place) { return false }
  foremost is none or own.middle.any(it => chamber.oval.has(it))
}

// Its dye is out of sight wherever a stranger's walls are in front.
fn hidden_parts(own: PassageShape, in_front: [PassageShape]) -> Text {
  is_hidden = own.middle.map(at => {
    in_front.any(it => it.is_near(at) and not share_an_end(own.passage, it.passage))
  })

  parts =
    runs(is_hidden).map(((from, to)) => rough_sides(own.middle[from..=to], margin: wall_width))
  parts.map(it => closed(it.all_round())).join(" ")
}

fn share_an_end(a: Passage, b: Passage) -> Bool { a.touches(b.from) or a.touches(b.to) }

// The parts of a rim that need a wall, going by the points just beyond it. It's looked at more
// closely where that changes, so that a wall doesn't jut into a hollow that it should be open to.
fn wall_along(rim: [Point], beyond: [Point], is_walled: [Bool], test: fn(Point) -> Bool) -> Text {
  var points = List<Point>(), is_chosen = List<Bool>()
  for i, at in rim {
    points.push(at)
    is_chosen.push(is_walled[i])
    next = (i + 1) % rim.size
    if is_walled[i] == is_walled[next] { continue }
    for step in 1..6 {
      points.push(between(at, rim[next], F64(step) / 6.0))
      is_chosen.push(test(between(beyond[i], beyond[next], F64(step) / 6.0)))
    }
  }

  lines(points + [rim[0]], is_chosen + [is_walled[0]])
}
