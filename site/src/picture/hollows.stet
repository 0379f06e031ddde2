// The hollows that a network makes in the rock. Those that share a spot run together. Where two
// others overlap, the one in front keeps its walls.
import math { pi }
import ../rules/grid { Passage, Spot }
import ../rules/network { Network }
import ./geometry { Oval, Point, between, closed, encloses, lines, point, runs }
import ./layout { course, point_of, width }

// How far a wall shows beyond the darkness.
const wall_width = 3.0

// A passage and its walls are within this of its course.
const tunnel_reach = 18.0

// A chamber's rim is within this of its oval, and a pool's is about this much further out.
const rim_reach = 8.0
const pool_spread = 20.0

// A chamber's hollow. `wall` is the part of its wall that's in front of another chamber.
pub data Room { key place: Spot, is_pool: Bool, shape: Text, wall: Text }

// A passage's hollow. `bypass` is the part of it that's in front of something it doesn't join, and
// `hidden` has a shape round each part that's behind such a passage.
pub data Tunnel { passage: Passage, shape: Text, bypass: Bypass?, hidden: Text }
pub data Bypass { wall: Text, darkness: Text, water: Text }

// Each list goes from back to front, and the rooms are behind the tunnels.
pub data Hollows { rooms: List<Room>, tunnels: List<Tunnel> }

pub fn Hollows.new(network: Network) -> Hollows {
  // A pool could hide most of the chamber next to it.
  places = network.chambers().sorted_by(it => not network.pools.has(it))
  domes = places.map(it => Dome(it, network.pools.has(it)))
  tubes = back_to_front(network)
  Hollows {
    rooms: List.filled_by(domes.size, i => domes[i].room(domes[..i], network)),
    tunnels: List.filled_by(tubes.size, i => tubes[i].tunnel(domes, tubes[..i], tubes[i + 1..])),
  }
}

// A chamber's geometry.
data Dome { place: Spot, is_pool: Bool, oval: Oval, rim: List<Point> }

fn Dome.new(place: Spot, is_pool: Bool) -> Dome {
  (half_width, half_height) = if is_pool { (54.0, 36.0) } else { (27.0, 23.0) }
  oval = Oval { center: point_of(place), half_width, half_height }
  Dome { place, is_pool, oval, rim: rim_of(oval) }
}

fn rim_of(oval: Oval) -> List<Point> {
  (center, wide, high) = (oval.center, oval.half_width, oval.half_height)
  List.filled_by(36, i => {
    angle = F64(i) * pi / 18.0
    reach = 1.0 + 0.09 * (3.0 * angle + center.x).sin() + 0.05 * (5.0 * angle + center.y).sin()
    point(center.x + wide * reach * angle.cos(), center.y + high * reach * angle.sin())
  })
}

fn Dome.has(self, at: Point) -> Bool { @oval.grown(rim_reach).has(at) and encloses(@rim, at) }

// Two chambers are open to each other only if a passage joins them.
fn Dome.is_over_stranger(self, at: Point, behind: [Dome], network: Network) -> Bool {
  other = behind.last_where(it => it.has(at)) else return false
  not network.passages.any(it => it.touches(@place) and it.touches(other.place))
}

fn Dome.room(self, behind: [Dome], network: Network) -> Room {
  beyond = rim_of(@oval.grown(wall_width))
  is_walled = beyond.map(it => @is_over_stranger(it, behind, network))
  wall = wall_along(@rim, beyond, is_walled, it => @is_over_stranger(it, behind, network))
  Room { place: @place, is_pool: @is_pool, shape: closed(@rim), wall }
}

// A passage's geometry. `left` and `right` bound all that's near it, which saves most searches.
data Tube { passage: Passage, middle: List<Point>, rim: List<Point>, left: F64, right: F64 }

fn Tube.new(passage: Passage) -> Tube {
  middle = course(passage)
  across = middle.map(it => it.x).sorted()
  (left, right) = (across[0] - tunnel_reach, across[across.size - 1] + tunnel_reach)
  Tube { passage, middle, rim: rim_round(middle), left, right }
}

// Goes down one side of a passage and up the other. Its walls close in and open out along it.
fn rim_round(middle: [Point], margin: F64 = 0.0) -> List<Point> {
  var left = List<Point>(), right = List<Point>()
  for i, at in middle {
    (before, after) = (middle[max(i - 1, 0)], middle[min(i + 1, middle.size - 1)])
    span = before.distance(after)
    (across, down) = ((after.y - before.y) / span, (before.x - after.x) / span)
    (wide, deep) = (roughness(at.x + at.y) + margin, roughness(at.x - 2.0 * at.y) + margin)
    left.push(point(at.x + across * wide, at.y + down * wide))
    right.push(point(at.x - across * deep, at.y - down * deep))
  }

  left + right.reversed()
}

fn roughness(along: F64) -> F64 {
  11.5 + 2.6 * (along / 19.0).sin() + 1.5 * (along / 6.1).sin()
}

// A course goes downhill all the way, so its points are in order of height.
fn Tube.is_near(self, at: Point) -> Bool {
  if at.x < @left or at.x > @right { return false }
  for i in @middle.partition_point(it => it.y < at.y - tunnel_reach)..@middle.size {
    if @middle[i].y > at.y + tunnel_reach { break }
    if @middle[i].squared_distance(at) < tunnel_reach * tunnel_reach { return true }
  }

  false
}

fn Tube.has(self, at: Point) -> Bool { @is_near(at) and encloses(@rim, at) }

fn Tube.joins(self, other: Tube) -> Bool {
  @passage.touches(other.passage.from) or @passage.touches(other.passage.to)
}

// Whether what's seen just behind this point is something that the passage doesn't join. A chamber
// that it runs right over counts even where another passage lies between them.
fn Tube.is_over_stranger(self, at: Point, domes: [Dome], behind: [Tube]) -> Bool {
  foremost = behind.find_last_where(it => it.has(at))
  if foremost is some(i) and not @joins(behind[i]) { return true }
  dome = domes.last_where(it => it.has(at)) else return false
  not @passage.touches(dome.place) and (foremost is none or @middle.any(it => dome.oval.has(it)))
}

fn Tube.tunnel(self, all_domes: [Dome], behind: [Tube], in_front: [Tube]) -> Tunnel {
  domes = all_domes.filter(
    it => it.oval.center.distance_to_line(@middle) < it.oval.half_width + rim_reach + tunnel_reach
  )
  beyond = rim_round(@middle, margin: wall_width)
  is_walled = beyond.map(it => @is_over_stranger(it, domes, behind))
  last = @rim.size - 1
  is_passing = List.filled_by(@middle.size, i => {
    is_walled[i] or is_walled[last - i] or @is_over_stranger(@middle[i], domes, behind)
  })

  sides = runs(is_passing).map(((from, to)) => @rim[from..=to] + @rim[last - to..=last - from])
  bypass = Bypass {
    wall: wall_along(@rim, beyond, is_walled, it => @is_over_stranger(it, domes, behind)),
    darkness: sides.map(it => closed(it)).join(" "),
    water: lines(@middle, is_passing),
  }

  is_hidden = @middle.map(at => in_front.any(it => it.is_near(at) and not @joins(it)))
  hidden = runs(is_hidden).map(((from, to)) => rim_round(@middle[from..=to], margin: wall_width))
  Tunnel {
    passage: @passage,
    shape: closed(@rim),
    bypass: if sides.is_empty() { none } else { bypass },
    hidden: hidden.map(it => closed(it)).join(" "),
  }
}

// A passage should be in front of all those that end where it runs by. So the spots are taken in
// turn, each with its passages, and next is the one whose passages keep furthest from the rest.
fn back_to_front(network: Network) -> List<Tube> {
  var waiting = network.passages.map(it => Tube(it)), placed = List<Tube>()
  ends = Set.of(network.passages.flat_map(it => [it.from, it.to])).keys()
  var gaps = Map<(Spot, Spot), F64>()
  for tube in waiting {
    for passed in ends.filter(it => not tube.passage.touches(it)) {
      gap = point_of(passed).distance_to_line(tube.middle)
        - (if network.pools.has(passed) { pool_spread } else { 0.0 })
      for own in [tube.passage.from, tube.passage.to] {
        edit least = gaps.get_or_insert((own, passed), gap)
        least = min(least, gap)
      }
    }
  }

  var rest = copy ends
  while rest.max_by(own => rest.filter_map(it => gaps.get((own, it))).min() else width)
      is some(next) {
    placed.append(waiting.filter(it => it.passage.touches(next)))
    waiting.retain(it => not it.passage.touches(next))
    rest.retain(it => it != next)
  }

  placed
}

// The parts of a rim that need a wall, going by the points just beyond it. It's looked at more
// closely where that changes, so that a wall doesn't jut into a hollow that it should be open to.
fn wall_along(rim: [Point], beyond: [Point], is_walled: [Bool], test: fn(Point) -> Bool) -> Text {
  var points = List<Point>(), is_chosen = List<Bool>()
  for i, at in rim {
    points.push(at)
    is_chosen.push(is_walled[i])
    next = (i + 1) % rim.size
    if is_walled[i] == is_walled[next] { continue }
    for step in 1..6 {
      points.push(between(at, rim[next], F64(step) / 6.0))
      is_chosen.push(test(between(beyond[i], beyond[next], F64(step) / 6.0)))
    }
  }

  lines(points + [rim[0]], is_chosen + [is_walled[0]])
}
