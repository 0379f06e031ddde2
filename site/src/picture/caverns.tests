// Which of the cutaway's hollows are open to each other. Its paths are painted onto a grid in the
// page's order, and then darkness is followed from cell to cell.
import random
import test_tabs { BrowserTab, css }
import ../rules/grid { Passage, Spot, spot }
import ../rules/hill { rock_spots }
import ../rules/named_caves { network }
import ../rules/network as networks { Network }
import ../testing/maps { meeting_map }
import ../testing/page { lines_of, path_of }
import ../testing/saves { open_traced }
import ./geometry { Point }
import ./layout { along, point_of }

with test_tabs

// A cell is one unit of the picture across. A wall is 6 thick, and half of it is under darkness.
type Cell = rock | wall | dark
const columns = 1000
const rows = 730

type Painting { cells: List<Cell> = List.filled(columns * rows, Cell.rock) }

fn whole(units: F64) -> Int { units.round().to_int_clamped(0, columns - 1) }
fn cell_at(at: Point) -> Int { whole(at.y) * columns + whole(at.x) }

fn Painting.stroke(edit self, line: [Point]) {
  for i in 1..line.size {
    (from, to) = (line[i - 1], line[i])
    steps = whole(from.distance(to)) + 1
    for step in 0..=steps {
      part = F64(step) / F64(steps)
      middle = cell_at(point(from.x + (to.x - from.x) * part, from.y + (to.y - from.y) * part))
      for down in -3..=3 {
        for across in -3..=3 {
          if down * down + across * across <= 9 { @cells[middle + down * columns + across] = :wall }
        }
      }
    }
  }
}

fn Painting.fill(edit self, shape: [Point]) {
  heights = shape.map(it => whole(it.y)).sorted()
  for row in heights[0]..=heights[heights.size - 1] {
    var edges = List<Int>()
    for i in 1..shape.size {
      (from, to, y) = (shape[i - 1], shape[i], F64(row))
      if (from.y < y) == (to.y < y) { continue }
      edges.push(whole(from.x + (to.x - from.x) * (y - from.y) / (to.y - from.y)))
    }

    for pair in edges.sorted().chunks(2) {
      for column in pair[0]..pair[1] { @cells[row * columns + column] = :dark }
    }
  }
}

fn Painting.paint(edit self, tab: BrowserTab, parent: Str) {
  for i in 1..=tab.count(css("{parent} > :is(.wall, .darkness, .bypass)")) {
    child = "{parent} > :nth-child({i} of .wall, .darkness, .bypass)"
    path = tab.attribute(css(child), "d") else {
      @paint(tab, child)
      continue
    }

    is_wall = tab.attribute(css(child), "class")?.contains("wall") == true
    for line in lines_of(path) {
      if is_wall { @stroke(line) } else { @fill(line) }
    }
  }
}

fn painted(tab: BrowserTab) -> Painting {
  var painting = Painting {}
  painting.paint(tab, ".caverns")
  painting
}

// The dark cells that can be reached from this point without crossing a wall.
fn Painting.open_to(self, start: Point) -> Set<Int> {
  expect @cells[cell_at(start)] == :dark
  var reached = Set.of([cell_at(start)]), waiting: List<Int> = [cell_at(start)]
  while waiting.pop() is some(cell) {
    for next in [cell - 1, cell + 1, cell - columns, cell + columns] {
      if @cells[next] != :dark or reached.has(next) { continue }
      reached.add(next)
      waiting.push(next)
    }
  }

  reached
}

fn open_cutaway(map: Network) -> BrowserTab {
  tab = open_traced(5, map)
  tab.set_frame_rate(4)
  for step in ["Cutaway", "Pause"] { tab.click(step) }
  tab
}

// These stop short of the wall that closes a passage at an opening.
fn points_along(passage: Passage) -> List<Point> {
  List.filled_by(97, i => along(passage, F64(i + 2) / 100.0))
}

const crossing_map = network([[(3, 1), (10, 8)], [(10, 1), (3, 8)]])

test "of two passages that only cross, one runs in front between its own walls" {
  set_time_limit(120s)
  tab = open_cutaway(crossing_map)
  painting = painted(tab)

  // The first passage's two arms, and then the second's.
  arms = crossing_map.passages.flat_map(it => [along(it, 0.1), along(it, 0.9)])
  open_arms = arms.map(from => {
    reached = painting.open_to(from)
    arms.count(it => reached.has(cell_at(it)))
  })

  expect open_arms == [2, 2, 1, 1] or open_arms == [1, 1, 2, 2]
  expect painting.open_to(arms[0]).has(cell_at(arms[1])) == (open_arms[0] == 2)

  tab.click("Map")
  expect tab.texts(css(".prediction")) == [
    "Your map gives nothing",
    "Your map gives 1,600 at 14 h",
    "Your map gives 1,600 at 14 h",
    "Your map gives nothing",
  ]
}

test "no wall divides three passages that share a chamber" {
  set_time_limit(120s)
  painting = painted(open_cutaway(meeting_map))
  for passage in meeting_map.passages.filter(it => it.touches(spot(8, 2))) {
    for at in points_along(passage) { expect painting.cells[cell_at(at)] == :dark }
  }
}

test "dye goes out of sight where its passage is behind another, and nowhere else" {
  set_time_limit(120s)
  tab = open_cutaway(crossing_map)
  tab.type("Hour", "20")
  expect tab.count(css(".stained")) == 2 and tab.count(css("[clip-path] > .stained")) == 1
  dyed = lines_of(path_of(tab, "[clip-path] > .stained"))[0]
  in_front = lines_of(path_of(tab, ".bypass .water"))[0]
  expect in_front.any(at => dyed.all(it => it.distance(at) > 12.0))

  // The clip is the whole picture, and then the holes in it.
  clip = path_of(tab, ".green-water clipPath path")
  var holes = Painting {}
  for hole in lines_of(clip.cut('Z').1 else "") { holes.fill(hole) }
  for at in dyed {
    gap = in_front.map(it => it.distance(at)).min() else panic("nothing is in front")
    expect if holes.cells[cell_at(at)] == :dark { gap < 28.0 } else { gap > 15.0 }
  }
}

// Three caves that share no spot, each with a fork, and with some pools.
fn tangled_caves(seed: Int) -> List<Network> {
  var rng = random.new(seed)
  stops = rng.sample(rock_spots.filter(it => 3 <= it.column <= 11), 12)
  stops.chunks(4).map(own => {
    passages = [(0, 1), (1, 2), (1, 3)].filter_map(((a, b)) => {
      Passage.between(own[a], own[b]) else Passage.between(own[b], own[a])
    })

    Network { passages, pools: Network { passages }.chambers().filter(_ => rng.chance(0.2)) }
  })
}

// These cross in one square, three at a dot, and by a fork, and then have rooms side by side.
const awkward_caves: List<List<Network>> = [
  [network([[(3, 1), (7, 2), (8, 3), (10, 8)]]), network([[(10, 1), (8, 2), (7, 3), (3, 8)]])],
  [network([[(4, 2), (10, 6)]]), network([[(10, 2), (4, 6)]]), network([[(7, 1), (7, 7)]])],
  [network([[(3, 1), (5, 2), (3, 8)], [(5, 2), (5, 7)]]), network([[(10, 1), (2, 5)]])],
  [network([[(3, 1), (6, 4), (3, 8)]], pools: [(6, 4)]), network([[(10, 1), (7, 4), (10, 8)]])],
]

fn is_by_passage(at: Point, passage: Passage) -> Bool {
  course(passage).any(it => it.distance(at) < 24.0)
}

// A chamber's hollow is at most 31 by 27 from its middle, and a pool's 62 by 41.
fn is_by_chamber(at: Point, place: Spot, map: Network) -> Bool {
  (wide, high) = if map.pools.has(place) { (70.0, 49.0) } else { (39.0, 35.0) }
  ((at.x - point_of(place).x) / wide).hypot((at.y - point_of(place).y) / high) < 1.0
}

fn is_by(at: Point, map: Network) -> Bool {
  map.passages.any(it => is_by_passage(at, it))
    or map.chambers().any(it => is_by_chamber(at, it, map))
}

test "caves that share no spot are never open to each other, and no other wall is in the way" {
  set_time_limit(120s)
  caves = each(awkward_caves + List.filled_by(12, seed => tangled_caves(seed)))
  map = Network {
    passages: caves.flat_map(it => it.passages),
    pools: caves.flat_map(it => it.pools),
  }

  painting = painted(open_cutaway(map))
  clear = caves.map(own => {
    own.passages
      .flat_map(it => points_along(it))
      .filter(at => not caves.any(it => it != own and is_by(at, it)))
  })

  for own, starts in clear {
    var reached = Set<Int>()
    for start in starts {
      if reached.has(cell_at(start)) or painting.cells[cell_at(start)] != :dark { continue }
      for cell in painting.open_to(start) { reached.add(cell) }
    }

    expect every other, ends in clear {
      other == own or not ends.any(it => reached.has(cell_at(it)))
    }
  }

  // A wall lies in a passage only by a passage that it doesn't join, or where one passes a chamber.
  for passage in map.passages {
    for at in points_along(passage) {
      if painting.cells[cell_at(at)] == :dark { continue }
      chambers = map.chambers().filter(it => is_by_chamber(at, it, map))
      expect map.passages.filter(it => is_by_passage(at, it)).any(other => {
        is_stranger = not other.touches(passage.from) and not other.touches(passage.to)
        is_stranger or chambers.any(it => not other.touches(it))
      })
    }
  }
}
