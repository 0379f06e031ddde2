// Where the map's labels and passages are drawn, as Chromium lays them out.
import random
import test_tabs { BoundingBox, BrowserTab, css, open_tab }
import ../rules/atlas { cave_numbered }
import ../rules/grid { spot }
import ../rules/model { modeled }
import ../testing/board { halfway, press_spots }
import ../testing/page { hours, lines_of, path_of, run_trial }
import ../testing/saves { mapped_save, store_save }
import ./geometry { Point, point }
import ./layout { along }

with test_tabs

// A phone's labels are larger beside the hill than a desk's.
const windows = [(1280, 800), (360, 740)]

fn open_map(window: (Int, Int)) -> BrowserTab {
  tab = open_tab("/")
  tab.resize(window.0, window.1)
  run_trial(tab, ["Crow Pot"], ["Lady Well", "Mill Keld"])
  tab.click("Map")
  tab
}

// Each match's box, in the picture's units.
fn boxes(tab: BrowserTab, selector: Str) -> List<BoundingBox> {
  if tab.count(css(selector)) == 0 { return [] }
  board = tab.bounding_box(css(".board"))
  scale = layout.width / board.width
  tab.bounding_boxes(css(selector)).map(it => BoundingBox {
    x: (it.x - board.x) * scale,
    y: (it.y - board.y) * scale,
    width: it.width * scale,
    height: it.height * scale,
  })
}

fn center(box: BoundingBox) -> Point { point(box.x + box.width / 2.0, box.y + box.height / 2.0) }

fn box_round(at: Point, wide: F64, high: F64) -> BoundingBox {
  BoundingBox { x: at.x - wide / 2.0, y: at.y - high / 2.0, width: wide, height: high }
}

fn fine_course(passage: Passage) -> List<Point> {
  List.filled_by(401, i => along(passage, F64(i) / 400.0))
}

// Text is set on whole pixels, and one of a phone's is three units.
fn is_at(label: BoundingBox, at: Point) -> Bool { center(label).distance(at) < 3.0 }

fn lies_on(label: BoundingBox, passage: Passage) -> Bool {
  fine_course(passage).any(it => is_at(label, it))
}

test "two passages that cross at their middles both show their hours, and the crossing" {
  set_time_limit(120s)
  tab = open_map(each(windows))
  press_spots(tab, [(8, 0), (5, 2), (10, 6), (11, 8), (8, 0), (9, 2), (6, 6), (3, 8)])
  expect hours(tab) == ["5 h", "9 h", "3 h", "3 h", "7 h", "5 h"]
  labels = boxes(tab, ".hours")
  crossing = box_round(halfway((5, 2), (10, 6)), 11.0, 11.0)
  for i, label in labels {
    expect not label.overlaps(crossing) and not labels[..i].any(it => it.overlaps(label))
  }

  expect lies_on(labels[1], Passage { from: spot(5, 2), to: spot(10, 6) })
  expect lies_on(labels[4], Passage { from: spot(9, 2), to: spot(6, 6) })
  expect tab.texts(css(".prediction"))
    == ["Your map gives 800 at 15 h", "Your map gives 800 at 17 h"]
}

test "a label doesn't hide a chamber that its passage runs over" {
  set_time_limit(120s)
  tab = open_map(each(windows))
  press_spots(tab, [(8, 0), (6, 4), (3, 8), (5, 2), (7, 6)])
  expect hours(tab) == ["6 h", "7 h", "6 h"]
  labels = boxes(tab, ".hours")
  expect not boxes(tab, ".chamber").any(chamber => labels.any(it => it.overlaps(chamber)))
  expect is_at(labels[0], halfway((8, 0), (6, 4))) and is_at(labels[1], halfway((6, 4), (3, 8)))
  expect lies_on(labels[2], Passage { from: spot(5, 2), to: spot(7, 6) })
  expect tab.texts(css(".finding")) == ["1,600 at 13 h", "nothing"]
  expect tab.texts(css(".verdict")) == ["✓ fits", "✓ fits"]
}

// Up to a dozen passages, long and short, many of which share a chamber, with some pools.
fn tangle(seed: Int) -> Network {
  var rng = random.new(seed), map = Network {}
  stops = rng.sample(rock_spots.filter(it => 3 <= it.column <= 10), 9) + [spot(8, 0), spot(3, 8)]
  for _ in 0..rng.between(8, 30) {
    passage = Passage.between(stops[rng.below(11)], stops[rng.below(11)]) else continue
    if not map.passages.has(passage) { map.passages.push(passage) }
  }

  map.pools = map.chambers().filter(_ => rng.chance(0.3))
  map
}

// A passage goes downhill all the way, so it's at each height once.
fn x_at(line: [Point], y: F64) -> F64 {
  i = line.find_where(it => it.y >= y) else panic("the passage ends above this")
  (above, below) = (line[i - 1], line[i])
  above.x + (below.x - above.x) * (y - above.y) / (below.y - above.y)
}

// Where two passages change sides, and where they so much as touch.
fn meetings(map: Network) -> (List<Point>, List<Point>) {
  var crossings = List<Point>(), touches = List<Point>()
  lines = map.passages.map(it => course(it))
  for i, a in lines {
    for b in lines[..i] {
      var y = max(a[0].y, b[0].y) + 0.25, last_gap = 0.0
      while y < min(a[a.size - 1].y, b[b.size - 1].y) {
        gap = x_at(a, y) - x_at(b, y)
        if gap * last_gap < -0.000001 { crossings.push(point(x_at(a, y), y)) }
        if gap * last_gap < 0.0 or gap.abs() < 0.5 { touches.push(point(x_at(a, y), y)) }
        last_gap = gap
        y += 0.5
      }
    }
  }

  (crossings, touches)
}

// Whether the box takes in any of the ellipse that fills `round`.
fn covers(box: BoundingBox, round: BoundingBox) -> Bool {
  at = center(round)
  across = (at.x.clamp(box.x, box.x + box.width) - at.x) / round.width
  down = (at.y.clamp(box.y, box.y + box.height) - at.y) / round.height
  across.hypot(down) < 0.5
}

fn is_free(box: BoundingBox, labels: [BoundingBox], own: Int, rounds: [BoundingBox]) -> Bool {
  not rounds.any(it => covers(box, it))
    and every i, label in labels { i == own or not label.overlaps(box) }
}

// A label's box at this point, with room for its halo and another label's.
fn with_room(label: BoundingBox, at: Point) -> BoundingBox {
  box_round(at, label.width + 24.0, label.height + 12.0)
}

test "each label is on its passage, at the middle if that's clear, and clear if it can be" {
  set_time_limit(120s)
  tab = open_map(each(windows))
  for seed in 0..30 {
    map = tangle(seed)
    if map.passages.is_empty() { continue }
    store_save(tab, mapped_save(1, map))
    expect hours(tab) == map.passages.map(it => "{it.hours()} h")

    expect_placed(tab, map, boxes(tab, ".hours"))
  }
}

// These are the boxes of the passages' labels, in the order drawn, and then those of any traps.
fn expect_placed(tab: BrowserTab, map: Network, labels: [BoundingBox]) {
  chambers = boxes(tab, ".chamber")
  (crossings, touches) = meetings(map)
  hidden = chambers + crossings.map(it => box_round(it, 8.0, 8.0))
  near = chambers + touches.map(it => box_round(it, 20.0, 20.0))
  middles = map.passages.map(it => along(it, 0.5))
  unmoved = List.filled_by(
    middles.size,
    i => box_round(middles[i], labels[i].width, labels[i].height),
  ) + labels[middles.size..]
  for i, passage in map.passages {
    label = labels[i]
    expect lies_on(label, passage)
    if is_free(with_room(label, middles[i]), unmoved, i, near) { expect is_at(label, middles[i]) }
    if is_free(label, labels, i, hidden) { continue }

    // It has no clear place, short of the mouth of a sinkhole or a spring.
    ends = [passage.from, passage.to].map(it => box_round(point_of(it), 24.0, 24.0))
    expect not fine_course(passage).any(it => is_free(with_room(label, it), labels, i, near + ends))
    expect is_at(label, middles[i])
  }
}

test "labels keep clear by the same rules while they give units, and a trap's is by its dead end" {
  set_time_limit(120s)
  tab = open_map(each(windows))
  tab.click("Follow Crow Pot")
  var roomy_traps = 0
  for seed in 0..30 {
    var map = tangle(seed)
    top = map.chambers().first() else continue
    if map.ways_out(spot(8, 0)).is_empty() {
      map.passages.push(Passage { from: spot(8, 0), to: top })
    }

    store_save(tab, mapped_save(1, map))

    // The faded labels are drawn first.
    reaching = modeled(cave_numbered(1).hill, map, spot(8, 0))
    var faded = boxes(tab, ".hours.faded").reversed(), dyed = boxes(tab, ".hours.dyed").reversed()
    var labels = List<BoundingBox>()
    for passage in map.passages {
      next = if reaching.has(passage.from) { dyed.pop() } else { faded.pop() }
      labels.push(next else panic("a passage has no label"))
    }

    traps = boxes(tab, ".trap")
    labels.extend(traps)
    expect_placed(tab, map, labels)

    dead_ends = ([spot(8, 0)][..] + map.chambers()).filter(
      it => reaching.has(it) and map.ways_out(it).is_empty()
    )
    expect traps.size == dead_ends.size
    for i, trap in traps {
      at = point_of(dead_ends[i])
      expect covers(with_room(trap, center(trap)), box_round(at, 80.0, 60.0))

      // It's clear, unless there's no room for it on any side.
      (own, chambers) = (map.passages.size + i, boxes(tab, ".chamber"))
      near = chambers + meetings(map).1.map(it => box_round(it, 20.0, 20.0))
      (wide, high) = if map.pools.has(dead_ends[i]) { (27.0, 17.0) } else { (11.0, 11.0) }
      (across, down) = (wide + trap.width / 2.0 + 13.0, high + trap.height / 2.0 + 7.0)
      has_room = [(0.0, down), (across, 0.0), (-across, 0.0), (0.0, -down)].any(((x, y)) => {
        is_free(with_room(trap, point(at.x + x, at.y + y)), labels, own, near)
      })

      expect is_free(trap, labels, own, chambers) or not has_room
      if has_room { roomy_traps += 1 }
    }
  }

  expect roomy_traps >= 20
}

fn ink_of(tab: BrowserTab, index: Int) -> List<List<Point>> {
  lines_of(path_of(tab, ":nth-child({index + 1} of .passage) > .walls"))
}

fn reach(lines: [List<Point>], at: Point) -> F64 {
  lines.flat_map(line => line.map(it => it.distance(at))).min() else panic("nothing is drawn")
}

test "a passage that only runs over a chamber is seen to pass it by" {
  tab = open_map(windows[0])
  press_spots(tab, [(8, 0), (6, 4), (3, 8), (5, 2), (7, 6)])

  // A chamber's radius is 11. The two passages that join it reach its center.
  chamber = point_of(spot(6, 4))
  expect reach(ink_of(tab, 0), chamber) < 0.1 and reach(ink_of(tab, 1), chamber) < 0.1
  expect ink_of(tab, 2).size == 2 and 20.0 < reach(ink_of(tab, 2), chamber) < 30.0

  // The cutaway gives it walls of its own, in front of the chamber.
  tab.click("Cutaway")
  expect tab.count(css(".bypass")) == 1
  expect reach(lines_of(path_of(tab, ".bypass .water")), chamber) < 6.0
}

test "a passage's ink touches just the chambers that it joins, and is whole away from the rest" {
  set_time_limit(120s)
  tab = open_map(windows[0])
  var passed = 0
  for seed in 0..20 {
    map = tangle(seed)
    if map.passages.is_empty() { continue }
    store_save(tab, mapped_save(1, map))
    chambers = boxes(tab, ".chamber")
    for i, passage in map.passages {
      ink = ink_of(tab, i).flat_map(it => it)
      ends = [point_of(passage.from), point_of(passage.to)]
      expect ink[0].distance(ends[0]) < 0.1 and ink[ink.size - 1].distance(ends[1]) < 0.1

      // The two walls would meet if the passage's middle came within 7 of the chamber's.
      others = chambers.filter(it => not ends.any(end => is_at(it, end)))
      for chamber in others {
        rim = box_round(center(chamber), chamber.width + 14.0, chamber.height + 14.0)
        expect not ink.any(it => covers(box_round(it, 0.0, 0.0), rim))
      }

      for at in fine_course(passage) {
        is_by_chamber = others.any(it => covers(box_round(at, 24.0, 24.0), it))
        expect is_by_chamber or ink.any(it => it.distance(at) < 9.0)
      }

      passed += ink_of(tab, i).size - 1
    }
  }

  expect passed >= 10
}
