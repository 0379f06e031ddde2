import random { Rng }
import ./grid { Column, Row, spot }
import ./hill { rock_spots }
import ./model { scribble, small_hill }
import ./named_caves { named_caves, network }

// This hill has a sinkhole at (8, 0), and springs at (3, 8) and (11, 8).
const first_hill = named_caves[0].hill
const direct = network([[(8, 0), (3, 8)]])

fn bare(column: Column, row: Row) -> Aim { Aim { spot: spot(column, row) } }

fn on_passage(column: Column, row: Row) -> Aim {
  Aim { spot: spot(column, row), passage: direct.passages[0] }
}

fn drawn(map: Network, from: Aim, to: Aim) -> Network {
  stroke(map, first_hill, :passage, from, to)
}

test "a passage may be drawn up from a spring or up to a sinkhole, and still runs down" {
  expect drawn(Network {}, bare(3, 8), bare(8, 0)) == direct
  expect drawn(Network {}, bare(3, 8), bare(5, 4)) == network([[(5, 4), (3, 8)]])
  expect drawn(Network {}, bare(5, 4), bare(8, 0)) == network([[(8, 0), (5, 4)]])
  expect drawn(Network {}, bare(5, 4), bare(6, 2)) fails Refusal.uphill
}

test "a passage that starts or ends on another makes a fork or a junction" {
  expect drawn(direct, on_passage(6, 3), bare(11, 8))
    == network([[(8, 0), (6, 3), (3, 8)], [(6, 3), (11, 8)]])
  expect drawn(direct, bare(9, 2), on_passage(5, 5))
    == network([[(8, 0), (5, 5), (3, 8)], [(9, 2), (5, 5)]])
}

test "moving the middle of a passage bends it" {
  expect stroke(direct, first_hill, :move, on_passage(6, 3), bare(10, 4))
    == network([[(8, 0), (10, 4), (3, 8)]])
  expect stroke(direct, first_hill, :move, bare(9, 3), bare(10, 4)) fails Refusal.not_a_chamber
}

test "a pool can go in the middle of a passage, and be drained again" {
  flooded = stroke(direct, first_hill, :pool, on_passage(6, 3), on_passage(6, 3))
  expect flooded == network([[(8, 0), (6, 3), (3, 8)]], pools: [(6, 3)])
  expect stroke(flooded, first_hill, :pool, bare(6, 3), bare(6, 3)).pools == []
}

test "erasing takes one passage, or a chamber with all of its own" {
  map = network([[(8, 0), (3, 8)], [(8, 0), (10, 4), (11, 8)]])
  expect stroke(map, first_hill, :erase, on_passage(6, 3), on_passage(6, 3)).passages.size == 2
  expect stroke(map, first_hill, :erase, bare(10, 4), bare(10, 4)) == direct
}

test "in a chamber's square, each tool makes way for its own share of a passage" {
  map = network([[(8, 0), (6, 3), (6, 4), (3, 8)]])
  short = map.passages[1]
  beside = Aim { spot: spot(6, 3), passage: short }
  at_middle = Aim { ..beside, middle: short }
  for tool in Tool.all {
    expect tool.target(map, bare(6, 3)) == :chamber and tool.target(map, bare(9, 3)) == :bare_spot
    expect tool.target(map, Aim { ..beside, spot: spot(7, 3) }) == :passage(short)
  }

  expect Tool.all.filter(it => it.target(map, beside) == :chamber) == [:passage, :move, :pool]
  expect Tool.all.filter(it => it.target(map, at_middle) == :chamber) == [:passage]
}

// An aim at a chamber or an opening, at a bare dot, or at a dot by some passage.
fn any_aim(edit rng: Rng, map: Network) -> Aim {
  passage = map.passages[rng.below(map.passages.size)]
  dot = rock_spots[rng.below(rock_spots.size)]
  match rng.below(5) {
    0 => Aim { spot: passage.from }
    1 => Aim { spot: passage.to }
    2 => Aim { spot: dot }
    else => Aim { spot: dot, passage }
  }
}

fn stops_of(route: [Passage]) -> List<Spot> { [route[0].from] + route.map(it => it.to) }

// A chain of passages from the first sinkhole, or none if it doesn't reach a spring.
fn any_route(edit rng: Rng, map: Network) -> List<Passage>? {
  var route = List<Passage>(), at = small_hill.sinkholes[0].spot
  while rng.choice(map.ways_out(at)) is some(way) {
    route.push(way)
    at = way.to
  }

  if route.is_empty() or is_rock(at) { none } else { route }
}

// The route's stops once a chamber has moved. Two that merge are one.
fn stops_after_move(route: [Passage], from: Spot, to: Spot) -> List<Spot> {
  stops = stops_of(route)
  if from != to and stops.has(to) { return stops.filter(it => it != from) }
  stops.map(it => if it == from { to } else { it })
}

test "a route is carried through any merge, whether it has one chamber, both or neither" (
  seed: Int,
) {
  var rng = random.new(seed)
  map = scribble(seed)
  route = any_route(edit rng, map) else return
  for from in map.chambers() {
    for to in map.chambers() {
      (held, onto) = (Aim { spot: from }, Aim { spot: to })
      merged = stroke(map, small_hill, :move, held, onto) catch _ { continue }
      carried = carry(route, map, :move, held, onto)
      expect merged.has_all(carried) and stops_of(carried) == stops_after_move(route, from, to)
    }
  }
}

test "a chain of passages is carried through any stroke that doesn't erase" (seed: Int) {
  var rng = random.new(seed), map = scribble(seed)
  var route = any_route(edit rng, map) else return
  for _ in 0..40 {
    tool: Tool = [Tool.passage, :move, :pool][rng.below(3)]
    to = any_aim(edit rng, map)
    from = if tool.has_two_ends() { any_aim(edit rng, map) } else { to }
    edited = stroke(map, small_hill, tool, from, to) catch _ { continue }
    carried = carry(route, map, tool, from, to)
    expect edited.has_all(carried)
    for i in 1..carried.size { expect carried[i].from == carried[i - 1].to }

    // It has its old stops, wherever they've gone, and otherwise only new chambers.
    is_moved = tool == :move and map.has_chamber(from.spot)
    kept = if is_moved { stops_after_move(route, from.spot, to.spot) } else { stops_of(route) }
    expect stops_of(carried).filter(it => kept.has(it) or map.has_chamber(it)) == kept
    (map, route) = (edited, carried)
  }
}
