import ./atlas { CaveNumber, cave_numbered, last_cave }
import ./grid { Column, Row, spot }
import ./hill { Opening }
import ./model { model_hours, modeled_pulses, scribble, small_hill }

const sinkhole = spot(7, 0)
const west = spot(4, 8)
const east = spot(10, 8)

const test_hill = Hill {
  sinkholes: [Opening { name: "In", spot: sinkhole }],
  springs: [Opening { name: "West", spot: west }, Opening { name: "East", spot: east }],
}

fn traced(links: [(Spot, Spot)], pools: List<Spot> = []) -> Flow {
  passages = links.filter_map(((from, to)) => Passage.between(from, to))
  trace(test_hill, Network { passages, pools }, sinkhole)
}

// Each hour in which dye came out, with its units.
fn arrivals(flow: Flow, spring: Spot) -> List<(Int, Int)> {
  var found = List<(Int, Int)>()
  for hour, units in flow.pulses(spring) {
    if units > 0 { found.push((hour, units)) }
  }

  found
}

test "one passage gives one pulse, after an hour for each square" {
  flow = traced([(sinkhole, west)])
  expect arrivals(flow, west) == [(11, 1600)] and arrivals(flow, east) == []
}

test "a passage that splits and rejoins gives two pulses" {
  detour = spot(9, 3)
  flow = traced([(sinkhole, west), (sinkhole, detour), (detour, west)])
  expect arrivals(flow, west) == [(11, 800), (15, 800)]
}

test "a pool gives a fading tail, and doesn't delay its front" {
  pool = spot(8, 3)
  flow = traced([(sinkhole, pool), (pool, east)], pools: [pool])
  expect flow.pulses(east)[10..] == [0, 560, 320, 240, 160, 160, 80, 80]
}

test "two pools give a hump" {
  (upper, lower) = (spot(8, 3), spot(9, 5))
  flow = traced([(sinkhole, upper), (upper, lower), (lower, east)], pools: [upper, lower])
  expect flow.pulses(east)[11..] == [196, 224, 232, 208, 212, 168, 152, 88, 56, 32, 20, 8, 4]
}

test "dye stays underground at a dead end" {
  flow = traced([(sinkhole, west), (sinkhole, spot(9, 3))])
  expect (flow.underground(), flow.surfaced()) == (800, 800)
  expect traced([]).underground() == 1600
}

test "dye that rejoins is mixed before it's divided again" {
  (a, b, c, join) = (spot(7, 1), spot(7, 2), spot(7, 3), spot(7, 4))
  thirds = [(sinkhole, a), (sinkhole, b), (sinkhole, c), (a, join), (b, join), (c, join)]
  flow = traced(thirds + [(join, west), (join, east)])
  expect arrivals(flow, west) == [(11, 800)] and arrivals(flow, east) == [(11, 800)]
}

test "a fork of any width feeds all of its ways, and odd units go to those drawn first" {
  // The routes are drawn out of order, and each takes two hours longer than the one to its west.
  chambers = [12, 7, 13, 9, 8, 11, 10].map(column => spot(Column(column), 6))
  flow = traced(chambers.map(it => (sinkhole, it)) + chambers.map(it => (it, west)))
  expect arrivals(flow, west)
    == [(11, 229), (13, 228), (15, 229), (17, 228), (19, 228), (21, 229), (23, 229)]
}

test "a pool's odd units pass straight through, and are then shared like any others" {
  // The pool gets 533 units, and lets go 190, 106, 79, 53, 53, 26 and 26.
  pool = spot(7, 3)
  thirds = [(sinkhole, spot(9, 1)), (sinkhole, pool), (sinkhole, spot(5, 1))]
  flow = traced(thirds + [(pool, east), (pool, west)], pools: [pool])
  expect flow.pulses(east)[11..] == [95, 53, 40, 27, 27, 13, 13]
  expect flow.pulses(west)[11..] == [95, 53, 39, 26, 26, 13, 13]
}

fn expect_modeled(hill: Hill, network: Network) {
  for start in hill.sinkholes {
    flow = trace(hill, network, start.spot)
    for spring in hill.springs {
      pulses = flow.pulses(spring.spot)
      expect pulses + List.filled(model_hours - pulses.size, 0)
        == modeled_pulses(hill, network, start.spot, spring.spot)
    }
  }
}

test "a drawn map's pulses are the whole-unit model's, to the last unit" (seed: Int) {
  expect_modeled(small_hill, scribble(seed))
}

test "every cave's pulses are the whole-unit model's" {
  cave = cave_numbered(CaveNumber(each(1..=last_cave)))
  expect_modeled(cave.hill, cave.network)
}

test "the slowest route zigzags through a pool on every row" {
  pools = List.filled_by(7, i => spot(if i % 2 == 0 { 0 } else { 14 }, Row(i + 1)))
  route = [sinkhole] + pools + [east]
  flow = traced(List.filled_by(8, i => (route[i], route[i + 1])), pools: pools)
  expect arrivals(flow, east)[0].0 == 109 and flow.surfaced() == 1600
  expect_modeled(test_hill, flow.dosing.network)
}

// These few spots make generated passages meet often.
const stops = [sinkhole, spot(5, 1), spot(9, 2), spot(7, 4), spot(2, 4), spot(12, 6), west, east]
type Stop = Int where 0 <= it < 8

// A slow model with no rounding, which follows each route by itself to its end.
fn follow(network: Network, at: Spot, hour: Int, amount: F64, edit ends: List<(Spot, Int, F64)>) {
  if at == west or at == east { return ends.push((at, hour, amount)) }
  shares = if network.pools.has(at) {
    [0.35, 0.2, 0.15, 0.1, 0.1, 0.05, 0.05][..]
  } else {
    [1.0][..]
  }

  ways = network.passages.filter(it => it.from == at)
  for delay, share in shares {
    for way in ways {
      squares = way.to.row - at.row + (way.to.column - at.column).abs()
      follow(network, way.to, hour + delay + squares, amount * share / F64(ways.size), edit ends)
    }
  }
}

test "pulses are those of a slow model, wherever no rounding is needed" (
  links: List<(Stop, Stop)>,
  has_upper_pool: Bool,
  has_lower_pool: Bool,
) {
  var network = Network {}
  for (a, b) in links {
    passage = Passage.between(stops[min(a, b)], stops[max(a, b)]) else continue
    is_room = network.ways_out(passage.from).size < 2
    if is_room and not network.passages.has(passage) { network.passages.push(passage) }
  }

  if has_upper_pool { network.pools.push(stops[2]) }
  if has_lower_pool { network.pools.push(stops[5]) }
  var ends = List<(Spot, Int, F64)>()
  follow(network, sinkhole, 0, 1600.0, edit ends)
  is_exact = ends.all(it => it.2.is_near(it.2.round(), 0.000001))
  flow = trace(test_hill, network, sinkhole)
  for spring in [west, east] {
    for hour in 0..80 {
      expected = ends.filter(it => it.0 == spring and it.1 == hour).sum(it => it.2)
      if is_exact { expect F64(flow.caught(spring, hour)) == expected.round() }
      if expected == 0.0 { expect flow.caught(spring, hour) == 0 }
    }
  }
}
