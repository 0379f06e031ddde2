import ./atlas { CaveNumber, cave_numbered, last_cave }
import ./grid { Row, spot }
import ./model { every_passage, forgery, joining, modeled_pulses, scribble, small_hill }
import ./network { Network }

const first_hill = cave_numbered(1).hill
const lady_well = spot(3, 8)

fn from_crow_pot(network: Network) -> Dosing {
  Dosing { hill: first_hill, network, sinkhole: spot(8, 0) }
}

// A slow model, written from the ticket, which makes every route and then puts them in order.
fn every_route(dosing: Dosing, from: Spot, spring: Spot) -> List<List<Passage>> {
  if from == spring { return [[]] }
  if dosing.hill.springs.any(it => it.spot == from) { return [] }
  var found = List<List<Passage>>()
  for passage in dosing.network.passages {
    if passage.from != from { continue }
    for rest in every_route(dosing, passage.to, spring) { found.push([passage] + rest) }
  }

  found
}

fn measured(map: Network, passages: [Passage]) -> Route {
  var hours = 0, parts: i128 = 1
  for passage in passages {
    (from, to) = (passage.from, passage.to)
    hours += to.row - from.row + max(to.column - from.column, from.column - to.column)
    parts *= map.passages.count(it => it.from == from)
  }

  Route { passages, hours, parts }
}

fn comes_before(a: Route, b: Route) -> Bool {
  if a.hours != b.hours { return a.hours < b.hours }
  if a.parts != b.parts { return a.parts < b.parts }
  for i in 0..min(a.passages.size, b.passages.size) {
    (mine, other) = (a.passages[i].to, b.passages[i].to)
    if mine.row != other.row { return mine.row < other.row }
    if mine.column != other.column { return mine.column < other.column }
  }

  false
}

fn expect_modeled(map: Network) {
  for sinkhole in small_hill.sinkholes {
    dosing = Dosing { hill: small_hill, network: map, sinkhole: sinkhole.spot }
    for spring in small_hill.springs {
      var all = every_route(dosing, sinkhole.spot, spring.spot).map(it => measured(map, it))
      all.sort_with(comes_before)
      first = all[..min(6, all.size)]
      expect listing(dosing, spring.spot, [])
        == Listing { routes: first, more: all.size - first.size }

      // The first route is listed anyway, and the last may have to be added.
      last = all.last() else continue
      expect listing(dosing, spring.spot, all[0].passages).routes == first
      with_last = if first.has(last) { first } else { first + [last] }
      expect listing(dosing, spring.spot, last.passages)
        == Listing { routes: with_last, more: all.size - with_last.size }
    }
  }
}

test "the routes that are listed and counted are the slow model's" (seed: Int) {
  expect_modeled(scribble(seed))
}

test "so they are on a map that no tool could draw" (seed: Int) { expect_modeled(forgery(seed)) }

test "routes that take equally long go by their shares, and then by where they part" {
  stops = [spot(8, 0), spot(7, 1), spot(6, 3), spot(5, 4), spot(4, 6), lady_well]
  listed = first_routes(from_crow_pot(joining(stops)), lady_well)
  expect listed.more == 10 and listed.routes.all(it => it.hours == 13)
  expect listed.routes.map(it => (it.chambers(), Int(it.parts))) == [
    ([spot(4, 6)], 5), ([], 5), ([spot(5, 4), spot(4, 6)], 10), ([spot(5, 4)], 10),
    ([spot(6, 3), spot(4, 6)], 15), ([spot(6, 3)], 15),
  ]
}

test "of two that part for the same row, the one further left is first" {
  (left, right) = (spot(5, 4), spot(7, 4))
  listed = first_routes(from_crow_pot(joining([spot(8, 0), right, left, lady_well])), lady_well)
  expect listed.routes.map(it => it.chambers()) == [[left], [right], []]
}

test "millions of routes are counted exactly" {
  listed = first_routes(from_crow_pot(every_passage(first_hill)), each(first_hill.springs).spot)
  expect listed.routes.size == 6 and listed.more == 22_702_674
}

test "a save that has each passage 300 times has more routes than an Int holds" {
  stops = List.filled_by(8, row => spot(8, Row(row))) + [lady_well]
  passages = List.filled_by(2400, i => Passage { from: stops[i % 8], to: stops[i % 8 + 1] })
  listed = first_routes(from_crow_pot(Network { passages }), lady_well)
  expect listed.more + 6 == 65_610_000_000_000_000_000 and listed.routes[0].parts == listed.more + 6
}

test "a pool counts only where it holds dye back, which isn't at an opening" {
  var map = joining([spot(8, 0), spot(6, 3), lady_well])
  map.pools = [spot(8, 0), spot(6, 3), spot(6, 3), lady_well]
  dosing = from_crow_pot(map)
  expect first_routes(dosing, lady_well).routes.map(it => it.pools(dosing)) == [1, 0]
}

test "in a real cave, the routes' shares are the dye that comes out, from the first one's hour" {
  cave = cave_numbered(CaveNumber(each(1..=last_cave)))
  for sinkhole in cave.hill.sinkholes {
    dosing = Dosing { hill: cave.hill, network: cave.network, sinkhole: sinkhole.spot }
    for spring in cave.hill.springs {
      pulses = modeled_pulses(cave.hill, cave.network, sinkhole.spot, spring.spot)
      routes = first_routes(dosing, spring.spot).routes
      expect routes.sum(it => 1600 / Int(it.parts)) == pulses.sum()
      expect routes.first()?.hours == pulses.find_where(it => it > 0)
      expect routes.all(it => pulses[it.hours] > 0)
    }
  }
}
