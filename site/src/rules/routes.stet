// The routes by which a dose can go from its sinkhole to a spring. There may be millions, so
// they're counted and not made, apart from the first few.
import ./grid { Passage, Spot, numbered, spot_count }
import ./water { Dosing, squares }

part routes_proof

pub const most_listed = 6

// A chain of passages, which gets one of so many equal `parts` of the dose. A save that has its
// passages many times over can have more parts, and more routes, than an Int holds.
pub data Route { passages: List<Passage>, hours: Int, parts: i128 }

// The earliest comes first, and then the larger share. A lower spot number is a higher spot, or one
// further left in its row.
fn Route.rank(self) -> (Int, i128, List<Int>) {
  claim never panics
  claim result.0 == @hours and result.1 == @parts and result.2 == turns_of(@passages)

  (@hours, @parts, @passages.map(it => Int(it.to.number())))
}

// The route from the top of this passage, which is one of so many ways out of there.
fn Route.after(self, passage: Passage, ways: Size) -> Route {
  claim is_after(result, self, passage, ways)

  Route { passages: [passage] + @passages, hours: passage.hours() + @hours, parts: ways * @parts }
}

const arrived = Route { passages: [], hours: 0, parts: 1 }

// Some routes in order, and how many more there are.
pub data Listing { routes: List<Route> = [], more: i128 = 0 }

// A route that's first from one spot goes on by one that's first from the next, since a passage
// adds the same hours to each, and divides each share alike. So this works from the foot of the
// hill up, and keeps just the first routes from each spot.
pub fn first_routes(dosing: Dosing, spring: Spot) -> Listing {
  claim are_first(dosing, dosing.sinkhole, spring, result)

  var from_spot = List.filled(spot_count, Listing {})
  for number in reverse 0..spot_count {
    // Every spot that a passage from here could lead to has been done.
    invariant are_known(dosing, number, spring, from_spot)

    from_spot[number] = first_from(dosing, numbered(number), spring, from_spot)
  }

  from_spot[dosing.sinkhole.number()]
}

fn first_from(dosing: Dosing, spot: Spot, spring: Spot, from_spot: [Listing]) -> Listing {
  proved require are_known(dosing, spot.number() + 1, spring, from_spot)
  claim are_first(dosing, spot, spring, result)

  if spot == spring { return Listing { routes: [arrived] } }
  if dosing.hill.is_spring(spot) { return Listing {} }

  ways = dosing.network.ways_out(spot)
  var routes = List<Route>(), more: i128 = 0
  for i, way in ways {
    invariant are_candidates(dosing, spot, spring, ways[..i], routes, more)

    onward = from_spot[way.to.number()]
    added = onward.routes.map(it => it.after(way, ways.size))
    proof one_more_way(dosing, spot, spring, ways, i, routes, more, onward, added)
    routes.extend(added)
    more += onward.more
  }

  spec candidates = routes
  routes.sort_by(it => it.rank())
  kept = min(routes.size, most_listed)
  first = Listing { routes: routes[..kept], more: more + routes.size - kept }
  proof ranks_as_rules(dosing, spot, spring, routes)
  proof keeping_the_first(dosing, spot, spring, candidates, more, routes, first)
  first
}

// What a spring lists. If the chosen route ends there and isn't among the first, it comes after
// them.
pub fn listing(dosing: Dosing, spring: Spot, chosen: [Passage]) -> Listing {
  claim result.routes.size + result.more == route_count(dosing, dosing.sinkhole, spring)
  claim if first_routes(dosing, spring) returns found {
    result == found
      or (result.routes[..result.routes.size - 1] == found.routes
        and chosen.last()?.to == spring
        and result.routes.count(it => it.passages == chosen) == 1)
  }

  claim if not chosen.is_empty() and is_route(dosing, dosing.sinkhole, spring, chosen) {
    result.routes.any(it => it.passages == chosen)
      and result.routes.size <= 7
      and every route in result.routes { is_true(dosing, dosing.sinkhole, spring, route) }
  }

  proof ends_at_spring(dosing, dosing.sinkhole, spring, chosen)
  first = first_routes(dosing, spring)
  if chosen.last()?.to != spring or first.routes.any(it => it.passages == chosen) { return first }
  Listing { routes: first.routes + [route_by(dosing, chosen)], more: first.more - 1 }
}

fn route_by(dosing: Dosing, passages: [Passage]) -> Route {
  claim result.passages == passages
  claim result.hours == hours_of(passages) and result.parts == parts_of(dosing, passages)

  top = passages.first() else return arrived
  route_by(dosing, passages[1..]).after(top, dosing.network.ways_out(top.from).size)
}

// The spots between the sinkhole and the spring.
pub fn Route.chambers(self) -> List<Spot> { @passages[1..].map(it => it.from) }

pub fn Route.pools(self, dosing: Dosing) -> Int {
  @chambers().count(it => dosing.network.pools.has(it))
}
