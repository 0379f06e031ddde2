// The routes by which a dose can go from its sinkhole to a spring. There may be millions, so
// they're counted and not made, apart from the first few.
import ./grid { Passage, Spot, numbered, spot_count }
import ./water { Dosing }

pub const most_listed = 6

// A chain of passages, which gets one of so many equal `parts` of the dose. A save that has its
// passages many times over can have more parts, and more routes, than an Int holds.
pub data Route { passages: List<Passage>, hours: Int, parts: i128 }

// The earliest comes first, and then the larger share. A lower spot number is a higher spot, or one
// further left in its row.
fn Route.rank(self) -> (Int, i128, List<Int>) {
  (@hours, @parts, @passages.map(it => Int(it.to.number())))
}

// The route from the top of this passage, which is one of so many ways out of there.
fn Route.after(self, passage: Passage, ways: Size) -> Route {
  Route { passages: [passage] + @passages, hours: passage.hours() + @hours, parts: ways * @parts }
}

const arrived = Route { passages: [], hours: 0, parts: 1 }

// Some routes in order, and how many more there are.
pub data Listing { routes: List<Route> = [], more: i128 = 0 }

// A route that's first from one spot goes on by one that's first from the next, since a passage
// adds the same hours to each, and divides each share alike. So this works from the foot of the
// hill up, and keeps just the first routes from each spot.
pub fn first_routes(dosing: Dosing, spring: Spot) -> Listing {
  var from_spot = List.filled(spot_count, Listing {})
  for number in reverse 0..spot_count {
    spot = numbered(number)
    if spot == spring {
      from_spot[number] = Listing { routes: [arrived] }
    } else if not dosing.hill.is_spring(spot) {
      from_spot[number] = by_ways(dosing.network.ways_out(spot), from_spot)
    }
  }

  from_spot[dosing.sinkhole.number()]
}

fn by_ways(ways: [Passage], from_spot: [Listing]) -> Listing {
  var routes = List<Route>(), more: i128 = 0
  for way in ways {
    onward = from_spot[way.to.number()]
    routes.extend(onward.routes.map(it => it.after(way, ways.size)))
    more += onward.more
  }

  routes.sort_by(it => it.rank())
  kept = min(routes.size, most_listed)
  Listing { routes: routes[..kept], more: more + routes.size - kept }
}

// What a spring lists. If the chosen route ends there and isn't among the first, it comes after
// them.
pub fn listing(dosing: Dosing, spring: Spot, chosen: [Passage]) -> Listing {
  first = first_routes(dosing, spring)
  if chosen.last()?.to != spring or first.routes.any(it => it.passages == chosen) { return first }
  Listing { routes: first.routes + [route_by(dosing, chosen)], more: first.more - 1 }
}

pub fn route_by(dosing: Dosing, passages: [Passage]) -> Route {
  top = passages.first() else return arrived
  route_by(dosing, passages[1..]).after(top, dosing.network.ways_out(top.from).size)
}

// The spots between the sinkhole and the spring.
pub fn Route.chambers(self) -> List<Spot> { @passages[1..].map(it => it.from) }

pub fn Route.pools(self, dosing: Dosing) -> Int {
  @chambers().count(it => dosing.network.pools.has(it))
}
