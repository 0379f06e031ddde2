// What a route is and which comes first, and the proof that those listed are the first of them all.
part of routes

// Each passage is on the map and starts where the last ended. Water doesn't go on from a spring.
spec fn is_route(dosing: Dosing, from: Spot, spring: Spot, chain: [Passage]) -> Bool {
  top = chain.first() else return from == spring
  from != spring
    and not dosing.has_spring(from)
    and top.from == from
    and dosing.network.passages.has(top)
    and is_route(dosing, top.to, spring, chain[1..])
}

spec fn ways_from(dosing: Dosing, spot: Spot) -> [Passage] {
  dosing.network.passages.filter(it => it.from == spot)
}

// There's a route for each way out, and each route from where that leads.
spec fn route_count(dosing: Dosing, from: Spot, spring: Spot) -> Int {
  decreases (8 - from.row, 1, 0)

  if from == spring { return 1 }
  if dosing.has_spring(from) {
    0
  } else {
    count_by(dosing, from, spring, ways_from(dosing, from).size)
  }
}

spec fn count_by(dosing: Dosing, from: Spot, spring: Spot, ways: Int) -> Int {
  require 0 <= ways <= ways_from(dosing, from).size
  decreases (8 - from.row, 0, ways)

  if ways == 0 { return 0 }
  count_by(dosing, from, spring, ways - 1)
    + route_count(dosing, ways_from(dosing, from)[ways - 1].to, spring)
}

spec fn hours_of(chain: [Passage]) -> Int {
  top = chain.first() else return 0
  squares(top.from, top.to) + hours_of(chain[1..])
}

// The dose is divided at each fork.
spec fn parts_of(dosing: Dosing, chain: [Passage]) -> Int {
  top = chain.first() else return 1
  ways_from(dosing, top.from).size * parts_of(dosing, chain[1..])
}

// Where two routes part, the one whose next spot is higher is first, and then the one further left.
spec fn turns_first(a: [Passage], b: [Passage]) -> Bool {
  if a.is_empty() or b.is_empty() { return not b.is_empty() }
  (mine, other) = (a[0].to, b[0].to)
  if mine == other { return turns_first(a[1..], b[1..]) }
  mine.row < other.row or (mine.row == other.row and mine.column < other.column)
}

spec fn precedes(dosing: Dosing, a: [Passage], b: [Passage]) -> Bool {
  if hours_of(a) != hours_of(b) { return hours_of(a) < hours_of(b) }
  if parts_of(dosing, a) != parts_of(dosing, b) { return parts_of(dosing, a) < parts_of(dosing, b) }
  turns_first(a, b)
}

spec fn is_true(dosing: Dosing, from: Spot, spring: Spot, route: Route) -> Bool {
  is_route(dosing, from, spring, route.passages)
    and route.hours == hours_of(route.passages)
    and route.parts == parts_of(dosing, route.passages)
}

// Only a hand-edited save has a passage twice.
spec fn has_no_twins(dosing: Dosing) -> Bool { dosing.network.passages.all_distinct(it => it) }

spec fn are_in_order(dosing: Dosing, routes: [Route]) -> Bool {
  every later in 0..routes.size {
    every earlier in 0..later {
      not precedes(dosing, routes[later].passages, routes[earlier].passages)
    }
  }
}

// A route is listed, or else six are, and it comes before none of them.
spec fn is_placed(dosing: Dosing, routes: [Route], chain: [Passage]) -> Bool {
  routes.any(it => it.passages == chain)
    or (routes.size == 6 and routes.all(it => not precedes(dosing, chain, it.passages)))
}

// These are really the first routes, each once, and the rest are counted exactly.
spec fn are_first(dosing: Dosing, from: Spot, spring: Spot, listed: Listing) -> Bool {
  listed.routes.size == min(6, route_count(dosing, from, spring))
    and listed.routes.size + listed.more == route_count(dosing, from, spring)
    and (every route in listed.routes { is_true(dosing, from, spring, route) })
    and are_in_order(dosing, listed.routes)
    and (not has_no_twins(dosing) or listed.routes.all_distinct(it => it.passages))
    and every chain: List<Passage> {
      not is_route(dosing, from, spring, chain) or is_placed(dosing, listed.routes, chain)
    }
}

// The first routes have been found from each spot with this number or a greater one.
spec fn are_known(dosing: Dosing, number: Int, spring: Spot, from_spot: [Listing]) -> Bool {
  from_spot.size == spot_count and every spot: Spot {
    spot.number() < number or are_first(dosing, spot, spring, from_spot[spot.number()])
  }
}

spec fn is_after(longer: Route, route: Route, passage: Passage, ways: Int) -> Bool {
  longer.passages == [passage] + route.passages
    and longer.hours == squares(passage.from, passage.to) + route.hours
    and longer.parts == ways * route.parts
}

// How many of these routes the chain doesn't come before.
spec fn ahead_of(dosing: Dosing, routes: [Route], chain: [Passage]) -> Int {
  routes.count(it => not precedes(dosing, chain, it.passages))
}

spec fn is_covered(dosing: Dosing, routes: [Route], chain: [Passage]) -> Bool {
  routes.any(it => it.passages == chain) or ahead_of(dosing, routes, chain) >= 6
}

// Of the routes that begin by these ways, all that could be among the first are here.
spec fn are_candidates(
  dosing: Dosing,
  from: Spot,
  spring: Spot,
  ways: [Passage],
  routes: [Route],
  more: Int,
) -> Bool {
  ways.size <= ways_from(dosing, from).size
    and routes.size + more == count_by(dosing, from, spring, ways.size)
    and more >= 0
    and (more == 0 or routes.size >= 6)
    and (every route in routes {
      is_true(dosing, from, spring, route)
        and route.passages.size > 0
        and ways.has(route.passages[0])
    })
    and (not has_no_twins(dosing) or routes.all_distinct(it => it.passages))
    and every chain: List<Passage> {
      not is_route(dosing, from, spring, chain)
        or chain.is_empty()
        or not ways.has(chain[0])
        or is_covered(dosing, routes, chain)
    }
}

proof fn way_is_covered(
  dosing: Dosing,
  from: Spot,
  spring: Spot,
  way: Passage,
  onward: Listing,
  added: [Route],
  chain: List<Passage>,
) {
  require are_first(dosing, way.to, spring, onward), added.size == onward.routes.size
  require every i, route in added { route.passages == [way] + onward.routes[i].passages }
  require is_route(dosing, from, spring, chain), chain.size > 0, chain[0] == way
  claim is_covered(dosing, added, chain)

  rest: List<Passage> = chain[1..]
  prove is_route(dosing, way.to, spring, rest) and is_placed(dosing, onward.routes, rest)

  // Two routes that begin with the same passage are in the order of what's left of them.
  if not onward.routes.any(it => it.passages == rest) {
    prove every i, route in added { not precedes(dosing, chain, route.passages) }
  }
}

proof fn one_more_way(
  dosing: Dosing,
  from: Spot,
  spring: Spot,
  ways: [Passage],
  at: Int,
  routes: [Route],
  more: Int,
  onward: Listing,
  added: [Route],
) {
  require from != spring,
    not dosing.has_spring(from),
    ways == ways_from(dosing, from),
    0 <= at < ways.size
  require are_candidates(dosing, from, spring, ways[..at], routes, more)
  require are_first(dosing, ways[at].to, spring, onward), added.size == onward.routes.size
  require every i, route in added { is_after(route, onward.routes[i], ways[at], ways.size) }
  claim are_candidates(dosing, from, spring, ways[..at + 1], routes + added, more + onward.more)

  way = ways[at]

  prove every chain: List<Passage> {
    if is_route(dosing, from, spring, chain) and chain.size > 0 and ways[..at + 1].has(chain[0]) {
      is_covered(dosing, routes + added, chain)
    }
  } by {
    if chain[0] == way {
      way_is_covered(dosing, from, spring, way, onward, added, chain)
    }
  }
}

spec fn turns_of(chain: [Passage]) -> [Int] { chain.map(it => Int(it.to.number())) }

proof fn turns_as_numbers(a: [Passage], b: [Passage]) {
  claim turns_first(a, b) == (turns_of(a) < turns_of(b))

  if a.size > 0 and b.size > 0 { turns_as_numbers(a[1..], b[1..]) }
}

proof fn ranks_as_rules(dosing: Dosing, from: Spot, spring: Spot, routes: [Route]) {
  require every route in routes { is_true(dosing, from, spring, route) }
  require every later in 0..routes.size {
    every earlier in 0..later { not (routes[later].rank() < routes[earlier].rank()) }
  }

  claim are_in_order(dosing, routes)

  prove every a in routes {
    every b in routes {
      turns_first(a.passages, b.passages) == (turns_of(a.passages) < turns_of(b.passages))
    }
  } by {
    turns_as_numbers(a.passages, b.passages)
  }
}

// If `a` turns before `c`, any other chain is after the one or before the other.
proof fn turns_are_ordered(a: [Passage], b: [Passage], c: [Passage]) {
  claim not turns_first(a, c) or turns_first(a, b) or turns_first(b, c)

  if a.size > 0 and b.size > 0 and c.size > 0 { turns_are_ordered(a[1..], b[1..], c[1..]) }
}

// If a chain comes before one of the first six, fewer than six are ahead of it.
proof fn sorted_is_placed(dosing: Dosing, sorted: [Route], chain: [Passage]) {
  require are_in_order(dosing, sorted), is_covered(dosing, sorted, chain)
  claim is_placed(dosing, sorted[..min(6, sorted.size)], chain)

  if sorted.size >= 6
      and sorted[..6].find_where(it => precedes(dosing, chain, it.passages)) is some(at) {
    prove every route in sorted[at..] { precedes(dosing, chain, route.passages) } by {
      turns_are_ordered(chain, route.passages, sorted[at].passages)
    }

    prove ahead_of(dosing, sorted[at..], chain) == 0
  }
}

proof fn keeping_the_first(
  dosing: Dosing,
  from: Spot,
  spring: Spot,
  candidates: [Route],
  more: Int,
  sorted: [Route],
  first: Listing,
) {
  require from != spring, not dosing.has_spring(from)
  require are_candidates(dosing, from, spring, ways_from(dosing, from), candidates, more)
  require is_permutation(sorted, candidates), are_in_order(dosing, sorted)
  require first.routes == sorted[..min(6, sorted.size)],
    first.routes.size + first.more == sorted.size + more
  claim are_first(dosing, from, spring, first)

  prove every chain: List<Passage> {
    if is_route(dosing, from, spring, chain) { is_placed(dosing, first.routes, chain) }
  } by {
    sorted_is_placed(dosing, sorted, chain)
  }
}

proof fn ends_at_spring(dosing: Dosing, from: Spot, spring: Spot, chain: [Passage]) {
  claim if not chain.is_empty() and is_route(dosing, from, spring, chain) {
    chain[chain.size - 1].to == spring
  }

  if not chain.is_empty() { ends_at_spring(dosing, chain[0].to, spring, chain[1..]) }
}
