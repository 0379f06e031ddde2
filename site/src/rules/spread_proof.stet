// The proof that a Spread agrees with the formulas in water.stet, and that its totals add up.
part of spread

spec fn total(sent: [Load]) -> Int { sent.sum(it => it.pulses.sum()) }

spec fn sent_to(sent: [Load], spot: Spot) -> Int {
  sent.sum(it => if it.passage.to == spot { it.pulses.sum() } else { 0 })
}

spec fn inflow(stops: [Stop], spot: Spot) -> Int { stops.sum(it => sent_to(it.loads, spot)) }

spec fn due_at(sent: [Load], spot: Spot, hour: Int) -> Int {
  sent.sum(it => if it.passage.to == spot {
    in_hour(it.pulses, hour - squares(it.passage.from, spot))
  } else {
    0
  })
}

spec fn arriving(stops: [Stop], spot: Spot, hour: Int) -> Int {
  stops.sum(it => due_at(it.loads, spot, hour))
}

spec fn poured(dosing: Dosing, spot: Spot) -> Int {
  if spot == dosing.sinkhole { 1600 } else { 0 }
}

spec fn from_pool(gets: [Int], hour: Int) -> Int {
  pool_share(in_hour(gets, hour), 0)
    + pool_share(in_hour(gets, hour - 1), 1)
    + pool_share(in_hour(gets, hour - 2), 2)
    + pool_share(in_hour(gets, hour - 3), 3)
    + pool_share(in_hour(gets, hour - 4), 4)
    + pool_share(in_hour(gets, hour - 5), 5)
    + pool_share(in_hour(gets, hour - 6), 6)
}

spec fn passed_on(dosing: Dosing, spot: Spot, gets: [Int], hour: Int) -> Int {
  if dosing.has_spring(spot) { return 0 }
  if dosing.network.pools.has(spot) { from_pool(gets, hour) } else { in_hour(gets, hour) }
}

spec fn is_let_go(dosing: Dosing, spot: Spot, gets: [Int], lets_go: [Int]) -> Bool {
  lets_go.sum() == poured(dosing, spot) + (if dosing.has_spring(spot) { 0 } else { gets.sum() })
    and every hour: Int {
      in_hour(lets_go, hour)
        == (if hour == 0 { poured(dosing, spot) } else { 0 }) + passed_on(dosing, spot, gets, hour)
    }
}

spec fn are_shared(ways: [Passage], lets_go: [Int], sent: [Load]) -> Bool {
  sent.size == ways.size
    and (ways.is_empty() or total(sent) == lets_go.sum())
    and every way, load in sent {
      load.passage == ways[way]
        and load.pulses.size == lets_go.size
        and every hour, units in load.pulses { units == fork_share(lets_go[hour], ways.size, way) }
    }
}

spec fn ways_from(dosing: Dosing, spot: Spot) -> [Passage] {
  dosing.network.passages.filter(it => it.from == spot)
}

// A stop has the formulas' pulses in every hour, and passes on all that it gets.
spec fn is_true(dosing: Dosing, stop: Stop) -> Bool {
  opaque

  (every hour: Int { in_hour(stop.gets, hour) == dosing.reaching(stop.spot, hour) })
    and (every hour: Int {
      in_hour(stop.lets_go, hour) == dosing.leaving(stop.spot, hour, 0)
    })
    and is_let_go(dosing, stop.spot, stop.gets, stop.lets_go)
    and are_shared(ways_from(dosing, stop.spot), stop.lets_go, stop.loads)
}

spec fn are_true(dosing: Dosing, stops: [Stop]) -> Bool {
  every number, stop in stops {
    stop.spot.number() == number
      and is_true(dosing, stop)
      and stop.gets.sum() == inflow(stops[..number], stop.spot)
  }
}

proof fn shares_add_up(lets_go: [Int], shares: [List<Size>], sent: [Load]) {
  require shares.size == lets_go.size
  require every hour, row in shares {
    row.size == sent.size and row.sum(it => Int(it)) == lets_go[hour]
  }

  require every way, load in sent {
    load.pulses.size == shares.size
      and every hour, units in load.pulses { units == shares[hour][way] }
  }

  claim total(sent) == lets_go.sum()

  (hours, ways) = (range_list(0, shares.size), range_list(0, sent.size))

  sum_by_rows_or_columns(
    hours,
    ways,
    (hour, way) => sent_at(sent, way, hour),
    hour => in_hour(lets_go, hour),
    way => units_by(sent, way),
  )
}

spec fn sent_at(sent: [Load], way: Int, hour: Int) -> Int {
  if 0 <= way < sent.size { in_hour(sent[way].pulses, hour) } else { 0 }
}

spec fn units_by(sent: [Load], way: Int) -> Int {
  if 0 <= way < sent.size { sent[way].pulses.sum() } else { 0 }
}

proof fn sends_as_formulas(dosing: Dosing, stop: Stop, to: Spot, hour: Int) {
  require is_true(dosing, stop), 0 < hour <= Int.max_value(), stop.spot.row < to.row
  claim due_at(stop.loads, to, hour)
    == dosing.setting_off(stop.spot, to, hour - squares(stop.spot, to))
}

proof fn sends_downhill(dosing: Dosing, stop: Stop) {
  require is_true(dosing, stop)
  claim every load in stop.loads {
    load.passage.from == stop.spot and load.passage.to.row > stop.spot.row
  }
}

proof fn arrives_as_formulas(dosing: Dosing, stops: [Stop], to: Spot, hour: Int) {
  require every number, stop in stops { stop.spot.number() == number and is_true(dosing, stop) }
  require hour <= Int.max_value()
  claim arriving(stops, to, hour)
    == (if hour <= 0 { 0 } else { dosing.reaching_from(min(stops.size, 15 * to.row), to, hour) })

  if stops.size > 0 {
    last = stops[stops.size - 1]
    arrives_as_formulas(dosing, stops[..stops.size - 1], to, hour)
    if hour > 0 and last.spot.row < to.row { sends_as_formulas(dosing, last, to, hour) }
  }
}

proof fn leaves_as_formulas(dosing: Dosing, spot: Spot, gets: [Int], hour: Int) {
  require every other: Int { in_hour(gets, other) == dosing.reaching(spot, other) }
  claim dosing.leaving(spot, hour, 0)
    == (if hour == 0 { poured(dosing, spot) } else { 0 }) + passed_on(dosing, spot, gets, hour)

  prove dosing.leaving(spot, hour, 0)
      == (if hour == 0 { poured(dosing, spot) } else { 0 })
        + passed_on(dosing, spot, gets, hour) by {
    unfold dosing.leaving(spot, hour, 0) 8
  }
}

proof fn next_is_true(dosing: Dosing, stops: [Stop], stop: Stop) {
  require are_true(dosing, stops), stop.spot.number() == stops.size
  require stop.gets.sum() == inflow(stops, stop.spot)
  require every hour: Int { in_hour(stop.gets, hour) == arriving(stops, stop.spot, hour) }
  require is_let_go(dosing, stop.spot, stop.gets, stop.lets_go)
  require are_shared(ways_from(dosing, stop.spot), stop.lets_go, stop.loads)
  claim are_true(dosing, stops + [stop])

  prove every hour: Int { in_hour(stop.gets, hour) == dosing.reaching(stop.spot, hour) } by {
    arrives_as_formulas(dosing, stops, stop.spot, hour)
  }

  prove every hour: Int {
    in_hour(stop.lets_go, hour) == dosing.leaving(stop.spot, hour, 0)
  } by {
    leaves_as_formulas(dosing, stop.spot, stop.gets, hour)
  }
}

spec fn trapped_at(stop: Stop) -> Int {
  if stop.loads.is_empty() { stop.lets_go.sum() } else { 0 }
}

spec fn surfaced_at(dosing: Dosing, stop: Stop) -> Int {
  if dosing.has_spring(stop.spot) { stop.gets.sum() } else { 0 }
}

// The units in passages that end at this spot or a later one.
spec fn sent_past(sent: [Load], number: Int) -> Int {
  sent.sum(it => if it.passage.to.number() >= number { it.pulses.sum() } else { 0 })
}

proof fn passing_one_spot(stops: [Stop], spot: Spot) {
  claim stops.sum(it => sent_past(it.loads, spot.number()))
    == inflow(stops, spot) + stops.sum(it => sent_past(it.loads, spot.number() + 1))
}

// All that has been poured in above some spot has come out, is trapped, or is on its way past.
proof fn none_is_lost(dosing: Dosing, stops: [Stop]) {
  require are_true(dosing, stops)
  claim stops.sum(it => surfaced_at(dosing, it))
      + stops.sum(trapped_at)
      + stops.sum(it => sent_past(it.loads, stops.size))
    == (if dosing.sinkhole.number() < stops.size { 1600 } else { 0 })

  if stops.size > 0 {
    (rest, last) = (stops[..stops.size - 1], stops[stops.size - 1])
    none_is_lost(dosing, rest)
    passing_one_spot(rest, last.spot)
    sends_downhill(dosing, last)
    prove sent_past(last.loads, stops.size) == total(last.loads)
    prove surfaced_at(dosing, last) + trapped_at(last) + total(last.loads)
      == last.gets.sum() + poured(dosing, last.spot)
  }
}

proof fn by_spring(stops: [Stop], springs: [Opening]) {
  require stops.size == spot_count, every number, stop in stops { stop.spot.number() == number }
  require are_apart(springs)
  claim springs.sum(it => stops[it.spot.number()].gets.sum())
    == stops.sum(stop => if springs.any(it => it.spot == stop.spot) { stop.gets.sum() } else { 0 })

  if springs.size > 0 {
    (rest, last) = (springs[..springs.size - 1], springs[springs.size - 1].spot)
    by_spring(stops, rest)
  }
}

proof fn ends_add_up(spread: Spread) {
  claim if are_apart(spread.dosing.hill.springs) {
    spread.dosing.hill.springs.sum(it => spread.stops[it.spot.number()].gets.sum())
        + spread.stops.sum(trapped_at)
      == 1600
  }

  none_is_lost(spread.dosing, spread.stops)
  if are_apart(spread.dosing.hill.springs) { by_spring(spread.stops, spread.dosing.hill.springs) }
}

// How many of the first passages leave this spot.
spec fn ways_among(spread: Spread, count: Int, spot: Spot) -> Int {
  require 0 <= count <= spread.dosing.network.passages.size

  spread.dosing.network.passages[..count].count(it => it.from == spot)
}

spec fn are_carried(spread: Spread, carried: [Int]) -> Bool {
  carried.size == spread.dosing.network.passages.size
    and every i, passage in spread.dosing.network.passages {
      spread.stops[passage.from.number()].loads.get(ways_among(spread, i, passage.from))
          is some(load)
        and load.pulses.sum() == carried[i]
    }
}

// The figures on the passages for which this is true, among the first so many that were drawn.
spec fn labeled(spread: Spread, carried: [Int], count: Int, is_wanted: fn(Passage) -> Bool) -> Int {
  require 0 <= count <= spread.dosing.network.passages.size

  range_list(0, count)
    .sum(i => if is_wanted(spread.dosing.network.passages[i]) { in_hour(carried, i) } else { 0 })
}

spec fn loaded(stop: Stop, ways: Int, is_wanted: fn(Passage) -> Bool) -> Int {
  stop.loads[..max(0, min(ways, stop.loads.size))].sum(it => if is_wanted(it.passage) {
    it.pulses.sum()
  } else {
    0
  })
}

proof fn nth_way(passages: [Passage], at: Int) {
  require 0 <= at < passages.size
  claim passages
      .filter(it => it.from == passages[at].from)
      .get(passages[..at].count(it => it.from == passages[at].from))
    == passages[at]

  prove passages == passages[..at] + [passages[at]] + passages[at + 1..]
}

// Each passage's figure is one load's, and each load is one passage's.
proof fn labels_are_loads(
  spread: Spread,
  carried: [Int],
  count: Int,
  is_wanted: fn(Passage) -> Bool,
) {
  require are_carried(spread, carried), 0 <= count <= carried.size
  claim labeled(spread, carried, count, is_wanted)
    == spread.stops.sum(it => loaded(it, ways_among(spread, count, it.spot), is_wanted))

  if count > 0 {
    last = spread.dosing.network.passages[count - 1]
    (stop, way) = (spread.stops[last.from.number()], ways_among(spread, count - 1, last.from))
    labels_are_loads(spread, carried, count - 1, is_wanted)
    nth_way(spread.dosing.network.passages, count - 1)
    prove stop.spot == last.from
      and are_shared(ways_from(spread.dosing, stop.spot), stop.lets_go, stop.loads)
    prove stop.loads[way].passage == last
    prove loaded(stop, way + 1, is_wanted)
      == loaded(stop, way, is_wanted) + (if is_wanted(last) { carried[count - 1] } else { 0 })
    sum_differs_at(
      spread.stops,
      last.from.number(),
      it => loaded(it, ways_among(spread, count, it.spot), is_wanted),
      it => loaded(it, ways_among(spread, count - 1, it.spot), is_wanted),
    )
  }
}

// The figures on the map add up. What the passages bring to a spot is what it's said to get. That,
// or the dose, is all taken on by its passages or trapped there, unless it comes out of a spring.
pub proof fn figures_add_up(spread: Spread, carried: [Int], spot: Spot) {
  require are_carried(spread, carried)

  spec stop = spread.stops[spot.number()]
  spec entering = labeled(spread, carried, carried.size, it => it.to == spot)
  spec leaving = labeled(spread, carried, carried.size, it => it.from == spot)
  claim entering == stop.gets.sum()
  claim leaving + trapped_at(stop)
    == poured(spread.dosing, spot) + (if spread.dosing.has_spring(spot) { 0 } else { entering })

  labels_are_loads(spread, carried, carried.size, it => it.to == spot)
  labels_are_loads(spread, carried, carried.size, it => it.from == spot)
  prove every other in spread.stops {
    ways_among(spread, carried.size, other.spot) == other.loads.size
  }

  prove every number, other in spread.stops {
    (number < spot.number() or sent_to(other.loads, spot) == 0)
      and loaded(other, other.loads.size, it => it.to == spot) == sent_to(other.loads, spot)
      and loaded(other, other.loads.size, it => it.from == spot)
        == (if number == spot.number() { total(other.loads) } else { 0 })
  } by {
    sends_downhill(spread.dosing, other)
  }

  prove entering == inflow(spread.stops, spot)
  prove inflow(spread.stops, spot) == inflow(spread.stops[..spot.number()], spot)
  sum_differs_at(
    spread.stops,
    spot.number(),
    it => loaded(it, ways_among(spread, carried.size, it.spot), way => way.from == spot),
    it => 0,
  )
  prove leaving == total(stop.loads)
}

proof fn same_total(a: [Int], b: [Int]) {
  require every hour: Int { in_hour(a, hour) == in_hour(b, hour) }
  decreases a.size + b.size
  claim a.sum() == b.sum()

  size = max(a.size, b.size)
  if size > 0 {
    same_total(a[..min(a.size, size - 1)], b[..min(b.size, size - 1)])
  }
}

// A spring's figure is the sum of the map's pulses there, which are those that the notebook has.
pub proof fn figure_is_sum_of_pulses(spread: Spread, spring: Spot, pulses: [Int]) {
  require spread.dosing.has_spring(spring)
  require every hour: Int { in_hour(pulses, hour) == spread.dosing.pulse(spring, hour) }
  claim spread.stops[spring.number()].gets.sum() == pulses.sum()

  same_total(spread.stops[spring.number()].gets, pulses)
}
