// How the water behaves, as formulas. None of them runs, or calls any of the game's code. The
// simulation in flow.stet is proved to agree with them.
import ./grid { Passage, Spot }
import ./hill { Hill, Opening }
import ./network { Network }

// One dose, poured into a network at hour 0.
pub data Dosing { hill: Hill, network: Network, sinkhole: Spot }

// The units that come out of a spring in an hour.
pub spec fn Dosing.pulse(self, spring: Spot, hour: Int) -> Int {
  if @has_spring(spring) { @reaching(spring, hour) } else { 0 }
}

// The units that come out of a spring in the first so many hours, of which hour 0 is one.
pub spec fn Dosing.found_at(self, spring: Spot, hours: Int) -> Int {
  decreases max(0, hours)

  if hours <= 0 { 0 } else { @found_at(spring, hours - 1) + @pulse(spring, hours - 1) }
}

// Loggers at every spring would find the whole dose, once, by hour 32.
pub spec fn Dosing.is_fair(self) -> Bool {
  are_apart(@hill.springs)
    and @hill.springs.sum(it => @found_at(it.spot, 33)) == 1600
    and every spring: Spot {
      every hour: Int { hour <= 32 or @pulse(spring, hour) == 0 }
    }
}

pub spec fn are_apart(springs: [Opening]) -> Bool {
  every later in 0..springs.size {
    every earlier in 0..later { springs[earlier].spot != springs[later].spot }
  }
}

pub spec fn Dosing.has_spring(self, spot: Spot) -> Bool {
  any spring in @hill.springs { spring.spot == spot }
}

// What reaches a spot has come from the rows above it.
pub spec fn Dosing.reaching(self, to: Spot, hour: Int) -> Int {
  decreases (15 * to.row, 1)

  if hour <= 0 { 0 } else { @reaching_from(15 * to.row, to, hour) }
}

// The part of that which has come from this many spots, counting row by row from the top left.
pub spec fn Dosing.reaching_from(self, spots: Int, to: Spot, hour: Int) -> Int {
  require 0 <= spots <= 15 * to.row
  decreases (spots, 0)

  if spots == 0 { return 0 }
  from = spot_numbered(spots - 1)
  @reaching_from(spots - 1, to, hour) + @setting_off(from, to, hour - squares(from, to))
}

pub spec fn spot_numbered(number: Int) -> Spot {
  require 0 <= number < 135

  Spot { column: number % 15, row: number / 15 }
}

// A passage takes an hour for each square down, and each square across.
pub spec fn squares(from: Spot, to: Spot) -> Int {
  to.row - from.row + max(to.column - from.column, from.column - to.column)
}

// All that leaves a spot in an hour is shared among its passages, in the order they were drawn.
pub spec fn Dosing.setting_off(self, from: Spot, to: Spot, hour: Int) -> Int {
  decreases (15 * from.row, 10)

  shared_to(@network.passages.filter(it => it.from == from), to, @leaving(from, hour, 0))
}

pub spec fn shared_to(ways: [Passage], to: Spot, units: Int) -> Int {
  range_list(0, ways.size)
    .sum(way => if ways[way].to == to { fork_share(units, ways.size, way) } else { 0 })
}

// The shares are even, and the odd units go to the first ways.
pub spec fn fork_share(units: Int, ways: Int, way: Int) -> Int {
  require ways > 0

  if way < units % ways { units / ways + 1 } else { units / ways }
}

// What leaves a spot in an hour is the dose itself, and a share of what reached it in that hour and
// each of the six before. This leaves out the shares that have waited less than `delay`.
pub spec fn Dosing.leaving(self, spot: Spot, hour: Int, delay: Int) -> Int {
  require delay >= 0
  decreases (15 * spot.row, max(2, 9 - delay))

  if delay >= 7 {
    return if spot == @sinkhole and hour == 0 { 1600 } else { 0 }
  }

  @let_go(spot, @reaching(spot, hour - delay), delay) + @leaving(spot, hour, delay + 1)
}

// Of the units that reach a spot together, those that go on this many hours later.
pub spec fn Dosing.let_go(self, spot: Spot, units: Int, delay: Int) -> Int {
  if @has_spring(spot) { return 0 }
  if @network.pools.has(spot) { return pool_share(units, delay) }
  if delay == 0 { units } else { 0 }
}

// The tail is rounded down, and the rest passes straight through.
pub spec fn pool_share(units: Int, delay: Int) -> Int {
  match delay {
    0 => units - units * 4 / 20 - units * 3 / 20 - 2 * (units * 2 / 20) - 2 * (units / 20)
    1 => units * 4 / 20
    2 => units * 3 / 20
    3 | 4 => units * 2 / 20
    5 | 6 => units / 20
    else => 0
  }
}
