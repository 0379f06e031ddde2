import ../testing/maps { lakes_map, master_map, thirds_map }
import ./atlas { CaveNumber, cave_numbered }
import ./grid { spot }
import ./hill { Hill }
import ./model {
  every_passage, forgery, model_hours, modeled, scribble, small_hill, through_a_pool,
}
import ./network { Network }
import ./pulses { units_at }

fn spread_of(cave: CaveNumber, map: Network, sinkhole: Spot) -> Spread {
  Spread(Dosing { hill: cave_numbered(cave).hill, network: map, sinkhole })
}

test "a dose is halved at each fork, and what reaches a dead end is trapped" {
  spread = spread_of(8, master_map, spot(5, 0))
  expect spread.carried() == [0, 400, 400, 1600, 800, 400, 400, 800]
  expect spread.tally() == Tally { springs: [400, 400, 0], trapped: 800 }
  expect spread.at(spot(8, 3)).trapped() == 800
  expect spread.at(spot(2, 6)).gets[11..] == [400]
  expect spread.at(spot(2, 6)).lets_go[11..] == [140, 80, 60, 40, 40, 20, 20]
}

test "odd units go down the passage that was drawn first" {
  expect spread_of(1, thirds_map, spot(8, 0)).carried() == [534, 533, 533, 534, 533, 1067, 533]
}

test "a sinkhole with no passage traps its whole dose" {
  spread = spread_of(7, lakes_map, spot(9, 0))
  expect spread.tally() == Tally { springs: [0, 0, 0], trapped: 1600 }
  expect spread.at(spot(9, 0)).trapped() == 1600 and spread.carried().sum() == 0
}

fn padded(pulses: [Int]) -> List<Int> { List.filled_by(model_hours, it => units_at(pulses, it)) }

// The units of the passages for which this is true.
fn units_in(spread: Spread, carried: [Int], is_wanted: fn(Passage) -> Bool) -> Int {
  var total = 0
  for i, passage in spread.dosing.network.passages {
    if is_wanted(passage) { total += carried[i] }
  }

  total
}

fn expect_modeled(hill: Hill, network: Network, sinkhole: Spot) {
  spread = Spread(Dosing { hill, network, sinkhole })
  (reaching, carried) = (modeled(hill, network, sinkhole), spread.carried())
  for stop in spread.stops {
    poured = if stop.spot == sinkhole { 1600 } else { 0 }
    entered = units_in(spread, carried, it => it.to == stop.spot)
    left = units_in(spread, carried, it => it.from == stop.spot)
    expect entered == stop.gets.sum()
    expect left + stop.trapped() == (if hill.is_spring(stop.spot) { 0 } else { entered + poured })
    if poured > 0 { continue }

    arrived = padded(reaching.get(stop.spot) else [])
    expect padded(stop.gets) == arrived
    if network.pools.has(stop.spot) and not hill.is_spring(stop.spot) {
      expect padded(stop.lets_go) == through_a_pool(arrived)
    }
  }

  tally = spread.tally()
  expect tally.springs == hill.springs.map(it => (reaching.get(it.spot) else []).sum())
  expect tally.springs.sum() + tally.trapped == 1600
}

test "every spot's pulses are the whole-unit model's, and the units add up" (seed: Int) {
  for sinkhole in small_hill.sinkholes { expect_modeled(small_hill, scribble(seed), sinkhole.spot) }
}

test "the units add up on a map that no tool could draw" (seed: Int) {
  // The model would let a pool at the sinkhole hold back the dose, which is poured in below it.
  var map = forgery(seed)
  top = small_hill.sinkholes[0].spot
  with_pool = Spread(Dosing { hill: small_hill, network: map, sinkhole: top })
  map.pools.retain(it => it != top)
  expect with_pool.stops == Spread(Dosing { hill: small_hill, network: map, sinkhole: top }).stops
  expect_modeled(small_hill, map, top)
}

test "the units add up with every possible passage, and a pool in every chamber" {
  hill = cave_numbered(1).hill
  var map = every_passage(hill)
  map.pools = each([], map.chambers())
  expect map.passages.size == 2547
  expect_modeled(hill, map, spot(8, 0))
}
