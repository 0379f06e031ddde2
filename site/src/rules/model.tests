// A slow model of the water, written from README.md, and networks to try it on. It shares no code
// with the real flow. That moves parcels an hour at a time, while this goes down the hill a spot at
// a time, and deals out single units.
import random
import ./grid { Passage, Spot, spot }
import ./hill { Hill, Opening, rock_spots }
import ./network { Network }

// This is longer than any dye can take.
pub const model_hours = 200

// The units that reach each spot in each hour, after 1,600 are poured in at `start`.
pub fn modeled(hill: Hill, network: Network, start: Spot) -> Map<Spot, List<Int>> {
  var reaching = Map<Spot, List<Int>>()
  reaching.get_or_insert(start, no_dye())[0] = 1600
  for row in 0..=8 {
    for column in 0..=14 {
      here = spot(column, row)
      if hill.springs.any(it => it.spot == here) { continue }
      arrived = copy reaching.get(here) else continue
      leaving = if network.pools.has(here) { through_a_pool(arrived) } else { arrived }
      ways = network.passages.filter(it => it.from == here)
      if ways.is_empty() { continue }
      for hour, units in leaving {
        for unit in 0..units {
          to = ways[unit % ways.size].to
          squares = to.row - row + max(to.column - column, column - to.column)
          reaching.get_or_insert(to, no_dye())[hour + squares] += 1
        }
      }
    }
  }

  reaching
}

fn no_dye() -> List<Int> { List.filled(model_hours, 0) }

pub fn through_a_pool(arrived: [Int]) -> List<Int> {
  var leaving = copy arrived[..]
  for hour, units in arrived {
    if units == 0 { continue }
    for (delay, twentieths) in [(1, 4), (2, 3), (3, 2), (4, 2), (5, 1), (6, 1)] {
      leaving[hour] -= units * twentieths / 20
      leaving[hour + delay] += units * twentieths / 20
    }
  }

  leaving
}

// What comes out of a spring in each of the model's hours.
pub fn modeled_pulses(hill: Hill, network: Network, sinkhole: Spot, spring: Spot) -> List<Int> {
  modeled(hill, network, sinkhole).get(spring) else no_dye()
}

pub const small_hill = Hill {
  sinkholes: [
    Opening { name: "Top", spot: spot(7, 0) },
    Opening { name: "Side", spot: spot(3, 1) },
  ],
  springs: [
    Opening { name: "High", spot: spot(0, 6) },
    Opening { name: "West", spot: spot(4, 8) },
    Opening { name: "East", spot: spot(10, 8) },
  ],
}

// Passages between these few spots fork and meet often, and many routes take equally long.
const stops = [
  spot(7, 0), spot(3, 1), spot(7, 1), spot(5, 2), spot(9, 2), spot(7, 4), spot(2, 4), spot(12, 5),
  spot(7, 6), spot(0, 6), spot(4, 8), spot(10, 8),
]

// A network that a player could draw on the small hill, with its passages in any order. It may be
// sparse, with dead ends, or have forks of ten ways.
pub fn scribble(seed: Int) -> Network {
  var rng = random.new(seed), network = Network {}
  for _ in 0..rng.between(0, 160) {
    (from, to) = (stops[rng.below(stops.size)], stops[rng.below(stops.size)])
    network.dig(small_hill, from, to) catch _ { continue }
  }

  network.pools = network.chambers().filter(_ => rng.chance(0.3))
  network
}

// The same, as a hand-edited save might have it. Passages may be there twice, leave a spring, enter
// a sinkhole or end in the air, and any spot may be a pool.
pub fn forgery(seed: Int) -> Network {
  var rng = random.new(seed), network = Network {}
  ends = stops[..] + [spot(0, 3), spot(7, 8)]
  for _ in 0..rng.between(0, 90) {
    (from, to) = (ends[rng.below(ends.size)], ends[rng.below(ends.size)])
    network.passages.push(Passage.between(from, to) else continue)
  }

  network.pools = ends.filter(_ => rng.chance(0.3))
  network
}

// Joins each of these spots to every lower one.
pub fn joining(spots: [Spot]) -> Network {
  Network { passages: spots.flat_map(from => spots.filter_map(to => Passage.between(from, to))) }
}

// Every passage that can be drawn in a hill.
pub fn every_passage(hill: Hill) -> Network {
  var network = Network {}
  for from in hill.sinkholes.map(it => it.spot) + rock_spots {
    for to in rock_spots + hill.springs.map(it => it.spot) {
      network.passages.push(Passage.between(from, to) else continue)
    }
  }

  network
}

test "the scribbles have wide forks, dead ends and pools, and some are nearly empty" {
  networks = List.filled_by(40, seed => scribble(seed))
  widths =
    networks.flat_map(it => it.chambers().map(at => it.passages.count(way => way.from == at)))
  for width in 0..=8 { expect widths.has(width) }
  expect networks.any(it => it.pools.size >= 3) and networks.any(it => it.passages.size < 6)
}
