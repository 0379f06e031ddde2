// Caves that are grown from their number, so that each is the same for every player. Networks are
// proposed at random until one passes the checks at the end of this file.
import random { Rng }
import ./cave { Cave }
import ./grid { Column, Passage, Spot, last_column, last_row }
import ./hill { Hill, Opening, rock_spots, surface }
import ./network { Network }

const creatures: List<Text> = ["Bat", "Crow", "Fox", "Hare", "Imp", "Newt", "Owl", "Ram", "Toad"]
const holes: List<Text> = ["Pot", "Hole", "Sink", "Gill"]
const plants: List<Text> = ["Alder", "Cress", "Fern", "Hazel", "Ivy", "Moss", "Reed", "Sedge"]
const wells: List<Text> = ["Well", "Keld", "Rise", "Head"]

// These two lists' sizes have no common factor, so hills' names don't repeat until all are used.
const moods: List<Text> = [
  "Black", "Cold", "Far", "Grey", "High", "Hollow", "Old", "Raven", "Windy", "Beacon", "Thistle",
  "Lantern", "Thunder",
]

const heights: List<Text> = [
  "Barrow", "Crag", "Edge", "Fell", "Knoll", "Moor", "Nab", "Scar", "Brow", "Down", "Howe", "Law",
  "Pike", "Rigg", "Seat", "Tor",
]

internal fn wild_cave(number: Int) -> Cave {
  var rng = random.new(number)
  name = "{moods[number % moods.size]} {heights[number % heights.size]}"
  sinkhole_count = 2 + number % 3
  loop {
    hill = propose_hill(edit rng, sinkhole_count)
    network = propose_network(edit rng, hill)
    cave = Cave { name, rumor: "Nobody has ever poured dye into this hill.", hill, network }
    if is_interesting(cave) and is_easy_to_see(network) and cave.is_fair() { return cave }
  }
}

fn pick<T: Copy>(edit rng: Rng, choices: [T]) -> T {
  rng.choice(choices) else panic("there's nothing to pick from")
}

fn propose_hill(edit rng: Rng, sinkhole_count: Int) -> Hill {
  tops = spread(edit rng, sinkhole_count, 2, 12, 3).map(it => Spot { column: it, row: surface[it] })
  feet = spread(edit rng, 3, 0, last_column, 4).map(it => {
    Spot { column: it, row: if it == 0 or it == last_column { surface[it] } else { last_row } }
  })

  Hill {
    sinkholes: named(edit rng, tops, creatures, holes),
    springs: named(edit rng, feet, plants, wells),
  }
}

// Some columns from `low` to `high`, in order and at least `gap` apart.
fn spread(edit rng: Rng, count: Int, low: Int, high: Int, gap: Int) -> List<Column> {
  slack = high - low - gap * (count - 1)
  shifts = List.filled_by(count, _ => rng.between(0, slack)).sorted()
  List.filled_by(count, i => Column(low + gap * i + shifts[i]))
}

fn named(edit rng: Rng, spots: [Spot], firsts: [Text], seconds: [Text]) -> List<Opening> {
  chosen = rng.sample(firsts, spots.size)
  List.filled_by(spots.size, i => {
    Opening { name: "{chosen[i]} {pick(edit rng, seconds)}", spot: spots[i] }
  })
}

// Water is led downhill from each sinkhole to nearby stops. A chamber that it misses is left out.
fn propose_network(edit rng: Rng, hill: Hill) -> Network {
  chambers = scatter(edit rng, hill)
  stops = chambers + hill.springs.map(it => it.spot)
  var network = Network {}
  for sinkhole in hill.sinkholes {
    lead_down(edit rng, edit network, sinkhole.spot, chambers, 1)
  }

  for chamber in chambers {
    if not network.has_chamber(chamber) { continue }
    lead_down(edit rng, edit network, chamber, stops, if rng.chance(0.55) { 2 } else { 1 })
  }

  network.pools = rng.sample(network.chambers(), Size(rng.between(1, 2)))
  network
}

// Spots for chambers, from the top down, with room between them.
fn scatter(edit rng: Rng, hill: Hill) -> List<Spot> {
  openings = hill.opening_spots()
  var chosen = List<Spot>()
  for place in rng.sample(rock_spots, 24) {
    is_clear = chosen.all(it => gap(it, place) >= 2.2) and openings.all(it => gap(it, place) >= 2.0)
    if is_clear and chosen.size < hill.sinkholes.size + 4 { chosen.push(place) }
  }

  chosen.sorted_by(it => it.row)
}

fn lead_down(edit rng: Rng, edit network: Network, from: Spot, stops: [Spot], ways: Size) {
  nearest = stops.filter_map(it => Passage.between(from, it)).sorted_by(it => it.hours())
  network.passages.extend(rng.sample(nearest[..min(ways + 1, nearest.size)], ways))
}

fn gap(a: Spot, b: Spot) -> F64 { F64(a.column - b.column).hypot(F64(a.row - b.row)) }

// The water forks, meets and reaches two springs or more, but no sinkhole has too many routes to
// untangle.
fn is_interesting(cave: Cave) -> Bool {
  network = cave.network
  network.chambers().count(it => network.ways_out(it).size > 1) >= 2
    and network.chambers().any(place => network.passages.count(it => it.to == place) > 1)
    and cave.hill.springs.count(spring => network.passages.any(it => it.to == spring.spot)) >= 2
    and cave.hill.sinkholes.all(it => routes_from(network, it.spot) <= 3)
}

fn routes_from(network: Network, place: Spot) -> Int {
  max(1, network.ways_out(place).sum(it => routes_from(network, it.to)))
}

// No passage crosses another or grazes a chamber. The pictures can show those, but this check
// decides which cave each number grows, so changing it would spoil people's saves.
fn is_easy_to_see(network: Network) -> Bool {
  network.passages.all(a => network.passages.all(b => {
    not (straddles(a, b) and straddles(b, a)) and not grazes(a, b.from) and not grazes(a, b.to)
  }))
}

fn straddles(a: Passage, b: Passage) -> Bool { side(b, a.from) * side(b, a.to) < 0 }

fn grazes(passage: Passage, place: Spot) -> Bool {
  length = gap(passage.from, passage.to)
  not passage.touches(place) and gap(passage.from, place) + gap(place, passage.to) < length + 0.6
}

// This is positive on one side of a passage's line, and negative on the other.
fn side(passage: Passage, place: Spot) -> Int {
  (from, to) = (passage.from, passage.to)
  (to.column - from.column) * (place.row - from.row)
    - (to.row - from.row) * (place.column - from.column)
}
