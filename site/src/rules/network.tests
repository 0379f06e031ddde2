import ./grid { spot }
import ./hill { Opening, rock_spots }
import ./model { scribble }

const sinkhole = spot(7, 0)
const spring = spot(4, 8)
const chamber = spot(9, 3)

const test_hill = Hill {
  sinkholes: [Opening { name: "In", spot: sinkhole }],
  springs: [Opening { name: "Out", spot: spring }, Opening { name: "High", spot: spot(0, 6) }],
}

fn dogleg() -> Network {
  Network {
    passages: [Passage { from: sinkhole, to: chamber }, Passage { from: chamber, to: spring }],
    pools: [chamber],
  }
}

test "a passage must descend, stay in the hill and be new" {
  var map = dogleg()
  expect map.dig(test_hill, chamber, spot(5, 2)) fails Refusal.uphill
  expect map.dig(test_hill, chamber, spot(5, 3)) fails Refusal.uphill
  expect map.dig(test_hill, chamber, spot(14, 4)) fails Refusal.outside
  expect map.dig(test_hill, chamber, spot(5, 8)) fails Refusal.outside
  expect map.dig(test_hill, spot(0, 6), spring) fails Refusal.outside
  expect map.dig(test_hill, chamber, spring) fails Refusal.already_drawn
  map.dig(test_hill, chamber, spot(2, 5))
  expect map.chambers() == [chamber, spot(2, 5)]
}

test "a chamber moves with its passages and its pool" {
  var map = dogleg()
  map.move_chamber(chamber, spot(2, 6))
  expect map.passages.map(it => it.hours()) == [11, 4]
  expect map.pools == [spot(2, 6)]
}

test "a chamber can't move past its neighbors, onto one or out of the rock" {
  var map = dogleg()
  map.bend(Passage { from: chamber, to: spring }, spot(6, 5))
  expect map.move_chamber(chamber, spot(9, 6)) fails Refusal.uphill
  expect map.move_chamber(chamber, spot(6, 5)) fails Refusal.occupied
  expect map.move_chamber(chamber, spot(0, 2)) fails Refusal.outside
  expect map.move_chamber(sinkhole, spot(7, 1)) fails Refusal.not_a_chamber
}

test "a pool goes with the last passage of its chamber" {
  var map = dogleg()
  map.erase_at(sinkhole)
  expect map.pools == [chamber]
  map.erase_passage(Passage { from: chamber, to: spring })
  expect map == Network {}
}

type Edit = dig(Spot, Spot) | move(u8, Spot) | bend(u8, Spot) | flood(u8) | erase(u8)

fn apply(edit map: Network, change: Edit) {
  passages = copy map.passages
  if change is :dig(from, to) { return map.dig(test_hill, from, to) }
  if passages.is_empty() { return map.dig(test_hill, sinkhole, chamber) }
  match change {
    :move(pick, to) => map.move_chamber(passages[Int(pick) % passages.size].to, to)
    :bend(pick, through) => map.bend(passages[Int(pick) % passages.size], through)
    :flood(pick) => map.toggle_pool(passages[Int(pick) % passages.size].to)
    :erase(pick) => map.erase_passage(passages[Int(pick) % passages.size])
    :dig(_, _) => {}
  }
}

test "no edits leave a doubled passage, a stray pool or an end in the air" (changes: List<Edit>) {
  var map = dogleg()
  for change in changes {
    apply(edit map, change) catch _ { continue }
    expect Set.of(map.passages).size == map.passages.size
    expect map.pools.all(pool => map.chambers().has(pool))
    expect map.passages.all(it => is_rock(it.from) or test_hill.is_sinkhole(it.from))
    expect map.passages.all(it => is_rock(it.to) or test_hill.is_spring(it.to))
  }
}

test "the chambers are listed once each, from the top down" {
  map = scribble(each(0..40))
  expect map.chambers() == rock_spots.filter(place => map.passages.any(it => it.touches(place)))
}
