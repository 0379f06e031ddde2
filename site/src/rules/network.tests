import ./grid { Column, Row, spot }
import ./hill { Opening, rock_spots }
import ./model { forgery, scribble }
import ./named_caves { network }

const sinkhole = spot(7, 0)
const spring = spot(4, 8)
const chamber = spot(9, 3)

const test_hill = Hill {
  sinkholes: [Opening { name: "In", spot: sinkhole }],
  springs: [Opening { name: "Out", spot: spring }, Opening { name: "High", spot: spot(0, 6) }],
}

fn dogleg() -> Network {
  Network {
    passages: [Passage { from: sinkhole, to: chamber }, Passage { from: chamber, to: spring }],
    pools: [chamber],
  }
}

test "a passage must descend, stay in the hill and be new" {
  var map = dogleg()
  expect map.dig(test_hill, chamber, spot(5, 2)) fails Refusal.uphill
  expect map.dig(test_hill, chamber, spot(5, 3)) fails Refusal.uphill
  expect map.dig(test_hill, chamber, spot(14, 4)) fails Refusal.outside
  expect map.dig(test_hill, chamber, spot(5, 8)) fails Refusal.outside
  expect map.dig(test_hill, spot(0, 6), spring) fails Refusal.outside
  expect map.dig(test_hill, chamber, spring) fails Refusal.already_drawn
  map.dig(test_hill, chamber, spot(2, 5))
  expect map.chambers() == [chamber, spot(2, 5)]
}

test "a chamber moves with its passages and its pool" {
  var map = dogleg()
  map.move_chamber(chamber, spot(2, 6))
  expect map.passages.map(it => it.hours()) == [11, 4]
  expect map.pools == [spot(2, 6)]
}

test "a chamber can't move past its neighbors or out of the rock" {
  var map = dogleg()
  map.bend(Passage { from: chamber, to: spring }, spot(6, 5))
  expect map.move_chamber(chamber, spot(9, 6)) fails Refusal.uphill
  expect map.move_chamber(chamber, spot(0, 2)) fails Refusal.outside
  expect map.move_chamber(sinkhole, spot(7, 1)) fails Refusal.not_a_chamber
}

fn dropped(take map: Network, from: Spot, to: Spot) -> Network {
  map.move_chamber(from, to)
  map
}

test "a merged chamber has the passages of both in their order, and is a pool if either was" {
  pools: List<(Column, Row)> = each([], [(9, 3)], [(5, 4)], [(5, 4), (9, 3)])
  map = network([[(9, 3), (4, 8)], [(7, 0), (5, 4), (0, 6)], [(8, 1), (9, 3)]], pools: pools)
  merged = dropped(map, chamber, spot(5, 4))
  expect merged.passages
    == network([[(5, 4), (4, 8)], [(7, 0), (5, 4), (0, 6)], [(8, 1), (5, 4)]]).passages
  expect merged.pools == List.filled(min(pools.size, 1), spot(5, 4))
}

test "the passage between two chambers goes when they merge, whichever is dropped" {
  map = network([[(7, 0), (9, 3), (6, 5), (4, 8)]], pools: [(9, 3)])
  expect dropped(map, chamber, spot(6, 5)) == network([[(7, 0), (6, 5), (4, 8)]], pools: [(6, 5)])
  expect dropped(map, spot(6, 5), chamber) == dogleg()
}

test "passages that a merge brings together become one, in the place of the first" {
  map = network([[(7, 0), (9, 3), (4, 8)], [(7, 0), (0, 6)], [(7, 0), (5, 4), (4, 8)]])
  expect dropped(map, chamber, spot(5, 4)) == network([[(7, 0), (5, 4), (4, 8)], [(7, 0), (0, 6)]])
  expect dropped(map, spot(5, 4), chamber) == network([[(7, 0), (9, 3), (4, 8)], [(7, 0), (0, 6)]])
}

test "a passage that was saved twice is still there twice after a move or a merge" {
  (far, near) = (Passage { from: sinkhole, to: spring }, Passage { from: sinkhole, to: chamber })
  map = Network { passages: [far, near, Passage { from: sinkhole, to: spot(5, 4) }, far, near] }
  landed = Passage { from: sinkhole, to: each(spot(5, 4), spot(8, 4)) }
  moved = dropped(map, chamber, landed.to).passages
  expect moved.filter(it => it == far or it == landed) == [far, landed, far, landed]
}

test "a merge can't make a passage level or uphill, or leave no chamber" {
  map = network([[(7, 0), (9, 3), (6, 5), (5, 6)], [(3, 5), (4, 8)], [(10, 4), (11, 6)]])
  expect dropped(map, chamber, spot(3, 5)) fails Refusal.uphill
  expect dropped(map, chamber, spot(5, 6)) fails Refusal.uphill
  expect dropped(map, spot(10, 4), spot(11, 6)) fails Refusal.nothing_left
  expect dropped(map, spot(11, 6), spot(10, 4)) fails Refusal.nothing_left
}

// A slow model of a merge, written from README.md. It gives none for one that's refused.
fn modeled_merge(map: Network, from: Spot, to: Spot) -> List<Passage>? {
  var passages = copy map.passages
  passages.retain(it => not (it.touches(from) and it.touches(to)))
  for other in Set.of(map.passages.flat_map(it => [it.from, it.to])) {
    for is_above in [true, false] {
      firsts = [from, to].filter_map(end => {
        passages.find(
          try (if is_above { Passage.between(other, end) } else { Passage.between(end, other) })
        )
      })

      if firsts is [one, another] { passages.remove(max(one, another)) }
    }
  }

  for edit passage in passages {
    if passage.from == from { passage = try Passage.between(to, passage.to) }
    if passage.to == from { passage = try Passage.between(passage.from, to) }
  }

  if passages.any(it => it.touches(to)) { passages } else { none }
}

test "any two chambers merge as the model says, even in a hand-edited save" (seed: Int) {
  map = each(scribble(seed), forgery(seed))
  for from in map.chambers() {
    for to in map.chambers().filter(it => it != from) {
      expected = modeled_merge(map, from, to)
      merged = dropped(map, from, to) catch _ {
        expect expected is none
        continue
      }

      expect expected == merged.passages
      expect merged.pools.count(it => it == to)
        == min(map.pools.count(it => it == from or it == to), 1)
      expect merged.pools.filter(it => it != to) == map.pools.filter(it => it != from and it != to)
    }
  }
}

test "a pool goes with the last passage of its chamber" {
  var map = dogleg()
  map.erase_at(sinkhole)
  expect map.pools == [chamber]
  map.erase_passage(Passage { from: chamber, to: spring })
  expect map == Network {}
}

type Edit =
  | dig(Spot, Spot)
  | move(u8, Spot)
  | merge(u8, u8)
  | bend(u8, Spot)
  | flood(u8)
  | erase(u8)

fn apply(edit map: Network, change: Edit) {
  passages = copy map.passages
  if change is :dig(from, to) { return map.dig(test_hill, from, to) }
  if passages.is_empty() { return map.dig(test_hill, sinkhole, chamber) }
  match change {
    :move(pick, to) => map.move_chamber(passages[Int(pick) % passages.size].to, to)
    :merge(pick, onto) => map.move_chamber(
      passages[Int(pick) % passages.size].to,
      passages[Int(onto) % passages.size].to,
    )
    :bend(pick, through) => map.bend(passages[Int(pick) % passages.size], through)
    :flood(pick) => map.toggle_pool(passages[Int(pick) % passages.size].to)
    :erase(pick) => map.erase_passage(passages[Int(pick) % passages.size])
    :dig(_, _) => {}
  }
}

test "no edits leave a doubled passage, a stray pool or an end in the air" (changes: List<Edit>) {
  var map = dogleg()
  for change in changes {
    apply(edit map, change) catch _ { continue }
    expect Set.of(map.passages).size == map.passages.size
    expect map.pools.all(pool => map.chambers().has(pool))
    expect map.passages.all(it => is_rock(it.from) or test_hill.is_sinkhole(it.from))
    expect map.passages.all(it => is_rock(it.to) or test_hill.is_spring(it.to))
  }
}

test "the chambers are listed once each, from the top down" {
  map = scribble(each(0..40))
  expect map.chambers() == rock_spots.filter(place => map.passages.any(it => it.touches(place)))
}
