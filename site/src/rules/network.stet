// A network of passages and pools, and the ways to edit one. The real cave and the player's map
// are both networks.
import json { Json }
import ./grid { Passage, Spot }
import ./hill { Hill, is_rock }

// A chamber is any spot in the rock where a passage begins or ends, and a pool is a flooded one.
pub data Network { passages: List<Passage> = [], pools: List<Spot> = [] }
pub Network is Json

pub table Refusal | reason: Str {
  uphill          | "Water never flows uphill. Each passage has to end lower than it starts."
  outside         | "That's outside the rock. Keep to the dots."
  already_drawn   | "That passage is already on your map."
  occupied        | "There's already a chamber there."
  not_a_chamber   | "There's no chamber there."
  no_room         | "That passage has no room for a chamber there. Use a dot that's below its top and above its foot."
  nothing_left    | "Those two chambers have only the passage between them, so merging would leave nothing."
}

pub fn Network.ways_out(self, place: Spot) -> List<Passage> {
  claim every passage in @passages { result.has(passage) == (passage.from == place) }

  @passages.filter(passage => passage.from == place)
}

pub fn Network.has_all(self, passages: [Passage]) -> Bool { passages.all(it => @passages.has(it)) }

pub fn Network.has_chamber(self, place: Spot) -> Bool {
  is_rock(place) and @passages.any(passage => passage.touches(place))
}

// The chambers, from the top of the hill down.
pub fn Network.chambers(self) -> List<Spot> {
  claim every place: Spot { result.has(place) == @has_chamber(place) }

  var found = List<Spot>()
  for passage in @passages {
    for end in [passage.from, passage.to] {
      if is_rock(end) and not found.has(end) { found.push(end) }
    }
  }

  found.sorted_by(place => (place.row, place.column))
}

pub fn Network.dig(edit self, hill: Hill, from: Spot, to: Spot) {
  claim if fails { identical(self, old self) }
  claim if succeeds { @passages == old @passages + [Passage { from, to }] }

  passage = Passage.between(from, to) else fail Refusal.uphill
  if not (is_rock(from) or hill.is_sinkhole(from)) { fail Refusal.outside }
  if not (is_rock(to) or hill.is_spring(to)) { fail Refusal.outside }
  if @passages.has(passage) { fail Refusal.already_drawn }
  @passages.push(passage)
}

// The chamber takes its passages and its pool with it, and merges with any chamber that's there.
pub fn Network.move_chamber(edit self, from: Spot, to: Spot) {
  claim if fails { identical(self, old self) }
  claim succeeds == can_move(old self, from, to)
  claim if succeeds and from != to {
    @has_chamber(to)
      and not @has_chamber(from)
      and not @pools.has(from)
      and @pools.has(to) == ((old @pools).has(from) or (old @pools).has(to))
  }

  // It has the passages of both and no others, in the order they were drawn.
  claim if succeeds and from != to { @passages == landings(old @passages, from, to) }
  claim if succeeds {
    every passage in old @passages { landing(passage, from, to).all(it => @passages.has(it)) }
  }

  // Nothing changes away from the two spots, and no passage is doubled.
  claim if succeeds {
    @passages.filter(it => not it.touches(to))
      == (old @passages).filter(it => not it.touches(to) and not it.touches(from))
  }

  claim every place: Spot {
    place == from or place == to or @pools.has(place) == (old @pools).has(place)
  }

  claim if has_no_double(old @passages) { has_no_double(@passages) }

  if not @has_chamber(from) { fail Refusal.not_a_chamber }
  if from == to { return }
  if not is_rock(to) { fail Refusal.outside }

  var moved = List<Passage>()
  for i, passage in @passages {
    invariant every kept in moved { kept.touches(to) or @passages[..i].has(kept) }
    invariant if has_no_double(@passages) { has_no_double(moved) }
    invariant @passages[..i].all(it => can_land(it, from, to))
    invariant moved.any(it => it.touches(to))
      == @passages[..i].any(it => it.touches(from) != it.touches(to))

    start = if passage.from == from { to } else { passage.from }
    end = if passage.to == from { to } else { passage.to }

    // A passage between two chambers that merge has no length left.
    if start == end { continue }
    landed = Passage.between(start, end) else fail Refusal.uphill

    // Two passages that the merge brings together become one. One that was saved twice stays so.
    if landed.touches(to) and moved.has(landed) and not @passages[..i].has(passage) { continue }
    moved.push(landed)
  }

  if not moved.any(it => it.touches(to)) { fail Refusal.nothing_left }
  @passages = moved
  if @pools.has(to) { @pools.retain(pool => pool != from) }
  @pools = @pools.map(pool => if pool == from { to } else { pool })
}

spec fn shifted(place: Spot, from: Spot, to: Spot) -> Spot {
  if place == from { to } else { place }
}

// What a passage becomes when a chamber moves. That's nothing if it no longer descends.
spec fn landing(passage: Passage, from: Spot, to: Spot) -> [Passage] {
  (start, end) = (shifted(passage.from, from, to), shifted(passage.to, from, to))
  if start.row < end.row { [Passage { from: start, to: end }] } else { [] }
}

// Of two passages that come together, the later is left out.
spec fn landings(passages: [Passage], from: Spot, to: Spot) -> [Passage] {
  last = passages.last() else return []
  earlier = passages[..passages.size - 1]
  landed = landings(earlier, from, to)
  landed + landing(last, from, to)
    .filter(it => not it.touches(to) or earlier.has(last) or not landed.has(it))
}

// A passage has to descend still, unless it joins the two chambers.
spec fn can_land(passage: Passage, from: Spot, to: Spot) -> Bool {
  (passage.touches(from) and passage.touches(to)) or not landing(passage, from, to).is_empty()
}

spec fn can_move(network: Network, from: Spot, to: Spot) -> Bool {
  if not network.has_chamber(from) { return false }
  if from == to { return true }
  is_any_left = network.passages.any(it => it.touches(from) != it.touches(to))
  is_rock(to) and is_any_left and network.passages.all(it => can_land(it, from, to))
}

spec fn has_no_double(passages: [Passage]) -> Bool {
  every later in 0..passages.size {
    every earlier in 0..later { passages[earlier] != passages[later] }
  }
}

// Sends a passage through a new chamber. Its two halves take its place in the list.
pub fn Network.bend(edit self, passage: Passage, through: Spot) {
  claim if fails { identical(self, old self) }

  upper = Passage.between(passage.from, through) else fail Refusal.uphill
  lower = Passage.between(through, passage.to) else fail Refusal.uphill
  if not is_rock(through) { fail Refusal.outside }
  if @has_chamber(through) { fail Refusal.occupied }
  @passages = @passages.flat_map(other => if other == passage { [upper, lower] } else { [other] })
}

pub fn Network.toggle_pool(edit self, place: Spot) {
  claim if fails { identical(self, old self) }

  if not @has_chamber(place) { fail Refusal.not_a_chamber }
  if @pools.has(place) { @pools.retain(pool => pool != place) } else { @pools.push(place) }
}

pub fn Network.erase_passage(edit self, passage: Passage) {
  @passages.retain(other => other != passage)
  @drop_stray_pools()
}

// Erases every passage that begins or ends at this spot.
pub fn Network.erase_at(edit self, place: Spot) {
  claim every passage in @passages { (old @passages).has(passage) and not passage.touches(place) }
  claim every passage in old @passages { @passages.has(passage) or passage.touches(place) }
  claim every pool in @pools { (old @pools).has(pool) and @has_chamber(pool) }

  @passages.retain(passage => not passage.touches(place))
  @drop_stray_pools()
}

fn Network.drop_stray_pools(edit self) { @pools = @pools.filter(pool => @has_chamber(pool)) }
