// What each drawing tool does to a map.
import ./grid { Passage, Spot }
import ./hill { Hill, is_rock }
import ./network { Network, Refusal }

pub table Tool | label: Str {
  passage      | "Passage"
  move         | "Move"
  pool         | "Pool"
  erase        | "Erase"
}

// The other tools act on a single spot.
pub fn Tool.has_two_ends(self) -> Bool { self is :passage | :move }

// What the player is pointing at: the nearest spot, and any passage that runs close by, unless the
// pointer is on a chamber. `middle` is a passage whose very middle the pointer is on.
pub data Aim { spot: Spot, passage: Passage? = none, middle: Passage? = none }

// The map after a stroke of the tool. For a tool that has one end, `from` and `to` are the same.
pub fn stroke(map: Network, hill: Hill, tool: Tool, from: Aim, to: Aim) -> Network fails Refusal {
  // A passage that starts or ends on another joins it, and a pool that's put on one lies in it.
  claim if succeeds and tool == :passage { is_joined(from, map, result) }
  claim if succeeds and tool is :passage | :pool { is_joined(to, map, result) }

  var edited = map
  match tool {
    :passage => draw_passage(edit edited, hill, from, to)
    :move => move(edit edited, from, to.spot)
    :pool => {
      if is_middle_by_chamber(map, to) { fail Refusal.no_room }
      open_chamber(edit edited, to)
      edited.toggle_pool(to.spot)
    }
    :erase => erase(edit edited, to)
  }

  edited
}

// A route of the map, after the same stroke. It goes with its chambers as they're moved or merged,
// and through any that are opened in its passages. Erasing leaves it as it was, whether or not it's
// still there.
pub fn carry(route: [Passage], map: Network, tool: Tool, from: Aim, to: Aim) -> List<Passage>
    fails Refusal {
  var track = Network { passages: route }
  match tool {
    :passage | :pool => for aim in [from, to] {
      passage = passage_to_open(map, aim) else continue
      if track.passages.has(passage) { track.bend(passage, aim.spot) }
    }
    :move => if passage_pressed(map, from) is some(passage) {
      track.bend(passage, to.spot)
    } else if track.has_chamber(from.spot) {
      track.move_chamber(from.spot, to.spot)
    }
    :erase => {}
  }

  track.passages
}

// Whether the same stroke drops one chamber on another.
pub fn is_merge(map: Network, tool: Tool, from: Aim, to: Aim) -> Bool {
  holds_chamber = map.has_chamber(from.spot) and from.middle is none
  tool == :move and from.spot != to.spot and holds_chamber and map.has_chamber(to.spot)
}

// Whether the stroke is still where it began. A short passage's middle has no spot of its own.
pub fn is_in_place(map: Network, tool: Tool, from: Aim, to: Aim) -> Bool {
  holds_middle = tool == :move and is_middle_by_chamber(map, from)
  if holds_middle { from.middle == to.middle } else { from.spot == to.spot }
}

// Whether the aim is at a passage's middle, though the nearest spot is a chamber.
fn is_middle_by_chamber(map: Network, aim: Aim) -> Bool {
  map.has_chamber(aim.spot) and aim.middle is not none
}

// If the aim was at a bare dot on a passage, that passage's water now runs through the dot.
spec fn is_joined(aim: Aim, before: Network, after: Network) -> Bool {
  passage = aim.passage else return true
  if before.passages.has(passage) and is_rock(aim.spot) and not before.has_chamber(aim.spot) {
    after.passages.any(it => it.from == passage.from and it.to == aim.spot)
      and after.passages.any(it => it.from == aim.spot and it.to == passage.to)
      and not after.passages.has(passage)
  } else {
    true
  }
}

// Water can only leave a sinkhole and enter a spring, so those may be joined from either end.
fn draw_passage(edit map: Network, hill: Hill, from: Aim, to: Aim) {
  is_backward = hill.is_spring(from.spot) or hill.is_sinkhole(to.spot)
  (upper, lower) = if is_backward { (to, from) } else { (from, to) }
  if passage_to_open(map, upper) is some(passage) and passage_to_open(map, lower) == passage {
    fail Refusal.already_drawn
  }

  open_chamber(edit map, upper)
  open_chamber(edit map, lower)
  map.dig(hill, upper.spot, lower.spot)
}

// Aiming at the middle of a passage opens a chamber there, to be a fork, a junction or a pool.
fn open_chamber(edit map: Network, aim: Aim) {
  passage = passage_to_open(map, aim) else return
  map.bend(passage, aim.spot) catch Refusal(_) { fail Refusal.no_room }
}

// A chamber or an opening is used as it is, whatever passage runs close by.
fn passage_to_open(map: Network, aim: Aim) -> Passage? {
  if is_rock(aim.spot) and not map.has_chamber(aim.spot) { aim.passage } else { none }
}

// Move and Pool take a chamber from anywhere in its square, apart from the middle of a passage.
pub fn passage_pressed(map: Network, aim: Aim) -> Passage? {
  if map.has_chamber(aim.spot) { aim.middle } else { aim.passage }
}

fn move(edit map: Network, from: Aim, to: Spot) {
  if passage_pressed(map, from) is some(passage) {
    map.bend(passage, to)
  } else {
    map.move_chamber(from.spot, to)
  }
}

fn erase(edit map: Network, aim: Aim) {
  if aim.passage is some(passage) {
    map.erase_passage(passage)
  } else if map.has_chamber(aim.spot) {
    map.erase_at(aim.spot)
  }
}
