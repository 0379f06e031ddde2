// What each drawing tool does to a map.
import ./grid { Passage, Spot }
import ./hill { Hill, is_rock }
import ./network { Network, Refusal }

pub table Tool | label: Str {
  passage      | "Passage"
  move         | "Move"
  pool         | "Pool"
  erase        | "Erase"
}

// The other tools act on a single spot.
pub fn Tool.has_two_ends(self) -> Bool { self is :passage | :move }

// Where the player is pointing, whatever tool is in hand. Other files can't read its passages, and
// ask for a tool's `target` instead.
pub type Aim {
  // The nearest spot.
  pub readonly spot: Spot,
  // The nearest passage that runs close by, unless the pointer is on a chamber.
  passage: Passage? = none,
  // A passage whose very middle the pointer is on. Where two cross, it may not be the nearest.
  middle: Passage? = none,
}

pub fn Aim.new(spot: Spot, passage: Passage? = none, middle: Passage? = none) -> Aim {
  Aim { spot, passage, middle }
}

// What a tool takes: a passage, the chamber at the aim's spot, or just that spot, which is then a
// dot or an opening.
pub type Target = passage(Passage) | chamber | bare_spot

pub fn Target.as_passage(self) -> Passage? {
  if self is :passage(passage) { passage } else { none }
}

pub fn Tool.target(self, map: Network, aim: Aim) -> Target {
  if not map.has_chamber(aim.spot) {
    return if aim.passage is some(passage) { :passage(passage) } else { :bare_spot }
  }

  // A new passage joins a chamber from anywhere in its square. Move and Pool make way for the
  // middle of a passage, and Erase for any part of one.
  rival = match self {
    :passage => none
    :move | :pool => aim.middle
    :erase => aim.passage
  }

  if rival is some(passage) { :passage(passage) } else { :chamber }
}

// The passage that's marked on the map, to show what the tool would take. Drawing marks none.
pub fn Tool.marked(self, map: Network, aim: Aim) -> Passage? {
  // Another tab may have erased the passage that was aimed at.
  if self == :passage or not map.passages.has(try aim.passage) { return none }
  @target(map, aim).as_passage()
}

// The map after a stroke of the tool. For a tool that has one end, `from` and `to` are the same.
pub fn stroke(map: Network, hill: Hill, tool: Tool, from: Aim, to: Aim) -> Network fails Refusal {
  // A passage that starts or ends on another joins it, and a pool that's put on one lies in it.
  claim if succeeds and tool == :passage { is_joined(from, map, result) }
  claim if succeeds and tool is :passage | :pool { is_joined(to, map, result) }

  var edited = map
  match tool {
    :passage => draw_passage(edit edited, hill, from, to)
    :move => move(edit edited, from, to.spot)
    :pool => {
      open_chamber(edit edited, tool, to)
      edited.toggle_pool(to.spot)
    }
    :erase => erase(edit edited, to)
  }

  edited
}

// A route of the map, after the same stroke. It goes with its chambers as they're moved or merged,
// and through any that are opened in its passages. Erasing leaves it as it was, whether or not it's
// still there.
pub fn carry(route: [Passage], map: Network, tool: Tool, from: Aim, to: Aim) -> List<Passage>
    fails Refusal {
  var track = Network { passages: route }
  match tool {
    :passage | :pool => for aim in [from, to] {
      passage = passage_to_open(map, tool, aim) else continue
      if track.passages.has(passage) { track.bend(passage, aim.spot) }
    }
    :move => if tool.target(map, from) is :passage(passage) {
      track.bend(passage, to.spot)
    } else if track.has_chamber(from.spot) {
      track.move_chamber(from.spot, to.spot)
    }
    :erase => {}
  }

  track.passages
}

// Whether the same stroke drops one chamber on another.
pub fn is_merge(map: Network, tool: Tool, from: Aim, to: Aim) -> Bool {
  holds_chamber = tool == :move and tool.target(map, from) == :chamber
  holds_chamber and from.spot != to.spot and map.has_chamber(to.spot)
}

// Whether a stroke that has two ends is still where it began.
pub fn is_in_place(map: Network, tool: Tool, from: Aim, to: Aim) -> Bool {
  match tool.target(map, from) {
    // A passage's middle that's in a chamber's square has no spot of its own.
    :passage(held) if map.has_chamber(from.spot) => to.middle == held
    else => from.spot == to.spot
  }
}

// If the aim was at a bare dot on a passage, that passage's water now runs through the dot.
spec fn is_joined(aim: Aim, before: Network, after: Network) -> Bool {
  passage = aim.passage else return true
  if before.passages.has(passage) and is_rock(aim.spot) and not before.has_chamber(aim.spot) {
    after.passages.any(it => it.from == passage.from and it.to == aim.spot)
      and after.passages.any(it => it.from == aim.spot and it.to == passage.to)
      and not after.passages.has(passage)
  } else {
    true
  }
}

// Water can only leave a sinkhole and enter a spring, so those may be joined from either end.
fn draw_passage(edit map: Network, hill: Hill, from: Aim, to: Aim) {
  is_backward = hill.is_spring(from.spot) or hill.is_sinkhole(to.spot)
  (upper, lower) = if is_backward { (to, from) } else { (from, to) }
  if passage_to_open(map, :passage, upper) is some(passage)
      and passage_to_open(map, :passage, lower) == passage {
    fail Refusal.already_drawn
  }

  open_chamber(edit map, :passage, upper)
  open_chamber(edit map, :passage, lower)
  map.dig(hill, upper.spot, lower.spot)
}

// Taking a passage opens a chamber in it, at the aim's spot, to be a fork, a junction or a pool.
// There's no room for one if that spot is level with an end, or is a chamber already.
fn open_chamber(edit map: Network, tool: Tool, aim: Aim) {
  passage = passage_to_open(map, tool, aim) else return
  map.bend(passage, aim.spot) catch Refusal(_) { fail Refusal.no_room }
}

// A sinkhole or a spring is used as it is, whatever passage runs close by.
fn passage_to_open(map: Network, tool: Tool, aim: Aim) -> Passage? {
  if is_rock(aim.spot) { tool.target(map, aim).as_passage() } else { none }
}

fn move(edit map: Network, from: Aim, to: Spot) {
  match Tool.move.target(map, from) {
    :passage(passage) => map.bend(passage, to)
    :chamber => map.move_chamber(from.spot, to)
    :bare_spot => fail Refusal.not_a_chamber
  }
}

fn erase(edit map: Network, aim: Aim) {
  match Tool.erase.target(map, aim) {
    :passage(passage) => map.erase_passage(passage)
    :chamber => map.erase_at(aim.spot)
    :bare_spot => {}
  }
}
