// Works out what a point in the picture is aimed at.
import ../rules/grid { Passage, Spot }
import ../rules/hill { Hill, is_rock, rock_spots }
import ../rules/network { Network }
import ../rules/tools { Aim, Tool }
import ./geometry { Point }
import ./layout { along, chamber_oval, course, point_of, square }

const passage_reach = 22.0

// This is less than half a square, so that the shortest passage can be aimed at between its ends.
const chamber_reach = 21.0

// This is a few pixels, even on a phone.
const middle_reach = 7.0

// An opening is drawn larger than a dot, so it draws the aim from this much further off.
const opening_pull = 14.0

// Returns none for a point that's well outside the hill.
pub fn aim_at(at: Point, hill: Hill, map: Network) -> Aim? {
  nearest = try (rock_spots + hill.opening_spots()).min_by(it => gap(at, it))
  if gap(at, nearest) > square { return none }
  passage = passage_near(at, map)
  Aim(nearest, passage: passage, middle: if passage is none { none } else { middle_at(at, map) })
}

// The keyboard aims right at a spot, which may be anywhere on the grid.
pub fn aim_at_spot(place: Spot, map: Network) -> Aim {
  Aim(place, passage: passage_near(point_of(place), map))
}

fn middle_at(at: Point, map: Network) -> Passage? {
  nearest = try map.passages.min_by(it => along(it, 0.5).distance(at))
  if along(nearest, 0.5).distance(at) <= middle_reach { nearest } else { none }
}

fn gap(at: Point, place: Spot) -> F64 {
  at.distance(point_of(place)) - (if is_rock(place) { 0.0 } else { opening_pull })
}

// A chamber covers any passage that's under it.
fn passage_near(at: Point, map: Network) -> Passage? {
  if map.chambers().any(it => is_on_chamber(at, it, map)) { return none }
  nearest = try map.passages.min_by(it => distance_to(it, at))
  if distance_to(nearest, at) <= passage_reach { nearest } else { none }
}

fn is_on_chamber(at: Point, place: Spot, map: Network) -> Bool {
  at.distance(point_of(place)) <= chamber_reach or chamber_oval(map, place).has(at)
}

// Steps through the passages that end at the aim's spot or run by it, so that the keyboard can
// erase one that has no dot of its own. A chamber that's there has a turn too.
pub fn next_aim(aim: Aim, map: Network) -> Aim {
  is_chamber = map.has_chamber(aim.spot)
  var turns: List<Passage?> = if is_chamber { [none] } else { [] }
  for passage in map.passages {
    runs_by = not is_chamber and distance_to(passage, point_of(aim.spot)) <= passage_reach
    if (passage.touches(aim.spot) or runs_by) and not turns.has(passage) { turns.push(passage) }
  }

  if turns.is_empty() { return aim }
  current = turns.find(Tool.erase.target(map, aim).as_passage())
  Aim(aim.spot, passage: turns[current.map(it => (it + 1) % turns.size) else 0])
}

fn distance_to(passage: Passage, at: Point) -> F64 { at.distance_to_line(course(passage)) }
