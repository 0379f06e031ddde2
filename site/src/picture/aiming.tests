import random
import ../rules/grid { Column, Row, spot }
import ../rules/atlas { CaveNumber, cave_numbered, last_cave }
import ../rules/model { scribble, small_hill }
import ../rules/named_caves { network }
import ../rules/tools { stroke }
import ./geometry { point }
import ./layout { along }

const first_hill = cave_numbered(1).hill
const map = network([[(8, 0), (3, 8)], [(8, 0), (11, 8)]])

test "every dot and opening can be aimed at" {
  for place in rock_spots + [spot(8, 0), spot(3, 8), spot(11, 8)] {
    expect aim_at(point_of(place), first_hill, map)?.spot == place
  }
}

test "the sky is nothing to aim at" { expect aim_at(point(20.0, 20.0), first_hill, map) is none }

test "a passage is aimed at only from close by" {
  east = map.passages[1]
  expect passage_near(along(east, 0.6), map) == east
  expect passage_near(point_of(spot(7, 6)), map) is none
}

// A stroke with the pointer right on each of its dots.
fn stroked(drawn: Network, hill: Hill, tool: Tool, from: Spot, to: Spot) -> Network {
  aims = [from, to].map(it => aim_at(point_of(it), hill, drawn) else panic("nothing to aim at"))
  stroke(drawn, hill, tool, aims[0], aims[1])
}

test "every cave can be drawn by pointer, from the top down or from the bottom up" {
  cave = cave_numbered(CaveNumber(each(1..=last_cave)))
  for passages in [cave.network.passages, cave.network.passages.reversed()] {
    var drawn = Network {}
    for it in passages { drawn = stroked(drawn, cave.hill, :passage, it.from, it.to) }
    for it in cave.network.pools { drawn = stroked(drawn, cave.hill, :pool, it, it) }
    expect drawn == Network { passages, pools: cave.network.pools }
  }
}

// The passages that a press of Erase at this point rubs out.
fn erased(drawn: Network, at: Point) -> List<Passage> {
  aim = aim_at(at, small_hill, drawn) else return []
  left = stroke(drawn, small_hill, :erase, aim, aim)
  drawn.passages.filter(it => not left.passages.has(it))
}

test "Erase takes the passage or the chamber that's pressed, and nothing else" (seed: u16) {
  drawn = scribble(seed)
  var rng = random.new(seed)
  for passage in rng.sample(drawn.passages, 8) {
    on_it = along(passage, rng.float())
    near_it = point(on_it.x + 160.0 * (rng.float() - 0.5), on_it.y + 160.0 * (rng.float() - 0.5))
    for at in [on_it, near_it] {
      gone = erased(drawn, at)
      within = drawn.chambers().filter(it => point_of(it).distance(at) < square)
      is_chamber = within.any(place => gone == drawn.passages.filter(it => it.touches(place)))
      is_passage = gone.size == 1 and distance_to(gone[0], at) < square / 2.0
      expect gone.is_empty() or is_chamber or is_passage

      // A chamber is drawn with a radius of 11, and a pool reaches 27 to each side.
      if within.any(it => point_of(it).distance(at) <= 11.0) { expect is_chamber }
      if at == on_it and within.all(it => point_of(it).distance(at) > 27.0) { expect is_passage }
    }
  }
}

// A few passages of a square or two, close together, with pools.
fn huddle(seed: Int) -> Network {
  var rng = random.new(seed), drawn = Network {}
  for _ in 0..5 {
    (column, row) = (rng.between(6, 8), rng.between(2, 4))
    to = spot(Column(column + rng.between(-2, 2)), Row(row + rng.between(1, 2)))
    drawn.dig(small_hill, spot(Column(column), Row(row)), to) catch _ { continue }
  }

  drawn.pools = drawn.chambers().filter(_ => rng.chance(0.4))
  drawn
}

// The chamber whose ink is at this point.
fn chamber_under(drawn: Network, at: Point) -> Spot? {
  drawn.chambers().first_where(it => {
    (wide, high) = if drawn.pools.has(it) { (27.0, 17.0) } else { (11.0, 11.0) }
    ((at.x - point_of(it).x) / wide).hypot((at.y - point_of(it).y) / high) < 1.0
  })
}

// Whether Move picks up this chamber. A drop on its own spot is refused for a passage.
fn grabs(drawn: Network, aim: Aim, chamber: Spot) -> Bool {
  moved = stroke(drawn, small_hill, :move, aim, Aim(chamber)) catch _ { return false }
  moved == drawn and aim.spot == chamber
}

test "the tools take the chamber or the passage's middle that's pressed" (seed: u16) {
  drawn = huddle(seed)
  var rng = random.new(seed)
  middles = drawn.passages.map(it => along(it, 0.5))
  for center in middles + drawn.chambers().map(it => point_of(it)) {
    for spread in [8.0, 14.0, 40.0, 58.0, 58.0] {
      at = point(center.x + spread * (rng.float() - 0.5), center.y + spread * (rng.float() - 0.5))
      aim = aim_at(at, small_hill, drawn) else panic("nothing to aim at")
      gap = middles.map(it => it.distance(at)).min() else panic("there's no passage")
      nearest = rock_spots.min_by(it => point_of(it).distance(at)) else panic("there's no rock")
      if chamber_under(drawn, at) is some(chamber) {
        expect grabs(drawn, aim, chamber)
        expect erased(drawn, at) == drawn.passages.filter(it => it.touches(chamber))
      } else if gap < 6.6 and drawn.chambers().all(it => point_of(it).distance(at) > 21.0) {
        expect not drawn.chambers().any(it => grabs(drawn, aim, it))
        expect erased(drawn, at).size == 1
        flooded = stroke(drawn, small_hill, :pool, aim, aim) catch _ { continue }
        expect drawn.chambers().all(it => flooded.pools.has(it) == drawn.pools.has(it))
      } else if gap > 8.0 and drawn.has_chamber(nearest) and aim.spot == nearest {
        // Anywhere else in a chamber's square will do for Move, which a finger needs.
        expect grabs(drawn, aim, nearest)
      }
    }
  }
}
