import ../rules/grid { spot }
import ../rules/atlas { CaveNumber, cave_numbered, last_cave }
import ../rules/named_caves { network }
import ../rules/tools { Tool, stroke }
import ./layout { along, point }

const first_hill = cave_numbered(1).hill
const map = network([[(8, 0), (3, 8)], [(8, 0), (11, 8)]])

test "every dot and opening can be aimed at" {
  for place in rock_spots + [spot(8, 0), spot(3, 8), spot(11, 8)] {
    expect aim_at(point_of(place), first_hill, map)?.spot == place
  }
}

test "the sky is nothing to aim at" { expect aim_at(point(20.0, 20.0), first_hill, map) is none }

test "a passage is aimed at only from close by" {
  east = map.passages[1]
  expect passage_near(along(east, 0.6), map) == east
  expect passage_near(point_of(spot(7, 6)), map) is none
}

// A stroke with the pointer right on each of its dots.
fn stroked(drawn: Network, hill: Hill, tool: Tool, from: Spot, to: Spot) -> Network {
  aims = [from, to].map(it => aim_at(point_of(it), hill, drawn) else panic("nothing to aim at"))
  stroke(drawn, hill, tool, aims[0], aims[1])
}

test "every cave can be drawn by pointer, from the top down or from the bottom up" {
  cave = cave_numbered(CaveNumber(each(1..=last_cave)))
  for passages in [cave.network.passages, cave.network.passages.reversed()] {
    var drawn = Network {}
    for it in passages { drawn = stroked(drawn, cave.hill, :passage, it.from, it.to) }
    for it in cave.network.pools { drawn = stroked(drawn, cave.hill, :pool, it, it) }
    expect drawn == Network { passages, pools: cave.network.pools }
  }
}
