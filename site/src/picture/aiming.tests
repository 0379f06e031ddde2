import ../rules/grid { spot }
import ../rules/atlas { cave_numbered }
import ../rules/named_caves { network }
import ./layout { along, point }

const first_hill = cave_numbered(1).hill
const map = network([[(8, 0), (3, 8)], [(8, 0), (11, 8)]])

test "every dot and opening can be aimed at" {
  for place in rock_spots + [spot(8, 0), spot(3, 8), spot(11, 8)] {
    expect aim_at(point_of(place), first_hill, map)?.spot == place
  }
}

test "the sky is nothing to aim at" { expect aim_at(point(20.0, 20.0), first_hill, map) is none }

test "a passage is aimed at only from close by" {
  east = map.passages[1]
  expect passage_near(along(east, 0.6), map) == east
  expect passage_near(point_of(spot(7, 6)), map) is none
}
