import ./hill { Opening }
import ./named_caves { named_caves, network }

test "a map of another shape is accepted if its pulses are the same" {
  expect named_caves[0].accepts(network([[(8, 0), (3, 8)]]))

  // The real detour goes east, and rejoins before the spring.
  expect named_caves[2].accepts(network([[(5, 0), (9, 8)], [(5, 0), (1, 5), (9, 8)]]))
}

test "one pool above a fork is as good as one in each branch" {
  above = network([[(8, 0), (8, 2), (3, 8)], [(8, 2), (11, 8)]], pools: [(8, 2)])
  below = network([[(8, 0), (5, 4), (3, 8)], [(8, 0), (9, 4), (11, 8)]], pools: [(5, 4), (9, 4)])
  expect Cave { ..named_caves[0], network: above }.accepts(below)
}

test "a map is refused if a pulse is late, short, smeared or at the wrong spring" {
  cave = named_caves[0]
  expect not cave.accepts(network([[(8, 0), (9, 3), (3, 8)]]))
  expect not cave.accepts(network([[(8, 0), (3, 8)], [(8, 0), (9, 3)]]))
  expect not cave.accepts(network([[(8, 0), (6, 3), (3, 8)]], pools: [(6, 3)]))
  expect not cave.accepts(network([[(8, 0), (12, 4), (11, 8)]]))
}

test "a map is refused if just its last sinkhole is wrong" {
  cave = named_caves[5]
  var map = cave.network
  map.erase_at(cave.hill.sinkholes[2].spot)
  expect not cave.accepts(map)
}

test "a cave isn't fair if it traps dye, outlasts a trial or needs rounding" {
  trapping = network([[(8, 0), (3, 8)], [(8, 0), (9, 3)]])
  slow = network([[(8, 0), (2, 3), (12, 4), (2, 5), (3, 8)]])
  thirds = network([[(8, 0), (3, 8)], [(8, 0), (11, 8)], [(8, 0), (8, 4), (3, 8)]])
  for unfair in [trapping, slow, thirds] {
    expect not Cave { ..named_caves[0], network: unfair }.is_fair()
  }
}

test "a cave isn't fair if two springs share a spot, where dye would be counted twice" {
  var cave = copy named_caves[0]
  cave.hill.springs.push(Opening { ..cave.hill.springs[0], name: "Twin" })
  expect named_caves[0].is_fair() and not cave.is_fair()
}
