import ./network { Network }

test "every cave is fair, and can be drawn with the player's own tools" {
  cave = cave_numbered(CaveNumber(each(1..=last_cave)))
  expect cave.is_fair()
  openings = cave.hill.sinkholes + cave.hill.springs
  expect Set.of(openings.map(it => it.name)).size == openings.size

  var map = Network {}
  expect not cave.accepts(map)
  for passage in cave.network.passages { map.dig(cave.hill, passage.from, passage.to) }
  for pool in cave.network.pools { map.toggle_pool(pool) }
  expect cave.accepts(map)
}

// A saved survey knows its cave only by number, so changing the caves would spoil people's saves.
test "the caves have their own names, and are the same as they were" {
  caves = List.filled_by(last_cave, i => cave_numbered(CaveNumber(i + 1)))
  expect Set.of(caves.map(it => it.name)).size == last_cave
  expect caves.sum(cave => cave.network.passages.sum(it => it.hours() * it.to.column)) == 57714
}
