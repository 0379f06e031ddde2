import codec
import sha256
import ./grid { Spot }
import ./network { Network }

test "every cave is fair, and can be drawn with the player's own tools" {
  cave = cave_numbered(CaveNumber(each(1..=last_cave)))
  expect cave.is_fair()
  openings = cave.hill.sinkholes + cave.hill.springs
  expect Set.of(openings.map(it => it.name)).size == openings.size

  var map = Network {}
  expect not cave.accepts(map)
  for passage in cave.network.passages { map.dig(cave.hill, passage.from, passage.to) }
  for pool in cave.network.pools { map.toggle_pool(pool) }
  expect cave.accepts(map)
}

// A saved survey knows its cave only by number, so changing the caves would spoil people's saves.
test "the caves have their own names, and are the same as they were" {
  caves = List.filled_by(last_cave, i => cave_numbered(CaveNumber(i + 1)))
  expect Set.of(caves.map(it => it.name)).size == last_cave
  expect caves.sum(cave => cave.network.passages.sum(it => it.hours() * it.to.column)) == 57714
}

// All of a cave that a saved survey depends on. The passages' order decides where odd units go.
fn written_out(cave: Cave) -> Text {
  openings = [cave.hill.sinkholes, cave.hill.springs].map(kind => {
    kind.map(it => "{it.name} {grid_reference(it.spot)}").join(", ")
  })

  passages = cave.network.passages.map(it => "{grid_reference(it.from)}>{grid_reference(it.to)}")
  pools = cave.network.pools.map(grid_reference)
  [cave.name, openings.join("; "), passages.join(" "), pools.join(" ")].join("; ")
}

fn grid_reference(place: Spot) -> Text { "{place.column}/{place.row}" }

expect written_out(cave_numbered(4))
  == "Still Water; Bell Pot 9/0; Moss Keld 2/8, Cold Well 8/8, Fern Spout 14/7; "
    + "9/0>8/2 8/2>5/4 5/4>2/8 8/2>11/5 11/5>14/7; 5/4"

fn fingerprint(first: CaveNumber, last: CaveNumber) -> Text {
  caves = List.filled_by(last - first + 1, i => written_out(cave_numbered(CaveNumber(first + i))))
  codec.hex(sha256.sha256(caves.join("\n"))[..8])
}

// Don't update one of these to make the test pass. A new cave needs a new number and a new row.
test fingerprint {
  1, 8   => "9d0b0baadc470e5c"
  9, 200 => "fbb0c94358c97bf3"
}
