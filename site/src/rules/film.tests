import ./grid { spot }
import ./named_caves { named_caves }

// Both sinkholes feed a pool at (6, 5), which they reach at hours 7 and 10. The second also sends
// half of its dye round to the east spring.
fn meeting() -> Film {
  cave = named_caves[4]
  Film(cave.hill, cave.network, cave.hill.sinkholes.map(it => it.spot))
}

test "the ledger follows the dye out of the hill" {
  film = meeting()
  expect film.ledger(12) == Ledger { poured: 3200, underground: 3200, surfaced: 0 }
  expect film.ledger(15) == Ledger { poured: 3200, underground: 1280, surfaced: 1920 }
  expect film.last_hour() == 22 and film.ledger(99).underground == 0
}

test "a pool fills and drains" {
  expect [6, 7, 8, 10, 16].map(hour => meeting().held(spot(6, 5), Size(hour)))
    == [0, 1040, 720, 840, 0]
}

test "doses that travel together are added up" {
  film = meeting()
  last_stretch = film.legs().filter(it => it.passage.to == spot(3, 8))
  expect last_stretch.map(it => it.departs) == [7, 8, 9, 10, 11, 12, 13, 14, 15, 16]
  expect last_stretch.map(it => it.units) == [560, 320, 240, 440, 320, 200, 160, 80, 40, 40]
  expect film.pulses(spot(3, 8))[13..] == last_stretch.map(it => it.units)
}
