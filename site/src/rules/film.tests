import ./grid { spot }
import ./model { model_hours, modeled_pulses, scribble, small_hill }
import ./named_caves { named_caves }

// Both sinkholes feed a pool at (6, 5), which they reach at hours 7 and 10. The second also sends
// half of its dye round to the east spring.
fn meeting() -> Film {
  cave = named_caves[4]
  Film(cave.hill, cave.network, cave.hill.sinkholes.map(it => it.spot))
}

test "the ledger follows the dye out of the hill" {
  film = meeting()
  expect film.ledger(12) == Ledger { poured: 3200, underground: 3200, surfaced: 0 }
  expect film.ledger(15) == Ledger { poured: 3200, underground: 1280, surfaced: 1920 }
  expect film.last_hour() == 22 and film.ledger(99).underground == 0
}

test "a pool fills and drains" {
  expect [6, 7, 8, 10, 16].map(hour => meeting().held(spot(6, 5), Size(hour)))
    == [0, 1040, 720, 840, 0]
}

test "doses that travel together are added up" {
  film = meeting()
  last_stretch = film.legs().filter(it => it.passage.to == spot(3, 8))
  expect last_stretch.map(it => it.departs) == [7, 8, 9, 10, 11, 12, 13, 14, 15, 16]
  expect last_stretch.map(it => it.units) == [560, 320, 240, 440, 320, 200, 160, 80, 40, 40]
  expect film.pulses(spot(3, 8))[13..] == last_stretch.map(it => it.units)
}

test "any map's film has the slow model's pulses, and its ledger follows them" {
  map = scribble(each(0..20))
  sinkholes = small_hill.sinkholes.map(it => it.spot)
  film = Film(small_hill, map, sinkholes)
  var out_at = List.filled(model_hours, 0)
  for spring in small_hill.springs {
    doses = sinkholes.map(it => modeled_pulses(small_hill, map, it, spring.spot))
    together = List.filled_by(model_hours, hour => doses.sum(it => it[hour]))
    expect film.pulses(spring.spot) + List.filled(model_hours - 1 - film.last_hour(), 0) == together
    for hour, units in together { out_at[hour] += units }
  }

  for hour in 0..model_hours {
    surfaced = out_at[..hour + 1].sum()
    expect film.ledger(hour) == Ledger { poured: 3200, underground: 3200 - surfaced, surfaced }
  }
}
