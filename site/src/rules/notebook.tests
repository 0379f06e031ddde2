import ./flow { trace }
import ./named_caves { named_caves, network }
import ./network as networks { Network }

// Bell Pot sends half of its dye to the first spring, through a pool, and half to the third.
const still_water = named_caves[3]
const bell_pot = still_water.hill.sinkholes[0]

fn trial(dye: Dye, springs: [Int], sinkhole: Spot = bell_pot.spot) -> Trial {
  var made = Trial()
  made.place_bottle(dye, sinkhole)
  for i in springs { made.toggle_logger(still_water.hill.springs[i].spot) }
  made
}

fn after(finished: [Trial], running: Running? = none, map: Network = Network {}) -> Sheet {
  real = trace(still_water.hill, still_water.network, bell_pot.spot)
  sheet(bell_pot, real, trace(still_water.hill, map, bell_pot.spot), finished, running)
}

fn readings(page: Sheet) -> List<Reading> { page.entries.map(it => it.reading) }

test "nothing is given away about a spring that wasn't watched" {
  page = after([trial(:red, [0, 1])])
  expect readings(page) == [:logged(:red), :logged(:red), :unknown]
  expect page.entries[2].measured == [] and page.entries[2].verdict == :unchecked
  expect page.accounted_for() == 800
}

test "a spring is ruled out once the whole dose is found elsewhere, even over two trials" {
  expect readings(after([trial(:red, [0]), trial(:blue, [2])]))
    == [:logged(:red), :ruled_out, :logged(:blue)]
}

test "dye that's caught in two trials is only counted once" {
  page = after([trial(:red, [0]), trial(:blue, [0])])
  expect readings(page) == [:logged(:blue), :unknown, :unknown] and page.accounted_for() == 800
}

test "a trial of another sinkhole says nothing about this one" {
  expect after([trial(:red, [0, 2], sinkhole: Spot { column: 4, row: 0 })]).is_untried()
}

test "a trial that's under way shows only the hours that have passed" {
  page = after([], running: Running { trial: trial(:green, [0, 2]), hour: 14 })
  expect readings(page) == [:logging(:green), :unknown, :logging(:green)]
  expect page.entries.map(it => it.measured.sum()) == [0, 0, 800]
}

test "the map is compared with what was logged and what was ruled out" {
  map = network([[(9, 0), (7, 2), (8, 8)], [(9, 0), (8, 3), (14, 7)]])
  page = after([trial(:green, [0, 2])], map: map)
  expect page.entries.map(it => it.verdict) == [:differs, :differs, :agrees]
}
