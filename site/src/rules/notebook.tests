import ./atlas { CaveNumber, cave_numbered, last_cave }
import ./flow { trace }
import ./hill { Hill }
import ./model { model_hours, modeled_pulses, scribble, small_hill }
import ./named_caves { named_caves, network }
import ./network as networks { Network }

// Bell Pot sends half of its dye to the first spring, through a pool, and half to the third.
const still_water = named_caves[3]
const bell_pot = still_water.hill.sinkholes[0]

fn trial(dye: Dye, springs: [Int], sinkhole: Spot = bell_pot.spot) -> Trial {
  var made = Trial()
  made.place_bottle(dye, sinkhole)
  for i in springs { made.toggle_logger(still_water.hill.springs[i].spot) }
  made
}

fn after(finished: [Trial], running: Running? = none, map: Network = Network {}) -> Sheet {
  real = trace(still_water.hill, still_water.network, bell_pot.spot)
  sheet(bell_pot, real, trace(still_water.hill, map, bell_pot.spot), finished, running)
}

fn readings(page: Sheet) -> List<Reading> { page.entries.map(it => it.reading) }

test "nothing is given away about a spring that wasn't watched" {
  page = after([trial(:red, [0, 1])])
  expect readings(page) == [:logged(:red), :logged(:red), :unknown]
  expect page.entries[2].measured == [] and page.entries[2].verdict == :unchecked
  expect page.accounted_for() == 800
}

test "a spring is ruled out once the whole dose is found elsewhere, even over two trials" {
  expect readings(after([trial(:red, [0]), trial(:blue, [2])]))
    == [:logged(:red), :ruled_out, :logged(:blue)]
}

test "dye that's caught in two trials is only counted once" {
  page = after([trial(:red, [0]), trial(:blue, [0])])
  expect readings(page) == [:logged(:blue), :unknown, :unknown] and page.accounted_for() == 800
}

test "a trial of another sinkhole says nothing about this one" {
  expect after([trial(:red, [0, 2], sinkhole: Spot { column: 4, row: 0 })]).is_untried()
}

test "a trial that's under way shows only the hours that have passed" {
  page = after([], running: Running { trial: trial(:green, [0, 2]), hour: 14 })
  expect readings(page) == [:logging(:green), :unknown, :logging(:green)]
  expect page.entries.map(it => it.measured.sum()) == [0, 0, 800]
}

test "the map is compared with what was logged and what was ruled out" {
  map = network([[(9, 0), (7, 2), (8, 8)], [(9, 0), (8, 3), (14, 7)]])
  page = after([trial(:green, [0, 2])], map: map)
  expect page.entries.map(it => it.verdict) == [:differs, :differs, :agrees]
}

// Trials that between them watch every spring for dye from every sinkhole.
fn every_trial(hill: Hill) -> List<Trial> {
  hill.sinkholes.flat_map(sinkhole => hill.springs.map(spring => {
    var made = Trial()
    made.place_bottle(:green, sinkhole.spot)
    made.toggle_logger(spring.spot)
    made
  }))
}

fn fully_traced(cave: Cave, map: Network) -> List<Sheet> {
  sheets(Traces(cave.hill, cave.network), Traces(cave.hill, map), every_trial(cave.hill), none)
}

test "the faint end of a late pulse is shown" {
  cave = cave_numbered(11)
  page = fully_traced(cave, Network {}).first_where(it => it.sinkhole.name == "Fox Gill")
  line = page?.entries.first_where(it => it.spring.name == "Sedge Keld")
  expect line?.measured[26..].sum() == 32
}

test "every cave's full notebook has the slow model's pulses, and finds the whole of each dose" {
  cave = cave_numbered(CaveNumber(each(1..=last_cave)))
  pages = fully_traced(cave, cave.network)
  expect pages.map(it => it.sinkhole) == cave.hill.sinkholes
  for page in pages {
    expect page.accounted_for() == 1600 and page.is_complete() and page.fits()
    expect page.entries.map(it => it.spring) == cave.hill.springs
    for line in page.entries {
      expect line.measured + List.filled(model_hours - 33, 0)
        == modeled_pulses(cave.hill, cave.network, page.sinkhole.spot, line.spring.spot)
    }
  }
}

test "with any one passage or pool left out, all fits just if the map is accepted" {
  cave = cave_numbered(CaveNumber(each(1..=20)))
  for passage in cave.network.passages {
    var map = copy cave.network
    map.erase_passage(passage)
    expect fully_traced(cave, map).all(it => it.fits()) == cave.accepts(map)
  }

  for pool in cave.network.pools {
    var map = copy cave.network
    map.toggle_pool(pool)
    expect fully_traced(cave, map).all(it => it.fits()) == cave.accepts(map)
  }
}

test "what any map predicts is the slow model's, even after the trial's last hour" {
  map = scribble(each(0..40))
  pages = sheets(Traces(small_hill, Network {}), Traces(small_hill, map), [], none)
  for page in pages {
    expect page.is_mapped == map.passages.any(it => it.from == page.sinkhole.spot)
    for line in page.entries {
      expect line.predicted + List.filled(model_hours - line.predicted.size, 0)
        == modeled_pulses(small_hill, map, page.sinkhole.spot, line.spring.spot)
    }
  }
}

test "while the clock runs, only the last trial is under way" {
  (hill, trials) = (still_water.hill, [trial(:red, [0]), trial(:blue, [2])])
  pages = sheets(Traces(hill, still_water.network), Traces(hill, Network {}), trials, 3)
  expect readings(pages[0]) == [:logged(:red), :unknown, :logging(:blue)]
  expect pages[0].entries.map(it => it.measured.size) == [33, 0, 4]
}

test "two caves have the same notebook until a logger could tell them apart" {
  // Here the half that misses the pool goes to the second spring, and not the third.
  other = network([[(9, 0), (8, 2), (5, 4), (2, 8)], [(8, 2), (8, 8)]], pools: [(5, 4)])
  expect Cave { ..still_water, network: other }.is_fair()

  map = each([Network {}, still_water.network, other])
  first = trial(:red, [0])
  expect look_the_same(other, map, [], none) and look_the_same(other, map, [first], none)
  expect look_the_same(other, map, [first, trial(:blue, [1, 2])], 8)
  expect not look_the_same(other, map, [first, trial(:blue, [1, 2])], 9)
  expect not look_the_same(other, map, [trial(:red, [2])], none)
}

fn look_the_same(other: Network, map: Network, trials: [Trial], clock: Size?) -> Bool {
  (hill, drawn) = (still_water.hill, Traces(still_water.hill, map))
  sheets(Traces(hill, still_water.network), drawn, trials, clock)
    == sheets(Traces(hill, other), drawn, trials, clock)
}
