import ./atlas { cave_numbered }
import ./named_caves { named_caves, network }
import ./notebook { sheets }
import ./traces { Traces }

test "the trials needed grow with the springs, and with a fourth sinkhole" {
  expect named_caves.map(it => trials_needed(it.hill)) == [1, 1, 1, 2, 1, 2, 2, 3]
}

test "a wasteful survey is accepted, and a tidier map wins its star later" {
  var survey = Survey()
  for _ in 0..2 { survey.record(Trial()) }
  survey.map = network([[(8, 0), (8, 1), (7, 2), (6, 3), (3, 8)]])
  expect survey.submit(named_caves[0]) and survey.stars == [:unaided]
  survey.map = network([[(8, 0), (7, 2), (6, 3), (3, 8)]])
  expect survey.submit(named_caves[0]) and survey.stars == [:unaided, :tidy]
}

test "hints give the cave away a chamber at a time, and cost a star" {
  cave = named_caves[3]
  var survey = Survey()
  expect survey.hinted(cave) == Network {}
  survey.take_hint(cave)
  expect survey.hinted(cave) == network([[(9, 0), (8, 2)]])
  survey.take_hint(cave)
  expect survey.hinted(cave) == network([[(9, 0), (8, 2), (5, 4), (2, 8)]], pools: [(5, 4)])
  for _ in 0..5 { survey.take_hint(cave) }
  expect survey.hints == 3 and survey.hinted(cave) == cave.network

  survey.map = survey.hinted(cave)
  expect survey.submit(cave) and not survey.stars.has(:unaided)
}

// For each trial, which sinkholes to pour at and which springs to watch.
fn thrifty_plan(hill: Hill) -> List<(List<Int>, List<Int>)> {
  if hill.sinkholes.size == 4 {
    return [([0, 1, 2], [0, 1]), ([0, 1, 3], [0, 2]), ([2, 3], [1, 2])]
  }

  every_sinkhole = List.filled_by(hill.sinkholes.size, i => Int(i))
  if hill.springs.size == 2 { return [(every_sinkhole, [0, 1])] }
  [(every_sinkhole, [0, 1]), (every_sinkhole, [2])]
}

test "every cave can be traced in full and mapped for all three stars" {
  cave = cave_numbered(CaveNumber(each(1..=last_cave)))
  var survey = Survey()
  for (poured, watched) in thrifty_plan(cave.hill) {
    var trial = Trial()
    for i in poured {
      trial.place_bottle(trial.next_dye(), cave.hill.sinkholes[i].spot)
    }

    for i in watched { trial.toggle_logger(cave.hill.springs[i].spot) }
    survey.record(trial)
  }

  real = Traces(cave.hill, cave.network)
  for page in sheets(real, real, survey.trials, none) {
    expect page.entries.all(it => it.reading is :logged(_))
  }

  survey.map = cave.network
  expect survey.submit(cave) and survey.stars == [:thrifty, :tidy, :unaided]
}
