import ./named_caves { named_caves, network }

test "the trials needed grow with the springs, and with a fourth sinkhole" {
  expect named_caves.map(it => trials_needed(it.hill)) == [1, 1, 1, 2, 1, 2, 2, 3]
}

test "a wasteful survey is accepted, and a tidier map wins its star later" {
  var survey = Survey()
  for _ in 0..2 { survey.record(Trial()) }
  survey.map = network([[(8, 0), (8, 1), (7, 2), (6, 3), (3, 8)]])
  expect survey.submit(named_caves[0]) and survey.stars == [:unaided]
  survey.map = network([[(8, 0), (7, 2), (6, 3), (3, 8)]])
  expect survey.submit(named_caves[0]) and survey.stars == [:unaided, :tidy]
}

test "hints give the cave away a chamber at a time, and cost a star" {
  cave = named_caves[3]
  var survey = Survey()
  expect survey.hinted(cave) == Network {}
  survey.take_hint(cave)
  expect survey.hinted(cave) == network([[(9, 0), (8, 2)]])
  survey.take_hint(cave)
  expect survey.hinted(cave) == network([[(9, 0), (8, 2), (5, 4), (2, 8)]], pools: [(5, 4)])
  for _ in 0..5 { survey.take_hint(cave) }
  expect survey.hints == 3 and survey.hinted(cave) == cave.network

  survey.map = survey.hinted(cave)
  expect survey.submit(cave) and not survey.stars.has(:unaided)
}
