import ./named_caves { network }

test "the trials needed grow with the springs, and with a fourth sinkhole" {
  expect named_caves.map(it => trials_needed(it.hill)) == [1, 1, 1, 2, 1, 2, 2, 3]
}

test "a wasteful survey is accepted, and a tidier map wins its star later" {
  var survey = Survey()
  for _ in 0..2 { survey.record(Trial()) }
  survey.map = network([[(8, 0), (8, 1), (7, 2), (6, 3), (3, 8)]])
  expect survey.submit(named_caves[0]) and survey.stars == [:unaided]
  survey.map = network([[(8, 0), (7, 2), (6, 3), (3, 8)]])
  expect survey.submit(named_caves[0]) and survey.stars == [:unaided, :tidy]
}
