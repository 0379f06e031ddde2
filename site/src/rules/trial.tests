import ./grid { spot }

const a = spot(4, 0)
const b = spot(6, 0)
const c = spot(8, 0)

test "bottles are handed out in turn, and then the oldest is moved" {
  var trial = Trial()
  for sinkhole in [a, b, c] { trial.place_bottle(trial.next_dye(), sinkhole) }
  expect [a, b, c].filter_map(it => trial.dye_in(it)) == [Dye.green, Dye.red, Dye.blue]

  trial.place_bottle(trial.next_dye(), spot(9, 0))
  expect trial.dye_in(a) is none and trial.sinkhole_of(:green) == spot(9, 0)
  trial.remove_bottle(c)
  expect trial.next_dye() == :blue
}

test "a third spring takes the oldest logger" {
  var trial = Trial()
  for spring in [a, b, c] { trial.toggle_logger(spring) }
  expect trial.watched == [b, c]
  trial.toggle_logger(b)
  expect trial.watched == [c]
}

test "a trial needs a bottle and a logger" {
  var trial = Trial()
  trial.toggle_logger(c)
  expect not trial.is_ready()
  trial.place_bottle(:red, a)
  expect trial.is_ready()
  trial.toggle_logger(c)
  expect not trial.is_ready()
}
