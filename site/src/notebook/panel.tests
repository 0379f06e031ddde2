import test_tabs { css, open_tab, wait }
import ../helpers { run_trial }

with test_tabs

test "the notebook shows a pulse at its hour, and rules out the other spring" {
  tab = open_tab("/")
  expect tab.texts(css(".tally")) == ["no dye poured yet"]
  run_trial(tab, ["Crow Pot"], ["Lady Well"])
  expect tab.texts(css(".finding")) == ["1,600 at 13 h", "nothing: it all came out elsewhere"]
  expect tab.texts(css(".tally")) == ["1,600 of 1,600 units found"]
  expect tab.is_visible("Cave 1 · 1 trial")

  // The bar is centered on hour 13, and reaches the line marked "all".
  bar = css(".dye-green .measured")
  expect (tab.attribute(bar, "x")?.to_float() else 0.0).is_near(22.0 + 13.0 * 11.6 - 3.5, 0.01)
  expect tab.attribute(bar, "y") == "12" and tab.texts(css(".peak")) == ["1600"]
}

test "watching the wrong spring finds nothing, and gives nothing away" {
  tab = open_tab("/")
  run_trial(tab, ["Crow Pot"], ["Mill Keld"])
  expect tab.texts(css(".finding")) == ["not watched yet", "nothing"]
  expect tab.texts(css(".tally")) == ["0 of 1,600 units found"] and tab.count(css(".chart")) == 0
}

test "the notebook doesn't run ahead of the trial's clock" {
  tab = open_tab("/")
  tab.set_frame_rate(10)
  for step in ["Pour at Crow Pot", "Watch Lady Well", "Pour the dye"] { tab.click(step) }
  wait(2s)
  expect tab.texts(css(".finding")) == ["nothing so far", "not watched yet"]
  wait(1s)
  expect tab.texts(css(".finding")) == ["1,600 at 13 h", "not watched yet"]
}
