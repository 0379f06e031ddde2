import test_tabs { becomes_true, css, open_tab, wait }

with test_tabs

test "the page talks a player through a first trial" {
  tab = open_tab("/")
  expect tab.has_text(css(".coach"), "Press a sinkhole") and tab.is_disabled("Pour the dye")
  tab.click("Pour at Crow Pot")
  expect tab.has_text(css(".coach"), "Press the springs") and tab.is_disabled("Pour the dye")
  tab.click("Watch Lady Well")
  expect tab.is_visible("1 logger free") and not tab.is_disabled("Pour the dye")
  tab.click("Watch Mill Keld")
  expect tab.is_visible("Ready to pour.") and tab.count(css(".logger")) == 2
}

test "a bottle can be swapped for another color, and taken back" {
  tab = open_tab("/")
  tab.click("Pour at Crow Pot")
  expect tab.count(css(".pouring.dye-green")) == 1
  tab.click("Blue")
  tab.click("Pour at Crow Pot")
  expect tab.count(css(".pouring.dye-blue")) == 1 and tab.count(css(".pouring")) == 1
  tab.click("Pour at Crow Pot")
  expect tab.count(css(".pouring")) == 0
}

test "a watched spring turns the dye's color when its pulse arrives" {
  tab = open_tab("/")
  tab.set_frame_rate(10)
  for step in ["Red", "Pour at Crow Pot", "Watch Lady Well", "Pour the dye"] { tab.click(step) }
  expect tab.is_disabled("Pour at Crow Pot") and tab.is_disabled("Watch Mill Keld")
  expect becomes_true(10s, () => tab.count(css(".plume.dye-red")) == 1)
  expect tab.is_visible("Hour 13")

  wait(5s)
  expect tab.is_visible("2 loggers free") and tab.is_visible("Draw your map")
}

test "a spring that isn't watched shows nothing" {
  tab = open_tab("/")
  tab.set_frame_rate(10)
  for step in ["Pour at Crow Pot", "Watch Mill Keld", "Pour the dye"] { tab.click(step) }
  always(() => tab.count(css(".plume, .slick")) == 0, () => wait(7s))
}

test "a double click on Pour spends one trial, and doesn't skip it" {
  tab = open_tab("/")
  for step in ["Pour at Crow Pot", "Watch Lady Well"] { tab.click(step) }
  tab.double_click("Pour the dye")
  expect tab.is_visible("Cave 1 · 1 trial") and tab.is_visible("Skip to the end")
}
