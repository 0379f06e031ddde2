import test_tabs { css, open_tab }

with test_tabs

test "the page opens on the first cave, and names its openings" {
  tab = open_tab("/")
  expect tab.texts(css("h2")) == ["The First Pour"]
  expect tab.texts(css(".signpost")) == ["Crow Pot", "Lady Well", "Mill Keld"]
}

test "the page survives being pressed at random" {
  set_time_limit(120s)
  tab = open_tab("/")
  tab.set_frame_rate(4)
  tab.run_random_steps(120)
}
