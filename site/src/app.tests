import test_tabs { css, open_tab }
import ./testing/board { drag }
import ./testing/page { hours, line }

with test_tabs

test "the page opens on the first cave, and names its openings" {
  tab = open_tab("/")
  expect tab.texts(css("h2")) == ["The First Pour"]
  expect tab.texts(css(".signpost")) == ["Crow Pot", "Lady Well", "Mill Keld"]
}

test "the first cave plays as README.md tells it" {
  set_time_limit(120s)
  tab = open_tab("/")
  for name in ["Crow Pot", "Lady Well"] { tab.click(css(".signpost", text: name)) }
  for step in ["Pour the dye", "Skip to the end"] { tab.click(step) }
  expect tab.texts(css(".finding")) == ["1,600 at 13 h", "nothing: it all came out elsewhere"]

  tab.click("Draw your map")
  drag(tab, (8, 0), (3, 8))
  expect hours(tab) == ["13 h"] and line(tab) == "Every pulse fits. Test your map!"

  tab.click("Test my map")
  expect tab.is_visible("Map accepted") and tab.count(css(".won")) == 3
  expect tab.is_visible("Pause") and tab.count(css(".water")) == 1
  tab.click("The real cave")
  expect tab.count(css(".water")) == 3
}

test "the page survives being pressed at random" {
  set_time_limit(120s)
  tab = open_tab("/")
  tab.set_frame_rate(4)
  tab.run_random_steps(120)
}
