import test_tabs { css, open_tab }
import ../testing/board { map_the_meeting, press_spots }
import ../testing/page { open_cave, run_trial }

with test_tabs

test "a first cave is played from the first pour to the next cave" {
  tab = open_tab("/")
  run_trial(tab, ["Crow Pot"], ["Lady Well"])
  tab.click("Draw your map")
  expect tab.is_disabled("Test my map")
  press_spots(tab, [(8, 0), (3, 8)])
  expect tab.is_visible("Every pulse fits. Test your map!")
  tab.click("Test my map")
  expect tab.is_visible("Map accepted") and tab.has_text(css(".certificate"), "another shape")
  expect tab.texts(css(".won")) == ["★At most 1 trial", "★At most 2 chambers", "★No hints"]

  expect tab.count(css(".water")) == 1
  tab.click("The real cave")
  expect tab.count(css(".water")) == 3
  tab.click("Next cave")
  expect tab.texts(css("h2")) == ["The Long Way Round"] and not tab.is_visible("Map accepted")
  tab.click("Cutaway")
  expect tab.count(css(".water")) == 0 and not tab.is_visible("The real cave")
  tab.click("Caves")
  expect tab.texts(css(".progress"))[..2] == ["★★★ Mapped", "Unexplored"]
}

test "a wrong map is refused with the reason, until it's changed" {
  tab = open_tab("/")
  run_trial(tab, ["Crow Pot"], ["Lady Well"])
  tab.click("Map")
  press_spots(tab, [(8, 0), (9, 3), (3, 8)])
  tab.click("Test my map")
  expect tab.has_text(css(".coach"), "From Crow Pot to Lady Well, your map's pulses differ")
  expect not tab.is_visible("Map accepted")
  tab.click("Undo")
  expect not tab.has_text(css(".coach"), "Not yet")
}

test "a map that fits the notebook is refused if it's wrong about an unwatched spring" {
  tab = open_tab("/")
  open_cave(tab, "The Long Way Round")
  run_trial(tab, ["Fox Hole"], ["Otter Rise"])
  tab.click("Map")
  press_spots(tab, [(6, 0), (11, 8), (6, 0), (5, 8)])
  expect tab.texts(css(".verdict")) == ["✓ fits"]
  tab.click("Test my map")
  expect tab.has_text(css(".coach"), "something that you haven't traced")
}

test "a sinkhole that was left off the map is pointed out" {
  tab = open_tab("/")
  open_cave(tab, "Meeting of the Waters")
  tab.click("Map")
  press_spots(tab, [(3, 1), (3, 8)])
  tab.click("Test my map")
  expect tab.has_text(css(".coach"), "no passage from Rook Pot")
}

test "a cave stays solved when its map is spoiled, and the notebook says so" {
  tab = open_tab("/")
  open_cave(tab, "Meeting of the Waters")
  map_the_meeting(tab)
  tab.click("Test my map")
  expect tab.has_text(css(".certificate"), "the very cave")
  for step in ["Map", "Undo", "Test my map"] { tab.click(step) }
  expect tab.has_text(css(".coach"), "Not yet")
  tab.reload()
  expect tab.has_text(css(".certificate"), "now it doesn't match") and tab.count(css(".won")) == 3
}

test "a hint is asked about once, pencils in the real cave and costs its star" {
  tab = open_tab("/")
  for step in ["Map", "Hint", "Cancel"] { tab.click(step) }
  expect tab.count(css(".pencil circle")) == 0
  for step in ["Hint", "Take a hint"] { tab.click(step) }
  expect tab.count(css(".pencil circle")) == 1 and tab.count(css(".pencil path")) == 1
  tab.click("Hint")
  expect tab.count(css(".pencil path")) == 3 and tab.is_disabled("Hint")
  press_spots(tab, [(8, 0), (3, 8)])
  tab.click("Test my map")
  expect tab.texts(css(".won")) == ["★At most 1 trial", "★At most 2 chambers"]
}

test "the real cave is hidden again if another tab starts it over" {
  (first, second) = (open_tab("/"), open_tab("/"))
  first.click("Map")
  press_spots(first, [(8, 0), (3, 8)])
  for step in ["Test my map", "The real cave"] { first.click(step) }
  expect first.count(css(".water")) == 3
  for step in ["Start this cave over", "Start over"] { second.click(step) }
  expect first.count(css(".water")) == 0
}
