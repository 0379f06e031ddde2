import test_tabs { BrowserTab, css, open_tab }
import ./testing/board { press_spots }
import ./testing/page { hours, open_cave, run_trial }

with test_tabs

test "each cave keeps its own trials and map, through a reload" {
  tab = open_tab("/")
  run_trial(tab, ["Crow Pot"], ["Lady Well"])
  open_cave(tab, "The Echo")
  expect tab.is_visible("Cave 3 · 0 trials") and tab.count(css(".pouring")) == 0
  run_trial(tab, ["Ash Sink"], ["Twice Well"])
  tab.click("Map")
  press_spots(tab, [(5, 0), (9, 8)])

  tab.reload()
  expect tab.texts(css(".finding"))[1] == "800 at 12 h, 800 at 20 h"
  tab.click("Map")
  expect hours(tab) == ["12 h"]
  open_cave(tab, "The First Pour")
  tab.click("Map")
  expect tab.texts(css(".finding"))[0] == "1,600 at 13 h" and tab.count(css(".hours")) == 0
}

test "Undo doesn't bring one cave's map into another" {
  tab = open_tab("/")
  tab.click("Map")
  press_spots(tab, [(8, 0), (3, 8)])
  expect not tab.is_disabled("Undo")
  open_cave(tab, "The Echo")
  tab.click("Map")
  expect tab.is_disabled("Undo")
}

test "a trial that's left in the middle is kept whole" {
  tab = open_tab("/")
  for step in ["Pour at Crow Pot", "Watch Lady Well", "Pour the dye"] { tab.click(step) }
  match each("reload", "map", "another cave") {
    "reload" => tab.reload()
    "map" => tab.click("Map")
    else => for name in ["The Echo", "The First Pour"] { open_cave(tab, name) }
  }

  expect tab.is_visible("Cave 1 · 1 trial") and tab.texts(css(".finding"))[0] == "1,600 at 13 h"
}

test "three dyes in one trial are told apart" {
  tab = open_tab("/")
  open_cave(tab, "Three Bottles")
  run_trial(tab, ["Owl Pot", "Long Drop", "Tup Hole"], ["Dipper Well", "Wash Rise"])
  expect tab.texts(css(".dye-green .finding")) == ["800 at 14 h", "nothing"]
  expect tab.texts(css(".dye-red .finding")) == ["800 at 11 h", "800 over 13–19 h"]
  expect tab.texts(css(".dye-blue .finding")) == ["nothing", "1,600 over 9–15 h"]
  expect tab.texts(css(".tally"))
    == ["800", "1,600", "1,600"].map(it => "{it} of 1,600 units found")
}

test "starting over asks first, and clears only this cave" {
  tab = open_tab("/")
  run_trial(tab, ["Crow Pot"], ["Lady Well"])
  open_cave(tab, "The Echo")
  run_trial(tab, ["Ash Sink"], ["Twice Well"])
  for step in ["Start this cave over", "Cancel"] { tab.click(step) }
  expect tab.is_visible("Cave 3 · 1 trial")
  for step in ["Start this cave over", "Start over"] { tab.click(step) }
  expect tab.is_visible("Cave 3 · 0 trials")
  open_cave(tab, "The First Pour")
  expect tab.is_visible("Cave 1 · 1 trial")
}

test "two tabs share a map, and Undo in one can't erase the other's work" {
  (first, second) = (open_tab("/"), open_tab("/"))
  for tab in [first, second] { tab.click("Map") }
  press_spots(first, [(8, 0), (3, 8)])
  press_spots(second, [(8, 0), (11, 8)])
  expect first.texts(css(".hours")) == ["13 h", "11 h"] and first.is_disabled("Undo")
  open_cave(second, "The Echo")
  expect first.texts(css("h2")) == ["The First Pour"]
}

test "a map that was cleared can still be brought back after another tab opens another cave" {
  (first, second) = (open_tab("/"), open_tab("/"))
  first.click("Map")
  press_spots(first, [(8, 0), (3, 8)])
  first.click("Clear the map")
  open_cave(second, "The Echo")
  expect not first.is_disabled("Undo")
  first.click("Undo")
  expect first.texts(css(".hours")) == ["13 h"]
}

// Each way in which a tab saves something of its cave.
type Deed = pour | hint | draw | test_map | start_again

fn carry_out(tab: BrowserTab, deed: Deed) {
  if deed is :pour | :start_again {
    run_trial(tab, [tab.texts(css(".above .name"))[0]], [tab.texts(css(".below .name"))[0]])
  }

  tab.click("Map")
  match deed {
    :pour => {}
    :hint => for step in ["Hint", "Take a hint"] { tab.click(step) }
    :draw => press_spots(tab, [(9, 4), (10, 6)])
    :test_map => if not tab.is_disabled("Test my map") { tab.click("Test my map") }
    :start_again => for step in ["Start this cave over", "Start over"] { tab.click(step) }
  }
}

test "Undo is dropped exactly when another tab changes this map" {
  (first, second) = (open_tab("/"), open_tab("/"))
  first.click("Map")
  press_spots(first, [(8, 0), (3, 8), (8, 0), (11, 8)])
  first.click("Undo")

  (name, deed) = (each("The First Pour", "The Echo"), each(Deed.all))
  open_cave(second, name)
  carry_out(second, deed)
  is_changed = name == "The First Pour" and deed is :draw | :start_again
  expect (first.texts(css(".hours")) != ["13 h"]) == is_changed
  expect first.is_disabled("Undo") == is_changed and first.is_disabled("Redo") == is_changed
}

test "starting over in one tab ends a trial that's running in another" {
  (first, second) = (open_tab("/"), open_tab("/"))
  for step in ["Pour at Crow Pot", "Watch Lady Well", "Pour the dye"] { first.click(step) }
  for step in ["Start this cave over", "Start over"] { second.click(step) }
  expect first.texts(css(".tally")) == ["no dye poured yet"]
}

test "a wild cave is on offer after the named ones, and another once that's begun" {
  tab = open_tab("/")
  tab.click("Caves")
  expect tab.count(css(".numeral")) == 9
  tab.click(css(".numeral", text: "9"))
  tab.click(css(".signpost", text: tab.texts(css(".above .name"))[0]))
  tab.click(css(".signpost", text: tab.texts(css(".below .name"))[0]))
  tab.click("Pour the dye")
  tab.click("Caves")
  expect tab.texts(css(".progress"))[8..] == ["Under way", "Unexplored"]
}
