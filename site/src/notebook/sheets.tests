// What the notebook says is wrong with a map.
import test_tabs { css, open_tab, wait }
import ../rules/named_caves { network }
import ../rules/network as networks { Network }
import ../testing/board { press_spots }
import ../testing/maps { echo_map, lakes_map, master_map, thirds_map }
import ../testing/page { open_cave, run_trial }
import ../testing/saves { open_traced }

with test_tabs

test "a spring that differs says what's missing and what's too much, in any step" {
  tab = open_traced(3, echo_map)
  tab.click(each("Trace", "Map", "Cutaway"))
  expect tab.texts(css(".fault")) == ["Missing: 800 at 20 h", "Too much: 800 at 18 h"]
}

test "an hour that has some of its dye is missing only the rest" {
  expect open_traced(1, thirds_map).texts(css(".fault"))
    == ["Missing: 1,067 at 13 h", "Too much: 534 at 15 h, 533 at 19 h"]
}

test "an empty fault is left out, and so are those of a sinkhole that has no passage" {
  tab = open_traced(8, master_map)
  expect tab.texts(css(".fault")) == ["Missing: 400 at 13 h", "Missing: 400 over 16–22 h"]
  expect tab.texts(css(".differs")).size == 2
}

test "a blank map has no faults" {
  expect open_traced(1, Network {}).count(css(".fault, .hourly")) == 0
}

test "tails are compared in each hour, and can be read side by side" {
  tab = open_traced(7, lakes_map)
  expect tab.texts(css(".fault")) == ["Missing: 234 over 15–24 h", "Too much: 234 over 12–14 h"]
  tab.press_in(css(".entry:has(.fault) summary"), "enter")
  hours = tab.texts(css(".entry:has(.fault) li"))
  expect hours.size == 13 and hours[0] == "12 h: 98 measured, 280 on the map"
  expect hours[12] == "24 h: 2 measured, 0 on the map"
}

test "dye that's too late for a trial is too much" {
  tab = open_traced(1, network([[(8, 0), (2, 3), (12, 5), (1, 7), (3, 8)]]))
  expect tab.texts(css(".fault")) == ["Missing: 1,600 at 13 h", "Too much: 1,600 at 37 h"]
  tab.press_in(css(".hourly summary"), "enter")
  expect tab.texts(css(".hourly li"))
    == ["13 h: 1,600 measured, 0 on the map", "37 h: 0 measured, 1,600 on the map"]
}

test "nothing is wrong at a spring until it's been watched or ruled out" {
  tab = open_tab("/")
  tab.click("Map")
  press_spots(tab, [(8, 0), (11, 8)])
  expect tab.count(css(".prediction")) == 1 and tab.count(css(".fault, .hourly")) == 0
  tab.click("Trace")
  run_trial(tab, ["Crow Pot"], ["Lady Well"])
  expect tab.texts(css(".fault")) == ["Missing: 1,600 at 13 h", "Too much: 1,600 at 11 h"]
}

test "a logger that's still running is compared only in the hours that it has seen" {
  tab = open_tab("/")
  tab.set_frame_rate(10)
  open_cave(tab, "Still Water")
  tab.click("Map")
  press_spots(tab, [(9, 0), (12, 5), (1, 7), (2, 8)])
  for step in ["Trace", "Pour at Bell Pot", "Watch Moss Keld", "Pour the dye"] { tab.click(step) }

  // The measured tail begins at 15 h, and the map's pulse is at 23 h.
  wait(3.6s)
  tab.press_in(css(".hourly summary"), "enter")
  expect tab.texts(css(".hourly li"))[0] == "15 h: 280 measured, 0 on the map"
  expect not tab.has_text(css(".hourly"), "23 h") and tab.count(css(".fault")) == 0
  tab.click("Skip to the end")
  expect tab.texts(css(".hourly li")).last() == "23 h: 0 measured, 1,600 on the map"
}
