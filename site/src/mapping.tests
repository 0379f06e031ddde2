import random
import test_tabs { BrowserTab, css }
import ./testing/board {
  begin_drag, click_at, halfway, is_on_spot, on_spot, point_at_spot, press_spots, slide, square,
  touch,
}
import ./testing/maps { meeting_map }
import ./testing/page { bar_hour, hours, line, open_first_map }
import ./testing/saves { open_traced }

with test_tabs

test "a route is drawn press by press, and the notebook compares its pulses" {
  tab = open_first_map()
  expect tab.count(css(".verdict")) == 0
  press_spots(tab, [(8, 0), (10, 3), (3, 8)])
  expect hours(tab) == ["5 h", "12 h"]
  expect tab.texts(css(".verdict")) == ["≠ differs", "✓ fits"]
  expect tab.texts(css(".prediction")) == ["Your map gives 1,600 at 17 h"]
  expect bar_hour(tab, ".predicted") == 17
}

test "the notebook follows a chamber while it's being dragged" {
  tab = open_first_map()
  press_spots(tab, [(8, 0), (10, 3), (3, 8)])
  tab.click("Move")
  begin_drag(tab, (10, 3), (9, 4))
  expect tab.texts(css(".prediction")) == ["Your map gives 1,600 at 15 h"]
  point_at_spot(tab, 6, 4)
  tab.pointer_up()
  expect hours(tab) == ["6 h", "7 h"] and tab.texts(css(".verdict")) == ["✓ fits", "✓ fits"]

  // The whole drag is one step.
  tab.click("Undo")
  expect hours(tab) == ["5 h", "12 h"]
}

test "a drag draws one passage, unless it's let go in the sky" {
  tab = open_first_map()
  begin_drag(tab, (8, 0), (6, 3))
  tab.pointer_up()
  expect hours(tab) == ["5 h"] and tab.count(css(".dead-end")) == 1
  expect tab.count(css(".anchor")) == 0
  begin_drag(tab, (6, 3), (0, 0))
  tab.pointer_up()
  point_at_spot(tab, 3, 8)
  expect hours(tab) == ["5 h"]
}

test "a drag that's broken off by Escape draws nothing" {
  tab = open_first_map()
  begin_drag(tab, (8, 0), (6, 3))
  expect hours(tab) == ["5 h"]
  tab.press("escape")
  tab.pointer_up()
  expect hours(tab) == [] and tab.is_disabled("Undo")
}

test "a finger draws a passage, but a pinch or a touch that's taken away doesn't" {
  tab = open_first_map()
  touch(tab, on_spot(8, 0))
  touch(tab, on_spot(7, 4), finger: 2)
  tab.finger_up(finger: 2)
  tab.finger_up()
  expect hours(tab) == []
  touch(tab, on_spot(8, 0))
  slide(tab, on_spot(7, 4))
  tab.cancel_touch()
  expect hours(tab) == [] and tab.count(css(".anchor")) == 0
  touch(tab, on_spot(8, 0))
  slide(tab, on_spot(3, 8))
  tab.finger_up()
  expect hours(tab) == ["13 h"]
}

test "a swipe with three fingers draws nothing" {
  tab = open_first_map()
  touch(tab, on_spot(6, 2))
  touch(tab, on_spot(7, 3), finger: 2)
  touch(tab, on_spot(8, 2), finger: 3)
  slide(tab, on_spot(6, 5))
  for finger in 1..=3 { tab.finger_up(finger: finger) }
  expect hours(tab) == []
}

// Two fingers land, and then any of four come and go until the board is clear. Each lands a row
// below the last, on the way from (8, 0) to (3, 8).
fn fumble(tab: BrowserTab, seed: Int) {
  var rng = random.new(seed), down = List<Int>()
  for finger in [1, 2] + List.filled_by(6, _ => rng.between(1, 4)) {
    if not down.has(finger) {
      touch(tab, on_spot(8, finger, right: -36.0 * F64(finger)), finger: finger)
      down.push(finger)
    } else if down.size > 1 {
      tab.finger_up(finger: finger)
      down.retain(it => it != finger)
    }
  }

  for finger in down { tab.finger_up(finger: finger) }
}

test "no touch with several fingers changes the map, and one finger works after it" {
  set_time_limit(120s)
  tab = open_first_map()
  press_spots(tab, [(8, 0), (3, 8)])
  tab.click(each("Passage", "Move", "Pool", "Erase"))
  for seed in 0..4 {
    fumble(tab, seed)
    expect hours(tab) == ["13 h"] and tab.count(css(".anchor")) == 0
  }

  tab.click("Erase")
  touch(tab, halfway((8, 0), (3, 8)))
  tab.finger_up()
  expect hours(tab) == []
}

test "an uphill or level passage is refused, with the reason" {
  tab = open_first_map()
  press_spots(tab, [(6, 4), each((5, 2), (9, 4))])
  expect tab.has_text(css(".coach"), "Water never flows uphill") and hours(tab) == []
}

test "a stroke doesn't outlast a change of tool or of tab" {
  tab = open_first_map()
  press_spots(tab, [(8, 0)])
  expect tab.count(css(".anchor")) == 1
  for button in each(["Pool", "Passage"], ["Trace", "Map"]) { tab.click(button) }
  press_spots(tab, [(3, 8)])
  expect hours(tab) == []
}

test "a pool gives the map a tail, and a second press drains it" {
  tab = open_first_map()
  press_spots(tab, [(8, 0), (6, 3), (3, 8)])
  tab.click("Pool")
  press_spots(tab, [(6, 3)])
  expect tab.texts(css(".prediction")) == ["Your map gives 1,600 over 13–19 h"]
  expect tab.count(css(".pool")) == 1 and tab.count(css(".predicted")) == 7
  press_spots(tab, [(6, 3)])
  expect tab.count(css(".pool")) == 0
}

test "a pulse that's too late for the chart is still mentioned" {
  tab = open_first_map()
  press_spots(tab, [(8, 0), (2, 3), (12, 5), (1, 7), (3, 8)])
  expect tab.texts(css(".prediction")) == ["Your map gives 1,600 at 37 h"]
  expect tab.count(css(".later")) == 1
}

test "a sinkhole is ticked once all of its pulses fit, and a dead end is explained" {
  tab = open_first_map()
  press_spots(tab, [(8, 0), (6, 3), (6, 3)])
  expect tab.has_text(css(".coach"), "dead end") and tab.count(css(".ticked")) == 0
  expect tab.texts(css("[aria-live].sr-only")).has("A chamber, 6 across and 3 down")
  press_spots(tab, [(6, 3), (3, 8)])
  expect tab.texts(css(".ticked")) == ["✓ Crow Pot"]
}

test "a stroke along a passage leaves no dead end on it" {
  tab = open_first_map()
  press_spots(tab, [(8, 0), (3, 8), (6, 3), (5, 5)])
  expect hours(tab) == ["13 h"] and tab.texts(css(".verdict")) == ["✓ fits", "✓ fits"]
  expect tab.is_visible("That passage is already on your map.")
}

test "a passage can't be joined or flooded at a dot that's level with one of its ends" {
  tab = open_first_map()
  press_spots(tab, [(8, 0), (10, 3), (3, 4), (3, 8)])
  strokes: List<(Str, List<(Int, Int)>)> = [
    ("Passage", [(7, 3), (11, 8)]),
    ("Passage", [(8, 0), (7, 3)]),
    ("Pool", [(7, 3)]),
  ]

  (button, spots) = each(strokes)
  tab.click(button)
  press_spots(tab, spots)
  expect hours(tab) == ["5 h", "8 h", "4 h"] and tab.has_text(css(".coach"), "no room")
}

test "Pool is refused at a short passage's middle, and takes a chamber from a corner of its square" {
  set_time_limit(120s)
  tab = open_traced(5, meeting_map)
  tab.click("Pool")
  click_at(tab, halfway((8, 2), (8, 3)))
  expect line(tab)
    == "That passage has no room for a chamber there. Use a dot that's below its top and above its foot."
  expect is_on_spot(tab, ".pool", 6, 5)

  click_at(tab, on_spot(8, 3, right: square / 3.0, below: square / 3.0))
  expect tab.count(css(".pool")) == 2
  expect is_on_spot(tab, ".pool.dead-end", 8, 3)
}
