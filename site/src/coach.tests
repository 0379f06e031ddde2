// What the line under the hill says in the Map step.
import test_tabs { css }
import ./helpers { line, meeting_map, open_traced, point_at_spot }

with test_tabs

const not_yet =
  "Not yet. From Rook Pot to Monk's Well, your map's pulses differ from the notebook's."

const dead_end_reading = "Chamber (8,3) gets 800 at 4 h, and traps 800."

test "a chamber is read in the middle of a stroke, which a right click ends" {
  set_time_limit(120s)
  tab = open_traced(5, meeting_map)
  tab.click("Follow Rook Pot")
  point_at_spot(tab, 8, 3)
  tab.pointer_down()
  tab.pointer_up()
  point_at_spot(tab, 6, 5)
  expect line(tab)
    == "Pool (6,5) gets 800 at 8 h, and lets go 800 over 8–14 h. "
      + "Now choose where it goes. To stop, press Escape, or the same spot again."

  tab.right_click(css(".board"))
  expect tab.count(css(".anchor")) == 0 and tab.count(css(".passage")) == 7
  point_at_spot(tab, 8, 3)
  expect line(tab) == dead_end_reading
}

test "the verdict outlasts starting to follow, but not choosing a tool or a route" {
  tab = open_traced(5, meeting_map)
  for step in ["Test my map", "Follow Rook Pot"] { tab.click(step) }
  expect line(tab) == not_yet
  if each(true, false) {
    tab.click("Pool")
    expect line(tab) == "Press a chamber or a passage to flood it. Press a pool to drain it."
  } else {
    tab.click(css(".route"))
    expect line(tab)
      == "A dashed chamber is a dead end, which traps dye. Draw on from it to a spring."
  }
}
