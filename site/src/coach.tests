// What the line under the hill says in the Map step.
import test_tabs { BrowserTab, css }
import ./testing/board {
  click_at, drag, on_spot, point_at, point_at_spot, press_spots, step_to_spot,
}
import ./testing/maps { meeting_map }
import ./testing/page { line }
import ./testing/saves { open_traced }

with test_tabs

const not_yet =
  "Not yet. From Rook Pot to Monk's Well, your map's pulses differ from the notebook's."

const uphill = "Water never flows uphill. Each passage has to end lower than it starts."
const dead_end_reading = "Chamber (8,3) gets 800 at 4 h, and traps 800."

test "a chamber is read in the middle of a stroke, which a right click ends" {
  set_time_limit(120s)
  tab = open_traced(5, meeting_map)
  tab.click("Follow Rook Pot")
  click_at(tab, on_spot(8, 3))
  point_at_spot(tab, 6, 5)
  expect line(tab)
    == "Pool (6,5) gets 800 at 8 h, and lets go 800 over 8–14 h. "
      + "Now choose where it goes. To stop, press Escape, or the same spot again."

  tab.right_click(css(".board"))
  expect tab.count(css(".anchor")) == 0 and tab.count(css(".passage")) == 7
  point_at_spot(tab, 8, 3)
  expect line(tab) == dead_end_reading
}

test "the verdict outlasts starting to follow, but not choosing a tool or a route" {
  tab = open_traced(5, meeting_map)
  for step in ["Test my map", "Follow Rook Pot"] { tab.click(step) }
  expect line(tab) == not_yet
  if each(true, false) {
    tab.click("Pool")
    expect line(tab) == "Press a chamber or a passage to flood it. Press a pool to drain it."
  } else {
    tab.click(css(".route"))
    expect line(tab)
      == "A dashed chamber is a dead end, which traps dye. Draw on from it to a spring."
  }
}

test "a chamber is read after a wrong map is tested, and the verdict comes back" {
  set_time_limit(120s)
  tab = open_traced(5, meeting_map)
  for step in ["Test my map", "Follow Rook Pot"] { tab.click(step) }
  point_at_spot(tab, 8, 3)
  expect line(tab) == dead_end_reading
  point_at_spot(tab, 3, 5)
  expect line(tab) == not_yet
}

test "a stroke that's refused over a chamber gives its reason, until another is pointed at" {
  set_time_limit(120s)
  tab = open_traced(5, meeting_map)
  for step in ["Follow Rook Pot", "Move"] { tab.click(step) }
  drag(tab, (8, 2), (6, 5))
  expect line(tab) == uphill

  // A hand that shakes is still on the same chamber.
  point_at(tab, on_spot(6, 5, right: 3.0, below: 25.0))
  expect line(tab) == uphill
  point_at_spot(tab, 8, 3)
  expect line(tab) == dead_end_reading
}

// Makes the line complain, with the ring left on (6,5) or on a bare dot, and returns its words.
fn provoke(tab: BrowserTab, complaint: Str) -> Text {
  tab.click("Move")
  match complaint {
    "verdict" => {
      step_to_spot(tab, 6, 5)
      tab.click("Test my map")
      not_yet
    }
    "refusal" => {
      press_spots(tab, [(8, 2), (6, 5)])
      uphill
    }
    else => {
      press_spots(tab, [(9, 6)])
      "There's no chamber there."
    }
  }
}

test "every complaint shows first, gives way to every reading by every means, and comes back" {
  set_time_limit(120s)
  tab = open_traced(5, meeting_map)
  tab.click("Follow Rook Pot")
  (complaint, means) = (each("verdict", "refusal", "miss"), each("pointer", "keys", "list"))
  places: List<(Int, Int, Str)> = [
    (10, 1, "Rook Pot"),
    (8, 3, "Chamber (8,3)"),
    (5, 3, "Chamber (5,3)"),
    (6, 5, "Pool (6,5)"),
  ]

  for (column, row, name) in places {
    said = provoke(tab, complaint)
    expect line(tab) == said and tab.count(css(".complaint")) == 1
    match means {
      "pointer" => for at in [(3, 5), (column, row)] { point_at_spot(tab, at.0, at.1) }
      "keys" => for at in [(3, 5), (column, row)] { step_to_spot(tab, at.0, at.1) }
      else => tab.click(name)
    }

    expect line(tab).starts_with("{name} gets") and tab.count(css(".complaint")) == 0
    step_to_spot(tab, 3, 5)
    expect line(tab) == said and tab.count(css(".complaint")) == 1
  }
}
