// Dropping one chamber on another.
import test_tabs { BrowserTab, css }
import ./rules/atlas { CaveNumber }
import ./rules/grid { Column, Row }
import ./rules/named_caves { network }
import ./rules/network as networks { Network }
import ./testing/board {
  begin_drag, drag, halfway, is_on_spot, on_spot, point_at, point_at_spot, press_spots, slide,
  step_to_spot, touch,
}
import ./testing/maps { meeting_map }
import ./testing/page { hours, line }
import ./testing/saves { open_traced, saved }

with test_tabs

const warning = "These two chambers will merge. To stop, press Escape, or move on."

// These are maps of caves 8 and 1, with each sinkhole mapped by itself.
fn apart_map(pools: List<(Column, Row)> = []) -> Network {
  network(
    [[(2, 2), (3, 4), (2, 6), (3, 8)], [(5, 0), (6, 2), (5, 4), (7, 6), (8, 8)]],
    pools: pools,
  )
}

const stray_map = network([[(10, 3), (11, 8)], [(8, 0), (6, 3), (3, 8)], [(6, 3), (8, 6), (3, 8)]])

fn open_to_move(cave: CaveNumber, map: Network) -> BrowserTab {
  tab = open_traced(cave, map)
  tab.click("Move")
  tab
}

fn chamber_count(tab: BrowserTab) -> Int { tab.count(css(".chamber")) }
fn predictions(tab: BrowserTab) -> List<Text> { tab.texts(css(".prediction")) }
fn chosen(tab: BrowserTab) -> List<Text> { tab.texts(css(".route[aria-pressed=true] .figures")) }

// The words on the map and in the notebook.
fn figures(tab: BrowserTab) -> List<Text> { tab.texts(css(".label, .notebook")) }

test "a merge by mouse, touch or keyboard is shown before it's made, and is saved" {
  set_time_limit(120s)
  tab = open_to_move(5, meeting_map)
  tab.click("Follow Rook Pot")
  expect tab.texts(css(".chambers li")).has("Chamber (8,3) gets 800 at 4 h, and traps 800.")
  before = saved(tab)

  hand = each("mouse", "touch", "keyboard")
  match hand {
    "mouse" => begin_drag(tab, (8, 3), (5, 3))
    "touch" => {
      touch(tab, on_spot(8, 3))
      slide(tab, on_spot(5, 3))
    }
    else => {
      press_spots(tab, [(8, 3)])
      step_to_spot(tab, 5, 3)
    }
  }

  expect tab.texts(css(".ends li")).has("Trapped 0") and tab.count(css(".trap")) == 0
  expect tab.texts(css(".followed .line")).has("Monk's Well 800 over 16–22 h ✓ fits")
  expect line(tab) == "{warning} Chamber (5,3) gets 800 at 7 h."
  expect chamber_count(tab) == 4 and saved(tab) == before

  shown = figures(tab)
  match hand {
    "mouse" => tab.pointer_up()
    "touch" => tab.finger_up()
    else => tab.press("enter")
  }

  expect chamber_count(tab) == 4 and figures(tab) == shown and not line(tab).contains("will merge")
  tab.reload()
  for step in ["Map", "Follow Rook Pot"] { tab.click(step) }
  expect chamber_count(tab) == 4 and figures(tab) == shown
  tab.click("Test my map")
  expect tab.count(css(".certificate")) == 1
}

test "nothing is merged by a drag that goes on past, or is broken off" {
  tab = open_to_move(5, meeting_map)
  tab.click("Follow Rook Pot")
  begin_drag(tab, (8, 3), (5, 3))
  point_at_spot(tab, 4, 3)
  expect not line(tab).contains("will merge")
  tab.pointer_up()
  expect chamber_count(tab) == 5
  expect tab.texts(css(".chambers li")).has("Chamber (4,3) gets 800 at 8 h, and traps 800.")

  before = saved(tab)
  begin_drag(tab, (4, 3), (5, 3))
  expect chamber_count(tab) == 4
  tab.press("escape")
  tab.pointer_up()
  expect chamber_count(tab) == 5 and saved(tab) == before
}

test "a chosen route stays chosen, whichever of the two chambers it runs through" {
  tab = open_to_move(8, apart_map())
  tab.click("Follow Gaping Ann")
  tab.click(css(".route"))
  expect chosen(tab) == ["13 h, no pool, whole dose"]
  if each(true, false) {
    press_spots(tab, [(5, 4), (3, 4)])
    expect chosen(tab) == ["17 h, no pool, 1/2"]
    expect tab.texts(css("[aria-label='To Black Keld'] .figures")) == ["14 h, no pool, 1/2"]

    // Undo takes two of its passages from where they were.
    tab.click("Undo")
    expect chosen(tab) == []
  } else {
    press_spots(tab, [(3, 4), (5, 4)])
    expect chosen(tab) == ["13 h, no pool, 1/2"]
    tab.click("Undo")
    expect chosen(tab) == ["13 h, no pool, whole dose"]
  }
}

test "a chosen route stays chosen when a merge costs it a passage" {
  tab = open_to_move(1, stray_map)
  tab.click("Follow Crow Pot")
  tab.click(css(".route", text: "17 h, no pool, 1/2 by (6,3) (8,6) ⚑ too much at 17 h"))

  // The passage between the two goes, and their passages to Lady Well become one.
  press_spots(tab, [(8, 6), (6, 3)])
  expect hours(tab) == ["6 h", "5 h 1,600", "8 h 1,600"]
  expect chosen(tab) == ["13 h, no pool, whole dose"] and tab.count(css(".route")) == 1
}

test "the merged chamber is a pool if either was, and it's one step for Undo and Redo" {
  set_time_limit(120s)
  pools: List<(Column, Row)> = each([(5, 4)], [(3, 4)], [(5, 4), (3, 4)])
  tab = open_to_move(8, apart_map(pools: pools))
  before = saved(tab)
  drag(tab, (5, 4), (3, 4))
  expect is_on_spot(tab, ".pool", 3, 4)
  expect predictions(tab)[..2]
    == ["Your map gives 800 over 9–15 h", "Your map gives 800 over 12–18 h"]

  after = saved(tab)
  tab.click("Undo")
  expect chamber_count(tab) == 5 and tab.count(css(".pool")) == pools.size
  expect saved(tab) == before and tab.is_disabled("Undo")
  tab.click("Redo")
  expect chamber_count(tab) == 4 and saved(tab) == after
}

test "the passages keep their order, so the first one drawn gets the odd unit" {
  tab = open_to_move(1, stray_map)
  (from, to, at_lady_well, at_mill_keld) = each(
    ((10, 3), (6, 3), "533 at 13 h, 533 at 17 h", "534 at 15 h"),
    ((6, 3), (10, 3), "1,066 at 17 h", "534 at 11 h"),
  )

  drag(tab, from, to)
  expect predictions(tab) == ["Your map gives {at_lady_well}", "Your map gives {at_mill_keld}"]
}

test "a drop that's refused says why, before and after, and changes nothing" {
  set_time_limit(120s)
  var map = stray_map
  map.passages += network([[(3, 2), (2, 4)]]).passages
  tab = open_to_move(1, map)
  (before, shown) = (saved(tab), figures(tab))
  refusals: List<((Int, Int), (Int, Int), Text)> = [
    ((11, 7), (8, 6), "There's already a chamber there."),
    ((8, 6), (3, 8), "That's outside the rock. Keep to the dots."),
    ((6, 3), (8, 0), "That's outside the rock. Keep to the dots."),
    ((8, 6), (10, 3), "Water never flows uphill. Each passage has to end lower than it starts."),
    (
      (3, 2),
      (2, 4),
      "Those two chambers have only the passage between them, so merging would leave nothing.",
    ),
  ]

  for (from, to, reason) in refusals {
    begin_drag(tab, from, to)
    expect line(tab) == reason and figures(tab) == shown
    tab.pointer_up()
    expect line(tab) == reason and figures(tab) == shown
    expect saved(tab) == before and tab.is_disabled("Undo")
  }
}

test "the middle of a short passage is that passage, and not a chamber at its end" {
  set_time_limit(120s)
  tab = open_to_move(5, meeting_map)
  tab.resize(1366, 768)
  (before, pixel) = (saved(tab), 1000.0 / tab.bounding_box(css(".board")).width)
  for off in [2.0, 0.0, -2.0] {
    for (column, row) in [(5, 3), (10, 5), (8, 3), (8, 2)] {
      point_at(tab, halfway((8, 2), (8, 3), below: off * pixel))
      tab.pointer_down()
      point_at_spot(tab, column, row)
      expect not line(tab).contains("will merge")
      tab.pointer_up()
      expect tab.count(css(".complaint")) == 1 and chamber_count(tab) == 5 and saved(tab) == before
    }
  }

  drag(tab, (8, 3), (5, 3))
  expect chamber_count(tab) == 4
}

test "only Move warns of a merge, and its advice and the help mention merging" {
  tab = open_traced(1, stray_map)
  press_spots(tab, [(10, 3)])
  step_to_spot(tab, 8, 6)
  expect line(tab).starts_with("Now choose where it goes.")
  tab.click("Move")
  expect line(tab).ends_with("Drop one chamber on another to merge them.")
  press_spots(tab, [(10, 3)])
  expect line(tab).starts_with("Now choose where it goes.")
  step_to_spot(tab, 6, 3)
  expect line(tab) == warning
  tab.click("How to play")
  expect tab.has_text(css(".help"), "With Move, drop one chamber on another to merge them.")
}
