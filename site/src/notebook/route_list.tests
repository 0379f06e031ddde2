// Listing a spring's routes, and choosing one.
import test_tabs { BrowserTab, css, open_tab }
import ../rules/atlas { cave_numbered }
import ../rules/grid { Column, Passage, Row, spot }
import ../rules/model { every_passage, joining }
import ../rules/named_caves { network }
import ../testing/board { begin_drag, press_spots }
import ../testing/maps { echo_map, lakes_map, master_map, thirds_map }
import ../testing/page { run_trial }
import ../testing/saves { open_traced, saved, store_save, traced_save }

with test_tabs

fn routes(tab: BrowserTab, spring: Str) -> List<Text> {
  section = "[aria-label='To {spring}']"
  tab.texts(css("{section} .route, {section} .rest"))
}

fn choose(tab: BrowserTab, spring: Str, position: Int) {
  tab.click(css("[aria-label='To {spring}'] li:nth-child({position}) .route"))
}

// The chosen route's figures, the hour that's marked, and how many passages are picked out.
fn choice(tab: BrowserTab) -> (List<Text>, List<Text>, Int) {
  figures = tab.texts(css(".route[aria-pressed=true] .figures"))
  (figures, tab.texts(css(".mark")), tab.count(css(".passage.chosen")))
}

fn has_no_choice(tab: BrowserTab) -> Bool { choice(tab) == ([], [], 0) }

test "each spring lists its routes, and one that's early enough for its pulse isn't flagged" {
  tab = open_traced(8, master_map)
  tab.click("Follow Gaping Ann")
  expect routes(tab, "Black Keld") == ["14 h, 1 pool, 1/4 by (6,2) (4,4) (2,6)"]
  expect routes(tab, "River Head") == ["15 h, no pool, 1/4 by (6,2) (4,4) (7,6)"]
  expect routes(tab, "Last Well") == ["No route"]
}

test "a route is flagged when its first hour has too much" {
  tab = open_traced(1, thirds_map)
  tab.click("Follow Crow Pot")
  expect routes(tab, "Lady Well") == [
    "13 h, no pool, 1/3 by (4,1)",
    "15 h, no pool, 1/3 by (9,2) (8,5) ⚑ too much at 15 h",
    "19 h, no pool, 1/3 by (11,3) (8,5) ⚑ too much at 19 h",
  ]
}

test "a route isn't flagged until the notebook can tell" {
  tab = open_tab("/")
  for step in ["Map", "Follow Crow Pot"] { tab.click(step) }
  expect routes(tab, "Lady Well") == ["No route"] and routes(tab, "Mill Keld") == ["No route"]
  press_spots(tab, [(8, 0), (11, 8)])
  expect routes(tab, "Mill Keld") == ["11 h, no pool, whole dose direct"]
  expect tab.count(css(".fault")) == 0

  choose(tab, "Mill Keld", 1)
  tab.click("Trace")
  run_trial(tab, ["Crow Pot"], ["Lady Well"])
  expect has_no_choice(tab)
  tab.click("Map")
  expect routes(tab, "Mill Keld") == ["11 h, no pool, whole dose direct ⚑ too much at 11 h"]
  expect tab.texts(css(".fault")) == ["Missing: 1,600 at 13 h", "Too much: 1,600 at 11 h"]
  expect choice(tab) == (["11 h, no pool, whole dose"], ["11 h"], 1)
}

const ladder = joining([spot(8, 0), spot(7, 1), spot(6, 3), spot(5, 4), spot(4, 6), spot(3, 8)])

test "six routes are listed, and one that's chosen and falls below them is a seventh" {
  tab = open_traced(1, ladder)
  tab.click("Follow Crow Pot")
  expect routes(tab, "Lady Well") == [
    "13 h, no pool, 1/5 by (4,6)",
    "13 h, no pool, 1/5 direct",
    "13 h, no pool, 1/10 by (5,4) (4,6)",
    "13 h, no pool, 1/10 by (5,4)",
    "13 h, no pool, 1/15 by (6,3) (4,6)",
    "13 h, no pool, 1/15 by (6,3)",
    "10 more routes",
  ]

  choose(tab, "Lady Well", 1)
  tab.click("Move")
  press_spots(tab, [(4, 6), (1, 6)])
  expect routes(tab, "Lady Well")[6..]
    == ["17 h, no pool, 1/5 by (1,6) ⚑ too much at 17 h", "9 more routes"]
  expect choice(tab) == (["17 h, no pool, 1/5"], ["17 h"], 2)

  // A second press lets it go.
  choose(tab, "Lady Well", 7)
  expect routes(tab, "Lady Well")[6..] == ["10 more routes"] and has_no_choice(tab)
}

test "a chosen route follows a drag, and is dropped with a passage that's erased" {
  tab = open_traced(3, echo_map)
  tab.click("Follow Ash Sink")
  expect routes(tab, "Twice Well") == [
    "12 h, no pool, 1/2 by (6,2) (7,6)",
    "18 h, no pool, 1/2 by (6,2) (10,4) (7,6) ⚑ too much at 18 h",
  ]

  choose(tab, "Twice Well", 2)
  expect tab.texts(css(".hours.chosen")) == ["3 h 1,600", "4 h 1,600", "6 h 800", "5 h 800"]
  tab.click("Move")
  begin_drag(tab, (10, 4), (11, 4))
  expect choice(tab) == (["20 h, no pool, 1/2"], ["20 h"], 4)
  expect tab.attribute(css(".mark path"), "d") == "M 254 0 V 66"
  expect tab.count(css(".flag")) == 0 and tab.texts(css(".verdict")) == ["✓ fits", "✓ fits"]
  tab.pointer_up()
  expect choice(tab) == (["20 h, no pool, 1/2"], ["20 h"], 4)

  tab.click("Erase")
  press_spots(tab, [(9, 5)])
  expect has_no_choice(tab) and tab.texts(css(".followed h3")) == ["From Ash Sink"]
  expect tab.texts(css(".chambers li")).has("Chamber (11,4) gets 800 at 10 h, and traps 800.")
  tab.click("Undo")
  expect routes(tab, "Twice Well").size == 2 and has_no_choice(tab)
}

test "a stroke that's refused or broken off leaves the choice where it was" {
  tab = open_traced(3, echo_map)
  for step in ["Follow Ash Sink", "Move"] { tab.click(step) }
  choose(tab, "Twice Well", 2)
  press_spots(tab, [(10, 4), (10, 7)])
  expect choice(tab) == (["18 h, no pool, 1/2"], ["18 h"], 4)
  press_spots(tab, [(10, 4)])
  tab.press("right")
  expect choice(tab) == (["20 h, no pool, 1/2"], ["20 h"], 4)
  tab.press("escape")
  expect choice(tab) == (["18 h, no pool, 1/2"], ["18 h"], 4)
}

test "a chosen route stays chosen as its chambers are flooded" {
  tab = open_traced(7, lakes_map)
  tab.click("Follow Mere Gill")
  expect routes(tab, "Slow Well") == ["12 h, 1 pool, 1/2 by (4,3) (7,5) ⚑ too much at 12 h"]
  choose(tab, "Slow Well", 1)
  tab.click("Pool")
  press_spots(tab, [(7, 5)])
  expect choice(tab) == (["12 h, 2 pools, 1/2"], ["12 h"], 3) and tab.count(css(".flag")) == 0
}

test "a chosen route stays chosen as a passage is bent, flooded or joined" {
  tab = open_traced(1, network([[(8, 0), (3, 8)]]))
  tab.click("Follow Crow Pot")
  choose(tab, "Lady Well", 1)
  strokes: List<(Str, List<(Int, Int)>, Text)> = [
    ("Move", [(6, 3), (10, 4)], "17 h, no pool, whole dose"),
    ("Pool", [(6, 3)], "13 h, 1 pool, whole dose"),
    ("Passage", [(6, 3), (11, 8)], "13 h, no pool, 1/2"),
  ]

  (tool, spots, expected) = each(strokes)
  tab.click(tool)
  press_spots(tab, spots)
  expect choice(tab).0 == [expected] and choice(tab).2 == 2
}

test "choosing isn't saved, isn't a step for Undo, and costs no star" {
  tab = open_tab("/")
  run_trial(tab, ["Crow Pot"], ["Lady Well"])
  tab.click("Map")
  press_spots(tab, [(8, 0), (3, 8)])
  before = saved(tab)
  tab.click("Follow Crow Pot")
  tab.press_in(css(".route"), "space")
  expect choice(tab) == (["13 h, no pool, whole dose"], ["13 h"], 1)
  expect saved(tab) == before

  tab.click("Undo")
  expect tab.count(css(".passage")) == 0 and has_no_choice(tab)
  tab.click("Redo")
  expect tab.count(css(".route")) == 1 and has_no_choice(tab)
  tab.click("Test my map")
  expect tab.count(css(".certificate .won")) == 3
}

test "the choice is dropped with the sinkhole, or when the map is cleared" {
  tab = open_traced(8, master_map)
  tab.click("Follow Gaping Ann")
  choose(tab, "River Head", 1)
  steps = each(
    ["Follow Cat Hole", "Follow Gaping Ann"],
    ["Follow Gaping Ann", "Follow Gaping Ann"],
    ["Clear the map", "Undo"],
  )

  for step in steps { tab.click(step) }
  expect routes(tab, "River Head").size == 1 and has_no_choice(tab)
}

test "another tab's change drops the choice only if it takes one of its passages" {
  tab = open_traced(3, echo_map)
  tab.click("Follow Ash Sink")
  choose(tab, "Twice Well", 1)
  store_save(tab, traced_save(3, network([[(5, 0), (6, 2), (7, 6), (9, 8)]])))
  expect choice(tab) == (["12 h, no pool, whole dose"], ["12 h"], 3)
  store_save(tab, traced_save(3, network([[(5, 0), (6, 2), (7, 6)]])))
  expect has_no_choice(tab)
  store_save(tab, traced_save(3, echo_map))
  expect routes(tab, "Twice Well").size == 2 and has_no_choice(tab)
}

test "a route that's too late for the chart is marked at its end" {
  tab = open_traced(1, network([[(8, 0), (2, 3), (12, 5), (1, 7), (3, 8)]]))
  tab.click("Follow Crow Pot")
  choose(tab, "Lady Well", 1)
  expect choice(tab) == (["37 h, no pool, whole dose"], ["37 h →"], 4)
}

test "a route that no whole unit takes is still listed, and can be picked out" {
  // Each fork sends most of its dye into dead ends, which were drawn first.
  var map = network([])
  for (row, next) in [(0, spot(8, 1)), (1, spot(8, 2)), (2, spot(8, 3)), (3, spot(11, 8))] {
    for column in 1..=8 {
      map.passages.push(Passage { from: spot(8, Row(row)), to: spot(Column(column), 7) })
    }

    map.passages.push(Passage { from: spot(8, Row(row)), to: next })
  }

  tab = open_traced(1, map)
  tab.click("Follow Crow Pot")
  expect tab.texts(css(".ends li")) == ["Lady Well 0", "Mill Keld 0", "Trapped 1,600"]
  choose(tab, "Mill Keld", 1)
  expect choice(tab) == (["11 h, no pool, 1/6,561"], ["11 h"], 4)
}

test "with every possible passage, each spring lists six routes and counts the rest" {
  set_time_limit(240s)
  tab = open_traced(1, every_passage(cave_numbered(1).hill))
  tab.click("Follow Crow Pot")
  choose(tab, "Mill Keld", 1)
  expect tab.count(css(".route")) == 12 and tab.count(css(".mark")) == 1
  expect tab.texts(css(".rest")) == ["22,702,674 more routes", "22,702,674 more routes"]
}
