// The same game is played in two caves that lie in the same hill. Until a logger, a hint or the
// map's test could tell them apart, the page has to be the same after every step.
import test_tabs { BoundingBox, BrowserTab, css, open_tab, wait }
import ./game { Atlas }
import ./rules/atlas { CaveNumber, cave_numbered }
import ./rules/cave { Cave }
import ./rules/named_caves { network }
import ./rules/network as networks { Network }
import ./testing/board { press_spots }
import ./testing/page { run_trial }

// Half of the dye goes through a pool to Moss Keld, and half reaches Fern Spout at 14 hours.
const still_water = cave_numbered(4)

// These have the same top chamber, and the same pulses at Moss Keld. The other half goes to another
// spring, or through a pool, or late and by two ways.
const twins = [
  network([[(9, 0), (8, 2), (5, 4), (2, 8)], [(8, 2), (10, 5), (8, 8)]], pools: [(5, 4)]),
  network([[(9, 0), (8, 2), (4, 6), (2, 8)], [(8, 2), (11, 5), (14, 7)]], pools: [(4, 6), (11, 5)]),
  network(
    [[(9, 0), (8, 2), (6, 3), (4, 5), (2, 8)], [(8, 2), (7, 4), (14, 7)], [(7, 4), (4, 7), (8, 8)]],
    pools: [(6, 3)],
  ),
]

type OneHill { hidden: Network }

OneHill is Atlas {
  fn cave(self, number: CaveNumber) -> Cave { Cave { ..still_water, network: @hidden } }
}

// All of the page's words and controls, and how many of each kind of shape it draws.
fn look(tab: BrowserTab) -> Text {
  counts = ["*", "path", "circle", "ellipse", "rect", ".ticked"].map(it => "{tab.count(css(it))}")
  "{tab.screen()}\n{counts.join(" ")}"
}

fn click_through(tab: BrowserTab, targets: [Str], edit seen: List<Text>) {
  for target in targets {
    tab.click(target)
    seen.push(look(tab))
  }
}

fn look_around(tab: BrowserTab, edit seen: List<Text>) {
  click_through(tab, ["Trace", "Caves", "Close", "Cutaway", "Pause"], edit seen)
  tab.type("Hour", "5")
  click_through(tab, ["Play", "Map", "Follow Bell Pot"], edit seen)
  for spring in ["Moss Keld", "Fern Spout"] {
    route = css("[aria-label='To {spring}'] .route")
    if tab.count(route) > 0 { tab.press_in(route, "enter") }
    seen.push(look(tab))
  }

  click_through(tab, ["Follow Bell Pot"], edit seen)
}

// Visits every screen, follows the dye, and ends with Still Water drawn exactly but not yet tested.
fn tour(tab: BrowserTab) -> List<Text> {
  var seen: List<Text> = [look(tab)]
  look_around(tab, edit seen)
  tab.click("Trace")
  run_trial(tab, ["Bell Pot"], ["Moss Keld"])
  look_around(tab, edit seen)
  click_through(tab, ["Hint", "Take a hint"], edit seen)

  press_spots(tab, [(9, 0), (8, 2), (5, 4), (2, 8)])
  click_through(tab, ["Test my map"], edit seen)
  press_spots(tab, [(8, 2), (11, 5), (14, 7)])
  click_through(tab, ["Test my map", "Pool"], edit seen)
  press_spots(tab, [(5, 4)])
  seen.push(look(tab))
  tab.reload()
  look_around(tab, edit seen)
  seen
}

// Watches the other two springs for 10 hours, which is before any of these caves' dye gets there.
fn start_watching(tab: BrowserTab) {
  tab.set_frame_rate(10)
  for step in ["Trace", "Pour at Bell Pot", "Watch Cold Well", "Watch Fern Spout", "Pour the dye"] {
    tab.click(step)
  }

  wait(2s)
}

fn tell_apart(tab: BrowserTab, by: Str) -> List<Text> {
  var seen = List<Text>()
  if by == "Skip to the end" {
    start_watching(tab)
    seen.push(look(tab))
  }

  click_through(tab, [by], edit seen)
  seen
}

test "the page is the same in two caves until the player has earned the difference"
    with test_tabs, Atlas = OneHill { hidden: still_water.network } {
  set_time_limit(120s)
  (twin, by) = each([(twins[0], "Skip to the end"), (twins[1], "Test my map"), (twins[2], "Hint")])
  expect Cave { ..still_water, network: twin }.is_fair()

  first = open_tab("/", browser: "first")
  seen = tour(first) + tell_apart(first, by)
  first.close()

  Atlas.hidden = twin
  second = open_tab("/", browser: "second")
  seen_in_twin = tour(second) + tell_apart(second, by)

  last = seen.size - 1
  for step in 0..last { expect seen[step] == seen_in_twin[step] }
  expect seen[last] != seen_in_twin[last]
}

// Where each shape is in each step and while following, after a trial and a hint, with part of a
// map.
fn places(tab: BrowserTab) -> List<List<BoundingBox>> {
  run_trial(tab, ["Bell Pot"], ["Moss Keld"])
  for step in ["Map", "Hint", "Take a hint"] { tab.click(step) }
  press_spots(tab, [(9, 0), (8, 2), (5, 4), (2, 8)])

  shapes = css("main svg :is(path, circle, ellipse, rect, text):not(defs *)")
  var seen = List<List<BoundingBox>>()
  for step in ["Trace", "Map", "Cutaway"] {
    tab.click(step)
    if step == "Cutaway" { tab.type("Hour", "5") }
    seen.push(tab.bounding_boxes(shapes))
  }

  for step in ["Map", "Follow Bell Pot"] { tab.click(step) }
  tab.click(css(".route"))
  seen.push(tab.bounding_boxes(shapes))
  seen
}

test "every shape is in the same place in two caves that look alike"
    with test_tabs, Atlas = OneHill { hidden: still_water.network } {
  set_time_limit(120s)
  first = open_tab("/", browser: "first")
  seen = places(first)
  first.close()
  expect seen.all(it => it.size > 100)

  Atlas.hidden = twins[2]
  expect places(open_tab("/", browser: "second")) == seen
}
