// Following one sinkhole's dye through the player's map.
import test_tabs { BrowserTab, css, open_tab }
import ./rules/named_caves { network }
import ./testing/board { begin_drag, is_on_spot, point_at_spot, press_spots }
import ./testing/maps { echo_map, lakes_map, master_map, thirds_map }
import ./testing/page { hours, open_cave }
import ./testing/saves { open_traced, saved }

with test_tabs

fn tally(tab: BrowserTab) -> List<Text> { tab.texts(css(".ends li")) }
fn chambers(tab: BrowserTab) -> List<Text> { tab.texts(css(".chambers li")) }
fn followed(tab: BrowserTab) -> List<Text> { tab.texts(css(".followed h3")) }

test "the tally and the chambers say where a sinkhole's dye goes" {
  tab = open_traced(8, master_map)
  tab.click("Follow Gaping Ann")
  expect tally(tab) == ["Black Keld 400", "River Head 400", "Last Well 0", "Trapped 800"]
  expect chambers(tab) == [
    "Gaping Ann gets 1,600 at 0 h. It sends 1,600 to (6,2) in 3 h.",
    "Chamber (6,2) gets 1,600 at 3 h. It sends 800 to (4,4) in 4 h, 800 to (8,3) in 3 h.",
    "Chamber (8,3) gets 800 at 6 h, and traps 800.",
    "Chamber (4,4) gets 800 at 7 h. It sends 400 to (2,6) in 4 h, 400 to (7,6) in 5 h.",
    "Pool (2,6) gets 400 at 11 h, and lets go 400 over 11–17 h. It sends 400 to Black Keld in 3 h.",
    "Chamber (7,6) gets 400 at 12 h. It sends 400 to River Head in 3 h.",
  ]

  expect tab.texts(css(".followed .fault")) == ["Missing: 400 at 13 h", "Missing: 400 over 16–22 h"]
}

test "one sinkhole is followed at a time, and its sheet comes first" {
  tab = open_traced(8, master_map)
  for step in ["Follow Gaping Ann", "Follow Cat Hole"] { tab.click(step) }
  expect tally(tab) == ["Black Keld 800", "River Head 800", "Last Well 0", "Trapped 0"]
  expect chambers(tab)[1] == "Chamber (6,2) gets nothing."
  tab.press_in("Follow Yew Sink", "enter")
  expect tab.texts(css("h3"))
    == ["From Yew Sink", "From Cat Hole", "From Gaping Ann", "From Lost Pot"]
  expect tab.attribute("Follow Yew Sink", "aria-pressed") == "true"
  expect tab.count(css(".follow [aria-pressed=true]")) == 1
}

test "a blank map traps the whole dose, even before any trial" {
  tab = open_tab("/")
  for step in ["Map", "Follow Crow Pot"] { tab.click(step) }
  expect tally(tab) == ["Lady Well 0", "Mill Keld 0", "Trapped 1,600"]
  expect chambers(tab) == ["Crow Pot gets 1,600 at 0 h, and traps 1,600."]
}

test "the tally counts dye however late it comes out" {
  tab = open_traced(1, network([[(8, 0), (2, 3), (12, 5), (1, 7), (3, 8)]]))
  tab.click("Follow Crow Pot")
  expect tally(tab) == ["Lady Well 1,600", "Mill Keld 0", "Trapped 0"]
}

test "a pool that's a dead end lets nothing go" {
  tab = open_traced(1, network([[(8, 0), (8, 3)]], pools: [(8, 3)]))
  tab.click("Follow Crow Pot")
  expect chambers(tab)[1] == "Pool (8,3) gets 1,600 at 3 h, and traps 1,600."
}

test "a chamber is read by pointing, by the arrow keys or from the list, with any tool in hand" {
  tab = open_traced(1, thirds_map)
  before = saved(tab)
  for step in ["Follow Crow Pot", "Erase"] { tab.click(step) }
  match each("pointer", "keys", "list") {
    "pointer" => point_at_spot(tab, 8, 5)
    "keys" => for _ in 0..5 { tab.press_in(css(".board"), "down") }
    else => tab.tap("Chamber (8,5)")
  }

  expect tab.texts(css(".coach")) == ["Chamber (8,5) gets 534 at 7 h, 533 at 11 h."]
  expect is_on_spot(tab, ".aim", 8, 5)
  expect saved(tab) == before
}

test "a second pool spreads the first one's tail" {
  tab = open_traced(7, lakes_map)
  for step in ["Follow Mere Gill", "Pool"] { tab.click(step) }
  press_spots(tab, [(7, 5)])
  expect tab.texts(css(".coach"))
    == ["Pool (7,5) gets 800 over 8–14 h, and lets go 800 over 8–20 h."]
}

test "the figures keep up with a drag" {
  tab = open_traced(3, echo_map)
  tab.click("Follow Ash Sink")
  begin_drag(tab, (6, 2), (0, 6))
  expect tally(tab) == ["Hart Spout 533", "Twice Well 1,067", "Trapped 0"]
  tab.press("escape")
  expect tally(tab) == ["Hart Spout 0", "Twice Well 1,600", "Trapped 0"]
}

test "following waits while another step is showing" {
  tab = open_traced(3, echo_map)
  for step in ["Follow Ash Sink", each("Trace", "Cutaway")] { tab.click(step) }
  expect tab.count(css(".follow, .followed")) == 0 and tab.count(css(".sheet")) == 1
  tab.click("Map")
  expect followed(tab) == ["From Ash Sink"]
}

test "following ends when it's stopped, or the page or the cave is left, or it's started over" {
  tab = open_traced(1, thirds_map)
  tab.click("Follow Crow Pot")
  expect followed(tab) == ["From Crow Pot"]
  match each("stop", "reload", "leave", "start over") {
    "stop" => tab.click("Follow Crow Pot")
    "reload" => tab.reload()
    "leave" => for name in ["The Long Way Round", "The First Pour"] { open_cave(tab, name) }
    else => for step in ["Start this cave over", "Start over"] { tab.click(step) }
  }

  tab.click("Map")
  expect followed(tab) == [] and tab.attribute("Follow Crow Pot", "aria-pressed") == "false"
}

test "passages that carry the dye give their units, the rest fade, and a dead end gives its trap" {
  tab = open_traced(8, master_map)
  expect tab.count(css(".dyed, .faded, .trap")) == 0
  tab.click("Follow Gaping Ann")
  expect tab.texts(css(".hours.dyed"))
    == ["4 h 400", "3 h 400", "3 h 1,600", "4 h 800", "5 h 400", "3 h 400", "3 h 800"]
  expect tab.texts(css(".hours.faded")) == ["4 h"] and tab.texts(css(".trap")) == ["traps 800"]
  expect tab.count(css(".passage.dyed")) == 7 and tab.count(css(".passage.faded")) == 1

  // Lost Pot has no passage.
  tab.click("Follow Lost Pot")
  expect tab.count(css(".dyed")) == 0 and tab.texts(css(".trap")) == ["traps 1,600"]
}

test "a label has all that its passage carries, at whatever hours" {
  tab = open_traced(1, thirds_map)
  tab.click("Follow Crow Pot")
  expect tab.texts(css(".units")) == ["534", "533", "533", "534", "533", "1,067", "533"]
}

test "a passage that's on a saved map twice shares its units between its two labels" {
  tab = open_traced(1, network([[(8, 0), (3, 8)], [(8, 0), (11, 8)], [(8, 0), (3, 8)]]))
  tab.click("Follow Crow Pot")
  expect hours(tab) == ["13 h 534", "11 h 533", "13 h 533"]
  expect tally(tab) == ["Lady Well 1,067", "Mill Keld 533", "Trapped 0"]
}
