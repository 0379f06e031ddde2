// Erasing, by pointer and by keyboard.
import json
import random
import test_tabs { BrowserTab, css }
import ./rules/atlas { CaveNumber, cave_numbered }
import ./rules/grid { Passage, Spot }
import ./rules/model { forgery }
import ./rules/named_caves { network }
import ./rules/network as networks { Network }
import ./rules/survey { Logbook }
import ./testing/board { click_at, halfway, on_spot, press_spots, square, step_to_spot }
import ./testing/maps { master_map, meeting_map }
import ./testing/page { hours, open_first_map }
import ./testing/saves { open_traced, saved }

with test_tabs

test "erasing and clearing can be undone and redone" {
  tab = open_first_map()
  press_spots(tab, [(8, 0), (6, 3), (3, 8), (8, 0), (11, 8)])
  tab.click("Erase")
  press_spots(tab, [(6, 3)])
  expect hours(tab) == ["11 h"]
  tab.click("Clear the map")
  expect hours(tab) == []
  for _ in 0..2 { tab.click("Undo") }
  expect hours(tab) == ["5 h", "8 h", "11 h"]
  tab.click("Redo")
  expect hours(tab) == ["11 h"]
}

test "erasing a short passage leaves the chambers at its ends" {
  tab = open_first_map()
  press_spots(tab, [(8, 0), (6, 3), (6, 4), (3, 8)])
  tab.click("Erase")
  click_at(tab, halfway((6, 3), (6, 4)))
  expect hours(tab) == ["5 h", "7 h"]
}

test "erasing at the end of a pool takes the pool, and not a passage that's close by" {
  set_time_limit(120s)
  tab = open_first_map()
  press_spots(tab, [(8, 0), (10, 3), (7, 5), (3, 8)])
  tab.click("Pool")
  press_spots(tab, [(7, 5)])
  tab.click("Erase")

  // The pool reaches 27 to each side.
  click_at(tab, on_spot(7, 5, right: 23.0))
  expect hours(tab) == ["5 h"]
}

test "erasing in the sky above a sinkhole leaves its passages" {
  tab = open_first_map()
  press_spots(tab, [(8, 0), (3, 8), (8, 0), (11, 8)])
  tab.click("Erase")
  click_at(tab, on_spot(8, 0, below: -60.0))
  expect hours(tab) == ["13 h", "11 h"]
}

test "a faded passage can be erased" {
  tab = open_traced(8, master_map)
  for step in ["Follow Gaping Ann", "Erase"] { tab.click(step) }
  press_spots(tab, [(3, 3)])
  expect tab.count(css(".faded")) == 0 and tab.count(css(".passage")) == 7
}

// What a screen reader is told of the ring.
fn spoken(tab: BrowserTab) -> Text { tab.texts(css(".stage [aria-live]"))[0] }

test "a passage that has no dot on it is marked, spoken and erased, and Undo brings it back" {
  tab = open_traced(8, cave_numbered(8).network)
  before = saved(tab)
  for step in ["Follow Gaping Ann", "Erase"] { tab.click(step) }
  step_to_spot(tab, 6, 2)
  expect spoken(tab) == "A chamber, 6 across and 2 down" and tab.count(css(".marked")) == 0
  for _ in 0..3 { tab.press("n") }
  expect tab.count(css(".marked")) == 1
  expect spoken(tab)
    .ends_with("Marked: the passage from 6 across and 2 down to 8 across and 3 down.")

  tab.press("enter")
  expect tab.count(css(".passage")) == 12 and tab.count(css(".pool")) == 2
  expect tab.texts(css(".ends li"))
    == ["Black Keld 800", "River Head 800", "Last Well 0", "Trapped 0"]
  expect tab.texts(css(".followed .prediction"))
    == ["Your map gives 800 over 14–20 h", "Your map gives 800 at 15 h", "Your map gives nothing"]
  tab.press("ctrl+z")
  expect saved(tab) == before
}

test "a passage of one square is erased without the two that it joins" {
  tab = open_traced(1, network([[(8, 0), (6, 3), (6, 4), (3, 8)]]))
  tab.press("e")
  step_to_spot(tab, 6, 4)
  for key in ["n", "enter"] { tab.press(key) }
  expect hours(tab) == ["5 h", "7 h"]
}

test "at a crossing, N goes from one passage to the other, with no turn between them" {
  tab = open_traced(5, Network {})
  press_spots(tab, [(4, 2), (10, 6)])
  tab.press("escape")
  press_spots(tab, [(10, 2), (4, 6)])
  tab.click("Erase")
  step_to_spot(tab, 7, 4)
  first = "Rock, 7 across and 4 down. Marked: the passage from 4 across and 2 down to 10 across and 6 down."
  second = "Rock, 7 across and 4 down. Marked: the passage from 10 across and 2 down to 4 across and 6 down."
  expect spoken(tab) == first
  for next in [second, first, second] {
    tab.press("n")
    expect spoken(tab) == next
  }

  tab.press("enter")
  expect saved_passages(tab, 5) == network([[(4, 2), (10, 6)]]).passages
}

test "N marks nothing for Move, and a screen reader is told what's at the ring" {
  tab = open_traced(5, meeting_map)
  tab.click("Move")
  step_to_spot(tab, 6, 5)
  tab.press("n")
  expect tab.count(css(".marked, .to-erase")) == 0 and spoken(tab) == "A pool, 6 across and 5 down"
  step_to_spot(tab, 3, 8)
  expect spoken(tab) == "Monk's Well, 3 across and 8 down"
  step_to_spot(tab, 0, 0)
  expect spoken(tab) == "Outside, 0 across and 0 down"
}

test "the help gives the keys" {
  tab = open_traced(1, network([]))
  tab.click("How to play")
  tab.click(css("summary", text: "Keys"))
  expect tab.has_text(css(".help"), "With Erase, N marks each passage at the ring in turn")
}

fn saved_passages(tab: BrowserTab, cave: CaveNumber) -> List<Passage> {
  text = saved(tab) else panic("nothing was saved")
  json.decode<Logbook>(text).survey(cave).map.passages
}

fn in_words(place: Spot) -> Text { "{place.column} across and {place.row} down" }

fn is_spoken(tab: BrowserTab, passage: Passage) -> Bool {
  spoken(tab).contains("passage from {in_words(passage.from)} to {in_words(passage.to)}")
}

// Passages that lie along each other, end in the air or are there twice, and one from a sinkhole to
// a spring.
fn awkward_map(seed: Int) -> Network {
  var map = forgery(seed)
  map.passages.truncate(6)
  map.passages += network([[(8, 0), (3, 8)], [(8, 0), (3, 8)], [(8, 0), (7, 1), (7, 2)]]).passages
  map
}

test "each passage can be erased alone from either end, and each chamber whole" {
  set_time_limit(120s)
  map = awkward_map(each(0..4))
  tab = open_traced(1, map)
  tab.press("e")
  for passage in map.passages {
    for end in [passage.from, passage.to] {
      step_to_spot(tab, end.column, end.row)
      for _ in map.passages {
        if not is_spoken(tab, passage) { tab.press("n") }
      }

      expect is_spoken(tab, passage) and tab.count(css(".marked")) > 0
      tab.press("enter")
      expect saved_passages(tab, 1) == map.passages.filter(it => it != passage)
      tab.press("ctrl+z")
    }
  }

  // N comes round to the chamber again.
  for place in map.chambers() {
    step_to_spot(tab, place.column, place.row)
    tab.press("n")
    for _ in map.passages {
      if tab.count(css(".marked")) > 0 { tab.press("n") }
    }

    tab.press("enter")
    expect saved_passages(tab, 1) == map.passages.filter(it => not it.touches(place))
    tab.press("ctrl+z")
  }
}

test "after any keys, Enter erases what's marked and spoken, and never anything else" {
  set_time_limit(120s)
  seed = each(0..4)
  var rng = random.new(seed)
  tab = open_traced(1, awkward_map(seed))
  tab.press("e")
  tab.focus(css(".board"))
  keys: List<Str> = ["left", "right", "up", "down", "n", "n", "ctrl+z", "ctrl+z", "ctrl+shift+z"]
  for _ in 0..40 {
    before = saved_passages(tab, 1)
    marked = before.filter(it => is_spoken(tab, it))
    chambers = Network { passages: before }.chambers()
    chamber = chambers.first_where(it => spoken(tab).ends_with(", {in_words(it)}"))
    tab.press("enter")
    expect saved_passages(tab, 1)
      == before.filter(it => not marked.has(it) and not (chamber is some(at) and it.touches(at)))
    for _ in 0..rng.below(4) { tab.press(keys[rng.below(keys.size)]) }
  }
}
