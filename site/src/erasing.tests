// Erasing by keyboard.
import test_tabs { BrowserTab, css }
import ./helpers { open_traced, step_to_spot }
import ./rules/atlas { cave_numbered }
import ./rules/named_caves { network }

with test_tabs

fn spoken(tab: BrowserTab) -> Text { tab.texts(css(".stage [aria-live]"))[0] }

test "a passage that has no dot on it is marked, spoken and erased, and Undo brings it back" {
  tab = open_traced(8, cave_numbered(8).network)
  before = tab.stored(:local, "logbook")
  for step in ["Follow Gaping Ann", "Erase"] { tab.click(step) }
  step_to_spot(tab, 6, 2)
  expect spoken(tab) == "A chamber, 6 across and 2 down" and tab.count(css(".marked")) == 0
  for _ in 0..3 { tab.press("n") }
  expect tab.count(css(".marked")) == 1
  expect spoken(tab)
    .ends_with("Marked: the passage from 6 across and 2 down to 8 across and 3 down.")

  tab.press("enter")
  expect tab.count(css(".passage")) == 12 and tab.count(css(".pool")) == 2
  expect tab.texts(css(".ends li"))
    == ["Black Keld 800", "River Head 800", "Last Well 0", "Trapped 0"]
  expect tab.texts(css(".followed .prediction"))
    == ["Your map gives 800 over 14–20 h", "Your map gives 800 at 15 h", "Your map gives nothing"]
  tab.press("ctrl+z")
  expect tab.stored(:local, "logbook") == before
}

test "a passage of one square is erased without the two that it joins" {
  tab = open_traced(1, network([[(8, 0), (6, 3), (6, 4), (3, 8)]]))
  tab.press("e")
  step_to_spot(tab, 6, 4)
  for key in ["n", "enter"] { tab.press(key) }
  expect tab.texts(css(".hours")) == ["5 h", "7 h"]
}

test "the help gives the keys" {
  tab = open_traced(1, network([]))
  tab.click("How to play")
  tab.click(css("summary", text: "Keys"))
  expect tab.has_text(css(".help"), "With Erase, N marks each passage at the ring in turn")
}
