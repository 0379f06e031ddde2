import test_tabs { css, open_tab }
import ./testing/board { press_spots }

with test_tabs

test "keys change the step and the tool, and undo only while the map is showing" {
  tab = open_tab("/")
  tab.press("2")
  press_spots(tab, [(8, 0), (6, 3), (3, 8)])
  tab.press("p")
  press_spots(tab, [(6, 3)])
  for key in ["1", "ctrl+z", "2"] { tab.press(key) }
  expect tab.count(css(".pool")) == 1
  tab.press("ctrl+z")
  expect tab.count(css(".pool")) == 0
  tab.press("ctrl+shift+z")
  expect tab.count(css(".pool")) == 1
}

test "the help opens over the game, and keeps its keys to itself" {
  tab = open_tab("/")
  tab.click("How to play")
  tab.press("2")
  tab.click("Back to the hill")
  expect tab.count(css("dialog")) == 0 and tab.is_visible("Pour the dye")
}

test "the help explains following" {
  tab = open_tab("/")
  tab.click("How to play")
  expect tab.texts(css("dialog strong")) == ["Trace.", "Map.", "Cutaway.", "Following."]
}
