import test_tabs { BrowserTab, css, open_tab }
import ./helpers { open_cave, press_spots, run_trial }

with test_tabs

fn button_of(number: Int) -> Text { css(".caves li:nth-child({number}) button") }

test "a screen reader is told each cave's number, openings, progress and stars" {
  tab = open_tab("/")
  for step in ["Map", "Hint", "Take a hint"] { tab.click(step) }
  press_spots(tab, [(8, 0), (3, 8)])
  for step in ["Test my map", "Next cave"] { tab.click(step) }
  run_trial(tab, ["Fox Hole"], ["Otter Rise"])
  tab.click("Caves")
  expect [1, 2, 3].map(it => tab.name_of(button_of(it))) == [
    "1, The First Pour, 1 sinkhole, 2 springs, Mapped, 2 of 3 stars",
    "2, The Long Way Round, 1 sinkhole, 2 springs, Under way",
    "3, The Echo, 1 sinkhole, 2 springs, Unexplored",
  ]
}
