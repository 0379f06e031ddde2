import test_tabs { css, open_tab }
import ./testing/board { press_spots }
import ./testing/page { run_trial }
import ./testing/saves { entry_text, save_text, store_save }

with test_tabs

fn button_of(number: Int) -> Text { css(".caves li:nth-child({number}) button") }

test "a screen reader is told each cave's number, openings, progress and stars" {
  tab = open_tab("/")
  for step in ["Map", "Hint", "Take a hint"] { tab.click(step) }
  press_spots(tab, [(8, 0), (3, 8)])
  for step in ["Test my map", "Next cave"] { tab.click(step) }
  run_trial(tab, ["Fox Hole"], ["Otter Rise"])
  tab.click("Caves")
  expect [1, 2, 3].map(it => tab.name_of(button_of(it))) == [
    "1, The First Pour, 1 sinkhole, 2 springs, Mapped, 2 of 3 stars",
    "2, The Long Way Round, 1 sinkhole, 2 springs, Under way",
    "3, The Echo, 1 sinkhole, 2 springs, Unexplored",
  ]
}

// The first eight caves have each set of stars. Cave 10 is under way, and 11 has one star twice.
fn varied_save() -> Text {
  var entries: List<Text> = [
    entry_text(10, hints: 1, stars: ["tidy"]),
    entry_text(11, is_solved: true, stars: ["tidy", "tidy"]),
  ]

  for number in 1..=8 {
    won = Star.all.filter(it => (number >> Int(it)) % 2 == 1).map(it => Text(it.name))
    entries.push(entry_text(number, is_solved: true, stars: won))
  }

  save_text(entries, last_open: none)
}

test "each cave's button says all that it shows, with its stars in words" {
  tab = open_tab("/")
  store_save(tab, varied_save())
  tab.click("Caves")
  expect tab.count(css(".caves li")) == 12
  for number in 1..=12 {
    var parts = tab.texts(css(".caves li:nth-child({number}) button > *"))
    progress = parts.pop() else panic("the button is empty")
    (stars, word) = progress.cut(' ')
    if word == "Mapped" {
      parts.append(["Mapped", "{stars.split_text("★").size - 1} of 3 stars"])
    } else {
      parts.push(progress)
    }

    expect tab.name_of(button_of(number)) == parts.join(", ")
  }
}

test "no other button has a label that hides its words" {
  tab = open_tab("/")
  tab.click(each("Trace", "Map", "Cutaway", "How to play"))
  for shown in tab.texts(css("button[aria-label]")).filter(it => not it.is_empty()) {
    expect tab.name_of(css("button[aria-label]", text: shown)).contains(shown)
  }
}
