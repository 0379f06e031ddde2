// What the page does with a save that's damaged.
import test_tabs { BrowserTab, css, open_blank_tab, open_tab }
import ./helpers { open_cave, run_trial }

with test_tabs

// Saves are written out here as text, so that they don't depend on the game's own writer.
fn spot(column: Int, row: Int) -> Text { `{"column":` + "{column}" + `,"row":` + "{row}" + `}` }
fn passage(from: Str, to: Str) -> Text { `{"from":` + from + `,"to":` + to + `}` }

fn trial(sinkholes: [Text], watched: [Text]) -> Text {
  pours = sinkholes.map(it => `{"dye":"green","sinkhole":` + it + `}`)
  `{"pours":[` + pours.join(",") + `],"watched":[` + watched.join(",") + `]}`
}

fn entry(number: Int, tried: Str, drawn: Str = "", hints: Int = 0, stars: Str = "") -> Text {
  "[{number},"
    + `{"trials":[`
    + tried
    + `],"map":{"passages":[`
    + drawn
    + `],"pools":[]},"hints":`
    + "{hints}"
    + `,"is_solved":`
    + "{not stars.is_empty()}"
    + `,"stars":[`
    + stars
    + `]}]`
}

fn save_of(last_open: Str, entries: [Text]) -> Text {
  `{"last_open":` + last_open + `,"surveys":[` + entries.join(",") + `]}`
}

const mapped_first = entry(
  1,
  trial([spot(8, 0)], [spot(3, 8)]),
  drawn: passage(spot(8, 0), spot(3, 8)),
  stars: `"thrifty","tidy","unaided"`,
)

const begun_second = entry(2, trial([spot(6, 0)], [spot(5, 8)]))

const uphill_third =
  entry(3, trial([spot(5, 0)], [spot(9, 8)]), drawn: passage(spot(5, 3), spot(6, 1)))

const uphill_save = save_of("1", [mapped_first, uphill_third])

const lost_the_echo = "Your saved work in The Echo couldn't be read, so that cave starts afresh."

const lost_unknown =
  "Saved work couldn't be read, and there's no telling which caves it was for. They start afresh."

fn open_with(save: Str) -> BrowserTab {
  tab = open_blank_tab()
  tab.store(:local, "logbook", save)
  tab.visit("/")
  tab
}

fn notices(tab: BrowserTab) -> List<Text> { tab.texts(css(".toast > span")) }

// What the list says of each cave.
fn progress(tab: BrowserTab) -> List<Text> {
  tab.click("Caves")
  shown = tab.texts(css(".progress"))
  tab.click("Close")
  shown
}

test "an uphill passage in one cave costs only that cave, which a notice names" {
  tab = open_with(uphill_save)
  expect tab.is_visible("Cave 1 · 1 trial") and tab.count(css(".won")) == 3
  expect notices(tab) == [lost_the_echo]
  expect progress(tab)[..3] == ["★★★ Mapped", "Unexplored", "Unexplored"]
  tab.click("Map")
  expect tab.texts(css(".hours")) == ["13 h"]
}

test "a notice that's been dismissed stays away, and the damaged text is kept" {
  tab = open_with(uphill_save)
  tab.click("Dismiss")
  run_trial(tab, ["Crow Pot"], ["Mill Keld"])
  tab.reload()
  expect notices(tab) == [] and tab.is_visible("Cave 1 · 2 trials")
  expect tab.stored(:local, "logbook.unread") == uphill_save
}

test "two caves whose trials break the rules start afresh, and the open one stays open" {
  three_loggers = entry(3, trial([spot(5, 0)], [spot(0, 6), spot(9, 8), spot(3, 8)]))
  one_dye_twice = entry(5, trial([spot(3, 1), spot(10, 1)], [spot(3, 8)]))
  tab = open_with(save_of("3", [three_loggers, one_dye_twice, begun_second]))
  expect tab.is_visible("Cave 3 · 0 trials")
  expect notices(tab) == [
    "Your saved work in The Echo and Meeting of the Waters couldn't be read, so those caves start afresh.",
  ]

  expect progress(tab)[1] == "Under way"
  open_cave(tab, "The Long Way Round")
  expect tab.is_visible("Cave 2 · 1 trial")
}

test "a save that can't be read at all is announced, and a first visit has no notice" {
  tab = open_with("not json")
  expect tab.is_visible("Cave 1 · 0 trials") and notices(tab) == [lost_unknown]
  expect notices(open_tab("/", browser: "new")) == []
}

test "a bad number for the open cave opens the first, and loses nothing" {
  tab = open_with(save_of("999", [mapped_first, begun_second]))
  expect tab.is_visible("Cave 1 · 1 trial") and notices(tab) == []
  expect progress(tab)[..3] == ["★★★ Mapped", "Under way", "Unexplored"]
}
