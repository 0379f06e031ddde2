// Saves for tests to open. They're spelled out as text, so that they don't depend on the game's own
// writer, and so that they can break its rules.
import test_tabs { BrowserTab, open_blank_tab }
import ../rules/atlas { CaveNumber, cave_numbered }
import ../rules/grid { Spot }
import ../rules/network { Network }

fn list(items: [Text]) -> Text { "[{items.join(",")}]" }

fn record(fields: [(Str, Text)]) -> Text {
  "\{{fields.map(((name, value)) => "\"{name}\":{value}").join(",")}\}"
}

pub fn spot_text(at: (Int, Int)) -> Text { record([("column", "{at.0}"), ("row", "{at.1}")]) }

pub fn passage_text(from: (Int, Int), to: (Int, Int)) -> Text {
  record([("from", spot_text(from)), ("to", spot_text(to))])
}

// Every dye is green, so a trial with two sinkholes breaks the rules.
pub fn trial_text(sinkholes: [(Int, Int)], watched: [(Int, Int)]) -> Text {
  pours = sinkholes.map(it => record([("dye", `"green"`), ("sinkhole", spot_text(it))]))
  record([("pours", list(pours)), ("watched", list(watched.map(it => spot_text(it))))])
}

// One cave's number and its work.
pub fn entry_text(
  cave: Int,
  trials: [Text] = [],
  passages: [Text] = [],
  pools: [Text] = [],
  hints: Int = 0,
  is_solved: Bool = false,
  stars: [Text] = [],
) -> Text {
  work = record([
    ("trials", list(trials)),
    ("map", record([("passages", list(passages)), ("pools", list(pools))])),
    ("hints", "{hints}"),
    ("is_solved", "{is_solved}"),
    ("stars", list(stars.map(it => "\"{it}\""))),
  ])

  "[{cave},{work}]"
}

// Work that has every part of a survey, and differs from cave to cave.
pub fn full_entry(number: Int) -> Text {
  entry_text(
    number,
    trials: [trial_text([(8, 0)], [(3, 8), (11, 8)])],
    passages: [passage_text((number + 4, 2), (6, 5))],
    hints: number,
    is_solved: true,
    stars: ["tidy"],
  )
}

// With none for `last_open`, that's left out.
pub fn save_text(entries: [Text], last_open: Str? = "1") -> Text {
  number = last_open else return record([("surveys", list(entries))])
  record([("last_open", number), ("surveys", list(entries))])
}

// A save that has this cave open, and no work.
pub fn fresh_save(cave: CaveNumber) -> Text { save_text([], last_open: "{cave}") }

// A save with this map of the open cave.
pub fn mapped_save(cave: CaveNumber, map: Network, trials: [Text] = []) -> Text {
  entry = entry_text(
    cave,
    trials: trials,
    passages: map.passages.map(it => passage_text(pair(it.from), pair(it.to))),
    pools: map.pools.map(it => spot_text(pair(it))),
  )

  save_text([entry], last_open: "{cave}")
}

// The same, where every spring has been watched from every sinkhole.
pub fn traced_save(cave: CaveNumber, map: Network) -> Text {
  hill = cave_numbered(cave).hill
  trials = hill.sinkholes.flat_map(sinkhole => {
    hill.springs.map(spring => trial_text([pair(sinkhole.spot)], [pair(spring.spot)]))
  })

  mapped_save(cave, map, trials: trials)
}

fn pair(place: Spot) -> (Int, Int) { (place.column, place.row) }

pub fn saved(tab: BrowserTab) -> Text? { tab.stored(:local, "logbook") }

// A page that's open takes this as another tab's work, unless it isn't heard.
pub fn store_save(tab: BrowserTab, save: Str, is_heard: Bool = true) {
  tab.store(:local, "logbook", save, is_heard: is_heard)
}

// Opens the page in a browser that has this save.
pub fn open_with(save: Str, window: (Int, Int)? = none, has_touch: Bool = false) -> BrowserTab {
  tab = open_blank_tab()
  if has_touch { tab.add_touch_screen() }
  if window is some((width, height)) { tab.resize(width, height) }
  store_save(tab, save)
  tab.visit("/")
  tab
}

// Opens a traced save, in the Map step.
pub fn open_traced(cave: CaveNumber, map: Network) -> BrowserTab {
  tab = open_with(traced_save(cave, map))
  tab.click("Map")
  tab
}
