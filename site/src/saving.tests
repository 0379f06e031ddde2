// What the page does with a save that's old, damaged or can't be written.
import random
import test_tabs { BrowserTab, css, open_tab, role, wait }
import ./testing/board { press_spots }
import ./testing/page { hours, notices, open_cave, run_trial }
import ./testing/saves {
  entry_text, full_entry, open_with, passage_text, save_text, saved, spot_text, store_save,
  trial_text,
}

with test_tabs

test "the game can be played when the browser won't save it" {
  tab = open_tab("/")
  tab.set_storage_full(true)
  run_trial(tab, ["Crow Pot"], ["Lady Well"])
  tab.click("Map")
  press_spots(tab, [(8, 0), (3, 8)])
  expect tab.texts(css(".verdict")) == ["✓ fits", "✓ fits"]
}

// This text is as that version wrote it, so it stays whole here.
test "a logbook that was saved by the first version still loads" {
  text = `{"last_open":1,"surveys":[[1,{"trials":[{"pours":[{"dye":"green",`
    + `"sinkhole":{"column":8,"row":0}}],"watched":[{"column":3,"row":8}]}],`
    + `"map":{"passages":[{"from":{"column":8,"row":0},"to":{"column":3,"row":8}}],"pools":[]},`
    + `"hints":1,"is_solved":true,"stars":["thrifty","tidy"]}]]}`
  tab = open_with(text)
  expect tab.is_visible("Cave 1 · 1 trial") and tab.count(css(".won")) == 2
  expect tab.texts(css(".finding"))[0] == "1,600 at 13 h"
  expect tab.texts(css(".verdict")) == ["✓ fits", "✓ fits"]
}

test "a saved map that runs uphill isn't loaded" {
  tab = open_tab("/")
  tab.click("Map")
  press_spots(tab, [(6, 2), (3, 8)])
  text = saved(tab) else panic("nothing was saved")
  expect text.contains(`"row":8`)
  store_save(tab, text.replace(`"row":8`, `"row":1`))
  tab.reload()
  tab.click("Map")
  expect tab.is_visible("Cave 1 · 0 trials") and tab.count(css(".hours")) == 0
}

test "a saved trial with three loggers, or one dye in two sinkholes, isn't loaded" {
  saves: List<(Text, Str)> = [
    (trial_text([(8, 0)], [(3, 8), (11, 8)]), "Cave 1 · 1 trial"),
    (trial_text([(8, 0)], [(8, 0), (3, 8), (11, 8)]), "Cave 1 · 0 trials"),
    (trial_text([(8, 0), (3, 8)], [(11, 8)]), "Cave 1 · 0 trials"),
  ]

  (trial, expected) = each(saves)
  tab = open_with(save_text([entry_text(1, trials: [trial])], last_open: none))
  expect tab.is_visible(expected)
}

const mapped_first = entry_text(
  1,
  trials: [trial_text([(8, 0)], [(3, 8)])],
  passages: [passage_text((8, 0), (3, 8))],
  is_solved: true,
  stars: ["thrifty", "tidy", "unaided"],
)

const begun_second = entry_text(2, trials: [trial_text([(6, 0)], [(5, 8)])])

const uphill_third =
  entry_text(3, trials: [trial_text([(5, 0)], [(9, 8)])], passages: [passage_text((5, 3), (6, 1))])

const uphill_save = save_text([mapped_first, uphill_third])

const lost_the_echo = "Your saved work in The Echo couldn't be read, so that cave starts afresh."

const lost_unknown =
  "Saved work couldn't be read, and there's no telling which caves it was for. They start afresh."

// What the list says of each cave.
fn progress(tab: BrowserTab) -> List<Text> {
  tab.click("Caves")
  shown = tab.texts(css(".progress"))
  tab.click("Close")
  shown
}

test "an uphill passage in one cave costs only that cave, which a notice names" {
  tab = open_with(uphill_save)
  expect tab.is_visible("Cave 1 · 1 trial") and tab.count(css(".won")) == 3
  expect notices(tab) == [lost_the_echo]
  expect progress(tab)[..3] == ["★★★ Mapped", "Unexplored", "Unexplored"]
  tab.click("Map")
  expect hours(tab) == ["13 h"]
}

test "a notice that's been dismissed stays away, and the damaged text is kept" {
  tab = open_with(uphill_save)
  tab.click("Dismiss")
  run_trial(tab, ["Crow Pot"], ["Mill Keld"])
  tab.reload()
  expect notices(tab) == [] and tab.is_visible("Cave 1 · 2 trials")
  expect tab.stored(:local, "logbook.unread") == uphill_save
}

test "two caves whose trials break the rules start afresh, and the open one stays open" {
  three_loggers = entry_text(3, trials: [trial_text([(5, 0)], [(0, 6), (9, 8), (3, 8)])])
  one_dye_twice = entry_text(5, trials: [trial_text([(3, 1), (10, 1)], [(3, 8)])])
  tab = open_with(save_text([three_loggers, one_dye_twice, begun_second], last_open: "3"))
  expect tab.is_visible("Cave 3 · 0 trials")
  expect notices(tab) == [
    "Your saved work in The Echo and Meeting of the Waters couldn't be read, so those caves start afresh.",
  ]

  expect progress(tab)[1] == "Under way"
  open_cave(tab, "The Long Way Round")
  expect tab.is_visible("Cave 2 · 1 trial")
}

test "a save that can't be read at all is announced, and a first visit has no notice" {
  tab = open_with("not json")
  expect tab.is_visible("Cave 1 · 0 trials") and notices(tab) == [lost_unknown]
  expect notices(open_tab("/", browser: "new")) == []
}

test "each damaged text has a copy of its own" {
  tab = open_tab("/")
  for text in ["first", "second"] {
    store_save(tab, text, is_heard: false)
    tab.reload()
    tab.click("OK")
  }

  expect tab.stored(:local, "logbook.unread") == "first"
  expect tab.stored(:local, "logbook.unread.2") == "second" and notices(tab) == []
}

test "a bad number for the open cave opens the first, and loses nothing" {
  tab = open_with(save_text([mapped_first, begun_second], last_open: "999"))
  expect tab.is_visible("Cave 1 · 1 trial") and notices(tab) == []
  expect progress(tab)[..3] == ["★★★ Mapped", "Under way", "Unexplored"]
}

const mapped_eighth = entry_text(
  8,
  trials: [trial_text([(2, 2)], [(3, 8)])],
  passages: [passage_text((2, 2), (2, 6))],
  pools: [spot_text((2, 6))],
  is_solved: true,
  stars: ["unaided"],
)

test "a list of caves that's null or missing is announced, and the text is kept" {
  save = each(`{"last_open":8,"surveys":null}`, `{"last_open":8}`)
  tab = open_with(save)
  expect notices(tab) == [lost_unknown] and progress(tab).all(it => it == "Unexplored")
  open_cave(tab, "The Echo")
  expect tab.stored(:local, "logbook.unread") == save
}

test "a cave that has a list null or missing starts afresh, whole, and the notice names it" {
  (before, name, list, after) = each([
    ("", "trials", trial_text([(2, 2)], [(3, 8)]), ","),
    ("", "passages", passage_text((2, 2), (2, 6)), ","),
    (",", "pools", spot_text((2, 6)), ""),
    (",", "stars", Text(`"unaided"`), ""),
  ])

  spoiled = mapped_eighth.replace(
    "{before}\"{name}\":[{list}]{after}",
    each("{before}\"{name}\":null{after}", Text("")),
  )

  tab = open_with(save_text([mapped_first, spoiled], last_open: "8"))
  expect notices(tab)
    == ["Your saved work in The Master Cave couldn't be read, so that cave starts afresh."]
  expect tab.is_visible("Cave 8 · 0 trials")
  shown = progress(tab)
  expect shown[0] == "★★★ Mapped" and shown[7] == "Unexplored"
}

test "an empty list isn't damage" {
  tab = open_with(save_text(each([mapped_first, mapped_eighth, entry_text(2)][..], [])))
  expect notices(tab) == []
}

const names: List<Text> = ["The First Pour", "The Long Way Round", "The Echo", "Still Water"]

// Each replaces some of an entry's text, and leaves it JSON.
const damages: List<(Text, Text)> = [
  (`"row":5`, `"row":1`),
  (`"row":5`, `"row":2`),
  (`"row":5`, `"row":9`),
  (`"row":5`, `"row":"5"`),
  (`"row":5`, `"row":5,"row":6`),
  (`,"row":5`, ""),
  (`"watched":[`, `"watched":[` + spot_text((0, 6)) + ","),
  (`"pours":[`, `"pours":[{"dye":"green","sinkhole":` + spot_text((5, 0)) + `},`),
  (`"pours":[`, `"pours":[{"dye":"red","sinkhole":` + spot_text((8, 0)) + `},`),
  (`"green"`, `"mauve"`),
  (`"tidy"`, `"shiny"`),
  (`"hints":`, `"hints":-`),
  (`"hints":`, `"hints":99999999999999999999`),
  (`true`, `7`),
  (`"pools":[]`, `"pools":` + "[".repeat(150) + "]".repeat(150)),
  (`"trials"`, `"trails"`),
  (`"passages"`, `"pasages"`),
  (`"watched"`, `"watch"`),
  (`"tidy"]}]`, `"tidy"]},0]`),
]

// Deals with any notice, and has the page save all that it loaded.
fn save_again(tab: BrowserTab) -> Text? {
  if not notices(tab).is_empty() { tab.click("Dismiss") }
  for name in ["The Two Lakes", "The First Pour"] { open_cave(tab, name) }
  saved(tab)
}

test "whatever the damage, it costs just its own caves, and the notice names just those" {
  set_time_limit(120s)
  seed = each(0..damages.size)
  var rng = random.new(seed), entries = List<Text>(), expected = List<Text>()
  spoiled = rng.sample([1, 2, 3, 4], Size(rng.between(1, 3)))
  for number in rng.sample([1, 2, 3, 4], 4) {
    (before, after) = damages[(seed + 5 * (spoiled.find(number) else 0)) % damages.size]
    sound = full_entry(number)
    entries.push(if spoiled.has(number) { sound.replace(before, after) } else { sound })
    if not spoiled.has(number) { expected.push(full_entry(number)) }
  }

  save = save_text(entries, last_open: "{rng.between(0, 4)}")
  tab = open_with(save)
  [notice] = notices(tab) else panic("there should be one notice")
  shown = progress(tab)
  for i, name in names {
    expect notice.contains(name) == spoiled.has(i + 1)
    expect shown[i] == (if spoiled.has(i + 1) { "Unexplored" } else { "☆★☆ Mapped" })
  }

  rewritten = save_again(tab) else panic("nothing was saved")
  for sound in expected { expect rewritten.contains(sound) }
  expect tab.stored(:local, "logbook.unread") == save
  tab.reload()
  expect notices(tab) == []
}

test "work that belongs to no cave is announced, and costs no cave its own" {
  stray = each([
    "7",
    "[]",
    "null",
    full_entry(0),
    full_entry(201),
    full_entry(1).replace(`"hints":1`, `"hints":2`),
    `["2",{}]`,
  ])
  tab = open_with(save_text([full_entry(1), stray, full_entry(3)]))
  expect notices(tab) == [lost_unknown]
  expect save_again(tab) == save_text([full_entry(1), full_entry(3)])
}

test "a save that has no list of caves to read is announced" {
  sound = save_text([full_entry(1)])
  save = each([
    "",
    "null",
    "[]",
    `{"surveys":{}}`,
    sound.first_bytes(99),
    sound.replace("surveys", "surveyz"),
  ])
  tab = open_with(save)
  expect tab.is_visible("Cave 1 · 0 trials") and notices(tab) == [lost_unknown]
  tab.click("Dismiss")
  tab.reload()
  expect notices(tab) == [] and tab.stored(:local, "logbook.unread") == save
}

test "nothing is lost or announced if the open cave's number is all that's wrong" {
  entries = [full_entry(1), full_entry(2)]
  tab = open_with(
    save_text(entries, last_open: each("0", "201", "-2", "2.5", "null", `"2"`, "[2]"))
  )
  expect tab.is_visible("Cave 1 · 1 trial") and notices(tab) == []
  expect save_again(tab) == save_text(entries)
}

test "edited work that can be read is believed, even beside a damaged cave" {
  way = passage_text((8, 0), (3, 8))
  twice = entry_text(1, passages: [way, way]).replace(`"hints"`, `"note":"mine","hints"`)
  var entries: List<Text> = [twice, entry_text(2, is_solved: true)], expected = List<Text>()
  if each(false, true) {
    entries.push(uphill_third)
    expected.push(lost_the_echo)
  }

  tab = open_with(save_text(entries))
  expect notices(tab) == expected
  expect progress(tab)[..2] == ["Under way", "☆☆☆ Mapped"]
  tab.click("Map")
  expect hours(tab) == ["13 h", "13 h"]
}

test "the notice is announced, and stays through play and reloads until it's dismissed" {
  (first, second) = (open_with(uphill_save), open_tab("/"))
  expect first.has_text(role(:alert), lost_the_echo)
  run_trial(first, ["Crow Pot"], ["Mill Keld"])
  wait(1h)
  expect notices(first) == [lost_the_echo]
  first.reload()
  expect notices(first) == [lost_the_echo] and first.is_visible("Cave 1 · 2 trials")

  second.click(each("Dismiss", "OK"))
  expect notices(first) == [] and notices(second) == []
}

test "new damage is added to a notice that's waiting, and is announced after one that isn't" {
  tab = open_with(save_text([begun_second, uphill_third]))
  run_trial(tab, ["Crow Pot"], ["Lady Well"])
  is_dismissed = each(false, true)
  if is_dismissed { tab.click("Dismiss") }
  text = saved(tab) else panic("nothing was saved")
  store_save(tab, text.replace(spot_text((6, 0)), "0").replace("[[", "[0,["))
  tab.reload()
  named = if is_dismissed {
    "The Long Way Round couldn't be read, so that cave starts afresh."
  } else {
    "The Long Way Round and The Echo couldn't be read, so those caves start afresh."
  }

  more = "More was lost, and there's no telling which caves it was for."
  expect notices(tab) == ["Your saved work in {named} {more}"]
  expect tab.is_visible("Cave 1 · 1 trial")
}

test "damage that comes while the page is open is treated in the same way" {
  tab = open_tab("/")
  is_heard = each(true, false)
  store_save(tab, uphill_save, is_heard: is_heard)
  if is_heard { expect notices(tab) == [lost_the_echo] }
  run_trial(tab, ["Crow Pot"], ["Mill Keld"])
  expect tab.is_visible("Cave 1 · 2 trials") and notices(tab) == [lost_the_echo]
  expect tab.stored(:local, "logbook.unread") == uphill_save
}

test "two tabs that open one damaged save both keep their work" {
  (first, second) = (open_with(uphill_save), open_tab("/"))
  run_trial(first, ["Crow Pot"], ["Mill Keld"])
  run_trial(second, ["Crow Pot"], ["Mill Keld"])
  first.click("Dismiss")
  second.reload()
  expect second.is_visible("Cave 1 · 3 trials") and notices(second) == []
  expect second.stored_keys(:local) == ["logbook", "logbook.unread"]
}

test "damaged text isn't replaced while there's no room for its copy, and the game goes on" {
  tab = open_with(uphill_save)
  tab.set_storage_full(true)
  for _ in 0..2 {
    run_trial(tab, ["Crow Pot"], ["Mill Keld"])
    tab.click("Pour at Crow Pot")
  }

  expect tab.is_visible("Cave 1 · 3 trials") and saved(tab) == uphill_save

  tab.set_storage_full(false)
  tab.click("Map")
  tab.click("Clear the map")
  tab.reload()
  expect tab.is_visible("Cave 1 · 3 trials") and notices(tab) == [lost_the_echo]
  expect tab.stored(:local, "logbook.unread") == uphill_save
}

test "a damaged wild cave is still on offer" {
  tab = open_with(save_text([full_entry(12).replace("green", "grey")]))
  expect progress(tab).size == 13
}
