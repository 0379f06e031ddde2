import test_tabs { css, open_tab, wait }
import ../rules/atlas { CaveNumber, cave_numbered }
import ../rules/model { modeled_pulses }
import ../testing/board { press_spots }
import ../testing/page { bar_hour, number, open_cave, run_trial }
import ../testing/saves { fresh_save, open_with }

with test_tabs

test "the notebook shows a pulse at its hour, and rules out the other spring" {
  tab = open_tab("/")
  expect tab.texts(css(".tally")) == ["no dye poured yet"]
  run_trial(tab, ["Crow Pot"], ["Lady Well"])
  expect tab.texts(css(".finding")) == ["1,600 at 13 h", "nothing: it all came out elsewhere"]
  expect tab.texts(css(".tally")) == ["1,600 of 1,600 units found"]
  expect tab.is_visible("Cave 1 · 1 trial")

  // The bar is centered on hour 13, and reaches the line marked "all".
  expect bar_hour(tab, ".dye-green .measured") == 13 and number(tab, ".measured", "y") == 12.0
  expect tab.texts(css(".peak")) == ["1600"]
}

test "watching the wrong spring finds nothing, and gives nothing away" {
  tab = open_tab("/")
  run_trial(tab, ["Crow Pot"], ["Mill Keld"])
  expect tab.texts(css(".finding")) == ["not watched yet", "nothing"]
  expect tab.texts(css(".tally")) == ["0 of 1,600 units found"] and tab.count(css(".chart")) == 0
}

test "the notebook doesn't run ahead of the trial's clock" {
  tab = open_tab("/")
  tab.set_frame_rate(10)
  for step in ["Pour at Crow Pot", "Watch Lady Well", "Pour the dye"] { tab.click(step) }
  wait(2s)
  expect tab.texts(css(".finding")) == ["nothing so far", "not watched yet"]
  wait(1s)
  expect tab.texts(css(".finding")) == ["1,600 at 13 h", "not watched yet"]
}

test "half a dose is drawn at its own line, and a quarter is half as tall as a whole" {
  tab = open_tab("/")
  open_cave(tab, "The Long Way Round")
  run_trial(tab, ["Fox Hole"], ["Otter Rise"])
  expect number(tab, ".measured", "height").is_near(54.0 * (0.5).sqrt(), 0.01)

  // A quarter of the dose goes to Otter Rise, and the rest into dead ends.
  tab.click("Map")
  press_spots(tab, [(6, 0), (8, 2), (11, 8), (6, 0), (4, 2), (4, 2), (8, 2), (6, 4), (6, 4)])
  expect bar_hour(tab, ".predicted") == 13 and number(tab, ".predicted", "height") == 27.0 + 1.0
}

test "the charts mark the hour that the cutaway is showing" {
  tab = open_tab("/")
  run_trial(tab, ["Crow Pot"], ["Lady Well"])
  expect tab.count(css(".cursor")) == 0
  tab.click("Cutaway")
  tab.type("Hour", "5")
  expect tab.attribute(css(".cursor"), "d") == "M 80 4 V 66"
}

test "a wild cave's late pulse is written down, counted and drawn to its last hour" {
  tab = open_with(fresh_save(11))
  run_trial(tab, ["Fox Gill"], ["Sedge Keld"])
  expect tab.texts(css(".finding"))[1] == "1,600 over 16–28 h"
  expect tab.texts(css(".tally"))[2] == "1,600 of 1,600 units found"

  cave = cave_numbered(11)
  (fox_gill, sedge_keld) = (cave.hill.sinkholes[2].spot, cave.hill.springs[1].spot)
  pulses = modeled_pulses(cave.hill, cave.network, fox_gill, sedge_keld)
  expect tab.count(css(".measured")) == 13
  for hour in 16..=28 {
    bar = ".measured:nth-of-type({hour - 15})"
    expect bar_hour(tab, bar) == hour
    expect number(tab, bar, "height").is_near(54.0 * (F64(pulses[hour]) / 1600.0).sqrt(), 0.01)
  }
}

test "the units in each hour of a tail can be read without a mouse" {
  tab = open_tab("/")
  open_cave(tab, "Still Water")
  run_trial(tab, ["Bell Pot"], ["Moss Keld", "Fern Spout"])
  expect tab.texts(css(".finding"))[0] == "800 over 15–21 h" and tab.count(css(".hourly")) == 1
  tab.press_in(css(".hourly summary"), "enter")
  expect tab.texts(css(".hourly li")) == [
    "280 at 15 h", "160 at 16 h", "120 at 17 h", "80 at 18 h", "80 at 19 h", "40 at 20 h",
    "40 at 21 h",
  ]
}

test "every hour that a logger caught is written down, within the keyboard's reach" {
  cave_number = CaveNumber(each(1..=12))
  cave = cave_numbered(cave_number)
  (sinkhole, springs) = (cave.hill.sinkholes[0], cave.hill.springs[..2])
  tab = open_with(fresh_save(cave_number))
  run_trial(tab, [sinkhole.name], [springs[0].name, springs[1].name])

  for i, spring in springs {
    entry = ".entry:nth-of-type({i + 1})"
    if tab.count(css("{entry} summary")) > 0 { tab.press_in(css("{entry} summary"), "enter") }
    written = tab.texts(css("{entry} .finding, {entry} li"))
      .flat_map(it => it.split_text(", ").map(item => Text(item)))
    for hour, units in modeled_pulses(cave.hill, cave.network, sinkhole.spot, spring.spot) {
      expect units == 0 or written.has("{units.with_commas()} at {hour} h")
    }
  }
}

test "the field guide has a sketch for each lesson" {
  tab = open_tab("/")
  expect tab.texts(css(".lesson strong")) == [
    "A late pulse.",
    "Half a dose.",
    "Two pulses.",
    "A fading tail.",
    "Overlapping tails.",
    "Two pools in a row.",
  ]

  expect tab.count(css(".lesson:last-child ellipse")) == 2
  expect tab.count(css(".lesson:last-child rect")) == 13
}
