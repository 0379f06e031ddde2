import test_tabs { BrowserTab, css, open_tab, wait }
import ./testing/board { map_the_meeting, press_spots }
import ./testing/maps { meeting_map }
import ./testing/page { open_cave }
import ./testing/saves { open_traced }

with test_tabs

fn ledger(tab: BrowserTab) -> List<Text> { tab.texts(css(".ledger b")) }

fn open_the_meeting() -> BrowserTab {
  tab = open_tab("/")
  tab.set_frame_rate(5)
  open_cave(tab, "Meeting of the Waters")
  map_the_meeting(tab)
  tab.click("Cutaway")
  tab
}

test "with no map, the cutaway shows solid rock and not the real cave" {
  tab = open_tab("/")
  tab.click("Cutaway")
  expect tab.has_text(css(".coach"), "solid rock") and tab.count(css(".darkness")) == 0
}

test "the ledger counts every unit, for all sinkholes or for one" {
  tab = open_the_meeting()
  expect ledger(tab) == ["3,200", "3,200", "0"] and tab.count(css(".water")) == 7
  tab.type("Hour", "15")
  expect ledger(tab) == ["3,200", "1,280", "1,920"] and tab.count(css(".plume")) == 2
  tab.type("Pour into", "Rook Pot")
  tab.type("Hour", "15")
  expect ledger(tab) == ["1,600", "800", "800"] and tab.count(css(".plume")) == 1
}

test "a pulse is drawn as far down its passage as the clock says" {
  tab = open_the_meeting()
  tab.type("Pour into", "Hare Hole")
  tab.type("Hour", "3")
  expect tab.attribute(css(".pulse"), "data-units") == "1600"
  expect tab.attribute(css(".stained"), "stroke-dasharray") == "3 99"
  expect tab.attribute(css(".wake"), "stroke-dashoffset") == "0"
}

test "the film plays, pauses and starts again at its end" {
  tab = open_the_meeting()
  wait(2.1s)
  tab.click("Pause")
  paused = tab.texts(css(".clock"))
  wait(2s)
  expect tab.texts(css(".clock")) == paused and paused != ["Hour 0"]
  tab.type("Hour", "28")
  tab.click("Play")
  wait(1s)
  expect ledger(tab) == ["3,200", "3,200", "0"]
}

test "the film starts afresh, with every sinkhole, after a visit to the map" {
  tab = open_traced(5, meeting_map)
  tab.click("Cutaway")
  tab.type("Pour into", "Rook Pot")
  tab.type("Hour", "15")
  expect ledger(tab) == ["1,600", "800", "800"]

  for step in ["Map", "Cutaway"] { tab.click(step) }
  expect tab.is_visible("Pause") and tab.texts(css(".clock")) == ["Hour 0"]
  expect tab.value("Pour into") == ""
  tab.type("Hour", "15")
  expect ledger(tab) == ["3,200", "1,280", "1,920"]
}

test "dye at a dead end stays underground" {
  tab = open_tab("/")
  tab.click("Map")
  press_spots(tab, [(8, 0), (3, 8), (8, 0), (10, 4)])
  tab.click("Cutaway")
  tab.type("Hour", "20")
  expect ledger(tab) == ["1,600", "800", "800"] and tab.count(css(".held")) == 1
}
