// What's within reach on a small screen, as Chromium lays it out.
import test_tabs { BrowserTab, css, open_blank_tab }
import ./helpers { expect_in_view, traced_save }
import ./rules/network { Network }

with test_tabs

fn open_on_phone(save: Str, width: Int, height: Int) -> BrowserTab {
  tab = open_blank_tab()
  tab.add_touch_screen()
  tab.resize(width, height)
  tab.set_frame_rate(4)
  tab.store(:local, "logbook", save)
  tab.visit("/")
  tab
}

test "a phone on its side shows the hill with its tools, and swiping reaches the last chart" {
  set_time_limit(120s)
  (width, height) = each((667, 375), (844, 390))
  tab = open_on_phone(traced_save(8, Network {}), width, height)
  tab.click("Map")
  boxes = tab.bounding_boxes(css(".stage, .coach, .controls button"))
  expect boxes.size == 11
  expect_in_view(boxes, F64(width), F64(height))

  tab.finger_down(css(".board"), 210.0, 288.0)
  tab.finger_move(css(".board"), 326.0, 404.0)
  tab.finger_up()
  expect tab.texts(css(".hours")) == ["4 h"]

  // Each swipe goes up the right of the screen.
  drawn = tab.stored(:local, "logbook")
  var last_chart = tab.bounding_boxes(css(".chart")).last() else panic("there's no chart")
  for _ in 0..20 {
    if last_chart.y + last_chart.height <= F64(height) { break }
    page = tab.bounding_box(css(".page"))
    (x, y) = (page.width - 60.0, F64(height) - 40.0 - page.y)
    tab.finger_down(css(".page"), x, y)
    tab.finger_move(css(".page"), x, y - 160.0)
    tab.finger_up()
    last_chart = tab.bounding_boxes(css(".chart")).last() else panic("there's no chart")
  }

  expect_in_view([last_chart], F64(width), F64(height))
  expect tab.stored(:local, "logbook") == drawn
}

test "Erase is all on a small upright phone's screen" {
  set_time_limit(120s)
  tab = open_on_phone(traced_save(8, Network {}), 390, 800)
  tab.click("Map")
  for (width, height) in [(360, 640), (375, 629), (320, 700), (320, 568)] {
    tab.resize(width, height)
    erase = tab.bounding_box("Erase")
    expect erase.x + erase.width <= F64(width) and not tab.overflows_horizontally(css("html"))
  }
}
