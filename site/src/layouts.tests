// What's in view and within reach at each size, as Chromium lays it out.
import test_tabs { BoundingBox, BrowserTab, css, open_tab }
import ./rules/atlas { cave_numbered }
import ./rules/grid { spot }
import ./rules/model { joining }
import ./rules/network { Network }
import ./testing/board { on_spot, press_spots, slide, step_to_spot, touch }
import ./testing/maps { master_map }
import ./testing/page { hours, notices, open_cave }
import ./testing/saves {
  full_entry, open_traced, open_with, save_text, saved, store_save, traced_save,
}

with test_tabs

// Each of these is wholly in the window, and none is over another.
fn expect_in_view(boxes: [BoundingBox], width: F64, height: F64) {
  for i, box in boxes {
    expect box.x >= 0.0 and box.x + box.width <= width
    expect box.y >= 0.0 and box.y + box.height <= height
    expect not boxes[..i].any(it => it.overlaps(box))
  }
}

fn open_on_phone(save: Str, width: Int, height: Int) -> BrowserTab {
  tab = open_with(save, window: (width, height), has_touch: true)
  tab.set_frame_rate(4)
  tab
}

test "every step fits a phone" {
  set_time_limit(120s)
  tab = open_tab("/")
  tab.resize(360, 740)
  open_cave(tab, "The Master Cave")
  for step in ["Trace", "Map", "Cutaway"] {
    tab.click(step)
    expect not tab.overflows_horizontally(css("html"))
  }
}

test "a phone on its side shows the hill with its tools, and swiping reaches the last chart" {
  set_time_limit(120s)
  (width, height) = each((667, 375), (844, 390))
  tab = open_on_phone(traced_save(8, Network {}), width, height)
  tab.click("Map")
  boxes = tab.bounding_boxes(css(".stage, .coach, .controls button"))
  expect boxes.size == 11
  expect_in_view(boxes, F64(width), F64(height))

  touch(tab, on_spot(2, 2))
  slide(tab, on_spot(4, 4))
  tab.finger_up()
  expect hours(tab) == ["4 h"]

  // Each swipe goes up the right of the screen.
  drawn = saved(tab)
  var last_chart = tab.bounding_boxes(css(".chart")).last() else panic("there's no chart")
  for _ in 0..20 {
    if last_chart.y + last_chart.height <= F64(height) { break }
    page = tab.bounding_box(css(".page"))
    (x, y) = (page.width - 60.0, F64(height) - 40.0 - page.y)
    tab.finger_down(css(".page"), x, y)
    tab.finger_move(css(".page"), x, y - 160.0)
    tab.finger_up()
    last_chart = tab.bounding_boxes(css(".chart")).last() else panic("there's no chart")
  }

  expect_in_view([last_chart], F64(width), F64(height))
  expect saved(tab) == drawn
}

test "a wide window is laid out as a phone on its side up to 512 pixels high, and no further" {
  set_time_limit(120s)
  tab = open_traced(1, Network {})
  height = each(512, 513)
  tab.resize(1280, height)
  (hill, tools) = (tab.bounding_box(css(".stage")), tab.bounding_box(css(".controls")))
  notebook = tab.bounding_box(css(".notebook"))
  if height == 512 {
    expect tools.x >= hill.x + hill.width
    expect notebook.y >= hill.y + hill.height and notebook.y >= tools.y + tools.height
  } else {
    expect tools.y >= hill.y + hill.height and tools.x == hill.x
    expect notebook.x >= hill.x + hill.width and notebook.y == hill.y
  }
}

test "Erase is all on a small upright phone's screen" {
  set_time_limit(120s)
  tab = open_on_phone(traced_save(8, Network {}), 390, 800)
  tab.click("Map")
  for (width, height) in [(360, 640), (375, 629), (320, 700), (320, 568)] {
    tab.resize(width, height)
    erase = tab.bounding_box("Erase")
    expect erase.x + erase.width <= F64(width) and not tab.overflows_horizontally(css("html"))
  }
}

const upright = [(320, 568), (320, 700), (340, 640), (360, 640), (375, 629), (390, 600), (600, 900)]
const on_its_side = [(568, 320), (640, 360), (667, 375), (740, 360), (844, 390), (932, 430)]

// Goes through each set of controls that the page has, and its longest lines.
fn tour(tab: BrowserTab, check: fn()) {
  check()
  for step in ["Pour at Cat Hole", "Watch Black Keld", "Pour the dye"] { tab.click(step) }
  check()
  for step in ["Map", "Follow Gaping Ann", "Move"] { tab.click(step) }
  check()
  press_spots(tab, [(8, 3)])
  step_to_spot(tab, 11, 4)
  step_to_spot(tab, 4, 4)
  expect tab.has_text(css(".coach"), "will merge")
  check()
  for step in ["Test my map", "Pause"] { tab.click(step) }
  expect tab.is_visible("The real cave")
  check()
}

fn expect_none_cut_off(tab: BrowserTab, within: Str) {
  for (width, height) in upright[..] + on_its_side {
    tab.resize(width, height)
    expect not tab.overflows_horizontally(css("html, dialog"))
    for box in tab.bounding_boxes(css("{within} :is(button, input, select, summary)")) {
      expect box.x >= 0.0 and box.x + box.width <= F64(width)
    }
  }
}

test "from 320 pixels wide, no control is cut off at the side, in any step or dialog" {
  set_time_limit(120s)
  tab = open_on_phone(traced_save(8, cave_numbered(8).network), 390, 800)
  tour(tab, () => expect_none_cut_off(tab, ".page"))
  for (opener, closer) in [("Caves", "Close"), ("How to play", "Back to the hill")] {
    tab.click(opener)
    expect_none_cut_off(tab, "dialog")
    tab.click(closer)
  }
}

test "any phone on its side shows the hill, its line and all of each step's controls together" {
  set_time_limit(120s)
  tab = open_on_phone(traced_save(8, cave_numbered(8).network), 667, 375)
  parts = css(".stage, .coach, header button, :is(.caption, .controls) :is(button, input, select)")
  tour(
    tab,
    () => for (width, height) in on_its_side {
      tab.resize(width, height)
      tab.scroll_by(css("html"), 0.0, -5000.0)
      expect_in_view(tab.bounding_boxes(parts), F64(width), F64(height))
    },
  )
}

test "a notice that names every cave leaves room to play on a phone" {
  set_time_limit(120s)
  tab = open_with(save_text(List.filled_by(200, i => full_entry(i + 1).replace("green", "grey"))))
  tab.resize(360, 740)
  for covered in [".stage", ".controls"] {
    expect not tab.bounding_box(css(".toast")).overlaps(tab.bounding_box(css(covered)))
  }

  tab.click("Dismiss")
  expect notices(tab) == []
}

// This has at least six routes from Gaping Ann to each spring, and much that's wrong at each.
const crowded_map = joining([
  spot(5, 0), spot(9, 1), spot(3, 2), spot(12, 4), spot(1, 5), spot(10, 6), spot(3, 8), spot(8, 8),
  spot(13, 8),
])

fn expect_charts_beside_map(tab: BrowserTab) {
  (charts, notebook) =
    (tab.bounding_boxes(css(".followed .chart")), tab.bounding_box(css(".notebook")))
  expect charts.size == 3
  expect charts.all(it => it.y >= notebook.y and it.y + it.height <= notebook.y + notebook.height)
  expect_in_view(charts + tab.bounding_boxes(css(".stage, #chosen-route")), 1366.0, 768.0)
}

test "at a desk, the followed sinkhole's charts are beside the map, whichever route is chosen" {
  set_time_limit(120s)
  tab = open_traced(8, each(master_map, crowded_map))
  tab.resize(1366, 768)

  // A sheet that was folded away is shown all the same.
  tab.click(css("h3", text: "From Gaping Ann"))
  tab.click("Follow Gaping Ann")
  expect_charts_beside_map(tab)
  for spring in ["River Head", "Black Keld"] {
    tab.press_in(css("[aria-label='To {spring}'] li:last-child .route"), "enter")
    expect tab.count(css(".mark")) == 1
    expect_charts_beside_map(tab)
  }
}

fn expect_chart_under_tools(tab: BrowserTab, others: Str) {
  expect tab.count(css(".segmented button")) == 4
  boxes = tab.bounding_boxes(css(".stage, .controls, .entry:has(.mark), {others}"))
  expect boxes.size == 4
  expect_in_view(boxes, 390.0, 800.0)
}

test "on a phone, the map, the tools and the chosen route's chart are in view together" {
  set_time_limit(120s)
  tab = open_with(traced_save(8, master_map), window: (390, 800), has_touch: each(true, false))
  for step in ["Map", "Follow Gaping Ann"] { tab.click(step) }
  tab.tap(css("[aria-label='To River Head'] .route"))
  expect tab.texts(css(".entry:has(.mark) :is(strong, .mark)")) == ["River Head", "15 h"]
  expect_chart_under_tools(tab, "#chosen-route")
  expect not tab.overflows_horizontally(css("html"))

  // The reason for a refusal isn't left under the hill.
  press_spots(tab, [(6, 4), (9, 4)])
  expect_chart_under_tools(tab, ".complaint")

  // Nor is the warning of a merge.
  tab.click("Move")
  press_spots(tab, [(8, 3)])
  step_to_spot(tab, 4, 4)
  tab.scroll_by(css("html"), 0.0, 300.0)
  expect tab.has_text(css(".coach"), "will merge")
  expect_chart_under_tools(tab, ".coach")
  tab.press("escape")

  store_save(tab, traced_save(8, crowded_map))
  for spring in ["Last Well", "Black Keld"] {
    tab.press_in(css("[aria-label='To {spring}'] li:nth-child(6) .route"), "enter")
    expect tab.texts(css(".entry:has(.mark) strong")) == [spring]
    expect_chart_under_tools(tab, "#chosen-route")
  }
}
