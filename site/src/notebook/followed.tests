// What's in view while a sinkhole is followed, as Chromium lays it out.
import test_tabs { BrowserTab, css, open_blank_tab }
import ../rules/grid { spot }
import ../rules/model { joining }
import ../testing/board { press_spots, step_to_spot }
import ../testing/maps { master_map }
import ../testing/page { expect_in_view }
import ../testing/saves { open_traced, open_with, store_save, traced_save }

with test_tabs

// This has at least six routes from Gaping Ann to each spring, and much that's wrong at each.
const crowded_map = joining([
  spot(5, 0), spot(9, 1), spot(3, 2), spot(12, 4), spot(1, 5), spot(10, 6), spot(3, 8), spot(8, 8),
  spot(13, 8),
])

fn expect_charts_beside_map(tab: BrowserTab) {
  (charts, notebook) =
    (tab.bounding_boxes(css(".followed .chart")), tab.bounding_box(css(".notebook")))
  expect charts.size == 3
  expect charts.all(it => it.y >= notebook.y and it.y + it.height <= notebook.y + notebook.height)
  expect_in_view(charts + tab.bounding_boxes(css(".stage, #chosen-route")), 1366.0, 768.0)
}

test "at a desk, the followed sinkhole's charts are beside the map, whichever route is chosen" {
  set_time_limit(120s)
  tab = open_traced(8, each(master_map, crowded_map))
  tab.resize(1366, 768)

  // A sheet that was folded away is shown all the same.
  tab.click(css("h3", text: "From Gaping Ann"))
  tab.click("Follow Gaping Ann")
  expect_charts_beside_map(tab)
  for spring in ["River Head", "Black Keld"] {
    tab.press_in(css("[aria-label='To {spring}'] li:last-child .route"), "enter")
    expect tab.count(css(".mark")) == 1
    expect_charts_beside_map(tab)
  }
}

fn expect_chart_under_tools(tab: BrowserTab, others: Str) {
  expect tab.count(css(".segmented button")) == 4
  boxes = tab.bounding_boxes(css(".stage, .controls, .entry:has(.mark), {others}"))
  expect boxes.size == 4
  expect_in_view(boxes, 390.0, 800.0)
}

test "on a phone, the map, the tools and the chosen route's chart are in view together" {
  set_time_limit(120s)
  tab = open_with(traced_save(8, master_map), window: (390, 800), has_touch: each(true, false))
  for step in ["Map", "Follow Gaping Ann"] { tab.click(step) }
  tab.tap(css("[aria-label='To River Head'] .route"))
  expect tab.texts(css(".entry:has(.mark) :is(strong, .mark)")) == ["River Head", "15 h"]
  expect_chart_under_tools(tab, "#chosen-route")
  expect not tab.overflows_horizontally(css("html"))

  // The reason for a refusal isn't left under the hill.
  press_spots(tab, [(6, 4), (9, 4)])
  expect_chart_under_tools(tab, ".complaint")

  // Nor is the warning of a merge.
  tab.click("Move")
  press_spots(tab, [(8, 3)])
  step_to_spot(tab, 4, 4)
  tab.scroll_by(css("html"), 0.0, 300.0)
  expect tab.has_text(css(".coach"), "will merge")
  expect_chart_under_tools(tab, ".coach")
  tab.press("escape")

  store_save(tab, traced_save(8, crowded_map))
  for spring in ["Last Well", "Black Keld"] {
    tab.press_in(css("[aria-label='To {spring}'] li:nth-child(6) .route"), "enter")
    expect tab.texts(css(".entry:has(.mark) strong")) == [spring]
    expect_chart_under_tools(tab, "#chosen-route")
  }
}
