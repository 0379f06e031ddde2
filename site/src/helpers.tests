// Steps that several page tests share.
import test_tabs { BoundingBox, BrowserTab, css, open_tab }
import ./rules/named_caves { network }

// Pours at each sinkhole, watches each spring and skips the wait.
pub fn run_trial(tab: BrowserTab, sinkholes: [Str], springs: [Str]) {
  for sinkhole in sinkholes { tab.click("Pour at {sinkhole}") }
  for spring in springs { tab.click("Watch {spring}") }
  tab.click("Pour the dye")
  tab.click("Skip to the end")
}

// Moves the keyboard's aim to a spot of the map.
pub fn step_to_spot(tab: BrowserTab, column: Int, row: Int) {
  tab.focus(css(".board"))
  if tab.count(css(".aim")) == 0 { tab.press("up") }
  (x, y) = (tab.attribute(css(".aim"), "transform") else panic("there's no aim")).cut(' ')
  across = column - squares(x.replace("translate(", ""), 94.0)
  down = row - squares((y else "").replace(")", ""), 172.0)
  for _ in 0..across.abs() {
    tab.press(if across < 0 { "left" } else { "right" })
  }

  for _ in 0..down.abs() {
    tab.press(if down < 0 { "up" } else { "down" })
  }
}

fn squares(position: Str, origin: F64) -> Int {
  units = position.to_float() else panic("the aim's transform has another form")
  ((units - origin) / 58.0).round().to_int_clamped(0, 14)
}

// Presses each of these spots in turn, which with the passage tool draws a route through them.
pub fn press_spots(tab: BrowserTab, spots: [(Int, Int)]) {
  for (column, row) in spots {
    step_to_spot(tab, column, row)
    tab.press("enter")
  }
}

pub fn point_at_spot(tab: BrowserTab, column: Int, row: Int) {
  tab.point_at(css(".board"), 94.0 + 58.0 * F64(column), 172.0 + 58.0 * F64(row))
}

pub fn begin_drag(tab: BrowserTab, from: (Int, Int), to: (Int, Int)) {
  point_at_spot(tab, from.0, from.1)
  tab.pointer_down()
  point_at_spot(tab, to.0, to.1)
}

pub fn open_cave(tab: BrowserTab, name: Str) {
  tab.click("Caves")
  tab.click(css(".caves strong", text: name))
}

// Draws the real network of the fifth cave, "Meeting of the Waters".
pub fn map_the_meeting(tab: BrowserTab) {
  tab.click("Map")
  press_spots(tab, [(3, 1), (5, 3), (6, 5), (3, 8)])
  press_spots(tab, [(10, 1), (8, 2), (5, 3)])
  press_spots(tab, [(8, 2), (12, 5), (10, 8)])
  tab.click("Pool")
  press_spots(tab, [(6, 5)])
}

// The line under the hill.
pub fn line(tab: BrowserTab) -> Text { tab.texts(css(".coach"))[0] }

pub fn number(tab: BrowserTab, selector: Str, attribute: Str) -> F64 {
  tab.attribute(css(selector), attribute)?.to_float() else panic("{attribute} isn't a number")
}

// The hour on which a chart's bar is centered. The axis starts at 22, with 11.6 to an hour.
pub fn bar_hour(tab: BrowserTab, selector: Str) -> Int {
  middle = number(tab, selector, "x") + number(tab, selector, "width") / 2.0
  ((middle - 22.0) / 11.6).round().to_int_clamped(-1, 99)
}

// Each of these is wholly in the window, and none is over another.
pub fn expect_in_view(boxes: [BoundingBox], width: F64, height: F64) {
  for i, box in boxes {
    expect box.x >= 0.0 and box.x + box.width <= width
    expect box.y >= 0.0 and box.y + box.height <= height
    expect not boxes[..i].any(it => it.overlaps(box))
  }
}

// These maps each have something wrong. They're of caves 5, 8, 3, 1 and 7.
pub const meeting_map = network(
  [[(3, 1), (5, 3), (6, 5), (3, 8)], [(10, 1), (8, 2), (12, 5), (10, 8)], [(8, 2), (8, 3)]],
  pools: [(6, 5)],
)

pub const master_map = network(
  [[(2, 2), (4, 4), (2, 6), (3, 8)], [(5, 0), (6, 2), (4, 4), (7, 6), (8, 8)], [(6, 2), (8, 3)]],
  pools: [(2, 6)],
)

pub const echo_map = network([[(5, 0), (6, 2), (7, 6), (9, 8)], [(6, 2), (10, 4), (7, 6)]])

pub const thirds_map = network([
  [(8, 0), (9, 2)],
  [(8, 0), (11, 3)],
  [(8, 0), (4, 1)],
  [(9, 2), (8, 5)],
  [(11, 3), (8, 5), (3, 8)],
  [(4, 1), (3, 8)],
])

pub const lakes_map = network([[(4, 0), (4, 3), (2, 8)], [(4, 3), (7, 5), (8, 8)]], pools: [(4, 3)])
