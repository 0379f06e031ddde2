// Using the map by pointer, by finger and by keyboard. A spot is written as (across, down).
import test_tabs { BrowserTab, css }
import ../picture/geometry { Point, point }

// The grid, in the picture's units. It's written out again here, so that tests notice if it moves.
const top_left = point(94.0, 172.0)
pub const square = 58.0

// The point that's right on a spot, or this far to the right of it and below it.
pub fn on_spot(column: Int, row: Int, right: F64 = 0.0, below: F64 = 0.0) -> Point {
  point(top_left.x + square * F64(column) + right, top_left.y + square * F64(row) + below)
}

pub fn halfway(from: (Int, Int), to: (Int, Int), below: F64 = 0.0) -> Point {
  (start, end) = (on_spot(from.0, from.1), on_spot(to.0, to.1))
  point((start.x + end.x) / 2.0, (start.y + end.y) / 2.0 + below)
}

// Whether the one shape that matches is drawn right on this spot.
pub fn is_on_spot(tab: BrowserTab, selector: Str, column: Int, row: Int) -> Bool {
  at = on_spot(column, row)
  tab.attribute(css(selector), "transform") == "translate({at.x.to_fixed(1)} {at.y.to_fixed(1)})"
}

pub fn point_at(tab: BrowserTab, at: Point) { tab.point_at(css(".board"), at.x, at.y) }

pub fn point_at_spot(tab: BrowserTab, column: Int, row: Int) { point_at(tab, on_spot(column, row)) }

pub fn click_at(tab: BrowserTab, at: Point) {
  point_at(tab, at)
  tab.pointer_down()
  tab.pointer_up()
}

pub fn begin_drag(tab: BrowserTab, from: (Int, Int), to: (Int, Int)) {
  point_at_spot(tab, from.0, from.1)
  tab.pointer_down()
  point_at_spot(tab, to.0, to.1)
}

pub fn drag(tab: BrowserTab, from: (Int, Int), to: (Int, Int)) {
  begin_drag(tab, from, to)
  tab.pointer_up()
}

pub fn touch(tab: BrowserTab, at: Point, finger: Int = 1) {
  tab.finger_down(css(".board"), at.x, at.y, finger: finger)
}

// Moves the first finger.
pub fn slide(tab: BrowserTab, to: Point) { tab.finger_move(css(".board"), to.x, to.y) }

// Moves the keyboard's aim to a spot of the map.
pub fn step_to_spot(tab: BrowserTab, column: Int, row: Int) {
  tab.focus(css(".board"))
  if tab.count(css(".aim")) == 0 { tab.press("up") }
  (x, y) = (tab.attribute(css(".aim"), "transform") else panic("there's no aim")).cut(' ')
  across = column - squares(x.replace("translate(", ""), top_left.x)
  down = row - squares((y else "").replace(")", ""), top_left.y)
  for _ in 0..across.abs() {
    tab.press(if across < 0 { "left" } else { "right" })
  }

  for _ in 0..down.abs() {
    tab.press(if down < 0 { "up" } else { "down" })
  }
}

fn squares(position: Str, origin: F64) -> Int {
  units = position.to_float() else panic("the aim's transform has another form")
  ((units - origin) / square).round().to_int_clamped(0, 14)
}

// Presses each of these spots in turn, which with the passage tool draws a route through them.
pub fn press_spots(tab: BrowserTab, spots: [(Int, Int)]) {
  for (column, row) in spots {
    step_to_spot(tab, column, row)
    tab.press("enter")
  }
}

// Draws the real network of the fifth cave, "Meeting of the Waters".
pub fn map_the_meeting(tab: BrowserTab) {
  tab.click("Map")
  press_spots(tab, [(3, 1), (5, 3), (6, 5), (3, 8)])
  press_spots(tab, [(10, 1), (8, 2), (5, 3)])
  press_spots(tab, [(8, 2), (12, 5), (10, 8)])
  tab.click("Pool")
  press_spots(tab, [(6, 5)])
}
