// Steps that several page tests share.
import test_tabs { BrowserTab, css }

// Pours at each sinkhole, watches each spring and skips the wait.
pub fn run_trial(tab: BrowserTab, sinkholes: [Str], springs: [Str]) {
  for sinkhole in sinkholes { tab.click("Pour at {sinkhole}") }
  for spring in springs { tab.click("Watch {spring}") }
  tab.click("Pour the dye")
  tab.click("Skip to the end")
}

// Moves the keyboard's aim to a spot of the map, and presses Enter there.
fn press_spot(tab: BrowserTab, column: Int, row: Int) {
  tab.focus(css(".board"))
  if tab.count(css(".aim")) == 0 { tab.press("up") }
  (x, y) = (tab.attribute(css(".aim"), "transform") else panic("there's no aim")).cut(' ')
  across = column - squares(x.replace("translate(", ""), 94.0)
  down = row - squares((y else "").replace(")", ""), 172.0)
  for _ in 0..across.abs() {
    tab.press(if across < 0 { "left" } else { "right" })
  }

  for _ in 0..down.abs() {
    tab.press(if down < 0 { "up" } else { "down" })
  }

  tab.press("enter")
}

fn squares(position: Str, origin: F64) -> Int {
  units = position.to_float() else panic("the aim's transform has another form")
  ((units - origin) / 58.0).round().to_int_clamped(0, 14)
}

// Presses each of these spots in turn, which with the passage tool draws a route through them.
pub fn press_spots(tab: BrowserTab, spots: [(Int, Int)]) {
  for (column, row) in spots { press_spot(tab, column, row) }
}

pub fn open_cave(tab: BrowserTab, name: Str) {
  tab.click("Caves")
  tab.click(css(".caves strong", text: name))
}

// Draws the real network of the fifth cave, "Meeting of the Waters".
pub fn map_the_meeting(tab: BrowserTab) {
  tab.click("Map")
  press_spots(tab, [(3, 1), (5, 3), (6, 5), (3, 8)])
  press_spots(tab, [(10, 1), (8, 2), (5, 3)])
  press_spots(tab, [(8, 2), (12, 5), (10, 8)])
  tab.click("Pool")
  press_spots(tab, [(6, 5)])
}

pub fn number(tab: BrowserTab, selector: Str, attribute: Str) -> F64 {
  tab.attribute(css(selector), attribute)?.to_float() else panic("{attribute} isn't a number")
}

// The hour on which a chart's bar is centered. The axis starts at 22, with 11.6 to an hour.
pub fn bar_hour(tab: BrowserTab, selector: Str) -> Int {
  middle = number(tab, selector, "x") + number(tab, selector, "width") / 2.0
  ((middle - 22.0) / 11.6).round().to_int_clamped(-1, 99)
}
