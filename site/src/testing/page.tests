// Steps that several tests take on the page, and things that they read from it.
import test_tabs { BrowserTab, css, open_tab }
import ../picture/geometry { Point, point }

// Pours at each sinkhole, watches each spring and skips the wait.
pub fn run_trial(tab: BrowserTab, sinkholes: [Str], springs: [Str]) {
  for sinkhole in sinkholes { tab.click("Pour at {sinkhole}") }
  for spring in springs { tab.click("Watch {spring}") }
  tab.click("Pour the dye")
  tab.click("Skip to the end")
}

// The first cave, traced and in the Map step. All dye from (8, 0) reaches (3, 8) at hour 13.
pub fn open_first_map() -> BrowserTab {
  tab = open_tab("/")
  run_trial(tab, ["Crow Pot"], ["Lady Well"])
  tab.click("Map")
  tab
}

pub fn open_cave(tab: BrowserTab, name: Str) {
  tab.click("Caves")
  tab.click(css(".caves strong", text: name))
}

// The line under the hill.
pub fn line(tab: BrowserTab) -> Text { tab.texts(css(".coach"))[0] }

pub fn notices(tab: BrowserTab) -> List<Text> { tab.texts(css(".toast > span")) }

// The hours on the map's labels.
pub fn hours(tab: BrowserTab) -> List<Text> { tab.texts(css(".hours")) }

pub fn number(tab: BrowserTab, selector: Str, attribute: Str) -> F64 {
  tab.attribute(css(selector), attribute)?.to_float() else panic("{attribute} isn't a number")
}

// The hour on which a chart's bar is centered. The axis starts at 22, with 11.6 to an hour.
pub fn bar_hour(tab: BrowserTab, selector: Str) -> Int {
  middle = number(tab, selector, "x") + number(tab, selector, "width") / 2.0
  ((middle - 22.0) / 11.6).round().to_int_clamped(-1, 99)
}

// The unbroken lines of a path. One that is closed ends where it began.
pub fn lines_of(path: Str) -> List<List<Point>> {
  path.split('M').list()[1..].map(line => {
    var points = line.split('L').map(piece => {
      numbers = piece.words().filter_map(it => it.to_float())
      point(numbers[0], numbers[1])
    })

    if line.contains("Z") { points.push(points[0]) }
    points
  })
}

pub fn path_of(tab: BrowserTab, selector: Str) -> Text {
  tab.attribute(css(selector), "d") else panic("{selector} isn't a path")
}
