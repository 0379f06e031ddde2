// Where the map's labels and passages are drawn, as Chromium lays them out.
import test_tabs { BoundingBox, BrowserTab, css, open_tab }
import ../helpers { press_spots, run_trial }
import ../rules/grid { spot }
import ./layout { Point, point }

with test_tabs

// A phone's labels are larger beside the hill than a desk's.
const windows = [(1280, 800), (360, 740)]

fn open_map(window: (Int, Int)) -> BrowserTab {
  tab = open_tab("/")
  tab.resize(window.0, window.1)
  run_trial(tab, ["Crow Pot"], ["Lady Well", "Mill Keld"])
  tab.click("Map")
  tab
}

// Each match's box, in the picture's units.
fn boxes(tab: BrowserTab, selector: Str) -> List<BoundingBox> {
  board = tab.bounding_box(css(".board"))
  scale = layout.width / board.width
  tab.bounding_boxes(css(selector)).map(it => BoundingBox {
    x: (it.x - board.x) * scale,
    y: (it.y - board.y) * scale,
    width: it.width * scale,
    height: it.height * scale,
  })
}

fn center(box: BoundingBox) -> Point { point(box.x + box.width / 2.0, box.y + box.height / 2.0) }

fn box_round(at: Point, wide: F64, high: F64) -> BoundingBox {
  BoundingBox { x: at.x - wide / 2.0, y: at.y - high / 2.0, width: wide, height: high }
}

fn fine_course(passage: Passage) -> List<Point> {
  List.filled_by(401, i => along(passage, F64(i) / 400.0))
}

// Text is set on whole pixels, and one of a phone's is three units.
fn is_at(label: BoundingBox, at: Point) -> Bool { center(label).distance(at) < 3.0 }

fn lies_on(label: BoundingBox, passage: Passage) -> Bool {
  fine_course(passage).any(it => is_at(label, it))
}

test "two passages that cross at their middles both show their hours, and the crossing" {
  tab = open_map(each(windows))
  press_spots(tab, [(8, 0), (5, 2), (10, 6), (11, 8), (8, 0), (9, 2), (6, 6), (3, 8)])
  expect tab.texts(css(".hours")) == ["5 h", "9 h", "3 h", "3 h", "7 h", "5 h"]
  labels = boxes(tab, ".hours")
  crossing = box_round(point(529.0, 404.0), 11.0, 11.0)
  for i, label in labels {
    expect not label.overlaps(crossing) and not labels[..i].any(it => it.overlaps(label))
  }

  expect lies_on(labels[1], Passage { from: spot(5, 2), to: spot(10, 6) })
  expect lies_on(labels[4], Passage { from: spot(9, 2), to: spot(6, 6) })
  expect tab.texts(css(".prediction"))
    == ["Your map gives 800 at 15 h", "Your map gives 800 at 17 h"]
}

test "a label doesn't hide a chamber that its passage runs over" {
  tab = open_map(each(windows))
  press_spots(tab, [(8, 0), (6, 4), (3, 8), (5, 2), (7, 6)])
  expect tab.texts(css(".hours")) == ["6 h", "7 h", "6 h"]
  labels = boxes(tab, ".hours")
  expect not boxes(tab, ".chamber").any(chamber => labels.any(it => it.overlaps(chamber)))
  expect is_at(labels[0], point(500.0, 288.0)) and is_at(labels[1], point(355.0, 520.0))
  expect lies_on(labels[2], Passage { from: spot(5, 2), to: spot(7, 6) })
  expect tab.texts(css(".prediction")) == ["Your map gives 1,600 at 13 h"]
}
