// The sinkholes and the springs, with the streams that run into and out of them.
import ../rules/grid { Spot, last_row }
import ./geometry { Point, point }
import ./layout { point_of, translation }

// Things on the east side of the hill are drawn as mirror images of those on the west.
pub fn facing(place: Spot) -> Text {
  translation(place) + (if place.column > 6 { " scale(-1 1)" } else { "" })
}

const beck = "M -74 -68 C -96 -56 -46 -56 -58 -44 S -14 -40 -6 -20"

// A stream on the moor, which is drawn behind the hill.
pub view Beck(sinkhole: Spot) {
  <g transform={facing(sinkhole)}>
    <path class="beck" d={beck}/>
    <path class="glints" d={beck}/>
  </g>
}

pub view Sinkhole(place: Spot) {
  <g class="sinkhole" transform={facing(place)}>
    <path class="rim" d="M -27 -17 Q 0 -31 27 -17 Q 20 6 0 10 Q -20 6 -27 -17 Z"/>
    <path class="mouth" d="M -19 -15 Q 0 -24 19 -15 Q 14 2 0 5 Q -14 2 -19 -15 Z"/>
    <path class="beck" d="M -8 -24 Q -1 -18 0 0"/>
    <path class="glints" d="M -8 -24 Q -1 -18 0 0"/>
  </g>
}

// The course of a spring's water down to the river, from the spring's own position.
pub fn outflow(spring: Spot) -> Text {
  if spring.row == last_row { return "M 0 0 C 0 14 -3 22 -2 34" }
  fall = F64(last_row - spring.row) * layout.square + 32.0
  "M 0 0 C -22 2 -22 {fall * 0.3} -32 {fall * 0.55} S -50 {fall * 0.8} -52 {fall}"
}

// Where a spring's water joins the river.
pub fn river_mouth(spring: Spot) -> Point {
  aside = if spring.row == last_row { 0.0 } else if spring.column > 6 { 52.0 } else { -52.0 }
  point(point_of(spring).x + aside, 676.0)
}

pub view Spring(place: Spot) {
  <g class="spring" transform={facing(place)}>
    <path class="rim" d="M -27 12 L -24 -8 L -13 -22 L 6 -25 L 22 -13 L 28 12 Z"/>
    <path class="mouth" d="M -15 11 Q -17 -14 0 -15 Q 17 -14 15 11 Z"/>
    <path class="outflow" d={outflow(place)}/>
    <path class="glints" d={outflow(place)}/>
  </g>
}
