// The parts of the picture that are the same for every cave.
import random
import ./geometry { Point, curve, point }
import ./layout { height, width }

// The hill's outline runs just outside the grid's surface.
const skyline = curve([
  point(-10.0, 652.0), point(42.0, 606.0), point(82.0, 514.0), point(122.0, 392.0),
  point(188.0, 274.0), point(252.0, 206.0), point(320.0, 156.0), point(400.0, 147.0),
  point(470.0, 150.0), point(545.0, 146.0), point(622.0, 156.0), point(690.0, 210.0),
  point(750.0, 266.0), point(814.0, 330.0), point(878.0, 446.0), point(926.0, 566.0),
  point(960.0, 626.0), point(1010.0, 652.0),
])

pub const outline = skyline + " V 680 H -10 Z"

pub view Backdrop() {
  <defs>
    <linearGradient id="sky" x2="0" y2="1">
      <stop class="sky-top" offset="0"/>
      <stop class="sky-low" offset="0.36"/>
    </linearGradient>
    <linearGradient id="moor" x2="0" y2="1">
      <stop class="moor-top" offset="0"/>
      <stop class="moor-low" offset="0.8"/>
    </linearGradient>
    <linearGradient id="turf" x1="0.3" x2="0.6" y2="1">
      <stop stop-color="#b4c672" offset="0"/>
      <stop stop-color="#79a457" offset="0.5"/>
      <stop stop-color="#437a4b" offset="1"/>
    </linearGradient>
    <clipPath id="inside-hill"><path d={outline}/></clipPath>
  </defs>
  <rect width={width} height={height} fill="url(#sky)"/>
  <circle class="sun halo" cx="880" cy="104" r="62"/>
  <circle class="sun" cx="880" cy="104" r="36"/>
  <path class="cloud" d="M 50 62 h 110 M 92 46 h 44 M 700 44 h 96 M 740 60 h 90"/>
  <path class="birds" d="M 196 58 q 7 -7 12 1 q 5 -8 12 -3 M 226 40 q 5 -5 9 1 q 4 -6 9 -2"/>
  <path
    class="far-hills"
    d="M 0 150 Q 70 104 170 136 L 740 150 Q 810 118 880 138 T 1000 128 V 680 H 0 Z"
  />
  <path
    fill="url(#moor)"
    d="M 0 222 C 90 196 150 118 260 90 S 400 56 480 58 S 640 74 730 122 S 900 224 1000 240 V 680 H 0 Z"
  />
  <path class="near-hills" d="M 0 400 Q 70 360 200 392 L 800 420 Q 910 366 1000 388 V 680 H 0 Z"/>
  <path class="near-hills" d="M 0 520 Q 50 490 200 520 L 800 540 Q 930 490 1000 508 V 680 H 0 Z"/>
}

// A scar is a band of bare limestone, with cracks down it.
data Scar { face: Text, foot: Text, cracks: Text }

fn scar(seed: Int, left: F64, right: F64, top: F64, depth: F64) -> Scar {
  var rng = random.new(seed)
  var upper = "M {left} {top}", lower = "", cracks = ""
  var x = left
  while x < right - 24.0 {
    x += 10.0 + 14.0 * rng.float()
    taper = (min(x - left, right - x) / 70.0).clamp(0.0, 1.0)
    brow = point(x, top - taper * (5.0 + 5.0 * rng.float()))
    drop = depth * taper * (0.75 + 0.25 * rng.float())
    upper.add(" L {brow.pair()}")
    lower = " L {point(x - 3.0, brow.y + drop).pair()}" + lower
    cracks.add("M {brow.pair()} l -2 {(drop * (0.4 + 0.6 * rng.float())).to_fixed(1)} ")
  }

  Scar { face: "{upper} L {right} {top}{lower} Z", foot: "M {right} {top}{lower}", cracks }
}

const scars = [
  scar(1, 250.0, 560.0, 248.0, 36.0), scar(2, 520.0, 790.0, 318.0, 42.0),
  scar(3, 110.0, 400.0, 384.0, 46.0), scar(4, 660.0, 900.0, 464.0, 34.0),
]

const trees = [
  point(606.0, 262.0), point(236.0, 336.0), point(268.0, 342.0), point(790.0, 420.0),
  point(446.0, 420.0), point(480.0, 432.0), point(168.0, 520.0), point(204.0, 536.0),
  point(140.0, 556.0), point(812.0, 556.0), point(776.0, 572.0), point(462.0, 580.0),
]

const sheep = [
  point(400.0, 322.0), point(432.0, 334.0), point(580.0, 440.0), point(318.0, 500.0),
  point(620.0, 540.0), point(654.0, 552.0), point(352.0, 514.0),
]

// The hillside, which hides everything behind it until it's cut away.
pub view Hillside(is_cut_away: Bool) {
  <g class="hillside" class.cut-away={is_cut_away} clip-path="url(#inside-hill)">
    <path d={outline} fill="url(#turf)"/>
    <path class="fold" d="M 600 150 C 690 300 640 420 720 680 H 1010 V 150 Z"/>
    <path class="fold" d="M 0 600 C 200 560 330 600 520 596 S 820 580 1000 616 V 680 H 0 Z"/>
    <path
      class="wall"
      d="M 30 596 C 200 570 330 566 410 520 S 560 480 640 502 M 520 486 C 540 530 530 590 556 650"
    />
    for i, band in scars key i {
      <path class="scar-shadow" d={band.foot}/>
      <path class="scar" d={band.face}/>
      <path class="cracks" d={band.cracks}/>
    }
    for i, at in trees key i {
      <Tree at={at} size={0.75 + at.y / 900.0 + 0.1 * F64(i % 3)}/>
    }
    for i, at in sheep key i {
      <Sheep at={at} facing={if i % 3 == 0 { -1 } else { 1 }}/>
    }
  </g>
  <path class="skyline" stroke="url(#turf)" d={skyline}/>
}

view Tree(at: Point, size: F64) {
  <g class="tree" transform="translate({at.pair()}) scale({size})">
    <ellipse class="shade" cx="5" rx="15" ry="3"/>
    <path class="trunk" d="M 0 0 V -14"/>
    <circle cx="-7" cy="-16" r="9"/>
    <circle cx="8" cy="-16" r="9"/>
    <circle cy="-25" r="11"/>
    <circle class="lit" cx="-4" cy="-25" r="7"/>
  </g>
}

view Sheep(at: Point, facing: Int) {
  <g class="sheep" transform="translate({at.pair()}) scale({facing} 1)">
    <path d="M -4 0 v -5 M 4 0 v -5"/>
    <ellipse class="wool" cy="-8" rx="9" ry="5.5"/>
    <ellipse cx="9" cy="-7" rx="2.6" ry="3.4"/>
  </g>
}

pub view River() {
  <path class="bank" d="M 0 650 Q 120 642 260 650 T 520 650 T 780 650 T 1000 648 V 730 H 0 Z"/>
  <path class="river" d="M 0 664 Q 140 656 280 664 T 540 664 T 800 664 T 1000 660 V 730 H 0 Z"/>
  <path class="ripples" d="M 0 680 H 1000 M -70 698 H 1000 M -150 716 H 1000"/>
}
