// The inside of the hill: its beds of rock, and a network hollowed out of them.
import random
import ./geometry { curve, point, polyline }
import ./hollows { Hollows }
import ./layout { course, translation }
import ./scenery { outline }

// A bed of limestone reaches from its wavy top to the foot of the hill, under the later ones.
data Bed { shape: Text, joints: Text, lightness: Int }

const beds = List.filled_by(13, i => bed(i))

fn bed(index: Int) -> Bed {
  var rng = random.new(index)
  level = 112.0 + 43.0 * F64(index)
  top = List.filled_by(11, i => point(100.0 * F64(i), level + 3.4 * F64(i) + 9.0 * rng.float()))
  joints = top.map(it => "M {point(it.x + 70.0 * rng.float(), it.y + 5.0).pair()} l -2 16 l 2 14")
  Bed {
    shape: curve(top) + " V 700 H 0 Z",
    joints: joints.join(" "),
    lightness: 50 - 2 * index + (if index % 2 == 0 { 3 } else { 0 }),
  }
}

const fossils = [point(296.0, 306.0), point(716.0, 366.0), point(178.0, 560.0), point(484.0, 590.0)]

pub view Bedrock() {
  <g clip-path="url(#inside-hill)">
    <path class="bed" d={outline} fill="hsl(42 13% 52%)"/>
    for i, layer in beds key i {
      <path class="bed" d={layer.shape} fill="hsl(42 13% {layer.lightness}%)"/>
      <path class="joints" d={layer.joints}/>
    }
    for i, at in fossils key i {
      <path
        class="fossil"
        d="M {at.pair()} a 2 2 0 0 1 4 0 a 4.5 4.5 0 0 1 -9 0 a 7 7 0 0 1 14 0 a 9.5 9.5 0 0 1 -12 9"
      />
    }
  </g>
}

// Every wall is drawn before any darkness, so that hollows which meet run together. Then those that
// are in front of something they don't join are drawn again there, with their walls.
pub view Caverns(hollows: Hollows) {
  live outlines = hollows.passages.map(it => it.outline) + hollows.chambers.map(it => it.outline)

  <g class="caverns" clip-path="url(#inside-hill)">
    for i, rim in @outlines key i { <path class="wall" d={rim}/> }
    for i, rim in @outlines key i { <path class="darkness" d={rim}/> }
    for chamber in hollows.chambers {
      if not chamber.wall.is_empty() {
        <path class="wall" d={chamber.wall}/>
        <path class="darkness" d={chamber.outline}/>
      }
      if chamber.is_pool {
        <path class="lake" d={lake} transform={translation(chamber.place)}/>
      }
    }
    for i, paths in hollows.passages key i {
      <path class="water" d={polyline(course(paths.passage))}/>
    }
    for chamber in hollows.chambers {
      <path
        class="stalactites"
        d={if chamber.is_pool { pool_stalactites } else { stalactites }}
        transform={translation(chamber.place)}
      />
    }
    for i, paths in hollows.passages key i {
      bypass = paths.bypass else continue
      <g class="bypass">
        <path class="wall" d={bypass.wall}/>
        <path class="darkness" d={bypass.darkness}/>
        <path class="water" d={bypass.water}/>
      </g>
    }
  </g>
}

const stalactites = "M -17 -19 l 3 10 l 3 -14 M 9 -24 l 3 13 l 4 -10"

const pool_stalactites =
  "M -36 -28 l 4 15 l 4 -19 M -24 -34 l 3 13 l 4 -15 M 16 -37 l 4 20 l 4 -18 M 28 -32 l 3 12 l 4 -9"

// The water in a pool, from the pool's own position.
pub const lake = "M -51 -2 H 51 C 50 20 28 33 0 33 S -50 20 -51 -2 Z"
