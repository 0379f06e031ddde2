// The inside of the hill: its beds of rock, and a network hollowed out of them.
import math { pi }
import random
import ../rules/grid { Passage, Spot }
import ../rules/network { Network }
import ./layout { Oval, Point, course, curve, point, point_of, polyline, translation }
import ./passing { stretches }
import ./scenery { outline }

// A bed of limestone reaches from its wavy top to the foot of the hill, under the later ones.
data Bed { shape: Text, joints: Text, lightness: Int }

const beds = List.filled_by(13, i => bed(i))

fn bed(index: Int) -> Bed {
  var rng = random.new(index)
  level = 112.0 + 43.0 * F64(index)
  top = List.filled_by(11, i => point(100.0 * F64(i), level + 3.4 * F64(i) + 9.0 * rng.float()))
  joints = top.map(it => "M {point(it.x + 70.0 * rng.float(), it.y + 5.0).pair()} l -2 16 l 2 14")
  Bed {
    shape: curve(top) + " V 700 H 0 Z",
    joints: joints.join(" "),
    lightness: 50 - 2 * index + (if index % 2 == 0 { 3 } else { 0 }),
  }
}

const fossils = [point(296.0, 306.0), point(716.0, 366.0), point(178.0, 560.0), point(484.0, 590.0)]

pub view Bedrock() {
  <g clip-path="url(#inside-hill)">
    <path class="bed" d={outline} fill="hsl(42 13% 52%)"/>
    for i, layer in beds key i {
      <path class="bed" d={layer.shape} fill="hsl(42 13% {layer.lightness}%)"/>
      <path class="joints" d={layer.joints}/>
    }
    for i, at in fossils key i {
      <path
        class="fossil"
        d="M {at.pair()} a 2 2 0 0 1 4 0 a 4.5 4.5 0 0 1 -9 0 a 7 7 0 0 1 14 0 a 9.5 9.5 0 0 1 -12 9"
      />
    }
  </g>
}

// A passage's two walls, which close in and open out along it.
fn walls(middle: [Point]) -> (List<Point>, List<Point>) {
  var left = List<Point>(), right = List<Point>()
  for i, at in middle {
    (before, after) = (middle[max(i - 1, 0)], middle[min(i + 1, middle.size - 1)])
    span = before.distance(after)
    (across, down) = ((after.y - before.y) / span, (before.x - after.x) / span)
    (wide, deep) = (roughness(at.x + at.y), roughness(at.x - 2.0 * at.y))
    left.push(point(at.x + across * wide, at.y + down * wide))
    right.push(point(at.x - across * deep, at.y - down * deep))
  }

  (left, right)
}

fn tube(middle: [Point]) -> Text {
  (left, right) = walls(middle)
  polyline(left + right.reversed()) + " Z"
}

fn roughness(along: F64) -> F64 {
  11.5 + 2.6 * (along / 19.0).sin() + 1.5 * (along / 6.1).sin()
}

fn room_of(place: Spot, is_pool: Bool) -> Oval {
  (half_width, half_height) = if is_pool { (54.0, 36.0) } else { (27.0, 23.0) }
  Oval { center: point_of(place), half_width, half_height }
}

fn hollow(room: Oval) -> Text {
  (center, wide, high) = (room.center, room.half_width, room.half_height)
  rim = List.filled_by(13, i => {
    angle = F64(i) * pi / 6.0
    reach = 1.0 + 0.09 * (3.0 * angle + center.x).sin() + 0.05 * (5.0 * angle + center.y).sin()
    point(center.x + wide * reach * angle.cos(), center.y + high * reach * angle.sin())
  })

  curve(rim) + " Z"
}

// Every wall is drawn before any darkness, so that hollows which meet run together.
pub view Caverns(network: Network) {
  live chambers = network.chambers()
  live rooms = @chambers.map(it => room_of(it, network.pools.has(it)))
  live shapes = network.passages.map(it => tube(course(it))) + @rooms.map(it => hollow(it))

  <g class="caverns" clip-path="url(#inside-hill)">
    for i, shape in @shapes key i { <path class="wall" d={shape}/> }
    for i, shape in @shapes key i { <path class="darkness" d={shape}/> }
    for passage in network.passages key passage {
      <path class="water" d={polyline(course(passage))}/>
    }
    for place in @chambers key place {
      <g transform={translation(place)}>
        if network.pools.has(place) {
          <path
            class="stalactites"
            d="M -36 -28 l 4 15 l 4 -19 M -24 -34 l 3 13 l 4 -15 M 16 -37 l 4 20 l 4 -18 M 28 -32 l 3 12 l 4 -9"
          />
          <path class="lake" d={lake}/>
        } else {
          <path class="stalactites" d="M -17 -19 l 3 10 l 3 -14 M 9 -24 l 3 13 l 4 -10"/>
        }
      </g>
    }
    for passage in network.passages key passage {
      for i, stretch in stretches(passage, @rooms, reach: 14.0, berth: 18.0) key i {
        if stretch.is_passing {
          <Bypass middle={course(passage, start: stretch.start, end: stretch.end)}/>
        }
      }
    }
  </g>
}

// A passage keeps its own walls where it runs in front of a chamber that it doesn't join.
view Bypass(middle: [Point]) {
  live sides = walls(middle)

  <g class="bypass">
    <path class="wall" d="{polyline(@sides.0)} {polyline(@sides.1)}"/>
    <path class="darkness" d={tube(middle)}/>
    <path class="water" d={polyline(middle)}/>
  </g>
}

// The water in a pool, from the pool's own position.
pub const lake = "M -51 -2 H 51 C 50 20 28 33 0 33 S -50 20 -51 -2 Z"
