// The room that one chamber or one passage takes up in the cutaway, whatever else is there.
import math { pi }
import ../rules/grid { Passage, Spot }
import ./geometry { Oval, Point, encloses, point }
import ./layout { course, point_of }

// A chamber's rim is within this of its oval.
const chamber_reach = 8.0

// A passage and its walls are within this of its course.
const passage_reach = 18.0

pub data ChamberShape { place: Spot, is_pool: Bool, oval: Oval, rim: List<Point> }

pub fn ChamberShape.new(place: Spot, is_pool: Bool) -> ChamberShape {
  (half_width, half_height) = if is_pool { (54.0, 36.0) } else { (27.0, 23.0) }
  oval = Oval { center: point_of(place), half_width, half_height }
  ChamberShape { place, is_pool, oval, rim: rough_rim(oval) }
}

pub fn rough_rim(oval: Oval) -> List<Point> {
  (center, wide, high) = (oval.center, oval.half_width, oval.half_height)
  List.filled_by(36, i => {
    angle = F64(i) * pi / 18.0
    reach = 1.0 + 0.09 * (3.0 * angle + center.x).sin() + 0.05 * (5.0 * angle + center.y).sin()
    point(center.x + wide * reach * angle.cos(), center.y + high * reach * angle.sin())
  })
}

pub fn ChamberShape.has(self, at: Point) -> Bool {
  @oval.grown(chamber_reach).has(at) and encloses(@rim, at)
}

// Something on each side of each point of a passage's course, from the top down.
pub data Sides<T: Copy> { left: List<T>, right: List<T> }

// In the order of a rim, which goes down one side and up the other.
pub fn Sides.all_round(self) -> List<T> { @left + @right.reversed() }

// A passage's walls close in and open out along it.
pub fn rough_sides(middle: [Point], margin: F64 = 0.0) -> Sides<Point> {
  var left = List<Point>(), right = List<Point>()
  for i, at in middle {
    (before, after) = (middle[max(i - 1, 0)], middle[min(i + 1, middle.size - 1)])
    span = before.distance(after)
    (across, down) = ((after.y - before.y) / span, (before.x - after.x) / span)
    (wide, deep) = (roughness(at.x + at.y) + margin, roughness(at.x - 2.0 * at.y) + margin)
    left.push(point(at.x + across * wide, at.y + down * wide))
    right.push(point(at.x - across * deep, at.y - down * deep))
  }

  Sides { left, right }
}

fn roughness(along: F64) -> F64 {
  11.5 + 2.6 * (along / 19.0).sin() + 1.5 * (along / 6.1).sin()
}

pub data PassageShape {
  passage: Passage,
  middle: List<Point>,
  sides: Sides<Point>,
  rim: List<Point>,
  // These bound all that's near it, which saves most searches.
  least_x: F64,
  most_x: F64,
}

pub fn PassageShape.new(passage: Passage) -> PassageShape {
  middle = course(passage)
  sides = rough_sides(middle)
  across = middle.map(it => it.x).sorted()
  (least_x, most_x) = (across[0] - passage_reach, across[across.size - 1] + passage_reach)
  PassageShape { passage, middle, rim: sides.all_round(), sides, least_x, most_x }
}

// The rim of just the part from one point of its course to another.
pub fn PassageShape.rim_between(self, from: Int, to: Int) -> List<Point> {
  Sides<Point> { left: @sides.left[from..=to], right: @sides.right[from..=to] }.all_round()
}

// A course goes downhill all the way, so its points are in order of height.
pub fn PassageShape.is_near(self, at: Point) -> Bool {
  if at.x < @least_x or at.x > @most_x { return false }
  for i in @middle.partition_point(it => it.y < at.y - passage_reach)..@middle.size {
    if @middle[i].y > at.y + passage_reach { break }
    if @middle[i].squared_distance(at) < passage_reach * passage_reach { return true }
  }

  false
}

pub fn PassageShape.has(self, at: Point) -> Bool { @is_near(at) and encloses(@rim, at) }

pub fn PassageShape.may_overlap(self, chamber: ChamberShape) -> Bool {
  gap = chamber.oval.center.distance_to_line(@middle)
  gap < chamber.oval.half_width + chamber_reach + passage_reach
}
