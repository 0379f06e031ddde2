// Finds where a passage breaks off on the map, to pass a chamber that it doesn't join.
import ../rules/grid { Passage }
import ./geometry { Oval }
import ./layout { along, course, point_of }

// A passage passes each of the other chambers that it comes this close to.
const reach = 9.0

// It's broken off for as long as it's this close to one of those.
const berth = 12.0

// Some of a passage, between two parts of the way along it.
pub data Stretch { start: F64, end: F64 }

// The stretches that are drawn, from the top down.
pub fn drawn_stretches(passage: Passage, chambers: [Oval]) -> List<Stretch> {
  (line, ends) = (course(passage), [point_of(passage.from), point_of(passage.to)])
  passed =
    chambers.filter(it => not ends.has(it.center) and line.any(at => it.grown(reach).has(at)))
  if passed.is_empty() { return [Stretch { start: 0.0, end: 1.0 }] }

  // Each step is about two units long.
  steps = passage.hours() * 30
  var found = List<Stretch>()
  for step in 0..steps {
    (start, end) = (F64(step) / F64(steps), F64(step + 1) / F64(steps))
    at = along(passage, (start + end) / 2.0)
    if passed.any(it => it.grown(berth).has(at)) { continue }
    if found.last()?.end == start {
      found[found.size - 1].end = end
    } else {
      found.push(Stretch { start, end })
    }
  }

  found
}
