// Finds where a passage runs over a chamber that it doesn't join.
import ../rules/grid { Passage }
import ./geometry { Oval }
import ./layout { along, course, point_of }

// Some of a passage, between two parts of the way along it.
pub data Stretch { start: F64, end: F64, is_passing: Bool }

// A passage passes each of the other chambers that it comes within `reach` of, for as long as it's
// within `berth` of that one. The stretches make up the whole passage, from the top down.
pub fn stretches(passage: Passage, chambers: [Oval], reach: F64, berth: F64) -> List<Stretch> {
  (line, ends) = (course(passage), [point_of(passage.from), point_of(passage.to)])
  passed =
    chambers.filter(it => not ends.has(it.center) and line.any(at => it.grown(reach).has(at)))
  if passed.is_empty() { return [Stretch { start: 0.0, end: 1.0, is_passing: false }] }

  // Each step is about two units long.
  steps = passage.hours() * 30
  var found = List<Stretch>()
  for step in 0..steps {
    (start, end) = (F64(step) / F64(steps), F64(step + 1) / F64(steps))
    at = along(passage, (start + end) / 2.0)
    is_passing = passed.any(it => it.grown(berth).has(at))
    if found.last()?.is_passing == is_passing {
      found[found.size - 1].end = end
    } else {
      found.push(Stretch { start, end, is_passing })
    }
  }

  found
}
