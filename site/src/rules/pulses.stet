// Sums on pulses, which are lists of the units in each hour, starting at hour 0.

// There's no dye in an hour that the list doesn't reach.
pub fn units_at(pulses: [Int], hour: Int) -> Int { pulses.get(hour) else 0 }

// The same for a claim, whose hours have no limit.
pub spec fn in_hour(pulses: [Int], hour: Int) -> Int {
  if 0 <= hour < pulses.size { pulses[hour] } else { 0 }
}

// In each hour, the units that these pulses have and the others don't.
pub fn beyond(pulses: [Int], others: [Int]) -> List<Int> {
  claim every hour: Int {
    in_hour(others, hour) < 0
      or in_hour(result, hour) == max(0, in_hour(pulses, hour) - in_hour(others, hour))
  }

  List.filled_by(pulses.size, hour => max(0, pulses[hour] - units_at(others, hour)))
}

expect beyond([0, 5, 2, 7], [1, 3, 4]) == [0, 2, 0, 7]
expect beyond([], [1]) == []

// Adds some pulses, which come this many hours later.
pub fn add_later(edit total: List<Int>, added: [Int], delay: Size) {
  claim total.sum() == (old total).sum() + added.sum()
  claim every hour: Int {
    in_hour(total, hour) == in_hour(old total, hour) + in_hour(added, hour - delay)
  }

  for hour, units in added {
    // The hours so far have been added, in all and hour by hour.
    invariant total.sum() == (old total).sum() + added[..hour].sum()
    invariant every other: Int {
      in_hour(total, other) == in_hour(old total, other) + in_hour(added[..hour], other - delay)
    }

    if units == 0 { continue }
    if total.size <= hour + delay { total.grow_by(hour + delay + 1 - total.size, 0) }
    total[hour + delay] += units
  }
}

test "pulses that are added later make the list just long enough" {
  var total: List<Int> = [0, 1, 2]
  add_later(edit total, [5, 0, 7, 0], 2)
  expect total == [0, 1, 7, 0, 7]
}
