// Sums on pulses, which are lists of the units in each hour, starting at hour 0.

// There's no dye in an hour that the list doesn't reach.
pub fn units_at(pulses: [Int], hour: Int) -> Int { pulses.get(hour) else 0 }

// In each hour, the units that these pulses have and the others don't.
pub fn beyond(pulses: [Int], others: [Int]) -> List<Int> {
  claim result.size == pulses.size
  claim every hour, units in result { units == max(0, pulses[hour] - units_at(others, hour)) }

  List.filled_by(pulses.size, hour => max(0, pulses[hour] - units_at(others, hour)))
}

expect beyond([0, 5, 2, 7], [1, 3, 4]) == [0, 2, 0, 7]
expect beyond([], [1]) == []
