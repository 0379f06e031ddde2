// How forks and pools divide whole units of dye, without losing or making any.
import ./water { fork_share, pool_share }

// A pool lets dye go over seven hours, in these twentieths. The first share passes straight
// through, so a pool gives a pulse a tail without delaying its front.
pub const pool_twentieths: [Int] = [7, 4, 3, 2, 2, 1, 1]

// Shares the units among the ways out of a fork. Odd units go to the first ways.
pub fn fork_shares(units: Size, ways: Size) -> List<Size> {
  require ways > 0
  claim result.size == ways and result.sum(it => Int(it)) == units
  claim every share in result { units / ways <= share <= units / ways + 1 }
  claim every way, share in result { share == fork_share(units, ways, way) }

  List.filled_by(ways, way => units / ways + (if way < units % ways { 1 } else { 0 }))
}

// What a pool lets go in each hour from now. Odd units pass straight through.
pub fn pool_shares(units: Size) -> List<Size> {
  claim result.size == pool_twentieths.size and result.sum(it => Int(it)) == units
  claim every hour in 1..result.size { result[hour] <= result[hour - 1] }
  claim every delay, share in result { share == pool_share(units, delay) }

  tail: List<Size> = pool_twentieths[1..].map(share => Size(units * share / 20))
  [Size(units - tail.sum(it => Int(it)))] + tail
}

expect fork_shares(1600, 2) == [800, 800]
expect fork_shares(1600, 3) == [534, 533, 533]
expect fork_shares(1, 2) == [1, 0]
expect pool_shares(1600) == [560, 320, 240, 160, 160, 80, 80]
expect pool_shares(25) == [11, 5, 3, 2, 2, 1, 1]
expect pool_shares(1) == [1, 0, 0, 0, 0, 0, 0]
