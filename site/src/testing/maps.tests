// Maps that several tests share.
import ../rules/named_caves { network }

// These maps each have something wrong. They're of caves 5, 8, 3, 1 and 7.
pub const meeting_map = network(
  [[(3, 1), (5, 3), (6, 5), (3, 8)], [(10, 1), (8, 2), (12, 5), (10, 8)], [(8, 2), (8, 3)]],
  pools: [(6, 5)],
)

pub const master_map = network(
  [[(2, 2), (4, 4), (2, 6), (3, 8)], [(5, 0), (6, 2), (4, 4), (7, 6), (8, 8)], [(6, 2), (8, 3)]],
  pools: [(2, 6)],
)

pub const echo_map = network([[(5, 0), (6, 2), (7, 6), (9, 8)], [(6, 2), (10, 4), (7, 6)]])

pub const thirds_map = network([
  [(8, 0), (9, 2)],
  [(8, 0), (11, 3)],
  [(8, 0), (4, 1)],
  [(9, 2), (8, 5)],
  [(11, 3), (8, 5), (3, 8)],
  [(4, 1), (3, 8)],
])

pub const lakes_map = network([[(4, 0), (4, 3), (2, 8)], [(4, 3), (7, 5), (8, 8)]], pools: [(4, 3)])
