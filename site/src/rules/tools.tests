import ./grid { Column, Row, spot }
import ./named_caves { named_caves, network }

// This hill has a sinkhole at (8, 0), and springs at (3, 8) and (11, 8).
const first_hill = named_caves[0].hill
const direct = network([[(8, 0), (3, 8)]])

fn bare(column: Column, row: Row) -> Aim { Aim { spot: spot(column, row) } }

fn on_passage(column: Column, row: Row) -> Aim {
  Aim { spot: spot(column, row), passage: direct.passages[0] }
}

fn drawn(map: Network, from: Aim, to: Aim) -> Network {
  stroke(map, first_hill, :passage, from, to)
}

test "a passage may be drawn up from a spring or up to a sinkhole, and still runs down" {
  expect drawn(Network {}, bare(3, 8), bare(8, 0)) == direct
  expect drawn(Network {}, bare(3, 8), bare(5, 4)) == network([[(5, 4), (3, 8)]])
  expect drawn(Network {}, bare(5, 4), bare(8, 0)) == network([[(8, 0), (5, 4)]])
  expect drawn(Network {}, bare(5, 4), bare(6, 2)) fails Refusal.uphill
}

test "a passage that starts or ends on another makes a fork or a junction" {
  expect drawn(direct, on_passage(6, 3), bare(11, 8))
    == network([[(8, 0), (6, 3), (3, 8)], [(6, 3), (11, 8)]])
  expect drawn(direct, bare(9, 2), on_passage(5, 5))
    == network([[(8, 0), (5, 5), (3, 8)], [(9, 2), (5, 5)]])
}

test "moving the middle of a passage bends it" {
  expect stroke(direct, first_hill, :move, on_passage(6, 3), bare(10, 4))
    == network([[(8, 0), (10, 4), (3, 8)]])
  expect stroke(direct, first_hill, :move, bare(9, 3), bare(10, 4)) fails Refusal.not_a_chamber
}

test "a pool can go in the middle of a passage, and be drained again" {
  flooded = stroke(direct, first_hill, :pool, on_passage(6, 3), on_passage(6, 3))
  expect flooded == network([[(8, 0), (6, 3), (3, 8)]], pools: [(6, 3)])
  expect stroke(flooded, first_hill, :pool, bare(6, 3), bare(6, 3)).pools == []
}

test "erasing takes one passage, or a chamber with all of its own" {
  map = network([[(8, 0), (3, 8)], [(8, 0), (10, 4), (11, 8)]])
  expect stroke(map, first_hill, :erase, on_passage(6, 3), on_passage(6, 3)).passages.size == 2
  expect stroke(map, first_hill, :erase, bare(10, 4), bare(10, 4)) == direct
}
