import ../rules/atlas { CaveNumber, cave_numbered, last_cave }
import ../rules/grid { spot }
import ../rules/named_caves { network }
import ../rules/water { Dosing }

const letterings = [usual_lettering, large_lettering]

test "every real cave has a clear place for each label, whichever sinkhole is followed, or none" {
  cave = cave_numbered(CaveNumber(each(1..=last_cave)))
  map = cave.network
  followed = cave.hill.sinkholes.map(it => {
    figures_of(Spread(Dosing { hill: cave.hill, network: map, sinkhole: it.spot }))
  })

  for figures in followed + [Figures {}] {
    for lettering in letterings {
      // A halo may touch the outer half of a chamber's wall, as it does in cave 79 on a phone.
      labeler = Labeler { ..Labeler(map, lettering, figures), chambers: chamber_ovals(map) }
      places = label_places(map, lettering, figures: figures)
      expect places.passages.size == map.passages.size and places.traps.is_empty()
      labels = List.filled_by(map.passages.size, i => Label {
        ..labeler.label_at_middle(i),
        at: places.passages[i],
      })

      for label in labels { expect labeler.is_clear(label, labels) }
    }
  }
}

test "a label that has to move goes where no other passage runs" {
  // The short passage lies along the upper half of the long one, whose middle is its foot.
  map = network([[(4, 1), (6, 3)], [(4, 1), (8, 5)]])
  expect label_places(map, each(letterings)).passages[1].y > point_of(spot(6, 3)).y
}

test "a label that has no clear place stays at the middle" {
  map = network([[(6, 3), (6, 4)]], pools: [(6, 3), (6, 4)])
  expect label_places(map, each(letterings)).passages == [along(map.passages[0], 0.5)]
}

test "a passage that's on the map twice has two labels to read" {
  places = label_places(network([[(8, 0), (3, 8)], [(8, 0), (3, 8)]]), usual_lettering).passages
  expect places[0].distance(places[1]) > 20.0
}

test "a label that has to move leaves the gap beside a pool to be seen" {
  map = network([[(8, 0), (10, 4), (11, 8)], [(8, 3), (12, 5)]], pools: [(10, 4)])

  // That is half of the pool, the gap, and half of the label.
  expect label_places(map, usual_lettering).passages[2].distance(point_of(spot(10, 4)))
    > 27.0 + 12.0 + 17.0
}
