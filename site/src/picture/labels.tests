import ../rules/atlas { CaveNumber, cave_numbered, last_cave }
import ../rules/grid { spot }
import ../rules/named_caves { network }
import ../rules/water { Dosing }

test "every real cave, drawn as it is, has a clear place for each label" {
  map = cave_numbered(CaveNumber(each(1..=last_cave))).network
  chambers = chamber_ovals(map)
  for font_size in [16.0, 26.0] {
    places = label_places(map, font_size)
    labels = List.filled_by(places.size, i => Label {
      ..label_at_middle(map.passages[i], font_size),
      at: places[i],
    })

    for i, label in labels {
      expect is_clear(label, i, labels, chambers, map.passages.map(it => course(it)))
    }
  }
}

test "a label that has to move goes where no other passage runs" {
  // The short passage lies along the upper half of the long one, whose middle is its foot.
  map = network([[(4, 1), (6, 3)], [(4, 1), (8, 5)]])
  expect label_places(map, each(16.0, 26.0))[1].y > point_of(spot(6, 3)).y
}

test "a label that has no clear place stays at the middle" {
  map = network([[(6, 3), (6, 4)]], pools: [(6, 3), (6, 4)])
  expect label_places(map, each(16.0, 26.0)) == [along(map.passages[0], 0.5)]
}

test "a passage that's on the map twice has two labels to read" {
  places = label_places(network([[(8, 0), (3, 8)], [(8, 0), (3, 8)]]), 16.0)
  expect places[0].distance(places[1]) > 20.0
}

test "a label that has to move leaves the gap beside a pool to be seen" {
  map = network([[(8, 0), (10, 4), (11, 8)], [(8, 3), (12, 5)]], pools: [(10, 4)])

  // That is half of the pool, the gap, and half of the label.
  expect label_places(map, 16.0)[2].distance(point_of(spot(10, 4))) > 27.0 + 12.0 + 17.0
}

test "every real cave has a clear place for each label while any of its sinkholes is followed" {
  cave = cave_numbered(CaveNumber(each(1..=last_cave)))
  map = cave.network
  chambers = chamber_ovals(map)
  for sinkhole in cave.hill.sinkholes {
    figures = figures_of(Spread(Dosing { hill: cave.hill, network: map, sinkhole: sinkhole.spot }))
    for font_size in [16.0, 26.0] {
      places = label_places(map, font_size, figures: figures)
      labels = List.filled_by(places.size, i => Label {
        ..label_at_middle(map.passages[i], font_size, units: figures.carried[i]),
        at: places[i],
      })

      for i, label in labels {
        expect is_clear(label, i, labels, chambers, map.passages.map(it => course(it)))
      }
    }
  }
}
