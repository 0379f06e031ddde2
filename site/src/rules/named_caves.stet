// The caves that were laid out by hand. Each brings in one new idea.
import ./cave { Cave }
import ./grid { Column, Passage, Row, spot }
import ./hill { Hill, Opening }
import ./network { Network }

internal const named_caves: List<Cave> = [
  Cave {
    name: "The First Pour",
    rumor: "A stream vanishes at Crow Pot. Two farms each swear that it comes out in their field.",
    hill: Hill {
      sinkholes: [at("Crow Pot", 8, 0)],
      springs: [at("Lady Well", 3, 8), at("Mill Keld", 11, 8)],
    },
    network: network([[(8, 0), (7, 3), (4, 5), (3, 8)]]),
  },
  Cave {
    name: "The Long Way Round",
    rumor: "A fork shares its water evenly. A pulse that's late has been out of its way.",
    hill: Hill {
      sinkholes: [at("Fox Hole", 6, 0)],
      springs: [at("Cress Head", 5, 8), at("Otter Rise", 11, 8)],
    },
    network: network([[(6, 0), (7, 2), (11, 8)], [(7, 2), (2, 5), (5, 8)]]),
  },
  Cave {
    name: "The Echo",
    rumor: "After one cloudburst, they say, the spring at Twice Well ran muddy twice.",
    hill: Hill {
      sinkholes: [at("Ash Sink", 5, 0)],
      springs: [at("Hart Spout", 0, 6), at("Twice Well", 9, 8)],
    },
    network: network([[(5, 0), (6, 2), (7, 6), (9, 8)], [(6, 2), (11, 4), (7, 6)]]),
  },
  Cave {
    name: "Still Water",
    rumor: "Drop a stone down Bell Pot and you'll hear a splash. A pool lets dye go slowly.",
    hill: Hill {
      sinkholes: [at("Bell Pot", 9, 0)],
      springs: [at("Moss Keld", 2, 8), at("Cold Well", 8, 8), at("Fern Spout", 14, 7)],
    },
    network: network([[(9, 0), (8, 2), (5, 4), (2, 8)], [(8, 2), (11, 5), (14, 7)]], pools: [
      (5, 4),
    ]),
  },
  Cave {
    name: "Meeting of the Waters",
    rumor: "Two streams sink here, so pour two dyes at once. One pool might serve them both.",
    hill: Hill {
      sinkholes: [at("Hare Hole", 3, 1), at("Rook Pot", 10, 1)],
      springs: [at("Monk's Well", 3, 8), at("Eel Rise", 10, 8)],
    },
    network: network(
      [[(3, 1), (5, 3), (6, 5), (3, 8)], [(10, 1), (8, 2), (5, 3)], [(8, 2), (12, 5), (10, 8)]],
      pools: [(6, 5)],
    ),
  },
  Cave {
    name: "Three Bottles",
    rumor: "Three springs, and only two loggers. If all of a dose turns up, none went elsewhere.",
    hill: Hill {
      sinkholes: [at("Owl Pot", 3, 1), at("Long Drop", 7, 0), at("Tup Hole", 11, 2)],
      springs: [at("High Keld", 0, 6), at("Dipper Well", 6, 8), at("Wash Rise", 12, 8)],
    },
    network: network(
      [
        [(3, 1), (4, 3), (0, 6)],
        [(4, 3), (8, 5), (6, 8)],
        [(7, 0), (8, 2), (8, 5)],
        [(8, 2), (10, 4), (11, 6), (12, 8)],
        [(11, 2), (10, 4)],
      ],
      pools: [(11, 6)],
    ),
  },
  Cave {
    name: "The Two Lakes",
    rumor: "One pool leaves a tail. A second, further down, flattens that into a long swell.",
    hill: Hill {
      sinkholes: [at("Mere Gill", 4, 0), at("Thorn Pot", 9, 0)],
      springs: [at("Alder Keld", 2, 8), at("Slow Well", 8, 8), at("Wren Spout", 14, 7)],
    },
    network: network(
      [
        [(4, 0), (4, 3), (2, 8)],
        [(4, 3), (7, 5), (8, 8)],
        [(9, 0), (10, 3), (7, 5)],
        [(10, 3), (14, 7)],
      ],
      pools: [(4, 3), (7, 5)],
    ),
  },
  Cave {
    name: "The Master Cave",
    rumor: "Cavers have dug here for sixty years, and never got further than a body's length.",
    hill: Hill {
      sinkholes: [
        at("Cat Hole", 2, 2), at("Gaping Ann", 5, 0), at("Lost Pot", 9, 0), at("Yew Sink", 12, 3),
      ],
      springs: [at("Black Keld", 3, 8), at("River Head", 8, 8), at("Last Well", 13, 8)],
    },
    network: network(
      [
        [(2, 2), (4, 4), (2, 6), (3, 8)],
        [(5, 0), (6, 2), (4, 4), (7, 6), (8, 8)],
        [(6, 2), (8, 3), (7, 6)],
        [(9, 0), (8, 3), (11, 5), (13, 8)],
        [(12, 3), (11, 5)],
      ],
      pools: [(2, 6), (11, 5)],
    ),
  },
]

fn at(name: Str, column: Column, row: Row) -> Opening { Opening { name, spot: spot(column, row) } }

// Builds a network from routes, each of which lists the spots that some water passes in turn.
pub fn network(routes: List<List<(Column, Row)>>, pools: List<(Column, Row)> = []) -> Network {
  var passages = List<Passage>()
  for route in routes {
    stops = route.map(((column, row)) => spot(column, row))
    for i in 1..stops.size { passages.push(Passage { from: stops[i - 1], to: stops[i] }) }
  }

  Network { passages, pools: pools.map(((column, row)) => spot(column, row)) }
}
