// What anyone can see from outside: the hill's shape, its sinkholes and its springs.
import ./grid { Row, Spot, last_column, last_row }

// The row at which each column meets the open air. The outline bulges outward everywhere, so a
// passage between two spots of the hill stays inside it.
pub const surface: List<Row> = [6, 4, 2, 1, 0, 0, 0, 0, 0, 0, 1, 2, 3, 5, 7]

pub data Opening { key name: Text, spot: Spot }
pub data Hill { sinkholes: List<Opening>, springs: List<Opening> }

// The last row is the river bank, which has springs but no chambers.
pub fn is_rock(place: Spot) -> Bool { surface[place.column] < place.row < last_row }

pub const rock_spots = every_spot().filter(it => is_rock(it))

fn every_spot() -> List<Spot> {
  var spots = List<Spot>()
  for row in 0..=last_row {
    for column in 0..=last_column { spots.push(Spot { column, row }) }
  }

  spots
}

fn Hill.openings(self) -> List<Opening> { @sinkholes + @springs }
pub fn Hill.opening_spots(self) -> List<Spot> { @openings().map(it => it.spot) }

pub fn Hill.opening_at(self, place: Spot) -> Opening? {
  @openings().first_where(it => it.spot == place)
}

pub fn Hill.is_sinkhole(self, place: Spot) -> Bool { @sinkholes.any(it => it.spot == place) }
pub fn Hill.is_spring(self, place: Spot) -> Bool { @springs.any(it => it.spot == place) }

pub fn Hill.has_springs_apart(self) -> Bool {
  every i, spring in @springs { @springs[..i].all(it => it.spot != spring.spot) }
}

test "the outline bulges outward everywhere" {
  column = each(1..=13)
  expect 2 * surface[column] <= surface[column - 1] + surface[column + 1]
}
