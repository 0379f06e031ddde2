// The survey grid, on which every opening, chamber and passage lies.
import json { Json }

pub const last_column = 14
pub const last_row = 8

pub type Column = Int where 0 <= it <= last_column

// Rows count downward from the hilltop, so a greater row is a lower one.
pub type Row = Int where 0 <= it <= last_row

pub data Spot { column: Column, row: Row }
pub Spot is Json

pub fn spot(column: Column, row: Row) -> Spot { Spot { column, row } }

// Spots are numbered row by row from the top left, so water always goes on to a greater number.
pub const spot_count = (last_column + 1) * (last_row + 1)
pub type SpotNumber = Int where 0 <= it < spot_count

pub fn Spot.number(self) -> SpotNumber { (last_column + 1) * @row + @column }

pub fn numbered(number: SpotNumber) -> Spot {
  claim result.number() == number

  Spot { column: number % (last_column + 1), row: number / (last_column + 1) }
}

// Water never flows uphill, because a passage that doesn't descend can't be made. It follows that
// no network has a loop.
pub data Passage { from: Spot, to: Spot } where from.row < to.row
pub Passage is Json

// Returns none unless `to` is lower than `from`.
pub fn Passage.between(from: Spot, to: Spot) -> Passage? {
  if from.row < to.row { Passage { from, to } } else { none }
}

// Water takes an hour for each square that it goes down, and for each that it goes across.
pub fn Passage.hours(self) -> Int {
  claim 1 <= result <= last_column + last_row

  (@to.row - @from.row) + (@to.column - @from.column).abs()
}

pub fn Passage.touches(self, place: Spot) -> Bool { @from == place or @to == place }

expect Passage { from: spot(7, 0), to: spot(4, 2) }.hours() == 5
expect Passage { from: spot(4, 1), to: spot(4, 2) }.hours() == 1
expect Passage.between(spot(4, 2), spot(7, 2)) is none
expect Passage.between(spot(4, 2), spot(4, 1)) is none
