// The desert is a grid whose opposite edges meet, so that no sand is ever blown off it.
import json { Json }

pub const columns = 8
pub const rows = 7

pub type Column = Int where 0 <= it < columns
pub type Row = Int where 0 <= it < rows

// Row 0 is the northernmost.
pub data Square { column: Column, row: Row }

// A wind is known by where it blows to, and not by where it comes from.
pub table Wind | dx: Int | dy: Int {
  north        | 0       | -1
  east         | 1       | 0
  south        | 0       | 1
  west         | -1      | 0
}

pub Wind is Json

// The square that's `distance` away, going round the edge if need be.
pub fn Square.downwind(self, wind: Wind, distance: Int) -> Square {
  claim match wind {
    :north => result.column == @column and (result.row + distance - @row) % rows == 0
    :south => result.column == @column and (result.row - distance - @row) % rows == 0
    :east => result.row == @row and (result.column - distance - @column) % columns == 0
    :west => result.row == @row and (result.column + distance - @column) % columns == 0
  }

  Square {
    column: (@column + wind.dx * distance).floor_mod(columns),
    row: (@row + wind.dy * distance).floor_mod(rows),
  }
}

expect Square { column: 2, row: 4 }.downwind(:north, 3) == Square { column: 2, row: 1 }
expect Square { column: 6, row: 4 }.downwind(:east, 3) == Square { column: 1, row: 4 }
expect Square { column: 2, row: 6 }.downwind(:south, 1) == Square { column: 2, row: 0 }
expect Square { column: 0, row: 4 }.downwind(:west, 2) == Square { column: 6, row: 4 }
