// The desert is a grid whose opposite edges meet, so that no sand is ever blown off it.
import json { Json }

pub const columns = 8
pub const rows = 7

pub type Column = Int where 0 <= it < columns
pub type Row = Int where 0 <= it < rows

// Row 0 is the northernmost.
pub data Square { column: Column, row: Row }
pub Square is Json

// Row by row from the north, and each row from the west.
pub const squares: List<Square> =
  List.filled_by(columns * rows, i => Square { column: i % columns, row: i / columns })

pub proof fn no_square_is_left_out() {
  claim every square: Square { squares[square.row * columns + square.column] == square }
  claim every square: Square { squares.has(square) }
}

// As players count them, from 1.
pub fn Square.name(self) -> Text { "({@column + 1}, {@row + 1})" }

// Squares at opposite edges aren't beside each other, since only sand goes round.
pub fn Square.is_beside(self, other: Square) -> Bool {
  claim result
    == ((@column == other.column and (@row == other.row + 1 or @row == other.row - 1))
      or (@row == other.row and (@column == other.column + 1 or @column == other.column - 1)))

  (@column - other.column).abs() + (@row - other.row).abs() == 1
}

// A wind is known by where it blows to, and not by where it comes from.
pub table Wind | dx: Int | dy: Int {
  north        | 0       | -1
  east         | 1       | 0
  south        | 0       | 1
  west         | -1      | 0
}

pub Wind is Json

// The square that's `distance` away, going round the edge if need be.
pub fn Square.downwind(self, wind: Wind, distance: Int) -> Square {
  claim match wind {
    :north => result.column == @column and (result.row + distance - @row) % rows == 0
    :south => result.column == @column and (result.row - distance - @row) % rows == 0
    :east => result.row == @row and (result.column - distance - @column) % columns == 0
    :west => result.row == @row and (result.column + distance - @column) % columns == 0
  }

  Square {
    column: (@column + wind.dx * distance).floor_mod(columns),
    row: (@row + wind.dy * distance).floor_mod(rows),
  }
}

expect Square { column: 2, row: 4 }.downwind(:north, 3) == Square { column: 2, row: 1 }
expect Square { column: 6, row: 4 }.downwind(:east, 3) == Square { column: 1, row: 4 }
expect Square { column: 2, row: 6 }.downwind(:south, 1) == Square { column: 2, row: 0 }
expect Square { column: 0, row: 4 }.downwind(:west, 2) == Square { column: 6, row: 4 }
