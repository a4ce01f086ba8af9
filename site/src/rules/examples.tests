// Crossings that the tests of the workshop share.
import ./bag { Bag }
import ./chart
import ./crossing { Crossing }
import ./grid { Square }

// As players count them, from 1.
pub fn at(column: Int, row: Int) -> Square { Square { column: column - 1, row: row - 1 } }

// Its par is 4, in 3 ways.
pub const salt_road: Crossing = chart.read(
  start_column: 3,
  road: "nn enn/e nn",
  dunes: """
    . . 2 . . . . .
    . . . . . . . .
    . 1 . . . . . .
    . . . . 3 3 . .
    . . . . . . . .
    . . . 4 . . . .
    . . . . . . . .
    """,
  bag: Bag { north: 2, east: 1, south: 1, west: 1 },
  skins: 3,
)

// It can't be crossed, though the well keeps most journeys going until the bag is empty.
pub const walls: Crossing = chart.read(
  start_column: 3,
  road: "n/e nnn nn",
  dunes: """
    3 3 3 3 3 3 3 3
    . . . . . . . .
    3 3 3 3 3 3 3 3
    . . . . . . . .
    3 3 3 3 3 3 3 3
    . . . . . . . .
    . . . . . . . .
    """,
  bag: Bag { north: 3, east: 3, south: 3, west: 3 },
  skins: 6,
)
