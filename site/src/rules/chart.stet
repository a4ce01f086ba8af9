// A short way to write crossings down. Charts are only ever written in the source, so a mistake in
// one is a panic.
import ./bag { Bag }
import ./crossing { Crossing, Stage }
import ./grid { Column, Square, Wind, rows }
import ./sand { Sand }

// The road starts in the bottom row. It has a word for each stage, and a letter for each step, so
// "nne/s" goes north twice and then east, to a camp that has a well to its south. In `dunes`, a
// digit is a dune of that size.
pub fn read(start_column: Column, road: Str, dunes: Str, bag: Bag, skins: Size) -> Crossing {
  start = Square { column: start_column, row: rows - 1 }
  Crossing { start, stages: read_road(start, road), sand: read_dunes(dunes), bag, skins }
}

fn read_road(start: Square, road: Str) -> List<Stage> {
  var stages = List<Stage>(), here = start
  for word in road.words() {
    (steps, well_side) = word.cut('/')
    var path = List<Square>()
    for letter in steps.bytes {
      here = here.downwind(direction(letter), 1)
      path.push(here)
    }

    stages.push(Stage { path, well: well_side.map(side => here.downwind(direction(side[0]), 1)) })
  }

  stages
}

fn direction(letter: u8) -> Wind {
  Wind.all.first_where(wind => wind.name[0] == letter) else panic("a step is n, e, s or w")
}

fn read_dunes(picture: Str) -> Sand {
  var sand = Sand {}
  for row, line in picture.lines() {
    for column, mark in line.words().list() {
      if mark.to_int() is some(size) { sand.dunes[Square { column, row }] = size }
    }
  }

  sand
}
