// The desert in words, for a player who can't see the picture.
import ./crossing { Crossing, Position }
import ./grid { Square, columns, rows }
import ./sand { DuneSize, Sand }

pub const bearings: Text =
  "Squares are given as column, then row. Columns run from 1 in the west to {columns} in the east, "
    + "and rows from 1 in the north to {rows} in the south."

pub fn sentences(crossing: Crossing, now: Position) -> List<Text> {
  caravan: List<Text> = ["The caravan is at {crossing.camp_after(now.stages_done).name()}."]
  caravan + stages(crossing, now) + wells(crossing, now) + dunes(now.sand)
}

pub fn dunes(sand: Sand) -> List<Text> {
  in_reading_order(sand).map(((square, size)) => "A dune of size {size} is at {square.name()}.")
}

pub fn places(squares: [Square]) -> Text {
  names = squares.map(square => square.name())
  if names.size < 2 { return names.join("") }
  "{names[..names.size - 1].join(", ")} and {names[names.size - 1]}"
}

fn stages(crossing: Crossing, now: Position) -> List<Text> {
  if crossing.fate(now) == :arrived { return ["No stage is left to walk."] }
  var said = List<Text>()
  for i in now.stages_done..crossing.stages.size {
    name = if i == now.stages_done { "The next stage" } else { "Stage {i + 1}" }
    said.push("{name} is at {places(crossing.stages[i].path)}.")
  }

  said
}

fn wells(crossing: Crossing, now: Position) -> List<Text> {
  var said = List<Text>()
  for i, stage in crossing.stages {
    well = stage.well else continue
    camp = crossing.camp_after(i + 1)
    state = if now.sand.covers(well) { "buried" } else { "uncovered" }
    said.push("The well at {well.name()}, beside the camp at {camp.name()}, is {state}.")
  }

  said
}

// Row by row from the north, and each row from the west.
fn in_reading_order(sand: Sand) -> List<(Square, DuneSize)> {
  // No dune is left out, told twice or made up.
  claim is_permutation(result, sand.dunes.map((square, size) => (square, size)))

  sand.dunes
    .map((square, size) => (square, size))
    .sorted_by(((square, _)) => (square.row, square.column))
}
