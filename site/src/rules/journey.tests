import ./bag { Bag }
import ./chart
import ./grid { Wind }

// The road runs straight up the third column, in three stages. The first ends in row 4, and has
// a well at the w.
fn travel(winds: [Wind], skins: Size = 3, of_each: Size = 4) -> Journey {
  dunes = """
    . . . . . . . .
    . . . . . . . .
    . . . . . . . .
    . . . . . . . .
    . . . w 3 . . .
    . 4 . . . . . .
    . . . . . . . .
    """
  bag = Bag { north: of_each, east: of_each, south: 0, west: of_each }
  var journey = Journey(chart.read(2, "nn/e nn nn", dunes, bag, skins))
  for wind in winds { _ = journey.release(wind) }
  journey
}

fn stages_and_water(journey: Journey) -> (Int, Int) { (journey.now.stages_done, journey.now.water) }

test "the caravan walks a clear stage, and refills at an open well" {
  expect stages_and_water(travel([:north])) == (1, 3)
  expect stages_and_water(travel([:north, :north])) == (2, 2)
}

test "a dune in the middle of a stage stops the caravan" {
  expect stages_and_water(travel([:east])) == (0, 2)
}

test "a well that the day's wind buries gives nothing" {
  expect stages_and_water(travel([:west])) == (1, 2)
}

test "a caravan that's held up by an open well refills there again" {
  var journey = travel([:north])
  var sand = copy journey.now.sand
  sand.dunes[journey.crossing.stages[1].path[0]] = 3
  dusk = journey.crossing.after_day(Position { ..journey.now, sand, water: 1 }, :north)
  expect (dusk.stages_done, dusk.water) == (1, 3)
}

test "arriving on the last of the water counts, and ends the journey" {
  journey = travel([:north, :north, :north, :north], skins: 2)
  expect journey.fate() == :arrived and journey.now.water == 0 and journey.days.size == 3
}

test "running dry ends the journey" {
  journey = travel([:east, :north], skins: 1)
  expect journey.fate() == :out_of_water and journey.days.size == 1
}

test "a wind that isn't in the bag is refused, and an empty bag ends the journey" {
  expect travel([:south]).days.is_empty()
  expect travel([:east, :west, :north], of_each: 1).fate() == :out_of_winds
}
