import ./bag { Bag }
import ./chart

// The road runs up the third column, in two stages. A great dune on it stays in the way of a wind
// that blows along the road, and the wind to the east brings in another.
fn way_with(bag: Bag, skins: Size = 5) -> List<Wind>? {
  dunes = """
    . . . . . . . .
    . . . . . . . .
    . . . . . . . .
    . . . . . . . .
    . 3 3 . . . . .
    . . . . . . . .
    . . . . . . . .
    """
  crossing = chart.read(2, "nnn nnn", dunes, bag, skins)
  shortest_way(crossing, crossing.outset())
}

test "it finds a way that wastes no day" {
  expect way_with(Bag { north: 0, east: 5, south: 0, west: 1 }) == some([:west, :east])
}

test "it waits out a blocked day if it has to" {
  expect way_with(Bag { north: 0, east: 5, south: 0, west: 0 }) == some([:east, :east, :east])
}

test "there's no way if the winds or the water would run out" {
  expect way_with(Bag { north: 0, east: 2, south: 0, west: 0 }) is none
  expect way_with(Bag { north: 0, east: 5, south: 0, west: 0 }, skins: 2) is none
}
