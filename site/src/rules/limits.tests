import ./bag { Bag }
import ./chart
import ./examples { at, salt_road, walls }

fn said(crossing: Crossing, title: Str = "A") -> List<Text> {
  faults(title, crossing).map(it => it.spoken())
}

fn with_road(road: Str) -> Crossing {
  Crossing { ..salt_road, stages: chart.read(3, road, "", salt_road.bag, 3).stages }
}

fn with_dune(take crossing: Crossing, square: Square, size: Int) -> Crossing {
  crossing.sand.dunes[square] = size
  crossing
}

test "a crossing at the very limits breaks none" {
  expect said(walls, title: "🐪".repeat(40)) == []
  expect said(with_dune(salt_road, at(6, 3), 9)) == []
  expect said(with_road("w/w n n n n n n e e e e e/s")) == []
  expect said(Crossing { ..salt_road, skins: 1, bag: Bag { north: 0, east: 0, south: 0, west: 0 } })
    == []
}

test "each fault of the road is named, with its squares" {
  expect said(with_dune(salt_road, at(4, 7), 1)) == ["The road can't start on a dune: see (4, 7)."]
  expect said(with_road("nn enn/e n")) == ["The road has to end in the top row: see (5, 2)."]
  expect said(with_road("nnenn/e nn"))
    == ["A stage has to have 1 to 3 squares: see (4, 6), (4, 5), (5, 5), (5, 4) and (5, 3)."]
  expect said(with_road("nn /e nnn n"))[0] == "A stage has to have 1 to 3 squares."
  expect said(with_road("nn esw nnn nn")) == ["The road can't cross itself: see (4, 5) and (4, 6)."]
  expect said(with_road("w w n n n n n n e e e e e")) == ["The road has to have 1 to 12 stages."]
  expect said(Crossing { ..salt_road, start: at(3, 6) })
    == ["The road has to start in the bottom row: see (3, 6)."]

  // These go round the edge, as only sand may.
  expect said(with_road("s")) == ["{Limit.unbroken.rule}: see (4, 1)."]
  expect said(with_road("www wnn nnn n")) == ["{Limit.unbroken.rule}: see (8, 7)."]
}

test "a well is off the road, and beside its own camp alone" {
  stray = "A well has to be directly beside one camp and no other"
  expect said(with_road("nn en/w n/e nn")) == ["{stray}: see (4, 4)."]
  expect said(with_road("nn enn/s nn")) == ["A well can't be on the road: see (5, 4)."]
  expect said(with_road("nn enn nn/n")) == ["{stray}: see (5, 7)."]

  // The only camp that this one is beside is another stage's.
  var swapped = copy salt_road
  swapped.stages[0].well = swapped.stages[1].well.take()
  expect said(swapped) == ["{stray}: see (6, 3)."]
}

test "the dunes, the winds, the water and the title have their limits" {
  expect said(with_dune(walls, at(1, 2), 1)) == ["There can only be 24 dunes."]
  expect said(with_dune(salt_road, at(1, 2), 10)) == ["A dune's size has to be 1 to 9: see (1, 2)."]
  expect said(Crossing { ..walls, bag: Bag { ..walls.bag, west: 4 } })
    == ["There have to be 0 to 3 of each wind."]
  expect said(Crossing { ..walls, skins: each(0, 7) }) == ["There have to be 1 to 6 waterskins."]
  expect said(walls, title: each("", "a".repeat(41)))
    == ["The title has to have 1 to 40 characters."]
}
