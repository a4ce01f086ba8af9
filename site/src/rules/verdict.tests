import ./bag { Bag }
import ./chart
import ./examples { at, salt_road, walls }

test "the verdicts are those that the owner worked out" {
  expect search(salt_road).verdict == :crossable(4, 3)
  expect search(Crossing { ..salt_road, skins: 2 }).verdict == :impassable
  expect search(walls).verdict == :impassable

  var swept = copy salt_road
  _ = swept.sand.dunes.swap_remove(at(3, 1))
  expect search(swept).verdict == :crossable(3, 4)
}

test "with no sand, every order of twelve winds makes par" {
  bag = Bag { north: 3, east: 3, south: 3, west: 3 }
  bare = chart.read(0, "e e e e e e/e n n n n n n", dunes: "", bag: bag, skins: 6)
  expect search(bare).verdict.sentences() == ["Par 12, in 369,600 ways."]
}

test "what was found for an earlier draft isn't given for this one, unless only the title differs" {
  found = search(salt_road)
  draft = Draft.of("Salt", salt_road)
  expect on(draft, none) == :pending
  expect on(Draft { ..draft, skins: 2 }, found) == :pending
  expect on(Draft { ..draft, title: "Brine" }, found) == :crossable(4, 3)
  expect on(Draft { ..draft, title: " " }, found) is :breaks(_)
}
