import ./checks
import ./solver

test "each chapter is well laid out, and its par is the fewest winds possible" {
  for i, tale in chapters {
    expect tale.id == :chapter(i + 1)
    checks.expect_fair(tale)
  }
}

test "from the fourth chapter on, none can be crossed without its wells" {
  for tale in chapters[3..] {
    var dry = copy tale.crossing
    for edit stage in dry.stages { stage.well = none }
    expect solver.shortest_way(dry, dry.outset()) is none
  }
}

test "par earns three stars, one wind more earns two, and any arrival earns one" {
  expect [3, 4, 5, 12].map(winds => chapters[0].stars_for(winds)) == [3, 2, 1, 1]
}
