import ./checks
import ./crossing { Crossing, Position }
import ./grid { Wind }
import ./solver

test "each chapter is well laid out, and its par is the fewest winds possible" {
  for i, tale in chapters {
    expect tale.id == :chapter(i + 1)
    checks.expect_fair(tale)
  }
}

test "from the fourth chapter on, none can be crossed without its wells" {
  for tale in chapters[3..] {
    var dry = copy tale.crossing
    for edit stage in dry.stages { stage.well = none }
    expect solver.shortest_way(dry, dry.outset()) is none
  }
}

test "par earns three stars, one wind more earns two, and any arrival earns one" {
  expect [3, 4, 5, 12].map(winds => tale.stars_for(winds, chapters[0].par)) == [3, 2, 1, 1]
}

// Whether the town can be reached by a guide who never chooses to be held up.
fn can_hurry(crossing: Crossing, position: Position) -> Bool {
  if crossing.fate(position) == :arrived { return true }
  var choices = List<Position>()
  for wind in Wind.all {
    if crossing.allows(position, wind) { choices.push(crossing.after_day(position, wind)) }
  }

  farthest = choices.map(dusk => dusk.stages_done).max()
  choices.any(dusk => dusk.stages_done == farthest and can_hurry(crossing, dusk))
}

test "The Patient Camel is the first chapter in which you have to block your own road" {
  tale = chapters.first_where(it => not can_hurry(it.crossing, it.crossing.outset()))
  expect tale?.title == "The Patient Camel"
}
