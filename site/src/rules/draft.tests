import ./chapters { chapters }
import ./examples { at, salt_road, walls }

fn salt() -> Draft { Draft.of("The Salt Road", salt_road) }

fn marked(take draft: Draft, marks: [(Tool, Int, Int)]) -> Draft {
  for (tool, column, row) in marks { draft.mark(tool, at(column, row)) }
  draft
}

fn said(draft: Draft) -> List<Text> {
  faults = draft.faults().map(fault => fault.spoken())
  expect faults.is_empty() or draft.finished() is none
  faults
}

test "a copy of any chapter is that chapter's crossing, and can be kept at its par" {
  for tale in chapters {
    draft = Draft.of(tale.title, tale.crossing)
    expect draft.crossing() == tale.crossing and draft.is_copy_of(tale.title, tale.crossing)
    expect draft.finished()?.par == tale.par
  }
}

test "each edit that breaks a limit is named, with its squares, and can't be kept" {
  stray = "A well has to be directly beside one camp and no other"
  expect said(marked(salt(), [(:dune(1), 4, 7)])) == ["The road can't start on a dune: see (4, 7)."]
  expect said(marked(salt(), [(:road, 5, 1)]))
    == ["The road has to end in the top row: see (5, 2)."]
  expect said(marked(salt(), [(:camp, 4, 5)]))
    == ["A stage has to have 1 to 3 squares: see (4, 6), (4, 5), (5, 5), (5, 4) and (5, 3)."]
  expect said(marked(salt(), [(:camp, 5, 4), (:well, 4, 4)])) == ["{stray}: see (4, 4)."]
  expect said(Draft { ..salt(), title: each("   ", "\u{a0}\u{3000}") })
    == ["The title has to have 1 to 40 characters."]
  expect said(marked(salt(), [(:dune(5), 6, 3)])) == []

  // No stage has these wells, so only the draft can see them.
  expect said(marked(salt(), [(:well, 1, 1)])) == ["{stray}: see (1, 1)."]
  expect said(marked(salt(), [(:well, 4, 3)]))
    == ["A camp can only have one well: see (4, 3) and (6, 3)."]
  expect said(Draft { title: "" })
    == ["The road has to start in the bottom row.", "The title has to have 1 to 40 characters."]
}

test "a draft with no road is asked for its start, and still has its other faults named" {
  bag = Bag { north: 4, east: 0, south: 0, west: 0 }
  draft = marked(Draft { title: "", bag, skins: 7 }, [(:dune(10), 1, 1), (:well, 2, 2)])
  expect draft.faults().map(fault => fault.limit)
    == [:starts_south, :well_by_camp, :dune_size, :wind_count, :skin_count, :title_length]
}

test "a road that jumps, a camp off the road and a 25th dune are refused" {
  expect marked(Draft {}, [(:road, 4, 6)]) fails Refused {
    reason: "The road has to start in the bottom row.",
  }

  expect marked(Draft {}, [(:road, 1, 7), (:road, 8, 7)]) fails Refused {
    reason: "The road goes on north, east, south or west from (1, 7).",
  }

  expect marked(salt(), [(:camp, each(1, 4), 7)]) fails Refused { .. }
  full = Draft.of("Walls", walls)
  expect marked(full, [(:dune(1), 1, 2)]) fails Refused { reason: "There can only be 24 dunes." }
  expect marked(full, [(:dune(1), 1, 1)]).sand.size_at(at(1, 1)) == 1
}

test "the road's end is a camp, which moves on with it unless it has been pitched" {
  begun = marked(Draft {}, [(:road, 1, 7), (:road, 1, 6)])
  expect begun.describe(at(1, 6)) == "(1, 6): road, camp"
  expect marked(begun, [(:road, 1, 5)]).describe(at(1, 6)) == "(1, 6): road"
  pitched = marked(begun, [(:camp, 1, 6), (:camp, 1, 6), (:road, 1, 5)])
  expect pitched.crossing()?.stages.size == 2

  // Cutting the road back takes its camps too.
  relaid = marked(pitched, [(:road, 1, 7), (:road, 1, 6), (:road, 1, 5)])
  expect relaid.crossing()?.stages.size == 1
}

test "whatever the edits, a draft with no fault is just the crossing that it shows" (
  marks: List<(Tool, Square)>,
) {
  var draft = salt()
  for (tool, square) in marks {
    var next = copy draft
    next.mark(tool, square) catch _ { continue }
    crossing = next.crossing() else continue
    expect crossing.road() == next.road
    if not next.faults().is_empty() { continue }
    again = Draft.of(next.title, crossing)
    for it in squares { expect again.describe(it) == next.describe(it) }
    draft = next
  }
}

test "the words tell of wells that have no camp, and of a desert that has no road" {
  draft = marked(Draft {}, [(:well, 2, 2), (:dune(7), 3, 1)])
  expect draft.sentences() == [
    "There's no road yet.",
    "A dune of size 7 is at (3, 1).",
    "The well at (2, 2) belongs to no camp.",
  ]
  expect salt().sentences() == survey.sentences(salt_road, salt_road.outset())
}
