import codec
import sha256 { sha256 }
import ./checks
import ./crossing { Position }

fn dates_of_2027() -> List<Date> {
  Date { year: 2027, month: 1, day: 1 }.through(Date { year: 2027, month: 12, day: 31 })
}

test "each mirage of a whole year is well laid out, and has the right par" {
  for date in dates_of_2027() { checks.expect_fair(for_date(date)) }
}

test "a date always gives the same mirage, and a week later the same road has other sand" {
  date = Date { year: each(1969, 2027, 9999), month: 1, day: 8 }
  expect for_date(date) == for_date(date)
  expect for_date(date).crossing.sand != for_date(date.with_day(15)).crossing.sand
}

// Each day this guide takes the wind that leaves the most water, and then the one that gets
// farthest. Of equals, it takes the first, going clockwise from north.
fn hasty_guide_arrives(crossing: Crossing, dawn: Position) -> Bool {
  if crossing.fate(dawn) != :traveling { return crossing.fate(dawn) == :arrived }
  var choices = List<Position>()
  for wind in [Wind.north, :east, :south, :west] {
    if crossing.allows(dawn, wind) { choices.push(crossing.after_day(dawn, wind)) }
  }

  choices.sort_by(dusk => (-dusk.water, -dusk.stages_done))
  hasty_guide_arrives(crossing, choices[0])
}

test "a hasty guide crosses no mirage of a whole year, and it's the sand that stops them" {
  for date in dates_of_2027() {
    crossing = for_date(date).crossing
    expect not hasty_guide_arrives(crossing, crossing.outset())
    expect hasty_guide_arrives(crossing, Position { ..crossing.outset(), sand: Sand {} })
  }
}

// A device's clock, or a saved journey, can name any date at all.
test "any date has a fair mirage that takes thought" (date: Date) {
  tale = for_date(date)
  checks.expect_fair(tale)
  expect not hasty_guide_arrives(tale.crossing, tale.crossing.outset())
}

// Only a mirage's date is saved, with the winds and the record. If either of the next two tests
// fails, those now belong to another desert. So keep the old deserts for the dates that have been
// played, and don't just put the new ones here.
test "the mirage of January 8, 2027 is the one that players saw" {
  dunes = """
    2 3 . 2 . . . .
    . . . . . . . 2
    . 3 . 1 . 1 . .
    4 . . . . . . .
    . 1 . . 3 2 . .
    . . . . . . 5 .
    . . . . . . . .
    """
  bag = Bag { north: 2, east: 2, south: 2, west: 2 }
  expect for_date(Date { year: 2027, month: 1, day: 8 }).crossing
    == chart.read(6, "nww www/s nne eee/s enn wwn", dunes, bag, skins: 2)
}

test "no mirage of 2027 has changed" {
  year = dates_of_2027().map(date => written_out(for_date(date))).join("\n")
  expect codec.hex(sha256(year))
    == "e92c94b6e604037b7861a5ad0012cc197f47c1e04c9c1fa83e7bcf7b496bb68d"
}

// All that decides how a tale plays, in a form that doesn't depend on how it's stored.
fn written_out(tale: Tale) -> Text {
  crossing = tale.crossing
  var text = "par {tale.par}, skins {crossing.skins}, bag"
  for wind in Wind.all { text.add(" {crossing.bag.count(wind)}") }
  text.add(", from {place(crossing.start)}")
  for stage in crossing.stages {
    text.add(", stage {stage.path.map(place).join(" ")}")
    if stage.well is some(well) { text.add(" well {place(well)}") }
  }

  dunes = crossing.sand.dunes.map((square, size) => "{place(square)}={size}")
  "{text}, dunes {dunes.sorted().join(" ")}"
}

fn place(square: Square) -> Text { "{square.column}:{square.row}" }
