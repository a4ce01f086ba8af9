// A new crossing for each date, which is the same for everyone.
import random { Rng }
import time { Date }
import ./bag { Bag }
import ./chart
import ./crossing { Crossing }
import ./grid { Column, Square, Wind, squares }
import ./journey { Journey }
import ./sand { DuneSize, Sand }
import ./solver
import ./tale { Tale }

// Each is the column that a road starts in, and its stages.
const roads: List<(Column, Text)> = [
  (1, "eee een/e nnw www/s wnn een"),
  (6, "nww www/s nne eee/s enn wwn"),
  (7, "nnn wws/w sww/s wnn nee/n enn"),
  (0, "nee nnw/w nne ees/s ee nn"),
  (3, "wwn nnn/w ees see/s enn wnn"),
  (5, "een nww/n www wnn/w nee/s een"),
  (2, "nnw nne/n ess see/s enn nww/s nn"),
]

const dune_sizes: List<DuneSize> = [1, 1, 1, 2, 2, 2, 2, 3, 3, 3, 4, 5]

pub const title = "The Mirage"

fn without_sand(date: Date) -> Crossing {
  (start_column, road) = roads[date.day_number().floor_mod(roads.size)]
  bag = Bag { north: 2, east: 2, south: 2, west: 2 }
  chart.read(start_column, road, dunes: "", bag: bag, skins: 2)
}

// This needs no search, so a list of many dates is quick to make.
pub fn par_for(date: Date) -> Size { without_sand(date).stages.size }

// Scatters sand until the road can be walked without losing a day, though not without thought.
pub fn for_date(date: Date) -> Tale {
  claim result.id == :mirage(date) and result.par == par_for(date)

  // Par can be made and can't be beaten, and the hasty guide doesn't arrive at all.
  claim result.par == result.crossing.stages.size
  claim solver.can_arrive(result.crossing, result.crossing.outset(), result.par)
  claim not solver.can_arrive(result.crossing, result.crossing.outset(), result.par - 1)
  claim not yields_to_haste(result.crossing)

  var rng = random.new(date.day_number())
  var crossing = without_sand(date)
  par = crossing.stages.size
  loop {
    crossing.sand = scattered(edit rng, sparing: crossing.start)
    if solver.way_within(crossing, crossing.outset(), par) is none { continue }
    if not yields_to_haste(crossing) { break }
  }

  Tale {
    id: :mirage(date),
    title,
    story: "This road wasn't here yesterday, and by tomorrow there will be another.",
    lesson: "Every guide sees the same mirage today. It can be crossed without losing a day.",
    par,
    crossing,
  }
}

fn scattered(edit rng: Rng, sparing: Square) -> Sand {
  var sand = Sand {}
  for i, square in rng.sample(squares.filter(it => it != sparing), dune_sizes.size) {
    sand.dunes[square] = dune_sizes[i]
  }

  sand
}

// Whether a guide arrives who never looks more than a day ahead.
fn yields_to_haste(crossing: Crossing) -> Bool {
  var journey = Journey(crossing)
  loop {
    days = Wind.all.filter_map(wind => journey.forecast(wind))
    best = days.max_by(day => (day.dusk.water, day.dusk.stages_done)) else break
    _ = journey.release(best.wind)
  }

  journey.fate() == :arrived
}
