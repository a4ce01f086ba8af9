// Finds the shortest way to the town, for hints and to set each crossing's par.
import ./crossing { Crossing, Position }
import ./grid { Wind }
import ./scout

// Whether releasing just these winds, in order, gets to the town. A day would only fail to return
// if a dune's size overflowed.
pub spec fn leads_to_town(crossing: Crossing, position: Position, winds: [Wind]) -> Bool {
  decreases winds.size

  first = winds.first() else return crossing.fate(position) == :arrived
  crossing.allows(position, first)
    and crossing.after_day(position, first) returns _
    and leads_to_town(crossing, crossing.after_day(position, first), winds[1..])
}

// Whether any choice of winds gets to the town within so many days.
pub spec fn can_arrive(crossing: Crossing, position: Position, days: Int) -> Bool {
  decreases max(days, 0)
  claim if result { crossing.stages.size - position.stages_done <= days }

  if days < 0 { return false }
  if crossing.fate(position) == :arrived { return true }
  days > 0 and any wind: Wind {
    crossing.allows(position, wind)
      and crossing.after_day(position, wind) returns _
      and can_arrive(crossing, crossing.after_day(position, wind), days - 1)
  }
}

// How many lists of winds get to the town within so many days.
pub spec fn ways(crossing: Crossing, position: Position, days: Int) -> Int {
  decreases max(days, 0)

  if crossing.fate(position) == :arrived { return 1 }
  if days <= 0 { return 0 }
  Wind.all.sum(wind => {
    if crossing.allows(position, wind) and crossing.after_day(position, wind) returns _ {
      ways(crossing, crossing.after_day(position, wind), days - 1)
    } else {
      0
    }
  })
}

// Whether no dune's size overflows within so many days, whatever the winds.
pub spec fn never_overflows(crossing: Crossing, position: Position, days: Int) -> Bool {
  decreases max(days, 0)

  days <= 0 or every wind: Wind {
    if crossing.allows(position, wind) {
      crossing.after_day(position, wind) returns _
        and never_overflows(crossing, crossing.after_day(position, wind), days - 1)
    }
  }
}

// `can_arrive` overlooks no way, so where it says that there's none, no list of winds will do.
pub proof fn every_way_counts(crossing: Crossing, position: Position, winds: [Wind], days: Int) {
  require leads_to_town(crossing, position, winds) and winds.size <= days
  decreases winds.size

  about leads_to_town(crossing, position, winds), can_arrive(crossing, position, days)
  claim can_arrive(crossing, position, days)
  claim winds.size <= position.bag.total()

  if winds.first() is some(first) {
    every_way_counts(crossing, crossing.after_day(position, first), winds[1..], days - 1)
  }
}

pub fn way_within(crossing: Crossing, position: Position, days: Size) -> List<Wind>? {
  decreases days
  claim (result is not none) == can_arrive(crossing, position, days)
  claim if result is some(way) { way.size <= days and leads_to_town(crossing, position, way) }

  if crossing.fate(position) == :arrived { return [] }

  // The scout keeps this from ever taking a wrong turn.
  if scout.count_ways(crossing, position, days) == 0 { return none }
  for wind in Wind.all {
    if not crossing.allows(position, wind) { continue }
    rest = way_within(crossing, crossing.after_day(position, wind), days - 1) else continue
    return [wind] + rest
  }

  none
}

// Returns none if the town can't be reached with the winds that are left.
pub fn shortest_way(crossing: Crossing, position: Position) -> List<Wind>? {
  claim match result {
    some(way) => leads_to_town(crossing, position, way)
      and every fewer in 0..way.size { not can_arrive(crossing, position, fewer) }
    none => not can_arrive(crossing, position, position.bag.total())
  }

  claim (result is not none) == can_arrive(crossing, position, position.bag.total())

  for days in 0..=position.bag.total() {
    if way_within(crossing, position, days) is some(way) { return way }
  }

  none
}
