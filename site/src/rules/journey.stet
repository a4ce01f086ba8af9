// One attempt at a crossing. The page can only change it by releasing a wind.
import ./crossing { Crossing, Fate, Position }
import ./grid { Square, Wind }

pub data Day { wind: Wind, dawn: Position, dusk: Position }

pub fn Day.has_walked(self) -> Bool { @dusk.stages_done > @dawn.stages_done }

// The squares where dunes ran together.
pub fn Day.merges(self) -> List<Square> {
  drifts = @dawn.sand.drifts(@wind)
  @dusk.sand.dunes.keys().filter(square => drifts.count(drift => drift.to == square) > 1)
}

pub type Journey {
  pub readonly crossing: Crossing,
  pub readonly days: List<Day>,
  pub readonly now: Position,
}
  claim @now.sand.total() == @crossing.sand.total()
  // Every wind is either in the bag or counted in the score.
  claim @now.bag.total() + @days.size == @crossing.bag.total()
  claim @now.water <= @crossing.skins
  claim @now.stages_done <= @days.size and @now.stages_done <= @crossing.stages.size
  // The days lead from the outset to now without a gap, and each one followed the rules.
  claim identical(@now, position_after(@crossing, @days, @days.size))
  claim every i, day in @days {
    identical(day.dawn, position_after(@crossing, @days, i)) and day.is_lawful(@crossing)
  }

spec fn position_after(crossing: Crossing, days: [Day], count: Int) -> Position {
  days.get(count - 1)?.dusk else crossing.outset()
}

spec fn Day.is_lawful(self, crossing: Crossing) -> Bool {
  crossing.allows(@dawn, @wind)
    and crossing.after_day(@dawn, @wind) returns _
    and identical(@dusk, crossing.after_day(@dawn, @wind))
}

// A journey is saved as its winds alone, and this is why that loses nothing.
pub proof fn winds_decide_the_journey(played: Journey, replayed: Journey) {
  require identical(played.crossing, replayed.crossing)
  require played.days.map(day => day.wind) == replayed.days.map(day => day.wind)
  claim identical(played.now, replayed.now)

  prove every count in 0..=played.days.size {
    identical(
      position_after(played.crossing, played.days, count),
      position_after(replayed.crossing, replayed.days, count),
    )
  }
}

pub fn Journey.new(crossing: Crossing) -> Journey {
  claim identical(result.crossing, crossing) and result.days.is_empty()
  claim result.now.sand == crossing.sand and result.now.bag == crossing.bag
  claim result.now.stages_done == 0 and result.now.water == crossing.skins

  Journey { crossing, days: [], now: crossing.outset() }
}

pub fn Journey.fate(self) -> Fate { @crossing.fate(@now) }
pub fn Journey.allows(self, wind: Wind) -> Bool { @crossing.allows(@now, wind) }

pub fn Journey.winds(self) -> List<Wind> { @days.map(day => day.wind) }

// A lost journey counts as unfinished, and one that has arrived starts afresh.
pub fn Journey.winds_to_resume(self) -> List<Wind> {
  claim if @now.stages_done < @crossing.stages.size {
    result == @days.map(day => day.wind)
  } else {
    result.is_empty()
  }

  if @fate() == :arrived { [] } else { @winds() }
}

// The day that a wind would bring.
pub fn Journey.forecast(self, wind: Wind) -> Day? {
  claim if result is some(day) {
    @allows(wind) and day == Day { wind, dawn: @now, dusk: @crossing.after_day(@now, wind) }
  }

  if not @allows(wind) { return none }
  Day { wind, dawn: @now, dusk: @crossing.after_day(@now, wind) }
}

// Returns none, and changes nothing, if the journey is over or the bag has no such wind.
pub fn Journey.release(edit self, wind: Wind) -> Day? {
  claim (result is none) == not (old self).allows(wind)
  claim (result is none) == not @crossing.allows(old @now, wind)

  // The forecast always comes true.
  claim result == (old self).forecast(wind)
  claim if result is some(day) { @now == day.dusk } else { identical(self, old self) }

  // The crossing stays as it was, and the days gain just this one.
  claim identical(@crossing, old @crossing)
  claim if result is some(day) { identical(@days, old @days + [day]) }

  day = try @forecast(wind)
  @now = day.dusk
  @days.push(day)
  day
}
