// The hoopoe, who in the old stories can see water under the ground, gives the hints.
import ./crossing { Crossing, Position }
import ./grid { Wind }
import ./journey { Journey }
import ./solver { can_arrive, shortest_way }

pub type Advice = blow(wind: Wind, days_left: Size) | go_back(days: Int)

spec fn has_hope(crossing: Crossing, position: Position) -> Bool {
  can_arrive(crossing, position, position.bag.total())
}

// There's none once the caravan has arrived.
pub fn advise(journey: Journey) -> Advice? {
  // The wind begins a way of just so many days, and there's none shorter.
  claim if result is some(:blow(wind, days_left)) {
    journey.allows(wind)
      and can_arrive(journey.crossing, journey.crossing.after_day(journey.now, wind), days_left - 1)
      and not can_arrive(journey.crossing, journey.now, days_left - 1)
  }

  // Only a lost journey is sent back, to the latest dawn from which the town can be reached.
  claim if result is some(:go_back(days)) {
    not has_hope(journey.crossing, journey.now)
      and 1 <= days <= journey.days.size
      and has_hope(journey.crossing, journey.days[journey.days.size - days].dawn)
      and every later in journey.days.size - days + 1..journey.days.size {
        not has_hope(journey.crossing, journey.days[later].dawn)
      }
  }

  // On a crossing that can be made, nobody is left without advice.
  claim if has_hope(journey.crossing, journey.crossing.outset()) {
    (result is none) == (journey.fate() == :arrived)
  }

  crossing = journey.crossing
  if shortest_way(crossing, journey.now) is some(way) { return :blow(try way.first(), way.size) }

  for i, day in reverse journey.days {
    if shortest_way(crossing, day.dawn) is not none { return :go_back(journey.days.size - i) }
  }

  // The outset was among the positions that were tried.
  prove identical(journey.days.first()?.dawn else journey.now, crossing.outset())
  none
}

pub fn Advice.spoken(self) -> Text {
  match self {
    :blow(wind, days) =>
      "“Blow {wind.name},” sings the hoopoe. “The town is {days.with_noun("day", "days")} off.”"
    :go_back(days) =>
      "“No wind can save you now,” sighs the hoopoe. “Undo {days.with_noun("day", "days")}.”"
  }
}
