// The hoopoe, who in the old stories can see water under the ground, gives the hints.
import ./grid { Wind }
import ./journey { Journey }
import ./solver { shortest_way }

pub type Advice = blow(wind: Wind, days_left: Size) | go_back(days: Int)

// There's none once the caravan has arrived.
pub fn advise(journey: Journey) -> Advice? {
  crossing = journey.crossing
  if shortest_way(crossing, journey.now) is some(way) { return :blow(try way.first(), way.size) }

  last_hope = try journey.days.find_last_where(day => shortest_way(crossing, day.dawn) is not none)
  :go_back(journey.days.size - last_hope)
}

pub fn Advice.spoken(self) -> Text {
  match self {
    :blow(wind, days) =>
      "“Blow {wind.name},” sings the hoopoe. “The town is {days.with_noun("day", "days")} off.”"
    :go_back(days) =>
      "“No wind can save you now,” sighs the hoopoe. “Undo {days.with_noun("day", "days")}.”"
  }
}
