// What the page says about a day.
import ./crossing { Crossing }
import ./journey { Day }

pub type Well = absent | open | buried

// The well at the camp where the day ends.
pub fn well_at_dusk(crossing: Crossing, day: Day) -> Well {
  well = crossing.well_after(day.dusk.stages_done) else return :absent
  if day.dusk.sand.covers(well) { :buried } else { :open }
}

pub fn report(crossing: Crossing, day: Day) -> Text {
  merges = day.dawn.sand.dunes.size - day.dusk.sand.dunes.size
  sand = if merges == 0 {
    ""
  } else {
    ", and {merges.with_noun("dune was", "dunes were")} swallowed"
  }

  caravan = if crossing.fate(day.dusk) == :arrived {
    "reached the town"
  } else {
    what_it_did(day.has_walked(), well_at_dusk(crossing, day))
  }

  "The wind blew {day.wind.name}{sand}. The caravan {caravan}."
}

table what_it_did(has_walked: Bool, well: Well) -> Str {
  true  | :absent => "walked on"
  true  | :open   => "walked on, and refilled at the well"
  true  | :buried => "walked on, but found the well buried"
  false | :absent => "was held up by sand"
  false | :open   => "was held up by sand, but refilled at the well"
  false | :buried => "was held up by sand, beside a buried well"
}
