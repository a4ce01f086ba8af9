// What the page says about a day.
import ./crossing { Crossing }
import ./journey { Day }

pub type Well = absent | open | buried

// The well at the camp where the day ends.
pub fn well_at_dusk(crossing: Crossing, day: Day) -> Well {
  well = crossing.well_after(day.dusk.stages_done) else return :absent
  if day.dusk.sand.covers(well) { :buried } else { :open }
}

pub fn report(crossing: Crossing, day: Day) -> Text {
  merges = day.dawn.sand.dunes.size - day.dusk.sand.dunes.size
  sand = if merges == 0 {
    ""
  } else {
    ", and {merges.with_noun("dune was", "dunes were")} swallowed"
  }

  caravan = if crossing.fate(day.dusk) == :arrived {
    "reached the town"
  } else {
    what_it_did(day.has_walked(), well_at_dusk(crossing, day))
  }

  "The wind blew {day.wind.name}{sand}. The caravan {caravan}."
}

table what_it_did(has_walked: Bool, well: Well) -> Str {
  true  | :absent => "walked on"
  true  | :open   => "walked on, and refilled at the well"
  true  | :buried => "walked on, but found the well buried"
  false | :absent => "was held up by sand"
  false | :open   => "was held up by sand, but refilled at the well"
  false | :buried => "was held up by sand, beside a buried well"
}

pub fn prediction(crossing: Crossing, day: Day) -> Text {
  fate = crossing.fate(day.dusk)
  if fate == :arrived { return "The way to the town will be clear." }
  way = if day.has_walked() { "The way will be clear" } else { "Sand will block the way" }
  well = match well_at_dusk(crossing, day) {
    :absent => ""
    :open => " The well will be open."
    :buried => " The well will be buried."
  }

  warning = match fate {
    :out_of_water => " The water will run out!"
    :out_of_winds => " The bag will be empty!"
    else => ""
  }

  "{way}.{well}{warning}"
}
