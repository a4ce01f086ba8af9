// The desert in three words, and a search that's fast enough to try every order of twelve winds.
// A set of squares has a bit for each, row by row. This module runs as Wasm.
import ./bag { Bag }
import ./grid { Wind }

// All dunes of size 3 and up move alike, so the search needn't know their sizes.
pub data Field { ones: u64, twos: u64, greats: u64 }

// A stage's squares, and its well's if it has one.
pub data Leg { path: u64, well: u64 }

pub data Trail { legs: List<Leg>, skins: Size }
pub data Camp { field: Field, bag: Bag, stages_done: Size, water: Size }

const north_row: u64 = 0x00_0000_0000_00ff
const south_row: u64 = 0xff_0000_0000_0000
const west_column: u64 = 0x01_0101_0101_0101
const east_column: u64 = 0x80_8080_8080_8080
const desert: u64 = 0xff_ffff_ffff_ffff

// Moves each square one step downwind, and round the edge.
pub fn shifted(squares: u64, wind: Wind) -> u64 {
  match wind {
    :north => ((squares & desert) >> 8) | ((squares & north_row) <<% 48)
    :south => ((squares <<% 8) & desert) | ((squares & south_row) >> 48)
    :east => ((squares & desert & ~east_column) <<% 1) | ((squares & east_column) >> 7)
    :west => ((squares & desert & ~west_column) >> 1) | ((squares & west_column) <<% 7)
  }
}

pub fn Field.covered(self) -> u64 { @ones | @twos | @greats }

// A 1 that's just behind a great dune is lost in it. Dunes that land together make a great one.
pub fn Field.blown(self, wind: Wind) -> Field {
  ones = shifted(shifted(shifted(@ones, wind) & ~@greats, wind), wind)
  twos = shifted(shifted(@twos, wind), wind)
  greats = shifted(@greats, wind) | (ones & twos)
  Field { ones: ones & ~greats, twos: twos & ~greats, greats }
}

pub fn Trail.after_day(self, dawn: Camp, wind: Wind) -> Camp {
  proved require dawn.stages_done < @legs.size and dawn.water > 0 and dawn.bag.has(wind)

  field = dawn.field.blown(wind)
  can_walk = @legs[dawn.stages_done].path & field.covered() == 0
  stages_done = if can_walk { dawn.stages_done + 1 } else { dawn.stages_done }
  can_refill = stages_done > 0 and @legs[stages_done - 1].well & ~field.covered() != 0
  water = if can_refill { @skins } else { dawn.water - 1 }
  Camp { field, bag: dawn.bag.without(wind), stages_done, water }
}

pub spec fn Trail.ways(self, camp: Camp, days: Int) -> Int {
  decreases max(days, 0)
  claim result >= 0
  claim if days >= 0 and @legs.size - camp.stages_done > days { result == 0 }

  if camp.stages_done >= @legs.size { return 1 }
  if camp.water == 0 or days <= 0 { return 0 }
  Wind.all.sum(wind => if camp.bag.has(wind) { @ways(@after_day(camp, wind), days - 1) } else { 0 })
}

// How many lists of winds reach the town within so many days.
export fn count_ways(trail: Trail, camp: Camp, days: Size) -> Size {
  decreases days
  claim result == trail.ways(camp, days)

  if camp.stages_done >= trail.legs.size { return 1 }
  if camp.water == 0 or trail.legs.size - camp.stages_done > days { return 0 }
  var ways: Size = 0
  for wind in Wind.all {
    // allow(deep-input): each day uses up one of the bag's few winds.
    if camp.bag.has(wind) {
      ways += count_ways(trail, trail.after_day(camp, wind), days - 1)
    }
  }

  ways
}
