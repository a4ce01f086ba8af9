// One puzzle, and the rules of a day on its road.
import ./bag { Bag }
import ./grid { Square, Wind }
import ./sand { Sand }

// A day's walk, which ends at a camp on the last square of its path. A well stands beside the
// camp and not on the road, so the caravan can get there and still find it buried.
pub data Stage { path: List<Square>, well: Square? = none }

pub data Crossing {
  start: Square,
  stages: List<Stage>,
  sand: Sand,
  bag: Bag,
  skins: Size,  // Each waterskin lasts a day.
}

// How things stand between two days.
pub data Position { sand: Sand, bag: Bag, stages_done: Size, water: Size }

pub type Fate = traveling | arrived | out_of_water | out_of_winds

pub fn Stage.is_clear(self, sand: Sand) -> Bool {
  claim result == every square in @path { sand.size_at(square) == 0 }

  not @path.any(square => sand.covers(square))
}

pub fn Stage.ends_beside(self, square: Square) -> Bool {
  claim result == (@path.size > 0 and @path[@path.size - 1].is_beside(square))

  @path.last() is some(camp) and camp.is_beside(square)
}

pub fn Crossing.outset(self) -> Position {
  Position { sand: @sand, bag: @bag, stages_done: 0, water: @skins }
}

// Every square of the road, in order.
pub fn Crossing.road(self) -> List<Square> { [@start] + @stages.flat_map(stage => stage.path) }

pub fn Crossing.camp_after(self, stages_done: Size) -> Square {
  claim if stages_done == 0 { result == @start }
  claim if @stages.get(stages_done - 1)?.path.last() is some(end) { result == end }

  @stages[..stages_done].flat_map(stage => stage.path).last() else @start
}

// A camp, and then the squares of the stage that leaves it.
pub fn Crossing.route_from(self, stages_done: Size) -> List<Square> {
  [@camp_after(stages_done)] + @stages[stages_done].path
}

// The last square of the road, before the town's gate.
pub fn Crossing.gate(self) -> Square { @camp_after(@stages.size) }

// The well beside the camp that so many stages lead to.
pub fn Crossing.well_after(self, stages_done: Size) -> Square? {
  claim result
    == if 1 <= stages_done <= @stages.size { @stages[stages_done - 1].well } else { none }

  (try @stages.get(stages_done - 1)).well
}

// Reaching the town on the last of the water, or on the last wind, still counts.
pub fn Crossing.fate(self, position: Position) -> Fate {
  claim (result == :arrived) == (position.stages_done >= @stages.size)

  // A loss is blamed on something that has really run out, and on the water if both have.
  claim (result == :out_of_water) == (result != :arrived and position.water == 0)
  claim if result == :out_of_winds {
    every wind: Wind { not position.bag.has(wind) }
  }

  // The player is never left on the road with no move to make.
  claim if result == :traveling {
    position.water > 0 and any wind: Wind { position.bag.has(wind) }
  }

  if position.stages_done >= @stages.size { return :arrived }
  if position.water == 0 { return :out_of_water }
  if position.bag.total() == 0 { :out_of_winds } else { :traveling }
}

pub fn Crossing.allows(self, position: Position, wind: Wind) -> Bool {
  claim result
    == (position.stages_done < @stages.size and position.water > 0 and position.bag.count(wind) > 0)

  @fate(position) == :traveling and position.bag.has(wind)
}

// The wind blows, then the caravan walks if it can, and then it drinks.
pub fn Crossing.after_day(self, dawn: Position, wind: Wind) -> Position {
  proved require @allows(dawn, wind)
  claim result.sand == dawn.sand.blown(wind) and result.sand.total() == dawn.sand.total()
  claim result.bag == dawn.bag.without(wind)

  // It walks one stage if none of that stage is under sand, and otherwise stays.
  spec is_clear = every square in @stages[dawn.stages_done].path {
    result.sand.size_at(square) == 0
  }

  claim result.stages_done == dawn.stages_done + (if is_clear { 1 } else { 0 })

  // It refills if it stops by an uncovered well, and otherwise uses a day's water.
  spec has_well = @well_after(result.stages_done) is some(well) and result.sand.size_at(well) == 0
  claim result.water == if has_well { @skins } else { dawn.water - 1 }

  // Water never comes out of dry ground, or from under a dune.
  claim if result.water >= dawn.water {
    result.stages_done > 0
      and @stages[result.stages_done - 1].well is some(source)
      and not result.sand.dunes.has(source)
  }

  sand = dawn.sand.blown(wind)
  can_walk = @stages[dawn.stages_done].is_clear(sand)
  stages_done = if can_walk { dawn.stages_done + 1 } else { dawn.stages_done }
  can_refill = @well_after(stages_done) is some(well) and not sand.covers(well)
  water = if can_refill { @skins } else { dawn.water - 1 }
  Position { sand, bag: dawn.bag.without(wind), stages_done, water }
}
