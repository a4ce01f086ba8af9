// Counts the ways to the town, by the fast search in bits.stet.
import ./bits { Camp, Field, Leg, Trail }
import ./crossing { Crossing, Position, Stage }
import ./grid { Square, Wind, columns }
import ./sand { Sand, sand_comes_from_upwind }
import ./solver { can_arrive, never_overflows, ways }

// How many lists of winds reach the town within so many days.
pub fn count_ways(crossing: Crossing, position: Position, days: Size) -> Size {
  // No way is missed, and none is made up.
  claim if can_arrive(crossing, position, days) { result > 0 }
  claim if never_overflows(crossing, position, days) { result == ways(crossing, position, days) }

  trail = Trail { legs: crossing.stages.map(leg_of), skins: crossing.skins }
  Position { sand, bag, stages_done, water } = position
  camp = Camp { field: field_of(sand), bag, stages_done, water }
  proof searches_agree(trail, camp, crossing, position, days)
  bits.count_ways(trail, camp, days)
}

fn bit(square: Square) -> u64 { u64(1) << (square.row * columns + square.column) }

fn field_of(sand: Sand) -> Field {
  claim is_field_of(result, sand)

  var field = Field { ones: 0, twos: 0, greats: 0 }
  for square, size in sand.dunes {
    invariant every other: Square {
      has(field.ones, other) == (sand.size_at(other) == 1 and not _rest.has(other))
        and has(field.twos, other) == (sand.size_at(other) == 2 and not _rest.has(other))
        and has(field.greats, other) == (sand.size_at(other) >= 3 and not _rest.has(other))
    }

    match size {
      1 => field.ones |= bit(square)
      2 => field.twos |= bit(square)
      else => field.greats |= bit(square)
    }
  }

  field
}

fn leg_of(stage: Stage) -> Leg {
  claim is_leg_of(result, stage)

  var path: u64 = 0
  for square in stage.path { path |= bit(square) }

  Leg { path, well: stage.well.map(bit) else 0 }
}

// The rest shows that the bits follow the game's own rules: for a square, a wind, a day and a
// search.
spec fn has(squares: u64, square: Square) -> Bool { squares & bit(square) != 0 }

spec fn is_field_of(field: Field, sand: Sand) -> Bool {
  every square: Square {
    has(field.ones, square) == (sand.size_at(square) == 1)
      and has(field.twos, square) == (sand.size_at(square) == 2)
      and has(field.greats, square) == (sand.size_at(square) >= 3)
  }
}

spec fn is_leg_of(leg: Leg, stage: Stage) -> Bool {
  leg.path >> 56 == 0
    and (every square: Square { has(leg.path, square) == stage.path.has(square) })
    and leg.well == (if stage.well is some(well) { bit(well) } else { 0 })
}

spec fn is_trail_of(trail: Trail, crossing: Crossing) -> Bool {
  trail.skins == crossing.skins
    and trail.legs.size == crossing.stages.size
    and every i, stage in crossing.stages { is_leg_of(trail.legs[i], stage) }
}

spec fn is_camp_of(camp: Camp, position: Position) -> Bool {
  is_field_of(camp.field, position.sand)
    and camp.bag == position.bag
    and camp.stages_done == position.stages_done
    and camp.water == position.water
}

proof fn has_by_bits(a: u64, b: u64, square: Square) {
  claim has(a | b, square) == (has(a, square) or has(b, square))
  claim has(a & b, square) == (has(a, square) and has(b, square))
  claim has(a & ~b, square) == (has(a, square) and not has(b, square))
  claim not has(0, square)
}

proof fn has_one(squares: u64, added: Square, square: Square) {
  about has(squares | bit(added), square)
  claim has(squares | bit(added), square) == (has(squares, square) or square == added)
}

proof fn is_empty_by_squares(squares: u64) {
  require squares >> 56 == 0
  require every square: Square { not has(squares, square) }
  claim squares == 0

  prove every i in 0..56 { squares & (u64(1) << i) == 0 } by {
    prove not has(squares, Square { column: i % 8, row: i / 8 })
  }
}

proof fn shifts_downwind(squares: u64, wind: Wind, square: Square) {
  claim has(bits.shifted(squares, wind), square) == has(squares, square.downwind(wind, -1))
}

// This and the next find the same answer for a square, from the three squares upwind of it.
proof fn blows_square(field: Field, wind: Wind, to: Square) {
  spec near = to.downwind(wind, -1)
  spec middle = near.downwind(wind, -1)
  spec far = middle.downwind(wind, -1)
  spec gets_one = has(field.ones, far) and not has(field.greats, middle)
  spec gets_two = has(field.twos, middle)
  spec gets_great = has(field.greats, near) or (gets_one and gets_two)
  claim has(field.blown(wind).ones, to) == (gets_one and not gets_great)
  claim has(field.blown(wind).twos, to) == (gets_two and not gets_great)
  claim has(field.blown(wind).greats, to) == gets_great

  spec moved = bits.shifted(field.ones, wind)
  spec free = moved & ~field.greats
  spec ones = bits.shifted(bits.shifted(free, wind), wind)
  spec twos = bits.shifted(bits.shifted(field.twos, wind), wind)
  spec greats = bits.shifted(field.greats, wind) | (ones & twos)
  prove has(ones, to) == gets_one by {
    has_by_bits(moved, field.greats, middle)
    shifts_downwind(free, wind, near)
  }

  prove has(twos, to) == gets_two

  has_by_bits(ones, twos, to)
  has_by_bits(bits.shifted(field.greats, wind), ones & twos, to)
  has_by_bits(ones, greats, to)
  has_by_bits(twos, greats, to)
}

proof fn blows_sand(sand: Sand, wind: Wind, to: Square) {
  require sand.blown(wind) returns _

  spec near = to.downwind(wind, -1)
  spec middle = near.downwind(wind, -1)
  spec far = middle.downwind(wind, -1)
  spec gets_one = sand.size_at(far) == 1 and sand.size_at(middle) < 3
  spec gets_two = sand.size_at(middle) == 2
  spec gets_great = sand.size_at(near) >= 3 or (gets_one and gets_two)
  claim (sand.blown(wind).size_at(to) == 1) == (gets_one and not gets_great)
  claim (sand.blown(wind).size_at(to) == 2) == (gets_two and not gets_great)
  claim (sand.blown(wind).size_at(to) >= 3) == gets_great

  prove middle == to.downwind(wind, -2) and far == to.downwind(wind, -3)
  prove far.downwind(wind, 1) == middle and middle.downwind(wind, 1) == near
  sand_comes_from_upwind(sand, wind, to)
}

pub proof fn bits_move_as_dunes_do(field: Field, sand: Sand, wind: Wind) {
  require is_field_of(field, sand) and sand.blown(wind) returns _
  claim is_field_of(field.blown(wind), sand.blown(wind))

  prove every square: Square {
    has(field.blown(wind).ones, square) == (sand.blown(wind).size_at(square) == 1)
      and has(field.blown(wind).twos, square) == (sand.blown(wind).size_at(square) == 2)
      and has(field.blown(wind).greats, square) == (sand.blown(wind).size_at(square) >= 3)
  } by {
    blows_square(field, wind, square)
    blows_sand(sand, wind, square)
  }
}

proof fn legs_agree(leg: Leg, stage: Stage, field: Field, sand: Sand) {
  require is_leg_of(leg, stage) and is_field_of(field, sand)
  claim (leg.path & field.covered() == 0)
    == every square in stage.path { sand.size_at(square) == 0 }
  claim (leg.well & ~field.covered() != 0) == (stage.well is some(well) and sand.size_at(well) == 0)

  prove every square: Square {
    has(field.covered(), square) == (sand.size_at(square) != 0)
      and has(leg.path & field.covered(), square)
        == (stage.path.has(square) and sand.size_at(square) != 0)
  }

  if every square in stage.path { sand.size_at(square) == 0 } {
    is_empty_by_squares(leg.path & field.covered())
  }
}

proof fn days_agree(trail: Trail, camp: Camp, crossing: Crossing, dawn: Position, wind: Wind) {
  require is_trail_of(trail, crossing) and is_camp_of(camp, dawn)
  require crossing.allows(dawn, wind) and crossing.after_day(dawn, wind) returns _
  claim is_camp_of(trail.after_day(camp, wind), crossing.after_day(dawn, wind))

  spec field = camp.field.blown(wind)
  spec dusk = crossing.after_day(dawn, wind)
  bits_move_as_dunes_do(camp.field, dawn.sand, wind)
  prove is_field_of(field, dusk.sand)
  legs_agree(trail.legs[dawn.stages_done], crossing.stages[dawn.stages_done], field, dusk.sand)
  if dusk.stages_done > 0 {
    legs_agree(
      trail.legs[dusk.stages_done - 1],
      crossing.stages[dusk.stages_done - 1],
      field,
      dusk.sand,
    )
  }
}

proof fn searches_agree(trail: Trail, camp: Camp, crossing: Crossing, dawn: Position, days: Size) {
  require is_trail_of(trail, crossing) and is_camp_of(camp, dawn)
  decreases days
  claim if can_arrive(crossing, dawn, days) { trail.ways(camp, days) > 0 }
  claim if never_overflows(crossing, dawn, days) {
    trail.ways(camp, days) == ways(crossing, dawn, days)
  }

  prove every wind: Wind {
    if days > 0 and crossing.allows(dawn, wind) and crossing.after_day(dawn, wind) returns _ {
      (if can_arrive(crossing, crossing.after_day(dawn, wind), days - 1) {
        trail.ways(trail.after_day(camp, wind), days - 1) > 0
      })
        and (if never_overflows(crossing, crossing.after_day(dawn, wind), days - 1) {
          trail.ways(trail.after_day(camp, wind), days - 1)
            == ways(crossing, crossing.after_day(dawn, wind), days - 1)
        })
    }
  } by {
    days_agree(trail, camp, crossing, dawn, wind)
    searches_agree(
      trail,
      trail.after_day(camp, wind),
      crossing,
      crossing.after_day(dawn, wind),
      days - 1,
    )
  }
}
