// The dunes, and what a wind does to them.
import json { Json }
import ./grid { Square, Wind }

pub type DuneSize = Int where it >= 1
pub type Distance = Int where 1 <= it <= 3

// A square holds one dune at most.
pub data Sand { dunes: Map<Square, DuneSize> = Map() }
pub Sand is Json

// One dune's part in one wind.
pub data Drift { from: Square, to: Square, size: DuneSize, distance: Distance }

// How many squares a wind carries a dune.
pub table reach(size: DuneSize) -> Distance {
  1    => 3
  2    => 2
  else => 1
}

pub proof fn each_size_has_its_reach(great: DuneSize) {
  require great >= 3
  claim reach(1) == 3 and reach(2) == 2 and reach(great) == 1
}

pub proof fn smaller_dunes_go_farther(smaller: DuneSize, larger: DuneSize) {
  require smaller < larger
  claim reach(smaller) >= reach(larger)
  claim if smaller < 3 { reach(smaller) > reach(larger) }
}

pub spec fn Sand.total(self) -> Int { @dunes.values().sum() }
pub fn Sand.covers(self, square: Square) -> Bool { @dunes.has(square) }

pub fn Sand.size_at(self, square: Square) -> Int {
  claim if @covers(square) { @dunes.get(square) == result } else { result == 0 }

  @dunes.get(square) else 0
}

// A dune goes its whole reach, unless it catches up with another first and becomes part of it.
fn Sand.drift(self, from: Square, size: DuneSize, wind: Wind) -> Drift {
  claim result.from == from and result.size == size
  claim result.to == from.downwind(wind, result.distance)

  // Reaches differ by 2 at most, so only the very next square's dune can be caught early.
  distance = match @dunes.get(from.downwind(wind, 1)) {
    some(ahead) => min(reach(size), 1 + reach(ahead))
    none => reach(size)
  }

  Drift { from, to: from.downwind(wind, distance), size, distance }
}

// A dune ends where its own size sends it, or else inside a larger dune, which ends where its own
// size sends it.
pub proof fn size_decides_distance(sand: Sand, from: Square, size: DuneSize, wind: Wind) {
  spec drift = sand.drift(from, size, wind)
  spec next = from.downwind(wind, 1)
  claim drift.distance == reach(size)
    or (drift.distance < reach(size)
      and sand.dunes.get(next) is some(larger)
      and larger > size
      and sand.drift(next, larger, wind).to == drift.to
      and sand.drift(next, larger, wind).distance == reach(larger))
}

// No dune ever passes through another.
pub proof fn never_overtakes(sand: Sand, from: Square, size: DuneSize, wind: Wind, gap: Size) {
  require gap >= 1

  spec ahead = from.downwind(wind, gap)
  claim if sand.dunes.get(ahead) is some(other) {
    sand.drift(from, size, wind).distance <= gap + sand.drift(ahead, other, wind).distance
  }
}

// Where a wind takes each dune.
pub fn Sand.drifts(self, wind: Wind) -> List<Drift> {
  claim result.sum(drift => drift.size) == @total()
  claim result.map(drift => drift.from) == @dunes.keys()
  claim every drift in result {
    @dunes.get(drift.from) == drift.size and drift == @drift(drift.from, drift.size, wind)
  }

  @dunes.map((from, size) => @drift(from, size, wind))
}

// The sizes of the dunes that a wind brings to a square, smallest first.
pub fn Sand.parts_at(self, square: Square, wind: Wind) -> List<DuneSize> {
  claim result.sum() == @blown(wind).size_at(square)
  claim result.size == @drifts(wind).count(drift => drift.to == square)

  @drifts(wind).filter(drift => drift.to == square).map(drift => drift.size).sorted()
}

pub fn Sand.blown(self, wind: Wind) -> Sand {
  // The total never changes, and each dune holds exactly what was blown to its square.
  claim result.total() == @total()
  claim every square: Square {
    result.size_at(square) == @drifts(wind).sum(it => if it.to == square { it.size } else { 0 })
  }

  var settled = Sand {}
  for drift in @drifts(wind) {
    settled.dunes[drift.to] = settled.size_at(drift.to) + drift.size
  }

  settled
}

// The sand that a wind brings to a square from so many squares upwind.
pub spec fn Sand.brought(self, to: Square, wind: Wind, distance: Int) -> Int {
  from = to.downwind(wind, -distance)
  size = @dunes.get(from) else return 0
  if @drift(from, size, wind).distance == distance { size } else { 0 }
}

spec fn Drift.share(self, from: Square, distance: Int) -> Int {
  if @from == from and @distance == distance { @size } else { 0 }
}

spec fn total_share(drifts: [Drift], from: Square, distance: Int) -> Int {
  opaque

  drifts.sum(it => it.share(from, distance))
}

proof fn one_drift_from(drifts: [Drift], from: Square, distance: Int) {
  require every j in 0..drifts.size {
    every i in 0..j { drifts[i].from != drifts[j].from }
  }

  claim every drift in drifts {
    if drift.from == from {
      total_share(drifts, from, distance) == drift.share(from, distance)
    }
  }

  claim if drifts.all(it => it.from != from) { total_share(drifts, from, distance) == 0 }

  if drifts.size > 0 { one_drift_from(drifts[..drifts.size - 1], from, distance) }
}

proof fn brought_by_drifts(sand: Sand, wind: Wind, to: Square, distance: Int) {
  require 1 <= distance <= 3 and sand.drifts(wind) returns _

  spec from = to.downwind(wind, -distance)
  claim total_share(sand.drifts(wind), from, distance) == sand.brought(to, wind, distance)

  one_drift_from(sand.drifts(wind), from, distance)
}

proof fn lands_from_upwind(drifts: [Drift], to: Square, near: Square, middle: Square, far: Square) {
  require every drift in drifts {
    (drift.to == to)
      == (drift.from
        == (if drift.distance == 1 { near } else if drift.distance == 2 { middle } else { far }))
  }

  claim drifts.sum(it => if it.to == to { it.size } else { 0 })
    == total_share(drifts, near, 1) + total_share(drifts, middle, 2) + total_share(drifts, far, 3)
}

// A square's sand after a wind is what's brought from the three squares upwind of it.
pub proof fn sand_comes_from_upwind(sand: Sand, wind: Wind, to: Square) {
  require sand.blown(wind) returns _
  claim sand.blown(wind).size_at(to)
    == sand.brought(to, wind, 1) + sand.brought(to, wind, 2) + sand.brought(to, wind, 3)

  spec drifts = sand.drifts(wind)
  spec near = to.downwind(wind, -1)
  spec middle = to.downwind(wind, -2)
  spec far = to.downwind(wind, -3)
  prove sand.blown(wind).size_at(to)
      == total_share(drifts, near, 1)
        + total_share(drifts, middle, 2)
        + total_share(drifts, far, 3) by {
    lands_from_upwind(drifts, to, near, middle, far)
  }

  // Each of those squares has one dune at most, so its share is all that it brings.
  prove total_share(drifts, near, 1) == sand.brought(to, wind, 1) by {
    brought_by_drifts(sand, wind, to, 1)
  }

  prove total_share(drifts, middle, 2) == sand.brought(to, wind, 2) by {
    brought_by_drifts(sand, wind, to, 2)
  }

  prove total_share(drifts, far, 3) == sand.brought(to, wind, 3) by {
    brought_by_drifts(sand, wind, to, 3)
  }
}
