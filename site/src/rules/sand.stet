// The dunes, and what a wind does to them.
import ./grid { Square, Wind }

pub type DuneSize = Int where it >= 1
pub type Distance = Int where 1 <= it <= 3

// A square holds one dune at most.
pub data Sand { dunes: Map<Square, DuneSize> = Map() }

// One dune's part in one wind.
pub data Drift { from: Square, to: Square, size: DuneSize, distance: Distance }

// How many squares a wind carries a dune.
pub table reach(size: DuneSize) -> Distance {
  1    => 3
  2    => 2
  else => 1
}

pub proof fn each_size_has_its_reach(great: DuneSize) {
  require great >= 3
  claim reach(1) == 3 and reach(2) == 2 and reach(great) == 1
}

pub proof fn smaller_dunes_go_farther(smaller: DuneSize, larger: DuneSize) {
  require smaller < larger
  claim reach(smaller) >= reach(larger)
  claim if smaller < 3 { reach(smaller) > reach(larger) }
}

pub spec fn Sand.total(self) -> Int { @dunes.values().sum() }
pub fn Sand.covers(self, square: Square) -> Bool { @dunes.has(square) }

pub fn Sand.size_at(self, square: Square) -> Int {
  claim if @covers(square) { @dunes.get(square) == result } else { result == 0 }

  @dunes.get(square) else 0
}

// A dune goes its whole reach, unless it catches up with another first and becomes part of it.
fn Sand.drift(self, from: Square, size: DuneSize, wind: Wind) -> Drift {
  claim result.from == from and result.size == size
  claim result.to == from.downwind(wind, result.distance)

  // Reaches differ by 2 at most, so only the very next square's dune can be caught early.
  distance = match @dunes.get(from.downwind(wind, 1)) {
    some(ahead) => min(reach(size), 1 + reach(ahead))
    none => reach(size)
  }

  Drift { from, to: from.downwind(wind, distance), size, distance }
}

// A dune ends where its own size sends it, or else inside a larger dune, which ends where its own
// size sends it.
pub proof fn size_decides_distance(sand: Sand, from: Square, size: DuneSize, wind: Wind) {
  spec drift = sand.drift(from, size, wind)
  spec next = from.downwind(wind, 1)
  claim drift.distance == reach(size)
    or (drift.distance < reach(size)
      and sand.dunes.get(next) is some(larger)
      and larger > size
      and sand.drift(next, larger, wind).to == drift.to
      and sand.drift(next, larger, wind).distance == reach(larger))
}

// No dune ever passes through another.
pub proof fn never_overtakes(sand: Sand, from: Square, size: DuneSize, wind: Wind, gap: Size) {
  require gap >= 1

  spec ahead = from.downwind(wind, gap)
  claim if sand.dunes.get(ahead) is some(other) {
    sand.drift(from, size, wind).distance <= gap + sand.drift(ahead, other, wind).distance
  }
}

// Where a wind takes each dune.
pub fn Sand.drifts(self, wind: Wind) -> List<Drift> {
  claim result.sum(drift => drift.size) == @total()
  claim result.map(drift => drift.from) == @dunes.keys()
  claim every drift in result {
    @dunes.get(drift.from) == drift.size and drift == @drift(drift.from, drift.size, wind)
  }

  @dunes.map((from, size) => @drift(from, size, wind))
}

// The sizes of the dunes that a wind brings to a square, smallest first.
pub fn Sand.parts_at(self, square: Square, wind: Wind) -> List<DuneSize> {
  claim result.sum() == @blown(wind).size_at(square)
  claim result.size == @drifts(wind).count(drift => drift.to == square)

  @drifts(wind).filter(drift => drift.to == square).map(drift => drift.size).sorted()
}

pub fn Sand.blown(self, wind: Wind) -> Sand {
  // The total never changes, and each dune holds exactly what was blown to its square.
  claim result.total() == @total()
  claim every square: Square {
    result.size_at(square) == @drifts(wind).sum(it => if it.to == square { it.size } else { 0 })
  }

  var settled = Sand {}
  for drift in @drifts(wind) {
    settled.dunes[drift.to] = settled.size_at(drift.to) + drift.size
  }

  settled
}
