// A crossing as one word, which is its name in storage and the heart of its link. Links that have
// been sent depend on this spelling, so it can't change.
import codec
import json
import ./bag { Bag }
import ./crossing { Crossing, Stage }
import ./grid { Square, columns, rows, squares }
import ./sand { DuneSize, Sand }

// Damaged records are told apart by JSON's marks, so a code mustn't have any of those.
pub type Code = Text where it.bytes.all(c => c is 'A'..='Z' | 'a'..='z' | '0'..='9' | '-' | '_')

// The square (4, 7) is 47.
type Place = Int where 1 <= it / 10 <= columns and 1 <= it % 10 <= rows

// The start, each stage's squares and well, each dune's square and size, the winds clockwise from
// north, and the waterskins.
type Plan =
  (Place, List<(List<Place>, Place?)>, List<(Place, DuneSize)>, (Size, Size, Size, Size), Size)

fn place_of(square: Square) -> Place {
  claim square_at(result) == square

  10 * (square.column + 1) + square.row + 1
}

fn square_at(place: Place) -> Square { Square { column: place / 10 - 1, row: place % 10 - 1 } }

fn dunes_among(places: [Square], sand: Sand) -> List<(Place, DuneSize)> {
  places.filter_map(square => sand.dunes.get(square).map(size => (place_of(square), size)))
}

// The dunes go in reading order, whatever order they were placed in.
fn plan_of(crossing: Crossing) -> Plan {
  Crossing { start, stages, sand, bag, skins } = crossing
  (
    place_of(start),
    stages.map(stage => (stage.path.map(place_of), stage.well.map(place_of))),
    dunes_among(squares, sand),
    (bag.north, bag.east, bag.south, bag.west),
    skins,
  )
}

fn crossing_of(plan: Plan) -> Crossing {
  (start, stages, dunes, (north, east, south, west), skins) = plan
  Crossing {
    start: square_at(start),
    stages: stages.map(((path, well)) => Stage {
      path: path.map(square_at),
      well: well.map(square_at),
    }),
    sand: Sand { dunes: Map.of(dunes, ((place, size)) => (square_at(place), size)) },
    bag: Bag { north, east, south, west },
    skins,
  }
}

pub fn write(crossing: Crossing) -> Code { codec.base64_url(json.encode(plan_of(crossing))) }

pub fn read(code: Str) -> Crossing? {
  text = try codec.from_base64_exact(code, codec.base64_url_safe)
  crossing_of(try json.try_decode<Plan>(try text.utf8()))
}

proof fn plan_loses_nothing(crossing: Crossing) {
  claim crossing_of(plan_of(crossing)) == crossing

  spec found = crossing_of(plan_of(crossing))
  grid.no_square_is_left_out()
  prove found.stages == crossing.stages
  prove every square: Square {
    found.sand.dunes.get(square) == crossing.sand.dunes.get(square)
  }

  prove found.sand == crossing.sand
}

pub proof fn reads_back(crossing: Crossing) {
  claim read(write(crossing)) == crossing

  plan_loses_nothing(crossing)
  prove json.try_decode<Plan>(json.encode(plan_of(crossing))) == plan_of(crossing)
}

// Journeys and records go by the code, so they never pass to a different crossing.
pub proof fn codes_differ(a: Crossing, b: Crossing) {
  claim if write(a) == write(b) { read(write(a)) == a and a == b }

  reads_back(a)
  reads_back(b)
  prove if write(a) == write(b) and read(write(a)) is some(found) {
    found == a
      and found == b
      and every square: Square { a.sand.dunes.get(square) == b.sand.dunes.get(square) }
  }
}

proof fn lists_the_same_dunes(places: [Square], a: Sand, b: Sand) {
  require every square: Square { a.dunes.get(square) == b.dunes.get(square) }
  claim dunes_among(places, a) == dunes_among(places, b)

  prove every square in places {
    a.dunes.get(square).map(size => (place_of(square), size))
      == b.dunes.get(square).map(size => (place_of(square), size))
  }

  if places.size > 0 { lists_the_same_dunes(places[..places.size - 1], a, b) }
}

// The order in which dunes were placed makes no difference.
pub proof fn same_crossing_has_same_code(a: Crossing, b: Crossing) {
  require a == b
  claim write(a) == write(b)

  lists_the_same_dunes(squares, a.sand, b.sand)
}
