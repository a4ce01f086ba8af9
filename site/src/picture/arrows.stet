// The arrows of a forecast. Each is a bow along one side of its row or column, which leaves the
// middle of every square clear. Dunes that follow one another take opposite sides.
import ../rules/grid { Square, Wind, columns, rows }
import ../rules/sand { Drift, Sand }
import ./layout { Point, point, step, travel_lines }
import ./playback { swell }

// The points of a dune's arrow, from its tail to its tip. One that goes over an edge has two parts.
pub fn for_drift(sand: Sand, drift: Drift, wind: Wind) -> List<List<Point>> {
  (across, clearance) = if wind.dy == 0 { (point(0, -1), 24.0) } else { (point(1, 0), 31.0) }
  side = if place_in_file(sand, drift.from, wind) % 2 == 0 { across } else { across * -1.0 }

  // A longer bow stands farther out, so that it clears any shorter one that ends where it does.
  rise = 5.5 * F64(drift.distance) - 1.5
  travel_lines(drift, wind).map(((from, to)) => {
    (tail, tip) = (from + step(wind) * 0.1, to - step(wind) * 0.36)
    List.filled_by(25, i => {
      along = F64(i) / 24.0
      tail.mix(tip, along) + side * (clearance + rise * swell(along * along).sqrt())
    })
  })
}

// A line's ends meet, so its dunes are counted from the one that has the most room behind it.
fn place_in_file(sand: Sand, dune: Square, wind: Wind) -> Int {
  (start, length) = if wind.dy == 0 {
    (Square { ..dune, column: 0 }, columns)
  } else {
    (Square { ..dune, row: 0 }, rows)
  }

  file = List.filled_by(length, i => start.downwind(wind, i)).filter(it => sand.covers(it))
  var at = file.max_by(it => room_behind(sand, it, wind)) else panic("the dune is in its own line")
  var place = 0
  while at != dune {
    at = at.downwind(wind, 1)
    if sand.covers(at) { place += 1 }
  }

  place
}

fn room_behind(sand: Sand, dune: Square, wind: Wind) -> Int {
  var room = 0
  while not sand.covers(dune.downwind(wind, -room - 1)) { room += 1 }
  room
}
