// Where things are in the picture, in its own units, whatever size it's shown at.
import vectors
import ../rules/grid { Square, Wind, columns, rows }
import ../rules/sand { Drift }

pub type Point = vectors.Vec2<F64>

pub const square_width = 100.0
pub const square_height = 84.0
pub const horizon = 172.0
pub const field_height = square_height * F64(rows)
pub const width = square_width * F64(columns)
pub const height = horizon + field_height

pub fn point(x: F64, y: F64) -> Point { Point { x, y } }

pub fn center(square: Square) -> Point {
  point(
    (F64(square.column) + 0.5) * square_width,
    horizon + (F64(square.row) + 0.5) * square_height,
  )
}

// One square's length, the way that a wind blows.
pub fn step(wind: Wind) -> Point {
  point(F64(wind.dx) * square_width, F64(wind.dy) * square_height)
}

pub fn angle(wind: Wind) -> F64 { F64(wind.dy).atan2(F64(wind.dx)) }

// The line that a dune travels along. If it goes over an edge there are two, one that leaves the
// picture and one that comes in.
pub fn travel_lines(drift: Drift, wind: Wind) -> List<(Point, Point)> {
  (from, to) = (center(drift.from), center(drift.to))
  travel = step(wind) * F64(drift.distance)
  if from + travel == to { [(from, to)] } else { [(from, from + travel), (to - travel, to)] }
}

// A number from 0 to 1 that looks random, but is the same in every frame.
pub fn scatter(index: Int, salt: Int) -> F64 {
  ((F64(index) * 12.9898 + F64(salt) * 78.233).sin() * 43758.5453).floor_mod(1.0)
}
