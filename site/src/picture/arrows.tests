import ./layout { center }

// Any larger dune travels as a 3 does.
type Mark = Int where 0 <= it <= 3

// The dunes are all in the line that the wind blows along, where their arrows can meet.
fn in_file(marks: [Mark; 8], wind: Wind) -> Sand {
  var sand = Sand {}
  for i, size in marks {
    if size > 0 {
      sand.dunes[Square { column: 3, row: 3 }.downwind(wind, i)] = size
    }
  }

  sand
}

fn is_within(at: Point, square: Square) -> Bool {
  (at.x - center(square).x).abs() < 50.0 and (at.y - center(square).y).abs() < 42.0
}

test "an arrow joins its dune's two squares, and keeps off all water" (
  marks: [Mark; 8],
  wind: Wind,
) {
  sand = in_file(marks, wind)
  for drift in sand.drifts(wind) {
    points = for_drift(sand, drift, wind).flat_map(part => part)
    expect is_within(points[0], drift.from) and is_within(points[points.size - 1], drift.to)

    // A well's water is 42 by 26, and an arrow is widest at its tail, which is 13 across.
    for i in 0..8 {
      well = center(drift.from.downwind(wind, i)) + point(0, 2)
      expect points.all(at => ((at.x - well.x) / 28.0).hypot((at.y - well.y) / 20.0) > 1.0)
    }
  }
}

// How far one line runs with its ink on the other's.
fn shared_length(line: [Point], other: [Point]) -> F64 {
  fine =
    List.filled_by(5 * (other.size - 1), i => other[i / 5].mix(other[i / 5 + 1], F64(i % 5) / 5.0))
  var shared = 0.0
  for i in 1..line.size {
    if fine.any(at => (at - line[i]).length() < 3.0) { shared += (line[i] - line[i - 1]).length() }
  }

  shared
}

fn expect_apart(sand: Sand, wind: Wind) {
  lines = sand.drifts(wind).flat_map(drift => for_drift(sand, drift, wind))
  for i, line in lines {
    for other in lines[..i] { expect shared_length(line, other) < 50.0 }
  }
}

test "two arrows may cross, but never run together for half a square" (
  marks: [Mark; 8],
  wind: Wind,
) {
  expect_apart(in_file(marks, wind), wind)
}

test "even a line that's full of dunes has arrows that are apart" {
  wind = each(Wind.north, :east, :south, :west)
  expect_apart(in_file([each(1, 2, 3); 8], wind), wind)
}

test "a long arrow clears a short one on its own side that ends at the same square" {
  expect_apart(in_file([0, 0, 0, 1, 1, 3, 0, 0], :east), :east)
}
