import ./grid { Square, Wind, columns }

// Blows a wind over one row, in which a digit is a dune of that size.
fn blow_row(row: Str, wind: Wind) -> Text {
  var sand = Sand {}
  for column, mark in row.bytes {
    if mark.to_digit(10) is some(size) { sand.dunes[Square { column, row: 0 }] = size }
  }

  after = sand.blown(wind)
  sizes = List.filled_by(columns, column => "{after.size_at(Square { column, row: 0 })}")
  sizes.join("").replace("0", ".")
}

test "small dunes travel farther than large ones" {
  expect blow_row("1.......", :east) == "...1...."
  expect blow_row("2.......", :east) == "..2....."
  expect blow_row("3.......", :east) == ".3......"
  expect blow_row("9.......", :east) == ".9......"
}

test "a dune that catches up merges" {
  expect blow_row("12......", :east) == "...3...."
  expect blow_row("1.4.....", :east) == "...5...."
  expect blow_row("14......", :east) == "..5....."
  expect blow_row("123.....", :east) == "...6...."
  expect blow_row("113.....", :east) == "...5...."
}

test "dunes that keep pace or pull apart stay separate" {
  expect blow_row("11......", :east) == "...11..."
  expect blow_row("35......", :east) == ".35....."
  expect blow_row("...14...", :west) == "1..4...."
}

test "sand that leaves by one edge comes back by the other, and can merge there" {
  expect blow_row(".1......", :west) == "......1."
  expect blow_row("3......1", :east) == ".4......"
}

// A slower way to tell the same story: the wind dies down in three gusts. Each moves a dune by one
// square, the first whatever its size, the second up to size 2, and the last only at size 1.
fn blown_in_gusts(sand: Sand, wind: Wind) -> Sand {
  var now = copy sand
  for heaviest in [Int.max_value(), 2, 1] {
    var next = Sand {}
    for from, size in now.dunes {
      to = if size <= heaviest { from.downwind(wind, 1) } else { from }
      next.dunes[to] = next.size_at(to) + size
    }

    now = next
  }

  now
}

type FewGrains = Int where 0 <= it <= 4

test "a wind matches three gusts, in a crowded desert" (sizes: [FewGrains; 56], winds: List<Wind>) {
  var sand = Sand {}
  for i, size in sizes {
    if size > 0 {
      sand.dunes[Square { column: i % columns, row: i / columns }] = size
    }
  }

  for wind in winds {
    expect sand.blown(wind) == blown_in_gusts(sand, wind)
    sand = sand.blown(wind)
  }
}
