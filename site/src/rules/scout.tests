import sim
import ./bag { Bag }
import ./chapters { chapters }
import ./chart
import ./grid { Wind }

// Tries every list of winds, by the rules that the game is played by.
fn slow_count(crossing: Crossing, position: Position, days: Int) -> Int {
  if crossing.fate(position) == :arrived { return 1 }
  var ways = 0
  for wind in Wind.all {
    if days == 0 or not crossing.allows(position, wind) { continue }
    ways += slow_count(crossing, crossing.after_day(position, wind), days - 1)
  }

  ways
}

fn any_sand(dunes: Int) -> Sand {
  var sand = Sand {}
  for _ in 0..dunes {
    sand.dunes[Square { column: Sim.below(8), row: Sim.below(7) }] = sim.one_of([1, 1, 2, 2, 3, 9])
  }

  sand
}

test "the bits move as the dunes do" (dunes: u8, winds: List<Wind>) {
  var sand = any_sand(dunes % 57)
  for wind in winds {
    expect field_of(sand).blown(wind) == field_of(sand.blown(wind))
    sand = sand.blown(wind)
  }
}

test "the ways are as many as a slow search finds" (dunes: u8) {
  (north, east, south, west) = (Sim.below(4), Sim.below(4), Sim.below(4), Sim.below(4))
  bag = Bag { north, east, south, west }
  road = sim.one_of(["nnn nnn", "n/e nn nn/w n", "wn/w nnn/e nn", "nnn nnn/e"])
  var crossing = chart.read(2, road, dunes: "", bag: bag, skins: 1 + Sim.below(4))
  crossing.sand = any_sand(dunes % 25)
  for days in 0..=6 {
    expect count_ways(crossing, crossing.outset(), days)
      == slow_count(crossing, crossing.outset(), days)
  }
}

test "The Last Wind has the ways that its owner counted" {
  for (skins, par, ways) in [(2, 10, 1), (3, 10, 110), (6, 9, 9), (1, 12, 0)] {
    crossing = Crossing { ..chapters[11].crossing, skins }
    expect count_ways(crossing, crossing.outset(), par - 1) == 0
    expect count_ways(crossing, crossing.outset(), par) == ways
  }
}
