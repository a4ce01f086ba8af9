import ../rules/chapters { chapters }
import ../rules/grid { Square, Wind }
import ../rules/journey { Journey }
import ./layout { point }

test "a day's acting starts as things stood at dawn, and ends as they stand at dusk" {
  crossing = chapters[each(0..12)].crossing
  day = Journey(crossing).forecast(each(Wind.east, :south, :west)) else panic("no such wind")
  (dawn, first) = (at_rest(crossing, day.dawn), during(crossing, Playback { day }))
  expect first.walkers == dawn.walkers and dawn.dunes.all(dune => first.dunes.has(dune))
  expect during(crossing, Playback { day, seconds: 2.5 }) == at_rest(crossing, day.dusk)
}

test "the caravan walks through each square of its stage, round the corner too" {
  crossing = chapters[3].crossing
  day = Journey(crossing).forecast(:north) else panic("no such wind")
  var visited = List<(Int, Int)>()
  for tick in 0..=56 {
    scene = during(crossing, Playback { day, seconds: 0.05 * F64(tick) })
    at = scene.walkers[3].at
    square = (at.x.to_int_clamped() / 100, (at.y.to_int_clamped() - 172) / 84)
    if visited.last() != square { visited.push(square) }
  }

  expect visited == [(1, 6), (1, 5), (1, 4), (2, 4)]
}

test "a dune that goes over an edge is seen leaving, and coming back" {
  (from, to) = (Square { column: 7, row: 0 }, Square { column: 0, row: 0 })
  halfway = drifting(Drift { from, to, size: 3, distance: 1 }, :east, 0.5)
  expect halfway.map(dune => dune.at) == [point(800, 214), point(0, 214)]
}

test "dunes show their own sizes while they travel, and the sum once they've merged" {
  crossing = chapters[3].crossing
  day = Journey(crossing).forecast(:east) else panic("no such wind")
  sizes = [0.5, 1.5].map(seconds => {
    during(crossing, Playback { day, seconds }).dunes
      .filter(it => it.at.y == 550.0)
      .map(it => it.size)
  })

  expect sizes[0] == [1, 2, 4] and sizes[1] == [2, 5]
}
