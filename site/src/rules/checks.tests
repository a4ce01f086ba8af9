// What has to be true of any tale that's offered to a player.
import ./grid { Square }
import ./limits
import ./solver
import ./tale { Tale }

fn are_neighbors(a: Square, b: Square) -> Bool {
  (a.column - b.column).abs() + (a.row - b.row).abs() == 1
}

pub fn expect_fair(tale: Tale) {
  crossing = tale.crossing
  expect solver.shortest_way(crossing, crossing.outset())?.size == tale.par
  expect not crossing.sand.covers(crossing.start)

  // So a copy of it in the workshop can be kept.
  expect limits.faults(tale.title, crossing) == []

  // The road is unbroken, never crosses itself or an edge, and ends under the town.
  road = crossing.road()
  for i in 1..road.size { expect are_neighbors(road[i - 1], road[i]) }
  expect Set.of(road).size == road.size and road[road.size - 1].row == 0

  // A well is off the road, and there's no doubt which camp it belongs to.
  camps = crossing.stages.filter_map(stage => stage.path.last())
  for i, stage in crossing.stages {
    well = stage.well else continue
    expect not road.has(well)
    expect camps.filter(camp => are_neighbors(camp, well)) == [camps[i]]
  }
}
