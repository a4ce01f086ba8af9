// What a player's own crossing has to keep to.
import ./bag { Bag }
import ./crossing { Crossing, Stage }
import ./grid { Square, Wind, rows, squares }
import ./sand { Sand }
import ./survey

const max_stages = 12
const max_stage_length = 3
pub const max_dunes = 24
pub const max_dune_size = 9
pub const max_of_each_wind = 3
pub const max_skins = 6
const max_title_length = 40

pub table Limit | rule: Str {
  starts_south  | "The road has to start in the bottom row"
  starts_clear  | "The road can't start on a dune"
  ends_north    | "The road has to end in the top row"
  unbroken      | "The road has to step north, east, south or west, and can't cross an edge"
  never_crosses | "The road can't cross itself"
  stage_count   | "The road has to have 1 to 12 stages"
  stage_length  | "A stage has to have 1 to 3 squares"
  well_off_road | "A well can't be on the road"
  well_by_camp  | "A well has to be directly beside one camp and no other"
  one_well_each | "A camp can only have one well"
  dune_count    | "There can only be 24 dunes"
  dune_size     | "A dune's size has to be 1 to 9"
  wind_count    | "There have to be 0 to 3 of each wind"
  skin_count    | "There have to be 1 to 6 waterskins"
  title_length  | "The title has to have 1 to 40 characters"
}

// A limit that's broken, and any squares that are to blame.
pub data Fault { limit: Limit, squares: List<Square> = [] }

pub fn Fault.spoken(self) -> Text {
  if @squares.is_empty() { return "{@limit.rule}." }
  "{@limit.rule}: see {survey.places(@squares)}."
}

// The limits as the owner gave them. The title has been trimmed.
pub spec fn is_kept(limit: Limit, title: Str, crossing: Crossing) -> Bool {
  road = [crossing.start] + crossing.stages.flat_map(stage => stage.path)
  match limit {
    :starts_south => crossing.start.row == 6
    :starts_clear => not crossing.sand.dunes.has(crossing.start)
    :ends_north => road[road.size - 1].row == 0
    :unbroken => every i in 1..road.size { road[i].is_beside(road[i - 1]) }
    :never_crosses => every square: Square { road.count(it => it == square) <= 1 }
    :stage_count => 1 <= crossing.stages.size <= 12
    :stage_length => every stage in crossing.stages { 1 <= stage.path.size <= 3 }
    :well_off_road => every stage in crossing.stages {
      if stage.well is some(well) { not road.has(well) }
    }
    :well_by_camp => every stage in crossing.stages {
      if stage.well is some(well) {
        stage.ends_beside(well) and crossing.stages.count(it => it.ends_beside(well)) == 1
      }
    }
    :one_well_each => true  // A Stage has room for no more, so only a draft can break this.
    :dune_count => crossing.sand.dunes.size <= 24
    :dune_size => every square: Square { crossing.sand.size_at(square) <= 9 }
    :wind_count => every wind: Wind { 0 <= crossing.bag.count(wind) <= 3 }
    :skin_count => 1 <= crossing.skins <= 6
    :title_length => 1 <= title.char_count() <= 40
  }
}

pub spec fn are_kept(title: Str, crossing: Crossing) -> Bool {
  every limit: Limit { is_kept(limit, title, crossing) }
}

pub fn faults(title: Str, crossing: Crossing) -> List<Fault> {
  claim result.is_empty() == are_kept(title, crossing)

  Limit.all.filter_map(limit => fault(limit, title, crossing))
}

// A link can hold a road of any length, so nothing here compares each part of it with every other.
pub fn fault(limit: Limit, title: Str, crossing: Crossing) -> Fault? {
  claim (result is none) == is_kept(limit, title, crossing)
  claim if result is some(found) { found.limit == limit }

  Crossing { start, stages, sand, bag, skins } = crossing
  road = crossing.road()
  end = road[road.size - 1]
  match limit {
    :starts_south => unless(start.row == rows - 1, limit, [start])
    :starts_clear => unless(not sand.covers(start), limit, [start])
    :ends_north => unless(end.row == 0, limit, [end])
    :unbroken => wherever(limit, square => jumps_to(road, square))
    :never_crosses => wherever(limit, square => road.count(it => it == square) > 1)
    :stage_count => unless(1 <= stages.size <= max_stages, limit)
    :stage_length => {
      misfits = stages.filter(stage => not (1 <= stage.path.size <= max_stage_length))
      unless(misfits.is_empty(), limit, Set.of(misfits.flat_map(stage => stage.path)).keys())
    }
    :well_off_road =>
      wherever(limit, square => road.has(square) and stages.any(it => it.well == square))
    :well_by_camp => wherever(limit, square => has_stray_well(stages, square))
    :one_well_each => none
    :dune_count => dune_count_fault(sand)
    :dune_size => dune_size_fault(sand)
    :wind_count => wind_count_fault(bag)
    :skin_count => skin_count_fault(skins)
    :title_length => title_length_fault(title)
  }
}

// These five need no road, so they can be asked of any draft.
pub fn dune_count_fault(sand: Sand) -> Fault? { unless(sand.dunes.size <= max_dunes, :dune_count) }

pub fn dune_size_fault(sand: Sand) -> Fault? {
  wherever(:dune_size, square => sand.size_at(square) > max_dune_size)
}

pub fn wind_count_fault(bag: Bag) -> Fault? {
  unless(Wind.all.all(wind => bag.count(wind) <= max_of_each_wind), :wind_count)
}

pub fn skin_count_fault(skins: Size) -> Fault? { unless(1 <= skins <= max_skins, :skin_count) }

pub fn title_length_fault(title: Str) -> Fault? {
  unless(1 <= title.char_count() <= max_title_length, :title_length)
}

fn unless(is_sound: Bool, limit: Limit, blamed: [Square] = []) -> Fault? {
  if is_sound { none } else { Fault { limit, squares: blamed } }
}

pub fn wherever(limit: Limit, is_to_blame: fn(Square) -> Bool) -> Fault? {
  claim (result is none) == every square: Square { not is_to_blame(square) }
  claim if result is some(found) { found.limit == limit }

  proof grid.no_square_is_left_out()
  blamed = squares.filter(square => is_to_blame(square))
  unless(blamed.is_empty(), limit, blamed)
}

fn jumps_to(road: [Square], square: Square) -> Bool {
  claim result == any i in 1..road.size { road[i] == square and not road[i].is_beside(road[i - 1]) }

  for i in 1..road.size {
    if road[i] == square and not square.is_beside(road[i - 1]) { return true }
  }

  false
}

fn has_stray_well(stages: [Stage], square: Square) -> Bool {
  claim result == any stage in stages {
    stage.well == square
      and not (stage.ends_beside(square) and stages.count(it => it.ends_beside(square)) == 1)
  }

  camps = stages.count(stage => stage.ends_beside(square))
  stages.any(stage => stage.well == square and not (camps == 1 and stage.ends_beside(square)))
}
