// A crossing that's being made, which may still break any limit.
import json { Json }
import unicode
import ./bag { Bag }
import ./crossing { Crossing, Stage }
import ./grid { Square, rows, squares }
import ./limits { Fault, Limit, max_dunes, wherever }
import ./made { Made }
import ./sand { DuneSize, Sand }
import ./survey

pub data Draft {
  title: Text = "A New Crossing",
  road: List<Square> = [],
  camps: Set<Square> = Set(),  // The road's end is a camp too, whether or not it's here.
  wells: Set<Square> = Set(),
  sand: Sand = Sand {},
  bag: Bag = Bag { north: 3, east: 3, south: 3, west: 3 },
  skins: Size = 3,
}

pub Draft is Json

pub fn Draft.of(title: Str, crossing: Crossing) -> Draft {
  Crossing { stages, sand, bag, skins, .. } = crossing
  camps = Set.of(stages.filter_map(stage => stage.path.last()))
  wells = Set.of(stages.filter_map(stage => stage.well))
  Draft { title, road: crossing.road(), camps, wells, sand, bag, skins }
}

// The start is no camp, since no stage ends there.
pub fn Draft.has_camp(self, square: Square) -> Bool {
  @road.has(square) and @road.first() != square and (@camps.has(square) or @road.last() == square)
}

pub fn Draft.camps_beside(self, well: Square) -> List<Square> {
  @road.filter(square => square.is_beside(well) and @has_camp(square))
}

// There's none until the road has a start. A well that no camp can take is left out.
pub fn Draft.crossing(self) -> Crossing? {
  claim (result is none) == @road.is_empty()
  claim if result is some(it) {
    it.start == @road[0] and identical(it.sand, @sand) and it.bag == @bag and it.skins == @skins
  }

  // So if all of the draft's wells are sound, so are the crossing's.
  claim if result is some(it) {
    every stage in it.stages {
      (every square in stage.path { @road.has(square) })
        and if stage.well is some(well) { @wells.has(well) and stage.ends_beside(well) }
    }
  }

  claim if result is some(it) {
    every well: Square {
      it.stages.count(stage => stage.ends_beside(well)) == @camps_beside(well).size
    }
  }

  start = try @road.first()
  var stages = List<Stage>(), path = List<Square>()
  for square in @road[1..] {
    path.push(square)
    if not @has_camp(square) { continue }
    well = @wells.keys().first_where(it => it.is_beside(square))
    stages.push(Stage { path: replace(edit path, []), well })
  }

  Crossing { start, stages, sand: @sand, bag: @bag, skins: @skins }
}

pub fn Draft.faults(self) -> List<Fault> {
  claim if result.is_empty() {
    @crossing() is some(crossing) and limits.are_kept(unicode.trim(@title), crossing)
  }

  Limit.all.filter_map(limit => @fault(limit))
}

fn Draft.fault(self, limit: Limit) -> Fault? {
  claim if result is none and @crossing() is some(crossing) {
    limits.is_kept(limit, unicode.trim(@title), crossing)
  }

  title = unicode.trim(@title)
  match limit {
    // With no road, it's enough to ask for its start.
    :starts_south if @road.is_empty() => Fault { limit }
    :starts_south | :starts_clear | :ends_north | :unbroken | :never_crosses | :stage_count
      | :stage_length => limits.fault(limit, title, try @crossing())

    // These look at every well, and not only at those that the draft's crossing has.
    :well_off_road => wherever(limit, it => @wells.has(it) and @road.has(it))
    :well_by_camp => wherever(limit, it => @wells.has(it) and @camps_beside(it).size != 1)
    :one_well_each => wherever(limit, it => @wells.has(it) and @shares_its_camp(it))

    :dune_count => limits.dune_count_fault(@sand)
    :dune_size => limits.dune_size_fault(@sand)
    :wind_count => limits.wind_count_fault(@bag)
    :skin_count => limits.skin_count_fault(@skins)
    :title_length => limits.title_length_fault(title)
  }
}

fn Draft.shares_its_camp(self, well: Square) -> Bool {
  @camps_beside(well).any(camp => @wells.count(it => it.is_beside(camp)) > 1)
}

// The crossing that keeping this would give, if it can be kept.
pub fn Draft.finished(self) -> Made? {
  claim if result is some(made) {
    @faults().is_empty() and @crossing() == made.crossing and made.title == unicode.trim(@title)
  }

  if not @faults().is_empty() { return none }
  Made(@title, try @crossing()) catch _ { return none }
}

// Whether it has nothing that a fresh copy of that crossing wouldn't.
pub fn Draft.is_copy_of(self, title: Str, crossing: Crossing) -> Bool {
  unicode.trim(@title) == title and @crossing() == crossing and @faults().is_empty()
}

pub type Tool = road | camp | well | dune(DuneSize) | sweep

// An edit that's refused leaves the draft as it was.
pub data Refused { reason: Text }

pub fn Draft.mark(edit self, tool: Tool, square: Square) {
  claim if fails { identical(self, old self) }

  match tool {
    :road => @lay_road(square)
    :camp => @toggle_camp(square)
    :well => if not @wells.swap_remove(square) { @wells.add(square) }
    :dune(size) => @heap(square, size)
    :sweep => _ = @sand.dunes.swap_remove(square)
  }
}

fn refusal(limit: Limit) -> Refused { Refused { reason: "{limit.rule}." } }

// On the road's end, this takes that square up. Earlier on the road, it cuts the road back to
// there.
fn Draft.lay_road(edit self, square: Square) {
  if @road.find(square) is some(i) {
    @road.truncate(if i == @road.size - 1 { i } else { i + 1 })
    @camps = @camps.filter(camp => @road.has(camp))
    return
  }

  if @road.last() is some(end) {
    if not square.is_beside(end) {
      fail Refused { reason: "The road goes on north, east, south or west from {end.name()}." }
    }
  } else if square.row != rows - 1 {
    fail refusal(:starts_south)
  }

  @road.push(square)
}

// A camp that's pitched on the road's end stays there when the road goes on.
fn Draft.toggle_camp(edit self, square: Square) {
  if not @road.has(square) or @road.first() == square {
    fail Refused { reason: "A camp has to be on the road, after its start." }
  }

  if @road.last() == square or not @camps.swap_remove(square) { @camps.add(square) }
}

fn Draft.heap(edit self, square: Square, size: DuneSize) {
  if not @sand.covers(square) and @sand.dunes.size >= max_dunes { fail refusal(:dune_count) }
  @sand.dunes[square] = size
}

// A square and all that's on it, as in "(5, 4): road, camp, dune of size 3".
pub fn Draft.describe(self, square: Square) -> Text {
  var things = List<Text>()
  if @road.has(square) {
    things.push(if @road.first() == square { "start" } else { "road" })
  }

  if @has_camp(square) { things.push("camp") }
  if @wells.has(square) { things.push("well") }
  if @sand.dunes.get(square) is some(size) { things.push("dune of size {size}") }
  "{square.name()}: {if things.is_empty() { "empty" } else { things.join(", ") }}"
}

pub fn Draft.sentences(self) -> List<Text> {
  crossing = @crossing()
  left_out = squares
    .filter(square => @wells.has(square) and crossing?.stages.any(it => it.well == square) != true)
    .map(square => "The well at {square.name()} belongs to no camp.")

  if crossing is some(it) { return survey.sentences(it, it.outset()) + left_out }
  [Text("There's no road yet.")] + survey.dunes(@sand) + left_out
}
