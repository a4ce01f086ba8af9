// Paints the whole picture, from the back to the front.
import browser
import ../rules/crossing { Crossing }
import ../rules/draft { Draft }
import ../rules/grid { Square }
import ../rules/journey { Day, Journey }
import ./brush { Pen, below_horizon }
import ./caravan
import ./dunes
import ./effects
import ./forecast
import ./ground
import ./layout { center }
import ./playback { Playback }
import ./scene { Scene, at_rest, during, settled }
import ./sky
import ./wells

// `seconds` drives what never stops moving, such as the palms.
pub fn paint(pen: Pen, journey: Journey, playback: Playback?, foreseen: Day?, seconds: F64) {
  crossing = journey.crossing
  var scene = playback.map(it => during(crossing, it)) else at_rest(crossing, journey.now)
  if foreseen is some(day) { scene.dunes = settled(day.dusk.sand) }

  prepare(pen)
  paint_sky(pen, crossing, scene, seconds)
  paint_ground(pen, crossing, scene, if foreseen is none { setback(playback) } else { foreseen })
  paint_wells(pen, crossing, scene, seconds)
  if foreseen is some(day) { forecast.paint_faded_dunes(pen, crossing, day) }
  paint_pieces(pen, scene)
  if foreseen is some(day) {
    forecast.paint_arrows(pen, day)
    forecast.paint_sums(pen, day)
  }

  if playback is some(it) { effects.paint(pen, crossing, it) }
}

pub fn paint_draft(pen: Pen, draft: Draft, seconds: F64) {
  crossing = draft.crossing()
  scene = crossing.map(it => at_rest(it, it.outset()))
    else Scene { dunes: settled(draft.sand), walkers: [], stages_done: 0 }

  prepare(pen)
  sky.paint(pen, crossing.map(it => center(it.gate()).x) else layout.width / 2.0, seconds)
  ground.paint_floor(pen)
  if crossing is some(it) {
    ground.paint_road(pen, it)
    ground.paint_camps(pen, it, stages_done: 0)
  }

  for well in draft.wells {
    paint_well(pen, well, draft.camps_beside(well), scene, seconds)
  }

  paint_pieces(pen, scene)
}

// On a day when the caravan is held up, the time for its walk is used to show why.
fn setback(playback: Playback?) -> Day? {
  acted = try playback
  if acted.blowing() < 1.0 or acted.day.has_walked() { return none }
  acted.day
}

fn prepare(pen: Pen) {
  scale = F64(pen.canvas.width) / layout.width
  pen.set_transform(scale, 0, 0, scale, 0, 0)
  pen.line_cap = :round
  pen.line_join = :round
}

fn paint_sky(pen: Pen, crossing: Crossing, scene: Scene, seconds: F64) {
  gate_x = center(crossing.gate()).x
  sky.paint(pen, gate_x, seconds)
  if scene.stages_done == crossing.stages.size { sky.paint_lanterns(pen, gate_x, seconds) }
}

fn paint_ground(pen: Pen, crossing: Crossing, scene: Scene, marked_day: Day?) {
  ground.paint_floor(pen)
  match marked_day {
    some(day) => ground.paint_outcome(pen, crossing, day)
    none => ground.paint_next_stage(pen, crossing, scene.stages_done)
  }

  ground.paint_road(pen, crossing)
  ground.paint_route(pen, crossing, scene.stages_done)
  ground.paint_camps(pen, crossing, scene.stages_done)
}

fn paint_wells(pen: Pen, crossing: Crossing, scene: Scene, seconds: F64) {
  for i, stage in crossing.stages {
    well = stage.well else continue
    paint_well(pen, well, [crossing.camp_after(i + 1)], scene, seconds)
  }
}

fn paint_well(pen: Pen, well: Square, camps: [Square], scene: Scene, seconds: F64) {
  at = center(well)
  wells.paint_plot(pen, at, camps.map(center))
  if scene.cover_at(at) < 0.75 { wells.paint_water(pen, at, seconds) }
  wells.paint_palm(pen, at, seconds)
}

// The sizes go on last, so that one can be read even where the caravan stands on its dune.
fn paint_pieces(pen: Pen, scene: Scene) {
  claim before dunes.paint_size(_, at, size) {
    any dune in scene.dunes { identical(dune.at, at) and dune.size == size }
  }

  below_horizon(pen, () => {
    for dune in scene.dunes { dunes.paint(pen, dune.at, dune.size) }
  })

  for walker in scene.walkers { caravan.paint(pen, walker) }
  below_horizon(pen, () => {
    for dune in scene.dunes { dunes.paint_size(pen, dune.at, dune.size) }
  })
}
