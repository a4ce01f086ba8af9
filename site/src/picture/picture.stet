// Paints the whole picture, from the back to the front.
import browser
import ../rules/crossing { Crossing }
import ./brush { Pen, below_horizon }
import ./caravan
import ./dunes
import ./ground
import ./layout { center }
import ./scene { Scene }
import ./sky
import ./wells

// `seconds` drives what never stops moving, such as the palms.
pub fn paint(pen: Pen, crossing: Crossing, scene: Scene, seconds: F64) {
  scale = F64(pen.canvas.width) / layout.width
  pen.set_transform(scale, 0, 0, scale, 0, 0)
  pen.line_cap = :round
  pen.line_join = :round

  sky.paint(pen, center(crossing.gate()).x, seconds)
  ground.paint_floor(pen)
  ground.paint_road(pen, crossing)
  ground.paint_next_stage(pen, crossing, scene.stages_done)
  paint_wells(pen, crossing, scene, seconds)
  ground.paint_camps(pen, crossing, scene.stages_done)
  below_horizon(pen, () => {
    for dune in scene.dunes { dunes.paint(pen, dune.at, dune.size) }
  })

  for walker in scene.walkers { caravan.paint(pen, walker) }
  below_horizon(pen, () => {
    for dune in scene.dunes { dunes.paint_size(pen, dune.at, dune.size) }
  })
}

fn paint_wells(pen: Pen, crossing: Crossing, scene: Scene, seconds: F64) {
  for i, stage in crossing.stages {
    well = stage.well else continue
    at = center(well)
    wells.paint_plot(pen, at, center(crossing.camp_after(i + 1)))
    if scene.cover_at(at) < 0.75 { wells.paint_water(pen, at, seconds) }
    wells.paint_palm(pen, at, seconds)
  }
}
