// Paints the whole picture, from the back to the front.
import browser
import ../rules/crossing { Crossing }
import ./brush { Pen }
import ./ground
import ./layout { center }
import ./sky

pub fn paint(pen: Pen, crossing: Crossing, seconds: F64) {
  scale = F64(pen.canvas.width) / layout.width
  pen.set_transform(scale, 0, 0, scale, 0, 0)
  pen.line_cap = :round
  pen.line_join = :round

  sky.paint(pen, center(crossing.gate()).x, seconds)
  ground.paint_floor(pen)
  ground.paint_road(pen, crossing)
  ground.paint_camps(pen, crossing)
}
