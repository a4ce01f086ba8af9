// The few strokes that everything is painted with. A shape is an SVG path.
import browser
import math { tau }
import ./layout { Point, field_height, horizon }

pub type Pen = CanvasRenderingContext2D

pub fn fill(pen: Pen, color: Str, shape: Str) {
  pen.fill_style = color
  pen.fill(Path2D(shape))
}

pub fn stroke(pen: Pen, color: Str, width: F64, shape: Str) {
  pen.stroke_style = color
  pen.line_width = width
  pen.stroke(Path2D(shape))
}

pub fn oval(pen: Pen, color: Str, center: Point, radius_x: F64, radius_y: F64) {
  pen.fill_style = color
  pen.begin_path()
  pen.ellipse(center.x, center.y, radius_x, radius_y, 0, 0, tau)
  pen.fill()
}

pub fn line(pen: Pen, color: Str, width: F64, points: [Point], dashes: [F64] = []) {
  pen.stroke_style = color
  pen.line_width = width
  pen.set_line_dash(dashes)
  pen.begin_path()
  for point in points { pen.line_to(point.x, point.y) }
  pen.stroke()
  pen.set_line_dash(List<F64>())
}

// Paints with the origin moved to `at`, and then puts the pen back as it was.
pub fn placed(pen: Pen, at: Point, scale: F64, paint: fn()) {
  pen.save()
  pen.translate(at.x, at.y)
  pen.scale(scale, scale)
  paint()
  pen.restore()
}

// Keeps what's painted out of the sky.
pub fn below_horizon(pen: Pen, paint: fn()) {
  pen.save()
  pen.begin_path()
  pen.rect(0, horizon, layout.width, field_height)
  pen.clip()
  paint()
  pen.restore()
}

// Writes centered text with an edge round it, so that it can be read over anything.
pub fn write(pen: Pen, text: Str, at: Point, color: Str, edge: Str) {
  pen.font = "bold 25px system-ui, sans-serif"
  pen.text_align = :center
  pen.text_baseline = :middle
  pen.stroke_style = edge
  pen.line_width = 4.5
  pen.stroke_text(text, at.x, at.y)
  pen.fill_style = color
  pen.fill_text(text, at.x, at.y)
}
