import browser
import ../rules/sand { Distance, DuneSize, reach }
import ./brush { Pen, fill, oval, placed, stroke, write }
import ./layout { Point, point }

pub data Colors { lit: Literal, shaded: Literal }

// Dunes that travel equally far have the same color.
pub table colors_for(distance: Distance) -> Colors {
  3 => Colors { lit: "#fbc63c", shaded: "#dd9c26" }
  2 => Colors { lit: "#f79c3e", shaded: "#cc6c28" }
  1 => Colors { lit: "#d9683f", shaded: "#98402f" }
}

pub const outline = "M-50 8C-36 2-27-31-4-36C20-40 32 0 50 8C34 23-34 23-50 8Z"
pub const lee_face = "M-4-36C20-40 32 0 50 8C42 15 28 18.5 10 19C36 2-14-14-4-36Z"

// Great dunes go on growing, but never out of their square.
fn scale_for(size: DuneSize) -> F64 { 1.12 - 0.98 / (F64(size) + 0.9) }

pub fn paint(pen: Pen, at: Point, size: DuneSize) {
  colors = colors_for(reach(size))
  placed(pen, at + point(0, 12), scale_for(size), () => {
    oval(pen, "rgb(130 70 40 / 0.2)", point(5, 13), 51, 12)
    fill(pen, colors.lit, outline)
    fill(pen, colors.shaded, lee_face)
    stroke(pen, "rgb(255 240 200 / 0.6)", 1.6, "M10 19C36 2-14-14-4-36")
    stroke(pen, "rgb(255 240 200 / 0.3)", 1.4, "M-36 8q8 3 14 1M-28-3q5 2 9 1M-19-22q4 2 8 1")
  })
}

pub fn paint_size(pen: Pen, at: Point, size: DuneSize) {
  // The numeral is how a player sees that a merged dune is the sum of its parts.
  claim before write(_, numeral, _, _, _) { numeral.to_int() == size }
  claim write.calls.size == 1

  write(pen, "{size}", at + point(-4, 11), color: "#fffaf0", edge: "#6e2f22")
}
