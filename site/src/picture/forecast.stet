// While a wind is aimed, each dune is shown where it would land. This shows where it came from,
// and what it's made of.
import browser
import ../rules/crossing { Crossing }
import ../rules/grid { Square }
import ../rules/journey { Day }
import ../rules/sand { DuneSize, reach }
import ./arrows
import ./brush { Pen, below_horizon, line, oval, placed, write }
import ./dunes
import ./layout { Point, center, point }

const ink = "#33307e"
const halo = "#fff9ec"

// None is painted on a well, where it would look like sand over the water.
pub fn paint_faded_dunes(pen: Pen, crossing: Crossing, day: Day) {
  below_horizon(pen, () => {
    pen.global_alpha = 0.25
    for square, size in day.dawn.sand.dunes {
      if crossing.stages.any(stage => stage.well == square) { continue }
      dunes.paint(pen, center(square), size)
    }
  })
}

pub fn paint_arrows(pen: Pen, day: Day) {
  sand = day.dawn.sand
  below_horizon(pen, () => {
    for drift in sand.drifts(day.wind) {
      for points in arrows.for_drift(sand, drift, day.wind) { paint_arrow(pen, points, drift.size) }
    }
  })
}

// Its tail has its dune's color, and its pale edge keeps it apart from whatever it crosses.
fn paint_arrow(pen: Pen, points: [Point], size: DuneSize) {
  [tail, .., before, _, _, tip] = points else panic("an arrow has many points")
  back = (before - tip) * (11.0 / (before - tip).length())
  barb = point(back.y, -back.x) * 0.6
  for (color, width) in [(halo, 6.5), (ink, 3.0)] {
    line(pen, color, width, points)
    line(pen, color, width, [tip + back + barb, tip, tip + back - barb])
  }

  oval(pen, ink, tail, 6.5, 6.5)
  oval(pen, dunes.colors_for(reach(size)).lit, tail, 4, 4)
}

// A merged dune has its parts on a label, over the numeral that they add up to.
pub fn paint_sums(pen: Pen, day: Day) {
  for square in day.merges() {
    sum = sum_at(day, square)
    half = point(9.0 * F64(sum.size) - 10.0, 0)
    placed(pen, center(square) + point(-2, -23), 0.9, () => {
      line(pen, halo, 32, [half * -1.0, half])
      line(pen, ink, 28, [half * -1.0, half])
      write(pen, sum, point(0, 2), color: halo, edge: ink)
    })
  }
}

fn sum_at(day: Day, square: Square) -> Text {
  day.dawn.sand.parts_at(square, day.wind).map(size => "{size}").join("+")
}
