// While a wind is aimed, each dune is shown where it would land. This shows where it came from.
import browser
import ../rules/grid { Wind }
import ../rules/journey { Day }
import ./brush { Pen, below_horizon, line, oval, placed, stroke }
import ./dunes
import ./layout { Point, center, step, travel_lines }

const ink = "#5a5fb0"

pub fn paint_trails(pen: Pen, day: Day) {
  drifts = day.dawn.sand.drifts(day.wind)
  below_horizon(pen, () => {
    pen.global_alpha = 0.25
    for drift in drifts { dunes.paint(pen, center(drift.from), drift.size) }

    pen.global_alpha = 0.85
    for drift in drifts {
      for (from, to) in travel_lines(drift, day.wind) { paint_arrow(pen, from, to, day.wind) }
    }
  })
}

// The arrow stops short, so that the dune it points to doesn't hide its head.
fn paint_arrow(pen: Pen, from: Point, to: Point, wind: Wind) {
  tip = to - step(wind) * 0.38
  oval(pen, ink, from, 4, 4)
  line(pen, ink, 2.5, [from, tip], dashes: [6, 7])
  placed(pen, tip, 1, () => {
    pen.rotate(layout.angle(wind))
    stroke(pen, ink, 3, "M-9-7L0 0L-9 7")
  })
}
