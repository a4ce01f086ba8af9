// All that's above the horizon: the evening sky, the hills and the far town.
import browser
import ./brush { Pen, fill, oval, placed, stroke }
import ./layout { horizon, point, scatter, width }

pub fn paint(pen: Pen, gate_x: F64, seconds: F64) {
  glow = pen.create_linear_gradient(0, 0, 0, horizon)
  glow.add_color_stop(0, "#27285f")
  glow.add_color_stop(0.45, "#85508a")
  glow.add_color_stop(0.78, "#ee8c6b")
  glow.add_color_stop(1, "#ffd08a")
  pen.fill_style = glow
  pen.fill_rect(0, 0, width, horizon)

  paint_stars(pen, seconds)
  paint_sun(pen, if gate_x < width / 2.0 { width - 130.0 } else { 130.0 })
  placed(pen, point(0, horizon), 1, () => paint_hills(pen))
  placed(pen, point(gate_x, horizon), 1, () => paint_town(pen))
}

// The town sends up lanterns to greet the caravan.
pub fn paint_lanterns(pen: Pen, gate_x: F64, seconds: F64) {
  for i in 0..28 {
    risen = (seconds * (0.07 + 0.06 * scatter(i, 11)) + scatter(i, 12)).floor_mod(1.0)
    x = gate_x + (scatter(i, 13) - 0.5) * (260.0 + 520.0 * risen) + 5.0 * (seconds + F64(i)).sin()
    placed(pen, point(x, (horizon - 20.0) * (1.0 - risen) - 10.0), min(1.0, 8.0 * risen), () => {
      oval(pen, "rgb(255 200 90 / 0.28)", point(0, 0), 12, 13)
      fill(pen, "#ffe08a", "M-4 6L-6-3Q0-12 6-3L4 6Z")
      oval(pen, "#ff8a3c", point(0, 6), 3.5, 1.6)
    })
  }
}

fn paint_stars(pen: Pen, seconds: F64) {
  for i in 0..46 {
    lowness = scatter(i, 1)
    twinkle = 0.75 + 0.25 * (seconds * 1.5 + F64(i)).sin()
    radius = 0.8 + scatter(i, 2)
    color = "rgb(255 244 214 / {(1.0 - lowness) * twinkle})"
    oval(pen, color, point(scatter(i, 3) * width, 4.0 + lowness * 84.0), radius, radius)
  }
}

fn paint_sun(pen: Pen, x: F64) {
  at = point(x, horizon - 52.0)
  for radius in [76.0, 58.0, 43.0] { oval(pen, "rgb(255 220 150 / 0.13)", at, radius, radius) }
  oval(pen, "#fff0c2", at, 31, 31)
}

fn paint_hills(pen: Pen) {
  fill(pen, "#c4707a", "M0 0V-38Q50-62 120-34T270-36T420-30T590-38T720-30T800-46V0Z")
  fill(pen, "#e39a72", "M0 0V-14Q90-36 190-16T400-14T620-16T800-20V0Z")
}

fn paint_town(pen: Pen) {
  fill(pen, "#b9746c", "M-128 0V-48H-98V-60H-66V0ZM64 0V-64H92V-50H126V0Z")
  placed(pen, point(-84, 0), 1, () => paint_minaret(pen))
  placed(pen, point(106, 0), 0.82, () => paint_minaret(pen))
  placed(pen, point(-46, 0), 0.64, () => paint_dome(pen, "#e9b544"))
  placed(pen, point(54, 0), 0.72, () => paint_dome(pen, "#3a6fb5"))
  paint_dome(pen, "#2aa6a4")
  paint_wall(pen)
}

fn paint_minaret(pen: Pen) {
  fill(pen, "#fbe3bd", "M-8 0L-5-124H5L8 0Z")
  stroke(pen, "#b9746c", 4, "M-9-100H9M-7-68H7")
  fill(pen, "#2aa6a4", "M-7-123Q-9-134 0-144Q9-134 7-123Z")
}

fn paint_dome(pen: Pen, tiles: Str) {
  fill(pen, "#fbe3bd", "M-36 0V-68H-27V-82H27V-68H36V0Z")
  stroke(pen, "#ffd978", 2.5, "M0-134V-148")
  fill(pen, tiles, "M-28-82C-44-112-12-122 0-138C12-122 44-112 28-82Z")
  fill(pen, "rgb(30 20 80 / 0.22)", "M12-82C24-108 6-122 0-138C12-122 44-112 28-82Z")
  stroke(pen, "#8a5260", 3.5, "M-16-76V-72M0-76V-72M16-76V-72")
}

fn paint_wall(pen: Pen) {
  battlements = "v-6h8v6h8".repeat(17)
  fill(pen, "#eec294", "M-140 0V-26{battlements}v-6h8V0Z")
  fill(pen, "#dba57c", "M-152 0L-149-42H-129L-126 0ZM126 0L129-42H149L152 0Z")
  stroke(pen, "#8a5260", 4, "M-139-30V-23M139-30V-23M-92-17V-12M-58-17V-12M58-17V-12M92-17V-12")
  fill(pen, "#fff0d2", "M-29 0V-58H29V0Z")
  stroke(pen, "#3a6fb5", 3, "M-23-2V-52H23V-2")
  fill(pen, "#4a2b4d", "M-15 0V-24Q-15-37 0-45Q15-37 15-24V0Z")
  fill(pen, "#ffc860", "M-8 0V-20Q-8-28 0-33Q8-28 8-20V0Z")
}
