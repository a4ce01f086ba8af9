// What comes and goes while a day is acted out.
import browser
import math { tau }
import ../rules/crossing { Crossing }
import ../rules/grid { Wind }
import ../rules/journey { Day }
import ./brush { Pen, fill, oval, placed, stroke }
import ./layout { Point, center, height, point, scatter, step, width }
import ./playback { Playback, swell }

pub fn paint(pen: Pen, crossing: Crossing, playback: Playback) {
  day = playback.day
  if playback.blowing() < 1.0 { return paint_gusts(pen, day.wind, playback.blowing()) }
  for square in day.merges() {
    paint_dust(pen, center(square), min(1.0, 2.0 * playback.walking()))
  }

  paint_water(pen, crossing, day, playback.drinking())
}

fn paint_gusts(pen: Pen, wind: Wind, progress: F64) {
  strength = swell(progress)
  for i in 0..40 {
    travel = step(wind) * ((progress - 0.5) * (4.0 + 4.0 * scatter(i, 7)))
    at = point(scatter(i, 8) * width, scatter(i, 9) * height) + travel
    placed(pen, at, 0.6 + scatter(i, 10), () => {
      pen.rotate(layout.angle(wind))
      if i % 3 == 0 {
        stroke(
          pen,
          "rgb(255 255 255 / {strength})",
          2.5,
          "M-80 0Q-40-7 0 0C28 4 26-24 10-20C0-17 6-7 13-11",
        )
      } else {
        stroke(pen, "rgb(214 130 50 / {0.6 * strength})", 2, "M-40 0h26M0 9h5M-20-12h3M18-4h12")
      }
    })
  }
}

fn paint_dust(pen: Pen, at: Point, progress: F64) {
  spread = 26.0 + 36.0 * progress.sqrt()
  radius = 8.0 * (1.0 - progress)
  for i in 0..12 {
    angle = F64(i) / 12.0 * tau
    oval(pen, "#f7b455", at + point(angle.cos(), 0.6 * angle.sin() + 0.2) * spread, radius, radius)
  }
}

// Drops leap from an open well to the camp.
fn paint_water(pen: Pen, crossing: Crossing, day: Day, progress: F64) {
  well = crossing.well_after(day.dusk.stages_done) else return
  if day.dusk.sand.covers(well) { return }
  camp = center(crossing.camp_after(day.dusk.stages_done))
  for i in 0..4 {
    own = (progress * 1.6 - 0.2 * F64(i)).clamp(0.0, 1.0)
    at = center(well).mix(camp, own) - point(0, 55.0 * swell(own))
    placed(
      pen,
      at,
      swell(own).sqrt(),
      () => fill(pen, "#2fa9dd", "M0-14C14 2 8 10 0 10S-14 2 0-14Z"),
    )
  }
}
