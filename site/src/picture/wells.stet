// A well has a green plot and a palm, which show where it is even while it's under a dune.
import browser
import ./brush { Pen, fill, line, oval, placed, stroke }
import ./layout { Point, point }

pub fn paint_plot(pen: Pen, at: Point, camps: [Point]) {
  for camp in camps {
    line(pen, "#4fa39a", 7, [at, at.mix(camp, 0.76)], dashes: [1, 11])
  }

  oval(pen, "#7db98f", at + point(0, 3), 47, 36)
  oval(pen, "#a9d3a0", at + point(0, 2), 43, 32)
}

pub fn paint_water(pen: Pen, at: Point, seconds: F64) {
  placed(pen, at + point(0, 2), 1, () => {
    oval(pen, "#8b7a78", point(0, 8), 28, 19)
    oval(pen, "#efe4d6", point(0, 0), 28, 19)
    stroke(pen, "#b3a29a", 1.5, "M-27 0H27M0-18V18M-20-13L20 13M20-13L-20 13")
    oval(pen, "#175f94", point(0, 0), 21, 13)
    oval(pen, "#2fa9dd", point(0, 2.5), 19.5, 10.5)
    glint = 2.0 * (seconds * 1.7).sin()
    stroke(pen, "#d6f4ff", 2, "M{glint - 14.0} 1h6M{6.0 - glint} 7h6")
  })
}

pub fn paint_palm(pen: Pen, at: Point, seconds: F64) {
  placed(pen, at + point(-35, 4), 1, () => {
    stroke(pen, "#7a5236", 5, "M0 0Q-4-20 4-38")
    pen.translate(4, -38)
    pen.rotate(0.06 * (seconds * 1.3 + at.x).sin())
    for side in [1.0, -1.0] {
      pen.scale(side, 1)
      fill(pen, "#23745a", "M0 0Q17-3 19 16Q10 5 0 0M0 0Q3-17 16-17Q8-10 0 0")
      fill(pen, "#35946a", "M0 0Q16-16 27 1Q14-5 0 0")
    }
  })
}
