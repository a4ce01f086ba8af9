// Three camels, and the guide with the bag of winds.
import browser
import ./brush { Pen, fill, oval, placed, stroke }
import ./layout { Point, point }

// They're listed from the last in line to the first. In camp, each stands at its own spot.
pub table Member | spot_x: F64 | spot_y: F64 | cloth: Str {
  rear_camel     | -20.0       | -4.0        | "#2aa6a4"
  middle_camel   | 22.0        | -6.0        | "#f2c14e"
  lead_camel     | -10.0       | 24.0        | "#d6405c"
  guide          | 31.0        | 26.0        | "#2f3f9e"
}

pub fn Member.spot(self) -> Point { point(@spot_x, @spot_y) }

// `stride` swings from -1 to 1 as it walks.
pub data Walker { member: Member, at: Point, stride: F64 = 0.0, faces_west: Bool = false }

pub fn paint(pen: Pen, walker: Walker) {
  placed(pen, walker.at, 1, () => {
    if walker.faces_west { pen.scale(-1, 1) }
    if walker.member == :guide { paint_guide(pen, walker) } else { paint_camel(pen, walker) }
  })
}

const camel_body =
  "M-18-18Q-20-27-12-30Q-5-42 3-30Q8-25 12-26Q14-28 14-36Q15-42 21-41L27-38Q28-34 20-34"
    + "Q21-18 9-15Q-4-10-18-18Z"

fn paint_camel(pen: Pen, camel: Walker) {
  swing = 5.0 * camel.stride
  oval(pen, "rgb(80 40 30 / 0.22)", point(-2, 0), 20, 4)
  stroke(pen, "#fff4da", 3, camel_body)
  stroke(pen, "#3f2823", 2.8, "M-10-17l{-swing} 17M7-17l{swing} 17M-18-23q-4 3-3 10")
  stroke(pen, "#5d3b2e", 3, "M-15-18l{swing} 18M3-17l{-swing} 17")
  fill(pen, "#5d3b2e", camel_body)
  fill(pen, camel.member.cloth, "M-12-30Q-5-43 3-30V-19H-12Z")
  stroke(pen, "#fff4da", 1.5, "M-11-22H2")
}

fn paint_guide(pen: Pen, guide: Walker) {
  swing = 4.0 * guide.stride
  oval(pen, "rgb(80 40 30 / 0.22)", point(0, 0), 11, 3)
  stroke(pen, "#3f2823", 2.5, "M-2-6l{swing} 6M3-6l{-swing} 6M{12.0 + swing} 0L11-36")
  oval(pen, "#2f3f9e", point(-9, -22), 8.5, 9.5)
  oval(pen, "#dff6ff", point(-9, -22), 7, 8)
  fill(pen, guide.member.cloth, "M-8-4L-4-27H5L11-21L7-19L9-4Z")
  oval(pen, "#b9794c", point(1, -30), 4.5, 4.5)
  oval(pen, "#d6405c", point(0, -35), 6.5, 4)
}
