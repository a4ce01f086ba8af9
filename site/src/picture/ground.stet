// The desert floor, and the road across it.
import browser
import ../rules/crossing { Crossing }
import ../rules/grid { Square, columns, rows }
import ../rules/journey { Day }
import ./brush { Pen, fill, line, oval, placed, stroke }
import ./layout {
  center, field_height, height, horizon, point, scatter, square_height, square_width, width,
}

// The floor is checkered, so that squares are easy to count.
pub fn paint_floor(pen: Pen) {
  pen.fill_style = "#f6e2b8"
  pen.fill_rect(0, horizon, width, field_height)
  pen.fill_style = "#f0d7a6"
  for row in 0..rows {
    for column in row % 2..columns by 2 {
      top = horizon + F64(row) * square_height
      pen.fill_rect(F64(column) * square_width, top, square_width, square_height)
    }
  }

  paint_ripples_and_scrub(pen)
  haze = pen.create_linear_gradient(0, horizon, 0, horizon + 220.0)
  haze.add_color_stop(0, "rgb(240 150 100 / 0.3)")
  haze.add_color_stop(1, "rgb(240 150 100 / 0)")
  pen.fill_style = haze
  pen.fill_rect(0, horizon, width, 220)
}

fn paint_ripples_and_scrub(pen: Pen) {
  for i in 0..54 {
    at = point(scatter(i, 4) * width, horizon + 16.0 + scatter(i, 5) * field_height)
    placed(pen, at, 0.7 + 0.6 * scatter(i, 6), () => {
      if i % 6 == 0 {
        stroke(pen, "#bfae72", 1.5, "M0 0L-6-7M0 0L-1-10M0 0L4-9M0 0L8-4")
      } else {
        stroke(pen, "rgb(190 140 80 / 0.2)", 1.5, "M-14 0q7-4 14 0t14 0M-6 6q6-3 12 0")
      }
    })
  }
}

pub fn paint_road(pen: Pen, crossing: Crossing) {
  squares = crossing.road().map(center)
  var road = [point(squares[0].x, height)] + squares

  // A draft's road may stop short of the town.
  if crossing.gate().row == 0 { road.push(point(center(crossing.gate()).x, horizon)) }
  pen.line_cap = :butt
  line(pen, "#d8b584", 28, road)
  line(pen, "#fff4da", 22, road)
  pen.line_cap = :round
  line(pen, "#b98d5e", 3, road, dashes: [1, 11])
}

// Marks the squares that have to be clear for the caravan to walk on.
pub fn paint_next_stage(pen: Pen, crossing: Crossing, stages_done: Size) {
  stage = crossing.stages.get(stages_done) else return
  for square in stage.path {
    mark_square(pen, square, "rgb(255 255 255 / 0.5)", "#8a93d6")
  }
}

pub fn paint_route(pen: Pen, crossing: Crossing, stages_done: Size) {
  if stages_done == crossing.stages.size { return }

  route = crossing.route_from(stages_done).map(center)
  line(pen, "#4a56b8", 14, route)
  line(pen, "#fff4da", 4, route, dashes: [1, 11])
}

// Marks the squares that matter on a day: green where the wind leaves them clear, and red where
// not.
pub fn paint_outcome(pen: Pen, crossing: Crossing, day: Day) {
  var squares = copy crossing.stages[day.dawn.stages_done].path
  if crossing.well_after(day.dusk.stages_done) is some(well) { squares.push(well) }
  for square in squares {
    if day.dusk.sand.covers(square) {
      mark_square(pen, square, "#f7a9a0", "#c2263c")
    } else {
      mark_square(pen, square, "#d3eec2", "#3d9460")
    }
  }
}

fn mark_square(pen: Pen, square: Square, inside: Str, edge: Str) {
  tile = "M-37-39H37q10 0 10 10V29q0 10-10 10H-37q-10 0-10-10V-29q0-10 10-10Z"
  placed(pen, center(square), 1, () => {
    fill(pen, inside, tile)
    stroke(pen, edge, 2, tile)
  })
}

pub fn paint_camps(pen: Pen, crossing: Crossing, stages_done: Size) {
  for stage in stages_done + 1..=crossing.stages.size {
    placed(pen, center(crossing.camp_after(stage)), 1, () => paint_waystone(pen))
  }
}

// A round stone marks the end of a stage. Its pennant still shows when a dune hides the stone.
fn paint_waystone(pen: Pen) {
  stroke(pen, "#7a5236", 2.5, "M21-4V-37")
  fill(pen, "#4a56b8", "M22-37L42-30L22-23Z")
  oval(pen, "#a67b52", point(0, 2), 24, 19)
  oval(pen, "#fff4da", point(0, 0), 21, 15)
  fill(pen, "#a67b52", "M0-10L4-3L14 0L4 3L0 10L-4 3L-14 0L-4-3Z")
}
