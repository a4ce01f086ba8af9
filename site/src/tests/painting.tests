// What the canvas tells a player, read back from its pixels.
import test_tabs { BrowserTab, TestColor, css, wait }
import ../picture/arrows
import ../picture/layout
import ../rules/chapters { chapters }
import ../rules/examples { at }
import ../rules/grid { Square, Wind }
import ./helpers/pixels { color, painted_row, pixel }
import ./helpers/player { blow, choose, open_game, supplies }

with test_tabs

const squares = List.filled_by(56, i => Square { column: i % 8, row: i / 8 })

// In this window the picture has a pixel for each of its units, so a shape is the same in any
// square.
fn open_at_full_size(title: Str) -> BrowserTab {
  tab = open_game()
  tab.resize(1228, 1000)
  expect tab.bounding_box(css("canvas")).width == 800.0
  turn_to(tab, title)
  tab
}

fn turn_to(tab: BrowserTab, title: Str) {
  choose(tab, title)
  tab.hover(css("h1"))
  wait(500ms)
}

fn squares_with(tab: BrowserTab, paint: Str, dx: Int, dy: Int) -> Set<Square> {
  Set.of(squares.filter(square => color(tab, square, dx, dy) == paint))
}

// Which points of a grid over a square's numeral are white.
fn numeral_in(tab: BrowserTab, square: Square) -> List<Bool> {
  List.filled_by(80, i => color(tab, square, 2 * (i % 8) - 11, 2 * (i / 8) + 1) == "#fffaf0")
}

// Reads a row's numerals, given the shapes of 1, 2 and so on. Any other shape is a question mark.
fn numerals(tab: BrowserTab, row: Int, shapes: [List<Bool>]) -> Text {
  marks = List.filled_by(8, i => {
    shape = numeral_in(tab, at(i + 1, row))
    if not shape.has(true) { return "." }
    shapes.find(shape).map(found => "{found + 1}") else "?"
  })

  marks.join("")
}

test "a merged dune bears the numeral of the sum of its parts" {
  set_time_limit(120s)

  // Fonts differ between machines, so the shapes are learned from dunes of sizes 1 to 6.
  tab = open_at_full_size("The Sleeping Kings")
  shapes = [at(3, 4), at(1, 4), at(4, 5), at(7, 4), at(5, 5), at(4, 7)].map(
    square => numeral_in(tab, square)
  )
  expect Set.of(shapes).size == 6

  // A 1 joins a 3, and a 2 joins a 5 to make a numeral that's none of those.
  blow(tab, "south")
  expect numerals(tab, 6, shapes) == "2..4?..."

  turn_to(tab, "The Widow's Well")
  expect numerals(tab, 5, shapes) == "2.1.4..."
  blow(tab, "east")
  expect numerals(tab, 5, shapes) == "..2..5.."
}

// The squares that a well's stepping stones lead to.
fn joined_to(tab: BrowserTab, well: Square) -> List<Square> {
  Wind.all
    .filter(side => 0 <= well.row + side.dy < 7)
    .filter(side => color(tab, well, 49 * side.dx, 49 * side.dy) == "#4fa39a")
    .map(side => well.downwind(side, 1))
}

test "each well is joined to its own camp, and shows water unless it's buried" {
  set_time_limit(120s)
  tab = open_at_full_size("The First Knot")
  for tale in chapters {
    turn_to(tab, tale.title)
    for stage in tale.crossing.stages {
      well = stage.well else continue
      expect joined_to(tab, well) == [stage.path[stage.path.size - 1]]
      expect (color(tab, well, 14, 4) == "#2fa9dd") == not tale.crossing.sand.covers(well)
    }
  }
}

// Each pair of squares that the painted road runs between, the northern or western one first.
fn painted_road(tab: BrowserTab) -> List<(Square, Square)> {
  var links = List<(Square, Square)>()
  for square in squares {
    if square.column < 7 and color(tab, square, 50, -9) == "#fff4da" {
      links.push((square, square.downwind(:east, 1)))
    }

    if square.row < 6 and color(tab, square, -9, 42) == "#fff4da" {
      links.push((square, square.downwind(:south, 1)))
    }
  }

  links
}

fn flags(tab: BrowserTab) -> Set<Square> { squares_with(tab, "#4a56b8", 28, -30) }
fn outlined(tab: BrowserTab) -> Set<Square> { squares_with(tab, "#8a93d6", 30, -40) }

test "each chapter's road and camps are painted where the rules have them" {
  set_time_limit(120s)
  tab = open_at_full_size("The First Knot")
  for tale in chapters {
    turn_to(tab, tale.title)
    (road, links) = (tale.crossing.road(), painted_road(tab))
    expect links.size == road.size - 1
    for i in 1..road.size {
      expect links.has((road[i - 1], road[i])) or links.has((road[i], road[i - 1]))
    }

    expect flags(tab) == Set.of(tale.crossing.stages.filter_map(stage => stage.path.last()))
  }
}

test "the outlined squares are always the stage that the caravan walks next" {
  set_time_limit(120s)
  tab = open_at_full_size("The Widow's Well")
  for i, wind in ["north", "east", "north", "west"] {
    expect outlined(tab) == Set.of(chapters[3].crossing.stages[i].path)
    blow(tab, wind)
  }

  expect outlined(tab).size == 0 and flags(tab).size == 0
}

// A line that's three pixels wide has one or two that are all ink, and paler ones beside them.
fn is_inked(tab: BrowserTab, square: Square, dx: Int, dy: Int) -> Bool {
  TestColor { r, g, b, .. } = pixel(tab, square, dx, dy)
  r <= 110 and g <= r and b >= 120
}

// Reads both sides of a square: 1, 2 or G for a tail in that dune's color, and X for a head.
fn arrow_ends(tab: BrowserTab, square: Square, wind: Wind) -> Text {
  (aside_x, aside_y, tail, tip) = if wind.dx == 0 { (31, 0, 8, -30) } else { (0, 24, 10, -36) }
  var tails = "", heads = ""
  for side in [1, -1] {
    (x, y) = (side * aside_x, side * aside_y)
    if is_inked(tab, square, x + tip * wind.dx, y + tip * wind.dy) { heads.add("X") }
    (tail_x, tail_y) = (x + tail * wind.dx, y + tail * wind.dy)
    if not is_inked(tab, square, tail_x - 6, tail_y) { continue }
    tails.add(match color(tab, square, tail_x, tail_y) {
      "#fbc63c" => "1"
      "#f79c3e" => "2"
      "#d9683f" => "G"
      else => ""
    })
  }

  if tails == "" and heads == "" { "." } else { heads + tails }
}

// The dunes are those of The Widow's Well.
fn expected_ends(wind: Wind) -> Text {
  match wind {
    :north => """
      . . . X . . . .
      . . X . X . 2 .
      X . . . G X . .
      . . . 1 X G . .
      2 . 1 . G . . .
      . . . . . . . .
      . . . . . . X .
      """
    :east => """
      . . . . . . . .
      X . . . . . 2 .
      . . . . G X . .
      . . . 1 . G XX .
      2 . X1 . G XX . .
      . . . . . . . .
      . . . . . . . .
      """
    :south => """
      . . X . . . . .
      . . . . . . 2 .
      . . . . G . . .
      . . . 1 X G X .
      2 . 1 . G X . .
      . . . . X . . .
      X . . X . . . .
      """
    :west => """
      . . . . . . . .
      . . . . X . 2 .
      . . . X G . . .
      X . . 1 X G . .
      2 . 1 X G . X X
      . . . . . . . .
      . . . . . . . .
      """
  }
}

test "a forecast's arrows lead from where each dune is to where it will land" {
  set_time_limit(120s)
  tab = open_at_full_size("The Widow's Well")
  sand = chapters[3].crossing.sand
  for wind in Wind.all {
    tab.hover("Blow {wind.name}")
    wait(500ms)
    marks = squares.map(square => arrow_ends(tab, square, wind))
    expect marks.chunks(8).map(row => row.join(" ")).join("\n") == expected_ends(wind)

    // Each shaft is painted as far as the desert's edge.
    for points in sand.drifts(wind).flat_map(drift => arrows.for_drift(sand, drift, wind)) {
      for point in [6, 12, 18].map(i => points[i]) {
        if not (0.0 <= point.x < 800.0 and layout.horizon <= point.y < 760.0) { continue }
        (x, y) = (point.x.to_int_clamped() - 50, point.y.to_int_clamped() - 214)
        expect is_inked(tab, at(1, 1), x, y)
      }
    }
  }
}

// The label over a square's numeral, as the points that are white, or none if it has no label.
fn label_in(tab: BrowserTab, square: Square) -> List<Bool>? {
  if not [-14, -2, 10].all(dx => color(tab, square, dx, -35) == "#33307e") { return none }
  List.filled_by(75, i => color(tab, square, 3 * (i % 15) - 23, 3 * (i / 15) - 29) == "#fff9ec")
}

fn labels(tab: BrowserTab) -> Map<Square, List<Bool>> {
  Map.of(
    squares.filter_map(square => label_in(tab, square).map(label => (square, label))),
    it => it,
  )
}

test "a forecast labels each merge with its parts, over the numeral of their sum" {
  set_time_limit(180s)
  tab = open_at_full_size("The Last Wind")
  four = numeral_in(tab, at(3, 1))
  expect labels(tab).is_empty()
  tab.hover("Blow east")
  wait(500ms)
  east = labels(tab)
  expect east.keys() == [at(5, 2)] and numeral_in(tab, at(5, 2)) == four

  // These are 2+3 and 1+2+3.
  tab.hover("Blow north")
  wait(500ms)
  north = labels(tab)
  expect north.keys() == [at(5, 2), at(5, 4)]
  expect Set.of(east.values() + north.values()).size == 3

  // Fonts differ between machines, so the first is compared with another 1+3.
  turn_to(tab, "The Widow's Well")
  tab.hover("Blow east")
  wait(500ms)
  expect label_in(tab, at(7, 4)) == east.values()[0]
}

test "a merge's label is clear of its numeral" {
  set_time_limit(120s)
  tab = open_at_full_size("The Last Wind")
  tab.hover("Blow east")
  wait(500ms)

  // The dune's own colors show in a band between them, which is as wide as the numeral.
  for dy in -6..=-4 {
    for dx in -13..=5 by 2 {
      TestColor { r, b, .. } = pixel(tab, at(5, 2), dx, dy)
      expect r >= 150 and b <= 160
    }
  }
}

// Points all over a well's water, away from its glints.
fn water_in(tab: BrowserTab, well: Square) -> List<Text> {
  [(-17, 5), (-9, 10), (0, 11), (14, 4), (17, 2), (0, 3), (8, -3), (-8, -4), (0, -10)].map(
    ((dx, dy)) => color(tab, well, dx, dy)
  )
}

test "in any forecast, a well that will be open has nothing over its water" {
  set_time_limit(240s)
  clear_water = List.filled(8, Text("#2fa9dd")) + [Text("#175f94")]
  tab = open_at_full_size("The Last Wind")
  tab.hover("Blow east")
  wait(500ms)
  for well in [at(2, 2), at(5, 3), at(7, 5), at(3, 7)] { expect water_in(tab, well) == clear_water }

  for tale in chapters[3..] {
    turn_to(tab, tale.title)
    for wind in Wind.all.filter(it => tale.crossing.bag.has(it)) {
      tab.hover("Blow {wind.name}")
      wait(250ms)
      for well in tale.crossing.stages.filter_map(stage => stage.well) {
        expect (water_in(tab, well) == clear_water)
          == not tale.crossing.sand.blown(wind).covers(well)
      }
    }
  }
}

test "a well is foreseen in green and gives its water, unless the day's wind buries it" {
  set_time_limit(120s)
  (wind, tint, is_open) = each(("east", "#d3eec2", true), ("west", "#f7a9a0", false))
  well = at(4, 4)
  tab = open_at_full_size("The Widow's Well")
  blow(tab, "north")
  tab.hover("Blow {wind}")
  wait(500ms)
  expect color(tab, well, 22, -35) == tint

  // Drops leap in an arc to the camp, which is the next square to the east.
  tab.click("Blow {wind}")
  var seen = List<Text>()
  for _frame in 0..14 {
    wait(250ms)
    seen.push(color(tab, well, 40, -52))
  }

  expect seen.has("#2fa9dd") == is_open
  expect supplies(tab)[..2] == [if is_open { "3 of 3" } else { "1 of 3" }, "2 of 4"]
}

test "a caravan that's held up is shown the square that's to blame" {
  tab = open_at_full_size("The First Knot")
  tab.press("left")
  wait(2s)
  expect squares_with(tab, "#f7a9a0", -36, -30) == Set.of([at(4, 5)])
}

// That's as wide as a canvas is before it's given a size.
test "a picture that opens 300 pixels wide has its southern half" {
  tab = open_game()
  tab.resize(322, 600)
  tab.reload()
  wait(500ms)
  expect tab.bounding_box(css("canvas")).width == 300.0
  expect painted_row(tab, 5) == "..GGG..."
}

test "the whole desert is painted, whatever size the page opens at or is changed to" {
  set_time_limit(240s)
  var screens = List.filled_by(16, i => (320 + i, 1.0))
  screens.extend([(422, 0.75), (360, 3.0), (412, 2.625), (1280, 1.25), (1920, 3.0)])
  tab = open_game()
  for (width, pixel_ratio) in screens {
    tab.resize(width, 800, pixel_ratio: pixel_ratio)
    expect_whole_desert(tab)
    tab.reload()
    expect_whole_desert(tab)
  }
}

fn expect_whole_desert(tab: BrowserTab) {
  wait(500ms)
  expect [2, 5].map(row => painted_row(tab, row)) == ["...G....", "..GGG..."]
}
