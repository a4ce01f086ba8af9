// The page's words keep clear of the desert's squares.
import test_tabs { BoundingBox, BrowserTab, css }
import ./maker { report, square, start_draft }
import ./player { blow, choose, open_game }

with test_tabs

// All 56 of them. The sky above is 172 of the picture's 760 units.
fn squares(tab: BrowserTab) -> BoundingBox {
  picture = tab.bounding_box(css("canvas"))
  sky = picture.height * 172.0 / 760.0
  BoundingBox { ..picture, y: picture.y + sky, height: picture.height - sky }
}

fn is_in_sight(box: BoundingBox, width: Int, height: Int) -> Bool {
  box.x >= 0.0
    and box.x + box.width <= F64(width)
    and box.y >= 0.0
    and box.y + box.height <= F64(height)
}

test "a forecast's words are whole and hide no square, and the desert stays where it was" {
  set_time_limit(120s)
  tab = open_game()
  choose(tab, "The Two Sisters")
  blow(tab, "west")
  tab.hover(css("h1"))
  for (width, height) in [(320, 320), (568, 320), (320, 568), (667, 375)] {
    tab.resize(width, height)
    before = squares(tab)
    tab.finger_down(css("canvas"), 100, 150)
    tab.finger_move(css("canvas"), 100, 100)
    expect tab.texts(css("#prediction"))
      == ["The way will be clear. The well will be buried. The water will run out!"]
    words = tab.bounding_box(css("#prediction"))
    expect is_in_sight(words, width, height) and not tab.overflows_horizontally(css("#prediction"))
    expect not words.overlaps(before) and squares(tab) == before
    tab.cancel_touch()
  }
}

test "a square can be tapped while the workshop says why the last tap was refused" {
  set_time_limit(120s)
  tab = open_game(has_touch: true)
  start_draft(tab)
  tab.resize(320, 320)
  tab.tap(square(1, 4))
  expect report(tab) == "The road goes on north, east, south or west from (4, 1)."
  tab.tap(square(5, 1))
  expect report(tab) == "(5, 1): road, camp"
}
