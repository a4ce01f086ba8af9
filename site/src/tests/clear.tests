// The page's words keep clear of the desert's squares.
import test_tabs { BoundingBox, BrowserTab, css }
import ../rules/examples { salt_road }
import ./helpers/maker { copy_salt_road, report, square, start_draft, try_it }
import ./helpers/player { blow, choose, link_to, open_game }

with test_tabs

// All 56 of them. The sky above is 172 of the picture's 760 units.
fn squares(tab: BrowserTab) -> BoundingBox {
  picture = tab.bounding_box(css("canvas"))
  sky = picture.height * 172.0 / 760.0
  BoundingBox { ..picture, y: picture.y + sky, height: picture.height - sky }
}

fn is_in_sight(box: BoundingBox, width: Int, height: Int) -> Bool {
  box.x >= 0.0
    and box.x + box.width <= F64(width)
    and box.y >= 0.0
    and box.y + box.height <= F64(height)
}

test "a forecast's words are whole and hide no square, and the desert stays where it was" {
  set_time_limit(120s)
  tab = open_game()
  choose(tab, "The Two Sisters")
  blow(tab, "west")
  tab.hover(css("h1"))
  for (width, height) in [(320, 320), (568, 320), (320, 568), (667, 375)] {
    tab.resize(width, height)
    before = squares(tab)
    tab.finger_down(css("canvas"), 100, 150)
    tab.finger_move(css("canvas"), 100, 100)
    expect tab.texts(css("#prediction"))
      == ["The way will be clear. The well will be buried. The water will run out!"]
    words = tab.bounding_box(css("#prediction"))
    expect is_in_sight(words, width, height) and not tab.overflows_horizontally(css("#prediction"))
    expect not words.overlaps(before) and squares(tab) == before
    tab.cancel_touch()
  }
}

test "a square can be tapped while the workshop says why the last tap was refused" {
  set_time_limit(120s)
  tab = open_game(has_touch: true)
  start_draft(tab)
  tab.resize(320, 320)
  tab.tap(square(1, 4))
  expect report(tab) == "The road goes on north, east, south or west from (4, 1)."
  tab.tap(square(5, 1))
  expect report(tab) == "(5, 1): road, camp"
}

// The smallest windows, and some on both sides of each change of layout.
const sizes = [
  (320, 320), (320, 568), (360, 560), (400, 400), (559, 320), (560, 320), (568, 320), (600, 600),
  (620, 320), (667, 375), (832, 544), (833, 545), (1280, 800), (1920, 320),
]

// Whatever can hold words, but for the squares' own buttons and what's only for a screen reader.
const any_words = ":is(h1, h2, h3, p, dl, li, label, button, section, #notices)"
  + ":not(:empty, .sr-only, .sr-only *)"

// No words at all lie over a square, and the `newest` can be read without scrolling.
fn expect_clear(tab: BrowserTab, newest: Str) {
  // A pointer that's left here never comes to rest on a wind.
  tab.resize(320, 320)
  tab.hover("Crossings")
  for (width, height) in sizes {
    tab.resize(width, height)
    desert = squares(tab)
    expect is_in_sight(desert, width, height) and not tab.overflows_horizontally(css("html"))
    expect not tab.bounding_boxes(css(any_words)).any(box => box.overlaps(desert))
    boxes = tab.bounding_boxes(css("{newest}, header"))
    expect boxes.size == newest.split(',').list().size + 1
    for i, box in boxes {
      expect is_in_sight(box, width, height) and not boxes[..i].any(other => other.overlaps(box))
    }
  }
}

test "in any window, nothing that's said during a journey or after a loss hides a square" {
  set_time_limit(240s)
  (has_touch, is_trial) = each((false, true), (true, true), (true, false))
  tab = open_game(has_touch: has_touch)

  // A trial has a bar that words could go under, and a wide title pushes the desert down.
  if is_trial {
    copy_salt_road(tab)
    try_it(tab)
  } else {
    tab.visit(link_to("W".repeat(40), salt_road))
  }

  blow(tab, "east south")
  tab.hover("Crossings")
  tab.press("shift+left")
  expect tab.has_text(css("#prediction"), "The water will run out!")
  expect_clear(tab, "#prediction")
  tab.press("right")
  expect tab.is_visible("The bag has no wind that blows east.")
  expect_clear(tab, "#prediction")
  blow(tab, "west")
  tab.hover("Crossings")
  tab.press("right")
  expect_clear(tab, "#prediction, .ending")
}

test "in any window, neither the longest forecast nor the notice of a failed save hides a square" {
  set_time_limit(240s)
  tab = open_game(has_touch: true)
  if each(false, true) {
    tab.visit(link_to("W".repeat(40), salt_road))
    tab.set_storage_full(true)
    blow(tab, "west")
    expect_clear(tab, "#notices")
  } else {
    choose(tab, "The Two Sisters")
    start_draft(tab)
    try_it(tab)
    blow(tab, "west")
    tab.hover("Crossings")
    tab.press("shift+up")
    expect_clear(tab, "#prediction")
  }
}

test "in any window, nothing that the workshop says hides a square" {
  set_time_limit(240s)
  tab = open_game(has_touch: true)
  start_draft(tab)
  for key in ["r", "c", "9"] {
    tab.press(key)
    expect_clear(tab, "#report")
  }
}
