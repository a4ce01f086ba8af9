// What is in sight in a window of each size, and that no words hide a square.
import test_tabs { BoundingBox, BrowserTab, css }
import ../rules/chapters { chapters }
import ../rules/examples { salt_road }
import ./helpers/maker { copy_salt_road, report, square, start_draft, try_it, verdict }
import ./helpers/player { blow, choose, link_to, open_game }

with test_tabs

// The smallest windows, and some on both sides of each change of layout.
const windows = [
  (320, 320), (320, 568), (360, 560), (375, 667), (400, 400), (559, 320), (559, 560), (560, 320),
  (568, 320), (600, 600), (620, 320), (667, 375), (832, 544), (833, 545), (833, 560), (1280, 800),
  (1920, 320),
]

// From these sizes up, the controls are in sight with the desert.
fn has_room_for_controls(width: Int, height: Int) -> Bool {
  (width >= 360 and height >= 560) or (width >= 667 and height >= 375)
}

// All 56 of them. The sky above is 172 of the picture's 760 units.
fn squares(tab: BrowserTab) -> BoundingBox {
  picture = tab.bounding_box(css("canvas"))
  sky = picture.height * 172.0 / 760.0
  BoundingBox { ..picture, y: picture.y + sky, height: picture.height - sky }
}

fn is_in_sight(box: BoundingBox, width: Int, height: Int) -> Bool {
  box.x >= 0.0
    and box.x + box.width <= F64(width)
    and box.y >= 0.0
    and box.y + box.height <= F64(height)
}

// Resizes the window. The `count` parts are then whole in it, and none lies over another.
fn expect_in_sight(tab: BrowserTab, parts: Str, count: Int, width: Int, height: Int) {
  tab.resize(width, height)
  boxes = tab.bounding_boxes(css(parts))
  expect boxes.size == count and not tab.overflows_horizontally(css("html"))
  for i, box in boxes {
    expect is_in_sight(box, width, height) and not boxes[..i].any(other => other.overlaps(box))
  }
}

fn expect_in_sight_given_room(tab: BrowserTab, parts: Str, count: Int) {
  for (width, height) in windows {
    if has_room_for_controls(width, height) { expect_in_sight(tab, parts, count, width, height) }
  }
}

const game_parts = "h2, canvas, #water, .winds button, .tools button"

fn expect_playable(tab: BrowserTab, width: Int, height: Int) {
  expect_in_sight(tab, game_parts, 10, width, height)

  // That's not done by making the desert too small to read.
  expect tab.bounding_box(css("canvas")).width >= 310.0
}

test "on a phone, the desert and all four winds are in sight together" {
  tab = open_game()
  tab.resize(375, 667)
  expect not tab.overflows_horizontally(css("html"))
  expect tab.bounding_boxes(css(".winds button")).count(box => box.y + box.height <= 667.0) == 4
}

test "on a phone that's held sideways, the desert and all four winds are in sight together" {
  tab = open_game()
  tab.resize(667, 375)
  boxes = tab.bounding_boxes(css("canvas, .winds button"))
  expect boxes.count(box => box.y + box.height <= 375.0) == 5
}

test "on the smallest phones, each crossing's desert, water, winds and Undo are in sight together" {
  set_time_limit(180s)
  tab = open_game(has_touch: true)
  for title in chapters.map(tale => tale.title) + ["The Mirage"] {
    choose(tab, title)
    tab.hover(css("h1"))
    for (width, height) in [(360, 560), (375, 560), (667, 375)] {
      expect_playable(tab, width, height)

      // A hint or a day's report can be read there too.
      expect tab.bounding_box(css("#narrator")).y + 38.0 <= F64(height)
    }
  }
}

// The sizes lie on both sides of each change of layout.
test "in any larger window they're in sight too, with the longest story or the longest lesson" {
  set_time_limit(240s)
  tab = open_game(has_touch: true)
  choose(tab, each("What the Sand Swallows", "The First Knot"))
  tab.hover(css("h1"))
  for width in [360, 430, 559, 560, 667, 832, 833, 1280] {
    for height in [375, 500, 544, 545, 560, 667, 740, 833, 1200] {
      if has_room_for_controls(width, height) { expect_playable(tab, width, height) }
    }
  }
}

// A swipe on the desert releases a wind and the arrow keys do too, so neither can scroll to it.
test "in a window of any shape, the whole desert is in sight at a good size" {
  set_time_limit(120s)
  tab = open_game()

  // This one's story is the longest, so it leaves the least room.
  choose(tab, "What the Sand Swallows")
  tab.hover(css("h1"))
  for width in [320, 375, 480, 568, 667, 768, 844, 932, 1280, 1920] {
    for height in [320, 375, 430, 520, 600, 667, 800, 1200] {
      tab.resize(width, height)
      desert = tab.bounding_box(css("canvas"))
      expect desert.y >= 0.0 and desert.y + desert.height <= F64(height)
      expect desert.width >= 0.4 * F64(min(width, height))
      expect not tab.overflows_horizontally(css("html"))
      expect not tab.bounding_boxes(css("button, hgroup, .story")).any(box => box.overlaps(desert))
    }
  }
}

test "an ending is in sight even in the smallest windows" {
  tab = open_game()
  blow(tab, each("north south east", "east west east west east west"))
  tab.hover(css("h1"))
  for width in [320, 568, 667, 844] {
    tab.resize(width, 320)
    card = tab.bounding_box(css(".ending"))
    expect card.y >= 0.0 and card.y + card.height <= 320.0
  }
}

test "a loss's card is in sight and hides no square, in a window of any shape" {
  set_time_limit(240s)
  tab = open_game(has_touch: each(false, true))
  choose(tab, "The Last Wind")
  blow(tab, "east east")
  tab.hover(css("h1"))
  for width in [320, 360, 390, 667, 844, 1100, 1920] {
    for height in [320, 375, 390, 560, 800, 1200] {
      tab.resize(width, height)
      (desert, card) = (squares(tab), tab.bounding_box(css(".ending")))
      expect card.y >= 0.0 and card.y + card.height <= desert.y
      expect card.x >= 0.0 and card.x + card.width <= F64(width)
      expect not tab.bounding_boxes(css("header button, .controls")).any(box => box.overlaps(card))
    }
  }
}

test "each square's button lies over its square of the picture" {
  tab = open_game(has_touch: true)
  (width, height) = each((360, 560), (1280, 800))
  tab.resize(width, height)
  start_draft(tab)
  desert = tab.bounding_box(css("canvas"))
  scale = desert.width / 800.0
  for i, box in tab.bounding_boxes(css("[role=gridcell] button")) {
    expect (box.x - desert.x - scale * 100.0 * F64(i % 8)).abs() < 1.0
    expect (box.y - desert.y - scale * (172.0 + 84.0 * F64(i / 8))).abs() < 1.0
    expect (box.width - scale * 100.0).abs() < 1.0 and (box.height - scale * 84.0).abs() < 1.0
  }
}

test "the draft's desert, the tools, Undo, Try it, Keep and the verdict are in sight together" {
  set_time_limit(120s)
  tab = open_game(has_touch: true)
  start_draft(tab)
  expect verdict(tab).starts_with("Par 3, ")
  expect_in_sight_given_room(tab, "canvas, .tools > *, .actions > *, #verdict", count: 12)
}

test "the longest titles leave the desert, the water, the winds and Undo in sight" {
  set_time_limit(120s)
  tab = open_game(has_touch: true)
  tab.visit(
    link_to(each("W".repeat(40), "🐪".repeat(40), "Wide Words ".repeat(3) + "Wear On"), salt_road)
  )
  expect_in_sight_given_room(tab, game_parts, count: 10)
  tab.resize(360, 560)
  tab.click("Crossings")
  expect not tab.overflows_horizontally(css("dialog"))
}

test "a trial's mark and its way back are in sight with them, under the longest titles" {
  set_time_limit(120s)
  tab = open_game(has_touch: true)
  copy_salt_road(tab, each("W".repeat(40), "Wide Words ".repeat(3) + "Wear On"))
  try_it(tab)
  expect_in_sight_given_room(tab, "header button, .which, {game_parts}", count: 15)
  expect tab.is_visible("Trial") and tab.is_visible("Back to the workshop")
}

test "the way back is in sight at a trial's end, and when the page is scrolled" {
  set_time_limit(120s)
  tab = open_game(has_touch: true)
  copy_salt_road(tab)
  try_it(tab)
  blow(tab, each("north north west south", "east south west"))
  expect_in_sight_given_room(tab, "header, .ending", count: 2)
  tab.resize(360, 560)
  tab.scroll_by(css("html"), 0, 1000)
  expect tab.bounding_box(css("h2")).y < 0.0 and tab.bounding_box("Crossings").y == 0.0
  expect tab.bounding_box(css("#back")).y == 0.0
}

test "a forecast's words are whole and hide no square, and the desert stays where it was" {
  set_time_limit(120s)
  tab = open_game()
  choose(tab, "The Two Sisters")
  blow(tab, "west")
  tab.hover(css("h1"))
  for (width, height) in [(320, 320), (568, 320), (320, 568), (667, 375)] {
    tab.resize(width, height)
    before = squares(tab)
    tab.finger_down(css("canvas"), 100, 150)
    tab.finger_move(css("canvas"), 100, 100)
    expect tab.texts(css("#prediction"))
      == ["The way will be clear. The well will be buried. The water will run out!"]
    words = tab.bounding_box(css("#prediction"))
    expect is_in_sight(words, width, height) and not tab.overflows_horizontally(css("#prediction"))
    expect not words.overlaps(before) and squares(tab) == before
    tab.cancel_touch()
  }
}

test "a square can be tapped while the workshop says why the last tap was refused" {
  set_time_limit(120s)
  tab = open_game(has_touch: true)
  start_draft(tab)
  tab.resize(320, 320)
  tab.tap(square(1, 4))
  expect report(tab) == "The road goes on north, east, south or west from (4, 1)."
  tab.tap(square(5, 1))
  expect report(tab) == "(5, 1): road, camp"
}

// Whatever can hold words, but for the squares' own buttons and what's only for a screen reader.
const any_words = ":is(h1, h2, h3, p, dl, li, label, button, section, #notices)"
  + ":not(:empty, .sr-only, .sr-only *)"

// No words at all lie over a square, and the `newest` can be read without scrolling.
fn expect_clear(tab: BrowserTab, newest: Str) {
  // A pointer that's left here never comes to rest on a wind.
  tab.resize(320, 320)
  tab.hover("Crossings")
  for (width, height) in windows {
    expect_in_sight(tab, "{newest}, header", newest.split(',').list().size + 1, width, height)
    desert = squares(tab)
    expect is_in_sight(desert, width, height)
    expect not tab.bounding_boxes(css(any_words)).any(box => box.overlaps(desert))
  }
}

test "in any window, nothing that's said during a journey or after a loss hides a square" {
  set_time_limit(240s)
  (has_touch, is_trial) = each((false, true), (true, true), (true, false))
  tab = open_game(has_touch: has_touch)

  // A trial has a bar that words could go under, and a wide title pushes the desert down.
  if is_trial {
    copy_salt_road(tab)
    try_it(tab)
  } else {
    tab.visit(link_to("W".repeat(40), salt_road))
  }

  blow(tab, "east south")
  tab.hover("Crossings")
  tab.press("shift+left")
  expect tab.has_text(css("#prediction"), "The water will run out!")
  expect_clear(tab, "#prediction")
  tab.press("right")
  expect tab.is_visible("The bag has no wind that blows east.")
  expect_clear(tab, "#prediction")
  blow(tab, "west")
  tab.hover("Crossings")
  tab.press("right")
  expect_clear(tab, "#prediction, .ending")
}

test "in any window, neither the longest forecast nor the notice of a failed save hides a square" {
  set_time_limit(240s)
  tab = open_game(has_touch: true)
  if each(false, true) {
    tab.visit(link_to("W".repeat(40), salt_road))
    tab.set_storage_full(true)
    blow(tab, "west")
    expect_clear(tab, "#notices")
  } else {
    choose(tab, "The Two Sisters")
    start_draft(tab)
    try_it(tab)
    blow(tab, "west")
    tab.hover("Crossings")
    tab.press("shift+up")
    expect_clear(tab, "#prediction")
  }
}

test "in any window, nothing that the workshop says hides a square" {
  set_time_limit(240s)
  tab = open_game(has_touch: true)
  start_draft(tab)
  for key in ["r", "c", "9"] {
    tab.press(key)
    expect_clear(tab, "#report")
  }
}
