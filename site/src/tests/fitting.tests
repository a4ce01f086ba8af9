// The workshop and the player's own crossings, in small windows and under random use.
import test_tabs { BrowserTab, css }
import ../rules/examples { salt_road }
import ./helpers/maker { copy_salt_road, press_button, start_draft, try_it, verdict }
import ./helpers/player { blow, link_to, open_game, open_title, supplies }

with test_tabs

const sizes = [(360, 560), (375, 667), (559, 560), (667, 375), (833, 560), (1280, 800)]

fn expect_in_sight(tab: BrowserTab, selector: Str, count: Int) {
  for (width, height) in sizes {
    tab.resize(width, height)
    boxes = tab.bounding_boxes(css(selector))
    expect boxes.size == count and not tab.overflows_horizontally(css("html"))
    for i, box in boxes {
      expect box.x >= 0.0 and box.x + box.width <= F64(width)
      expect box.y >= 0.0 and box.y + box.height <= F64(height)
      expect not boxes[..i].any(other => other.overlaps(box))
    }
  }
}

test "the draft's desert, the tools, Undo, Try it, Keep and the verdict are in sight together" {
  set_time_limit(120s)
  tab = open_game(has_touch: true)
  start_draft(tab)
  expect verdict(tab).starts_with("Par 3, ")
  expect_in_sight(tab, "canvas, .tools > *, .actions > *, #verdict", count: 12)
}

test "the longest titles leave the desert, the water, the winds and Undo in sight" {
  set_time_limit(120s)
  tab = open_game(has_touch: true)
  tab.visit(
    link_to(each("W".repeat(40), "🐪".repeat(40), "Wide Words ".repeat(3) + "Wear On"), salt_road)
  )
  expect_in_sight(tab, "h2, canvas, #water, .winds button, .tools button", count: 10)
  tab.resize(360, 560)
  tab.click("Crossings")
  expect not tab.overflows_horizontally(css("dialog"))
}

test "a trial's mark and its way back are in sight with them, under the longest titles" {
  set_time_limit(120s)
  tab = open_game(has_touch: true)
  copy_salt_road(tab, each("W".repeat(40), "Wide Words ".repeat(3) + "Wear On"))
  try_it(tab)
  parts = "header button, .which, h2, canvas, #water, .winds button, .tools button"
  expect_in_sight(tab, parts, count: 15)
  expect tab.is_visible("Trial") and tab.is_visible("Back to the workshop")
}

test "the way back is in sight at a trial's end, and when the page is scrolled" {
  set_time_limit(120s)
  tab = open_game(has_touch: true)
  copy_salt_road(tab)
  try_it(tab)
  blow(tab, each("north north west south", "east south west"))
  expect_in_sight(tab, "header, .ending", count: 2)
  tab.resize(360, 560)
  tab.scroll_by(css("html"), 0, 1000)
  expect tab.bounding_box(css("h2")).y < 0.0 and tab.bounding_box("Crossings").y == 0.0
  expect tab.bounding_box(css("#back")).y == 0.0
}

test "a trial is opened, played and left by keyboard alone" {
  set_time_limit(120s)
  tab = open_game()
  tab.resize(360, 560)
  start_draft(tab)
  expect verdict(tab).starts_with("Par 3, ")
  press_button(tab, "Try it")
  tab.press("up")
  expect supplies(tab)[2] == "1 · par 3"
  press_button(tab, "Back to the workshop")
  expect open_title(tab) == "The workshop" and tab.is_focused("Try it")
}

test "How to play explains the workshop and its keys" {
  tab = open_game()
  tab.click("How to play")
  expect tab.texts(css("dialog h3")) == ["The workshop"]
  expect tab.has_text(css("dialog"), "Copy link")
    and tab.has_text(css("dialog"), "Sweep a dune away")
  expect tab.has_text(css("dialog"), "Try it lets you play")
}

test "random clicks and reloads break nothing in the workshop" {
  set_time_limit(180s)
  tab = open_game()
  copy_salt_road(tab)
  tab.run_random_steps(60)
}
