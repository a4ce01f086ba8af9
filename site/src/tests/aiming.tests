// Choosing a wind by pointer, finger and keyboard.
import test_tabs { BrowserTab, css, wait }
import ../rules/examples { at }
import ../views/commands { commands }
import ./helpers/pixels { color, painted_row, scale_in }
import ./helpers/player { choose, narration, open_game, supplies }

with test_tabs

fn prediction(tab: BrowserTab) -> Text { tab.texts(css("#prediction")).join("") }

test "hovering over a wind foresees it, and spends nothing" {
  tab = open_game()
  tab.hover("Blow west")
  wait(500ms)
  expect prediction(tab) == "Sand will block the way." and painted_row(tab, 5) == ".GGG...."

  // The stage's far square is marked in red, and its near one in green.
  expect [5, 6].map(row => color(tab, at(4, row), -36, -30, scale_in(tab)))
    == ["#f7a9a0", "#d3eec2"]

  tab.hover("Blow north")
  expect prediction(tab) == "The way will be clear."
  tab.hover(css("h1"))
  wait(500ms)
  expect prediction(tab) == "" and painted_row(tab, 5) == "..GGG..." and tab.is_disabled("Undo")
}

test "a drag across the desert releases the wind that blows that way" {
  (x, y, wind) = each(
    (310.0, 200.0, "north"),
    (400.0, 290.0, "east"),
    (290.0, 400.0, "south"),
    (200.0, 310.0, "west"),
  )
  tab = open_game()
  tab.point_at(css("canvas"), 300, 300)
  tab.pointer_down()
  tab.point_at(css("canvas"), x, y)
  expect prediction(tab) != "" and tab.is_disabled("Undo")
  tab.pointer_up()
  expect narration(tab).starts_with("Day 1. The wind blew {wind}.")
}

fn drag_by(tab: BrowserTab, dx: F64, dy: F64) {
  tab.point_at(css("canvas"), 300, 300)
  tab.pointer_down()
  tab.point_at(css("canvas"), 300.0 + dx, 300.0 + dy)
  tab.pointer_up()
}

test "a short drag releases nothing, and one that goes as far up as across releases north" {
  tab = open_game()
  drag_by(tab, 20, 0)
  expect winds_left(tab) == [3, 3, 3, 3]
  drag_by(tab, 30, 0)
  expect winds_left(tab) == [3, 2, 3, 3]
  tab.click("Undo")
  drag_by(tab, 40, -40)
  expect winds_left(tab) == [2, 3, 3, 3]
}

test "a drag releases nothing if it comes back, is interrupted, or gains a second finger" {
  tab = open_game()
  tab.finger_down(css("canvas"), 300, 300)
  tab.finger_move(css("canvas"), 400, 300)
  expect prediction(tab) != ""
  match each("comes back", "escape", "second finger") {
    "comes back" => tab.finger_move(css("canvas"), 305, 300)
    "escape" => {
      tab.press("escape")
      tab.finger_move(css("canvas"), 420, 300)
    }
    else => {
      tab.finger_down(css("canvas"), 100, 500, finger: 2)
      tab.finger_up(finger: 2)
    }
  }

  tab.finger_up()
  expect prediction(tab) == "" and tab.is_disabled("Undo")
}

test "a drag that the browser takes over releases nothing" {
  tab = open_game()
  tab.finger_down(css("canvas"), 300, 300)
  tab.finger_move(css("canvas"), 400, 300)
  tab.cancel_touch()
  expect prediction(tab) == "" and tab.is_disabled("Undo")
}

test "a drag doesn't release its wind while a hint's wind is foreseen" {
  tab = open_game()
  tab.point_at(css("canvas"), 300, 300)
  tab.pointer_down()
  tab.point_at(css("canvas"), 400, 300)
  expect prediction(tab) == "Sand will block the way."
  tab.press("h")
  expect prediction(tab) == "The way will be clear."
  tab.pointer_up()
  expect supplies(tab) == ["6 of 6", "0 of 3", "0 · par 3"]
}

test "whatever key is pressed during a drag, letting go releases its wind just if that's aimed" {
  set_time_limit(240s)
  tab = open_game()
  for key in commands.map(command => command.keys) + ["tab", "shift+tab"] {
    for moves_again in [false, true] {
      tab.press("r")
      tab.click("Blow west")
      tab.point_at(css("canvas"), 300, 300)
      tab.pointer_down()
      tab.point_at(css("canvas"), 400, 300)
      tab.press(key)
      if moves_again { tab.point_at(css("canvas"), 410, 300) }
      var expected = winds_left(tab)
      if tab.texts(css(".aimed strong")) == ["east"] { expected[1] -= 1 }
      tab.pointer_up()
      expect winds_left(tab) == expected
    }
  }
}

// Clockwise from north.
fn winds_left(tab: BrowserTab) -> List<Int> {
  tab.texts(css(".winds small")).filter_map(text => text.cut(' ').0.to_int())
}

test "the keys foresee, blow and go back, and a held key blows only once" {
  tab = open_game()
  tab.press("shift+up")
  expect prediction(tab) == "The way will be clear." and tab.is_disabled("Undo")
  tab.key_down("up")
  tab.key_repeat("up")
  tab.key_up("up")
  tab.press("down")
  tab.press("right")
  expect supplies(tab) == ["3 of 6", "3 of 3", "3 · par 3"]
  expect tab.texts(css(".winds small")) == ["2 left", "2 left", "2 left", "3 left"]

  // The journey is over, so this wind is refused, and leaves nothing to undo.
  tab.press("left")
  tab.press("z")
  expect supplies(tab) == ["4 of 6", "2 of 3", "2 · par 3"]
  tab.press("r")
  expect supplies(tab) == ["6 of 6", "0 of 3", "0 · par 3"]
}

test "asking for a wind that the bag lacks says so, and spends nothing" {
  tab = open_game()
  choose(tab, "The Stolen Wind")
  tab.press("up")
  expect prediction(tab) == "The bag has no wind that blows north." and tab.is_disabled("Undo")
}

test "the keys still work after a click has used up a wind" {
  tab = open_game()
  for _ in 0..3 { tab.click("Blow east") }
  tab.press("z")
  expect supplies(tab)[2] == "2 · par 3"
}

test "the keys release no wind behind a dialog" {
  tab = open_game()
  tab.click("Crossings")
  tab.press("up")
  tab.press("escape")
  expect tab.count(css("dialog")) == 0 and tab.is_disabled("Undo")
}
