// The page as a whole. The tests of each of its subjects are in tests/.
import test_tabs { css }
import ./tests/helpers/maker { copy_salt_road }
import ./tests/helpers/player { open_game, supplies }

with test_tabs

test "the legend gives each size's distance, and the help opens and closes" {
  tab = open_game()
  expect tab.texts(css(".legend b")) == ["Size 1", "Size 2", "3 and up"]
  expect tab.texts(css(".legend small")) == ["goes 3 squares", "goes 2 squares", "goes 1 square"]
  tab.click("How to play")
  expect tab.has_text(css("dialog"), "Foresee north")
  tab.click("Close")
  expect tab.count(css("dialog")) == 0
}

test "How to play explains the workshop and its keys" {
  tab = open_game()
  tab.click("How to play")
  expect tab.texts(css("dialog h3")) == ["The workshop"]
  expect tab.has_text(css("dialog"), "Copy link")
    and tab.has_text(css("dialog"), "Sweep a dune away")
  expect tab.has_text(css("dialog"), "Try it lets you play")
}

test "the sound can be turned off in the middle of a day, and stays off" {
  tab = open_game()
  tab.click("Blow north")
  tab.click("Mute")
  tab.reload()
  tab.click("Blow south")
  expect tab.is_visible("Unmute") and supplies(tab) == ["4 of 6", "2 of 3", "2 · par 3"]
  expect tab.browser_messages() == []
}

test "random clicks and reloads break nothing" {
  set_time_limit(180s)
  tab = open_game()
  tab.run_random_steps(60)
}

test "random clicks and reloads break nothing in the workshop" {
  set_time_limit(180s)
  tab = open_game()
  copy_salt_road(tab)
  tab.run_random_steps(60)
}
