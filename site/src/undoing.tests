// Each Undo in the workshop takes back exactly one edit, the latest.
import test_tabs { BrowserTab }
import ./maker { keep_as, start_draft, verdict }
import ./player { in_words, open_game }

with test_tabs

fn type_over_last_letter(tab: BrowserTab, letters: Str) {
  tab.focus("Title")
  for key in ["end", "shift+left"] { tab.press(key) }
  for letter in letters.chars { tab.press("{letter}") }
}

test "typing that begins with the letter that it replaces is undone apart from the edit before" {
  set_time_limit(120s)
  tab = open_game()
  start_draft(tab, "Start a blank draft")
  tab.press("5")
  type_over_last_letter(tab, "gs")
  expect tab.value("Title") == "A New Crossings"
  tab.click("Undo")
  expect tab.value("Title") == "A New Crossing"
  expect in_words(tab) == ["There's no road yet.", "A dune of size 5 is at (1, 7)."]
  tab.click("Undo")
  expect in_words(tab) == ["There's no road yet."] and tab.is_disabled("Undo")
}

test "such typing can be undone on a fresh copy, and so can each of two renamings" {
  set_time_limit(120s)
  tab = open_game()
  start_draft(tab)
  type_over_last_letter(tab, "ts")
  expect tab.value("Title") == "The First Knots" and tab.is_enabled("Undo")
  tab.click("Undo")
  expect tab.value("Title") == "The First Knot" and tab.is_disabled("Undo")

  keep_as(tab, "One")
  start_draft(tab, "Go on with your draft")
  tab.type("Title", "Two")
  tab.click("Undo")
  expect tab.value("Title") == "One"
  tab.click("Undo")
  expect tab.value("Title") == "The First Knot"
}

test "Undo still works after another tab has kept the draft, which is no edit" {
  set_time_limit(120s)
  (first, second) = (open_game(), open_game())
  start_draft(first)
  first.type("Title", "One")
  start_draft(second, "Go on with your draft")
  expect verdict(second).starts_with("Par ")
  second.click("Keep")
  expect first.is_enabled("Undo")
  first.click("Undo")
  expect first.value("Title") == "The First Knot"
}
