// Each Undo in the workshop takes back exactly one edit, the latest.
import random { Rng }
import test_tabs { BrowserTab }
import ../rules/examples { salt_road }
import ./helpers/maker { counts, heap, keep_as, mark, report, square, start_draft, verdict }
import ./helpers/player { in_words, link_to, open_game }

with test_tabs

test "Undo takes back each edit, and a run of typing as one, but not an edit that was refused" {
  set_time_limit(120s)
  tab = open_game()
  start_draft(tab)
  outset = in_words(tab)
  heap(tab, 7, 1, 1)
  tab.type("Title", "Zig zag")
  tab.type("Winds to the west", "0")
  mark(tab, "Road", 8, 7)
  expect report(tab) == "The road goes on north, east, south or west from (4, 1)."

  tab.press("z")
  expect counts(tab) == "3 3 3 3 6" and tab.value("Title") == "Zig zag"
  tab.click("Undo")
  expect tab.value("Title") == "The First Knot"
    and in_words(tab).has("A dune of size 7 is at (1, 1).")
  tab.click("Undo")
  expect in_words(tab) == outset and tab.is_disabled("Undo")
}

fn type_over_last_letter(tab: BrowserTab, letters: Str) {
  tab.focus("Title")
  for key in ["end", "shift+left"] { tab.press(key) }
  for letter in letters.chars { tab.press("{letter}") }
}

test "typing that begins with the letter that it replaces is undone apart from the edit before" {
  set_time_limit(120s)
  tab = open_game()
  start_draft(tab, "Start a blank draft")
  tab.press("5")
  type_over_last_letter(tab, "gs")
  expect tab.value("Title") == "A New Crossings"
  tab.click("Undo")
  expect tab.value("Title") == "A New Crossing"
  expect in_words(tab) == ["There's no road yet.", "A dune of size 5 is at (1, 7)."]
  tab.click("Undo")
  expect in_words(tab) == ["There's no road yet."] and tab.is_disabled("Undo")
}

test "such typing can be undone on a fresh copy, and so can each of two renamings" {
  set_time_limit(120s)
  tab = open_game()
  start_draft(tab)
  type_over_last_letter(tab, "ts")
  expect tab.value("Title") == "The First Knots" and tab.is_enabled("Undo")
  tab.click("Undo")
  expect tab.value("Title") == "The First Knot" and tab.is_disabled("Undo")

  keep_as(tab, "One")
  start_draft(tab, "Go on with your draft")
  tab.type("Title", "Two")
  tab.click("Undo")
  expect tab.value("Title") == "One"
  tab.click("Undo")
  expect tab.value("Title") == "The First Knot"
}

test "Undo still works after another tab has kept the draft, which is no edit" {
  set_time_limit(120s)
  (first, second) = (open_game(), open_game())
  start_draft(first)
  first.type("Title", "One")
  start_draft(second, "Go on with your draft")
  expect verdict(second).starts_with("Par ")
  second.click("Keep")
  expect first.is_enabled("Undo")
  first.click("Undo")
  expect first.value("Title") == "The First Knot"
}

test "Undo stops at another tab's edit, even one that this tab didn't hear of" {
  set_time_limit(120s)
  tab = open_game()
  start_draft(tab, "Start a blank draft")
  tab.press("5")
  tab.store(:local, "draft", `{"draft":{"title":"Theirs"}}`, is_heard: false)
  if each(false, true) { tab.press("6") }
  tab.click("Undo")
  expect tab.value("Title") == "Theirs" and in_words(tab) == ["There's no road yet."]
  expect tab.is_disabled("Undo")
}

fn shown(tab: BrowserTab) -> List<Text> { [tab.value("Title"), counts(tab)] + in_words(tab) }

// One stay in the title. Any part of it may leave the title as it was, and so may the whole.
fn type_at_random(tab: BrowserTab, edit rng: Rng) {
  tab.focus("Title")
  for _ in 0..=rng.below(2) {
    title = tab.value("Title")
    match rng.below(5) {
      0 => for key in ["end", "x"] { tab.press(key) }
      1 => for key in ["end", "x", "backspace"] { tab.press(key) }
      2 => type_over_last_letter(tab, title[title.size - 1..])
      3 => {
        tab.press("ctrl+a")
        tab.paste("Title", title)
      }
      else => tab.paste("Title", "y")
    }
  }
}

// Some of these are refused, and some change nothing.
fn edit_at_random(tab: BrowserTab, edit rng: Rng) {
  match rng.below(5) {
    0..=2 => type_at_random(tab, edit rng)
    3 => tab.press_in(square(1, 1), ["1", "2", "0", "w", "c"][rng.below(5)])
    else => tab.type("Waterskins", "{5 + rng.below(2)}")
  }
}

// None of these is an edit. A link takes the title's field away while it may still have the focus.
fn look_away(tab: BrowserTab, edit rng: Rng) {
  match rng.below(6) {
    0 => tab.click("Leave")
    1 => tab.visit(link_to("Salt", salt_road))
    else => return tab.focus("Road")
  }

  start_draft(tab, "Go on with your draft")
}

test "whatever the edits, Undo goes back through each draft that they made, and no other" {
  set_time_limit(300s)
  tab = open_game()
  tab.resize(400, 700)
  start_draft(tab)
  var rng = random.new(1), earlier = List<List<Text>>()
  for _ in 0..10 {
    for _ in 0..5 {
      before = shown(tab)
      edit_at_random(tab, edit rng)
      if shown(tab) != before { earlier.push(before) }
      expect tab.is_disabled("Undo") == earlier.is_empty()
      look_away(tab, edit rng)
    }

    for _ in 0..min(rng.below(3), earlier.size) {
      tab.click("Undo")
      expect shown(tab) == earlier.pop()
    }
  }

  expect earlier.size >= 5
  for before in reverse earlier {
    tab.click("Undo")
    expect shown(tab) == before
  }

  expect tab.is_disabled("Undo")
}
