// Starting a draft, editing it, and finding it again.
import test_tabs { BrowserTab, css, wait }
import ../rules/examples { at }
import ./helpers/maker {
  counts, heap, make_salt_road_by_keys, mark, press, report, salt_road_in_words, square,
  start_draft, verdict,
}
import ./helpers/pixels { color, is_caravan_in, painted_row, scale_in }
import ./helpers/player { blow, choose, in_words, open_game, open_title, supplies }

with test_tabs

test "keys edit the draft and release no wind, and the picture and the words show it" {
  set_time_limit(120s)
  tab = open_game()
  start_draft(tab, "Start a blank draft")
  expect in_words(tab) == ["There's no road yet."] and tab.is_disabled("Undo")
  make_salt_road_by_keys(tab)
  expect in_words(tab) == salt_road_in_words and counts(tab) == "2 1 1 1 3"
  expect tab.value("Title") == "The Salt Road"
  expect tab.name_of(square(5, 4)) == "(5, 4): road, dune of size 3"

  wait(500ms)
  expect [1, 3, 4, 6].map(row => painted_row(tab, row))
    == ["..2.....", ".1...w..", "....GG..", "...G...."]
  expect is_caravan_in(tab, at(4, 7)) and color(tab, at(4, 5), 50, -9, scale_in(tab)) == "#fff4da"
  expect [5, 4, 3, 2, 1].map(row => color(tab, at(5, row), 28, -30, scale_in(tab)) == "#4a56b8")
    == [false, false, true, false, true]

  tab.click("Leave")
  expect open_title(tab) == "The First Knot" and supplies(tab)[2] == "0 · par 3"
}

test "the keys stop at each edge, a held key marks only once, and Z takes that back" {
  set_time_limit(120s)
  tab = open_game()
  start_draft(tab, "Start a blank draft")
  press(tab, "left down 4")
  expect report(tab) == "(1, 7): dune of size 4"
  press(tab, "up ".repeat(9) + "right ".repeat(9) + "2")
  expect report(tab) == "(8, 1): dune of size 2"
  tab.key_down("w")
  tab.key_repeat("w")
  tab.key_up("w")
  expect report(tab) == "(8, 1): well, dune of size 2"
  tab.press("z")
  expect report(tab) == "That's undone."
  expect in_words(tab)
    == ["There's no road yet.", "A dune of size 2 is at (8, 1).", "A dune of size 4 is at (1, 7)."]
}

test "a camp on the start is refused, and a well is dug, filled in and brought back" {
  set_time_limit(120s)
  tab = open_game()
  start_draft(tab)
  mark(tab, "Camp", 4, 7)
  expect report(tab) == "A camp has to be on the road, after its start." and tab.is_disabled("Undo")
  mark(tab, "Well", 5, 3)
  expect report(tab) == "(5, 3): well" and verdict(tab) == "Par 3, in 3 ways."
  tab.click(square(5, 3))
  expect report(tab) == "(5, 3): empty"
  tab.click("Undo")
  expect tab.name_of(square(5, 3)) == "(5, 3): well"
}

test "the Dune tool keeps its size through another tool, and stays in hand through leaving" {
  set_time_limit(120s)
  tab = open_game()
  start_draft(tab)
  tab.type("Dune size", "7")
  tab.click("Sweep")
  mark(tab, "Dune", 1, 1)
  expect report(tab) == "(1, 1): dune of size 7"
  tab.click("Leave")
  start_draft(tab, "Go on with your draft")
  tab.click(square(2, 1))
  expect report(tab) == "(2, 1): dune of size 7"
}

fn is_asking(tab: BrowserTab) -> Bool { tab.is_visible("Start another draft?") }

test "the draft outlasts play and a reload, and another is only started over work if that's agreed" {
  set_time_limit(180s)
  tab = open_game()
  start_draft(tab, "Start a blank draft")
  start_draft(tab)
  expect not is_asking(tab) and tab.value("Title") == "The First Knot"
  choose(tab, "Hare and Tortoise")
  start_draft(tab)
  expect not is_asking(tab) and tab.value("Title") == "Hare and Tortoise"

  // A well that no camp has is work too.
  mark(tab, "Well", 8, 1)
  edited = in_words(tab)
  tab.reload()
  expect in_words(tab) == edited
  choose(tab, "The First Knot")
  blow(tab, "east")
  tab.reload()
  start_draft(tab, "Start a blank draft")
  expect is_asking(tab)
  tab.click("Cancel")
  tab.click("Go on with your draft")
  expect in_words(tab) == edited

  start_draft(tab, "Start a blank draft")
  tab.click("Start another")
  expect in_words(tab) == ["There's no road yet."] and tab.count(css("dialog")) == 0
}

test "two tabs edit the one draft, and neither's Undo erases the other's work" {
  set_time_limit(120s)
  (first, second) = (open_game(), open_game())
  start_draft(first, "Start a blank draft")
  expect open_title(second) == "The First Knot"
  start_draft(second, "Go on with your draft")
  heap(first, 1, 1, 1)
  heap(second, 2, 2, 2)
  expect first.is_disabled("Undo") and in_words(first) == in_words(second)
  second.click("Undo")
  expect in_words(first) == ["There's no road yet.", "A dune of size 1 is at (1, 1)."]
}

test "a damaged draft costs only itself" {
  set_time_limit(120s)
  tab = open_game()
  blow(tab, "east")
  start_draft(tab)
  tab.store(:local, "draft", each("nonsense", `{"draft":{"road":[{"column":9,"row":0}]}}`))
  tab.reload()
  expect in_words(tab) == ["There's no road yet."]
  tab.click("Leave")
  expect supplies(tab)[2] == "1 · par 3"
}

test "a draft that the browser won't save lasts for the visit, and the workshop says so" {
  set_time_limit(120s)
  tab = open_game()
  tab.set_storage_full(true)
  start_draft(tab, "Start a blank draft")
  heap(tab, 1, 1, 1)
  heap(tab, 2, 2, 2)
  heap(tab, 3, 3, 3)
  tab.click("Undo")
  tab.click("Leave")
  start_draft(tab, "Go on with your draft")
  expect in_words(tab).size == 3 and tab.is_visible(css("#undrafted"))
  tab.set_storage_full(false)
  heap(tab, 4, 4, 4)
  expect not tab.is_visible(css("#undrafted"))
  tab.reload()
  start_draft(tab, "Go on with your draft")
  expect in_words(tab).size == 4
}
