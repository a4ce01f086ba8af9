// What the workshop says of a draft.
import test_tabs { BrowserTab, css }
import ./helpers/maker { copy_salt_road, counts, heap, mark, report, square, start_draft, verdict }
import ./helpers/player { blow, choose, in_words, open_game, supplies, yours }

with test_tabs

fn expect_named(tab: BrowserTab, said: Str, blamed: Int, edits: Int = 1) {
  expect verdict(tab) == said and tab.is_disabled("Keep") and tab.count(css(".blamed")) == blamed
  for _ in 0..edits { tab.click("Undo") }
  expect verdict(tab) == "Par 4, in 3 ways." and tab.is_enabled("Keep")
}

test "each broken limit is named, its squares are marked, and the draft can't be kept" {
  set_time_limit(180s)
  tab = open_game()
  copy_salt_road(tab, "The Salt Road")
  heap(tab, 1, 4, 7)
  expect tab.name_of(css(".blamed")) == "(4, 7): start, dune of size 1, at fault"
  expect_named(tab, "The road can't start on a dune: see (4, 7).", blamed: 1)
  mark(tab, "Road", 5, 2)
  expect_named(tab, "The road has to end in the top row: see (5, 2).", blamed: 1)
  mark(tab, "Camp", 4, 5)
  long = "A stage has to have 1 to 3 squares: see (4, 6), (4, 5), (5, 5), (5, 4) and (5, 3)."
  expect_named(tab, long, blamed: 5)
  mark(tab, "Camp", 5, 4)
  mark(tab, "Well", 4, 4)
  stray = "A well has to be directly beside one camp and no other: see (4, 4)."
  expect_named(tab, stray, blamed: 1, edits: 2)
  tab.type("Title", "   ")
  expect_named(tab, "The title has to have 1 to 40 characters.", blamed: 0)

  heap(tab, 3, 6, 3)
  expect tab.count(css(".blamed")) == 0 and not verdict(tab).contains("has to")
}

test "a copy of The Last Wind starts from its outset, and is kept apart from the chapter" {
  set_time_limit(240s)
  tab = open_game()
  choose(tab, "The Last Wind")
  outset = in_words(tab)
  blow(tab, "west west")
  start_draft(tab)
  expect in_words(tab) == outset and outset.count(it => it.starts_with("A dune")) == 17
  expect verdict(tab) == "Par 10, in 1 way."
  for (skins, said) in [
    (3, "Par 10, in 110 ways."),
    (6, "Par 9, in 9 ways."),
    (1, "It can't be crossed."),
    (2, "Par 10, in 1 way."),
  ] {
    tab.type("Waterskins", "{skins}")

    // The verdict on the draft before has gone at once.
    expect tab.texts(css("#verdict p")) == ["The hoopoe is looking for a way…"]
    expect tab.is_disabled("Keep") and verdict(tab) == said
  }

  tab.click("Keep")
  expect supplies(tab)[2] == "0 · par 10"
  blow(tab, "west west south north north west east east north east")
  expect yours(tab) == ["par 10, The Last Wind, 3 stars"]
  tab.click("Crossings")
  expect tab.count(css("ol .earned")) == 0 and tab.texts(css("ol .used")) == ["2 winds used"]
}

test "edits that come faster than the search get only the last one's verdict" {
  set_time_limit(120s)
  tab = open_game()
  copy_salt_road(tab, "The Salt Road")
  expect verdict(tab) == "Par 4, in 3 ways."
  tab.click("Sweep")
  always(
    () => not tab.has_text(css("#verdict"), "Par 3"),
    () => {
      tab.click(square(3, 1))
      tab.type("Waterskins", "1")
      expect verdict(tab) == "It can't be crossed."
    },
  )
}

test "three walls of dunes can't be crossed, and a 25th dune is refused" {
  set_time_limit(240s)
  tab = open_game()
  start_draft(tab, "Start a blank draft")
  for row in reverse 1..=7 { tab.click(square(4, row)) }
  for row in [6, 3] { mark(tab, "Camp", 4, row) }
  mark(tab, "Well", 5, 6)
  tab.type("Dune size", "3")
  for row in [1, 3, 5] {
    for column in 1..=8 { tab.click(square(column, row)) }
  }

  tab.type("Waterskins", "6")
  expect counts(tab) == "3 3 3 3 6" and verdict(tab) == "It can't be crossed."
  tab.click(square(1, 2))
  expect report(tab) == "There can only be 24 dunes."
  expect in_words(tab).count(it => it.starts_with("A dune")) == 24
}
