// The verdict on a draft, and keeping it.
import test_tabs { BrowserTab, css, in_row }
import ../rules/examples { salt_road }
import ./helpers/maker {
  copy_salt_road, counts, draw_salt_road, heap, keep_as, make_salt_road_by_keys,
  make_salt_road_by_touch, mark, press_button, report, salt_road_in_words, square, start_draft,
  tab_to, verdict,
}
import ./helpers/player { blow, choose, in_words, link_to, open_game, open_title, supplies, yours }

with test_tabs

fn expect_salt_road_plays(tab: BrowserTab) {
  expect open_title(tab) == "The Salt Road" and supplies(tab) == ["3 of 3", "0 of 3", "0 · par 4"]
  blow(tab, "north north west east south")
  expect tab.count(css(".ending .earned")) == 2
  tab.click("Cross again")
  blow(tab, "north north west south")
  expect tab.count(css(".ending .earned")) == 3
  expect yours(tab) == ["par 4, The Salt Road, 3 stars"]
  tab.click("Crossings")
  expect tab.texts(css("#total")) == ["You have 0 of 36 stars."]
}

test "The Salt Road is made and kept by keyboard alone" {
  set_time_limit(240s)
  tab = open_game()
  press_button(tab, "Crossings")
  press_button(tab, "Start a blank draft")
  make_salt_road_by_keys(tab)
  expect verdict(tab) == "Par 4, in 3 ways."
  tab_to(tab, "Waterskins")
  tab.press("up")
  expect verdict(tab) == "It can't be crossed." and tab.is_disabled("Keep")
  press_button(tab, "Undo")
  tab.reload()
  expect tab.value("Title") == "The Salt Road" and verdict(tab) == "Par 4, in 3 ways."
  press_button(tab, "Keep")
  expect_salt_road_plays(tab)
}

test "The Salt Road is made and kept by touch, on the smallest phone" {
  set_time_limit(240s)
  tab = open_game(has_touch: true)
  tab.resize(360, 560)
  tab.tap("Crossings")
  tab.tap("Start a blank draft")
  make_salt_road_by_touch(tab)
  expect verdict(tab) == "Par 4, in 3 ways." and in_words(tab) == salt_road_in_words
  tab.type("Waterskins", "2")
  expect verdict(tab) == "It can't be crossed." and tab.is_disabled("Keep")
  tab.tap("Undo")
  tab.reload()
  expect tab.value("Title") == "The Salt Road" and verdict(tab) == "Par 4, in 3 ways."
  tab.tap("Keep")
  expect tab.bounding_box(css("header")).y == 0.0
  expect_salt_road_plays(tab)
}

fn expect_named(tab: BrowserTab, said: Str, blamed: Int, edits: Int = 1) {
  expect verdict(tab) == said and tab.is_disabled("Keep") and tab.count(css(".blamed")) == blamed
  for _ in 0..edits { tab.click("Undo") }
  expect verdict(tab) == "Par 4, in 3 ways." and tab.is_enabled("Keep")
}

test "each broken limit is named, its squares are marked, and the draft can't be kept" {
  set_time_limit(180s)
  tab = open_game()
  copy_salt_road(tab, "The Salt Road")
  heap(tab, 1, 4, 7)
  expect tab.name_of(css(".blamed")) == "(4, 7): start, dune of size 1, at fault"
  expect_named(tab, "The road can't start on a dune: see (4, 7).", blamed: 1)
  mark(tab, "Road", 5, 2)
  expect_named(tab, "The road has to end in the top row: see (5, 2).", blamed: 1)
  mark(tab, "Camp", 4, 5)
  long = "A stage has to have 1 to 3 squares: see (4, 6), (4, 5), (5, 5), (5, 4) and (5, 3)."
  expect_named(tab, long, blamed: 5)
  mark(tab, "Camp", 5, 4)
  mark(tab, "Well", 4, 4)
  stray = "A well has to be directly beside one camp and no other: see (4, 4)."
  expect_named(tab, stray, blamed: 1, edits: 2)
  tab.type("Title", "   ")
  expect_named(tab, "The title has to have 1 to 40 characters.", blamed: 0)

  heap(tab, 3, 6, 3)
  expect tab.count(css(".blamed")) == 0 and not verdict(tab).contains("has to")
}

test "a copy of The Last Wind starts from its outset, and is kept apart from the chapter" {
  set_time_limit(240s)
  tab = open_game()
  choose(tab, "The Last Wind")
  outset = in_words(tab)
  blow(tab, "west west")
  start_draft(tab)
  expect in_words(tab) == outset and outset.count(it => it.starts_with("A dune")) == 17
  expect verdict(tab) == "Par 10, in 1 way."
  for (skins, said) in [
    (3, "Par 10, in 110 ways."),
    (6, "Par 9, in 9 ways."),
    (1, "It can't be crossed."),
    (2, "Par 10, in 1 way."),
  ] {
    tab.type("Waterskins", "{skins}")

    // The verdict on the draft before has gone at once.
    expect tab.texts(css("#verdict p")) == ["The hoopoe is looking for a way…"]
    expect tab.is_disabled("Keep") and verdict(tab) == said
  }

  tab.click("Keep")
  expect supplies(tab)[2] == "0 · par 10"
  blow(tab, "west west south north north west east east north east")
  expect yours(tab) == ["par 10, The Last Wind, 3 stars"]
  tab.click("Crossings")
  expect tab.count(css("ol .earned")) == 0 and tab.texts(css("ol .used")) == ["2 winds used"]
}

test "edits that come faster than the search get only the last one's verdict" {
  set_time_limit(120s)
  tab = open_game()
  copy_salt_road(tab, "The Salt Road")
  expect verdict(tab) == "Par 4, in 3 ways."
  tab.click("Sweep")
  always(
    () => not tab.has_text(css("#verdict"), "Par 3"),
    () => {
      tab.click(square(3, 1))
      tab.type("Waterskins", "1")
      expect verdict(tab) == "It can't be crossed."
    },
  )
}

test "keeping the same crossing again only renames it, and a changed copy is a new one" {
  set_time_limit(240s)
  tab = open_game()
  tab.visit(link_to("The Salt Road", salt_road))
  blow(tab, "north north west south")
  start_draft(tab)
  mark(tab, "Sweep", 3, 1)
  heap(tab, 2, 3, 1)
  keep_as(tab, " Brine ")
  expect open_title(tab) == "Brine" and yours(tab) == ["par 4, Brine, 3 stars"]

  // The draft has been kept, so there's nothing to ask.
  start_draft(tab)
  mark(tab, "Sweep", 3, 1)
  expect verdict(tab) == "Par 3, in 4 ways."
  keep_as(tab, "Brine")
  expect supplies(tab)[2] == "0 · par 3"
  expect yours(tab) == ["par 3, Brine, 0 stars", "par 4, Brine, 3 stars"]

  // Renaming the older one leaves it in its place.
  tab.visit(link_to("Any", salt_road))
  start_draft(tab)
  keep_as(tab, "Old")
  expect yours(tab) == ["par 3, Brine, 0 stars", "par 4, Old, 3 stars"]
}

test "a friend opens a link, renames its crossing, removes it and opens the link again" {
  set_time_limit(240s)
  title = "Sel & sable #1 <é> 100% 🐪"
  sender = open_game()
  copy_salt_road(sender, "The Salt Road")
  keep_as(sender, title)
  blow(sender, "west")
  sender.click("Crossings")
  sender.click("Copy link")
  address = "/#{sender.copied()?.cut('#').1 else ""}"
  sender.close()

  tab = test_tabs.open_blank_tab("friend")
  tab.set_frame_rate(4)
  tab.visit(address)
  expect open_title(tab) == title and supplies(tab)[2] == "0 · par 4"
  blow(tab, "north north")
  start_draft(tab)
  keep_as(tab, "Mine")
  choose(tab, "The First Knot")
  tab.reload()
  expect open_title(tab) == "The First Knot"

  // A link leaves the workshop too.
  start_draft(tab, "Go on with your draft")
  tab.visit(address)
  expect open_title(tab) == "Mine" and supplies(tab) == ["1 of 3", "1 of 3", "2 · par 4"]
  expect yours(tab) == ["par 4, Mine, 2 winds used, 0 stars"]
  tab.click("Crossings")
  tab.click(in_row("Mine", "Remove"))
  tab.click(css("dialog.confirm button", text: "Remove"))
  tab.reload()
  expect open_title(tab) == "The First Knot" and yours(tab) == []
  tab.visit(address)
  expect open_title(tab) == title and yours(tab) == ["par 4, {title}, 0 stars"]
}

test "Copy link gives its own row's crossing, and not the open one" {
  set_time_limit(240s)
  tab = open_game()
  draw_salt_road(tab)
  keep_as(tab, "The Salt Road")
  choose(tab, "The First Knot")
  start_draft(tab)
  keep_as(tab, "The First Knot")
  tab.click("Crossings")
  expect tab.texts(css("#yours [aria-current] strong")) == ["The First Knot"]
  tab.click(in_row("The Salt Road", "Copy link"))

  friend = open_game(browser: "friend")
  friend.visit("/#{tab.copied()?.cut('#').1 else ""}")
  expect open_title(friend) == "The Salt Road" and supplies(friend)[2] == "0 · par 4"
  expect in_words(friend) == salt_road_in_words
}

test "three walls of dunes can't be crossed, and a 25th dune is refused" {
  set_time_limit(240s)
  tab = open_game()
  start_draft(tab, "Start a blank draft")
  for row in reverse 1..=7 { tab.click(square(4, row)) }
  for row in [6, 3] { mark(tab, "Camp", 4, row) }
  mark(tab, "Well", 5, 6)
  tab.type("Dune size", "3")
  for row in [1, 3, 5] {
    for column in 1..=8 { tab.click(square(column, row)) }
  }

  tab.type("Waterskins", "6")
  expect counts(tab) == "3 3 3 3 6" and verdict(tab) == "It can't be crossed."
  tab.click(square(1, 2))
  expect report(tab) == "There can only be 24 dunes."
  expect in_words(tab).count(it => it.starts_with("A dune")) == 24
}

test "two tabs keep a crossing each, a third lists both, and a rename reaches an open one" {
  set_time_limit(240s)
  (first, second) = (open_game(), open_game())
  draw_salt_road(first)
  keep_as(first, "The Salt Road")
  start_draft(second)
  keep_as(second, "The First Knot")
  third = open_game()
  expect yours(third) == ["par 3, The First Knot, 0 stars", "par 4, The Salt Road, 0 stars"]

  start_draft(third)
  keep_as(third, "Knot")
  expect open_title(second) == "Knot" and open_title(first) == "The Salt Road"
}
