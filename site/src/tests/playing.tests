// A journey from day to day, with its endings, Undo and hints.
import test_tabs { BrowserTab, css, wait }
import ../rules/examples { at }
import ../rules/grid { squares }
import ./helpers/pixels { is_caravan_in, painted_row }
import ./helpers/player { blow, choose, in_words, narration, open_game, supplies }

with test_tabs

test "a wind comes out of the bag, and moves the dunes on the canvas" {
  tab = open_game()
  wait(500ms)
  expect [2, 5].map(row => painted_row(tab, row)) == ["...G....", "..GGG..."]
  blow(tab, "east")
  expect [2, 5].map(row => painted_row(tab, row)) == ["....G...", "...GGG.."]
  expect tab.texts(css(".winds small")) == ["3 left", "2 left", "3 left", "3 left"]
}

test "the figures and the narrator follow each day" {
  tab = open_game()
  expect supplies(tab) == ["6 of 6", "0 of 3", "0 · par 3"]
  blow(tab, "east")
  expect narration(tab) == "Day 1. The wind blew east. The caravan was held up by sand."
  blow(tab, "east")
  expect narration(tab) == "Day 2. The wind blew east. The caravan walked on."
  expect supplies(tab) == ["4 of 6", "1 of 3", "2 · par 3"]
  expect [7, 5, 3].map(row => is_caravan_in(tab, at(4, row))) == [false, true, false]
  expect (tab.count(css(".skin.full")), tab.count(css(".skin"))) == (4, 6)
  blow(tab, "east")
  expect tab.is_disabled("Blow east") and tab.is_enabled("Blow west")
}

test "arriving ends the journey, with stars for using few winds" {
  tab = open_game()
  blow(tab, "east east north north")
  expect tab.is_visible("You crossed with 4 winds. It can be done with 3.")
  expect tab.count(css(".ending .earned")) == 2 and tab.is_disabled("Blow west")
  tab.click("Cross again")
  blow(tab, "north south east")
  expect tab.is_visible("You crossed with 3 winds. No guide could use fewer.")
  expect tab.count(css(".ending .earned")) == 3
}

test "arriving leads on to the next crossing, which starts afresh" {
  tab = open_game()
  blow(tab, "north south east")
  tab.click("Next crossing")
  expect tab.is_visible("Crossing 2 of 12") and tab.is_visible("Hare and Tortoise")
  expect supplies(tab) == ["6 of 6", "0 of 4", "0 · par 4"] and tab.is_disabled("Undo")
}

test "arriving on the last crossing leads to the list, which marks it and counts its stars" {
  set_time_limit(120s)
  tab = open_game()
  choose(tab, "The Last Wind")
  blow(tab, "west west south north north west east east north east")
  expect supplies(tab)[0] == "1 of 2"
  expect tab.texts(css(".ending p")) == ["You crossed with 10 winds. No guide could use fewer."]
  expect tab.texts(css(".ending button")) == ["Cross again", "All crossings"]
  tab.click("All crossings")
  expect tab.texts(css("dialog [aria-current] strong")) == ["The Last Wind"]
  expect tab.texts(css("#total")) == ["You have 3 of 36 stars."]
}

test "running dry ends the journey, and the last day can be taken back" {
  tab = open_game()
  blow(tab, "east west east west east west")
  expect tab.is_visible("The waterskins are dry") and tab.is_disabled("Blow north")
  tab.click("Take back a day")
  expect not tab.is_visible("The waterskins are dry")
  expect supplies(tab) == ["1 of 6", "0 of 3", "5 · par 3"]
}

test "an empty bag ends the journey, unless its last wind reached the town" {
  set_time_limit(120s)
  tab = open_game()
  choose(tab, "The Miser's Bag")
  blow(tab, "north north east east south south west west")
  expect tab.texts(css(".ending h3")) == ["The bag is empty"]
  tab.click("Take back a day")
  expect tab.count(css(".ending")) == 0
  expect tab.texts(css(".winds small")) == ["0 left", "0 left", "0 left", "1 left"]

  blow(tab, "west")
  tab.click("Tell it again")
  expect supplies(tab) == ["3 of 3", "0 of 7", "0 · par 7"]
  blow(tab, "north north east west south west east south")
  expect tab.texts(css(".ending h3")) == ["The gates swing open"]
}

test "Undo takes back days, and takes back starting over" {
  tab = open_game()
  expect tab.is_disabled("Undo") and tab.is_disabled("Start over")
  blow(tab, "north south")
  tab.click("Start over")
  expect supplies(tab) == ["6 of 6", "0 of 3", "0 · par 3"]
  tab.click("Undo")
  expect supplies(tab) == ["4 of 6", "2 of 3", "2 · par 3"]
  tab.click("Undo")
  tab.click("Undo")
  wait(500ms)
  expect painted_row(tab, 5) == "..GGG..." and tab.is_disabled("Undo")
}

test "the ending waits for the caravan, unless the player has asked for less motion" {
  tab = open_game()
  blow(tab, "north south")
  tab.click("Blow east")
  wait(2s)
  expect not tab.is_visible("The gates swing open")
  tab.click("Undo")
  tab.set_reduced_motion(true)
  tab.click("Blow east")
  expect tab.is_visible("The gates swing open")
}

test "going back in the middle of a day puts the picture back at once" {
  tab = open_game()
  tab.click("Blow north")
  wait(1s)
  tab.click(each("Undo", "Start over"))
  wait(500ms)
  expect painted_row(tab, 5) == "..GGG..."
}

test "dunes of each size move and merge on the canvas, and an uncovered well refills the skins" {
  tab = open_game()
  choose(tab, "The Widow's Well")
  wait(500ms)
  expect [4, 5].map(row => painted_row(tab, row)) == ["...1.G..", "2.1.G..."]
  blow(tab, "east")
  expect [4, 5].map(row => painted_row(tab, row)) == ["...w..G.", "..2..G.."]
  expect narration(tab)
    == "Day 1. The wind blew east, and 2 dunes were swallowed. The caravan was held up by sand."

  tab.click("Undo")
  blow(tab, "north")
  expect supplies(tab) == ["2 of 3", "1 of 4", "1 · par 4"]
  tab.hover("Blow east")
  expect tab.is_visible("The way will be clear. The well will be open.")
  blow(tab, "east")
  expect supplies(tab) == ["3 of 3", "2 of 4", "2 · par 4"]
  expect narration(tab).ends_with("The caravan walked on, and refilled at the well.")
}

test "a hint names the next wind or the days to undo, and goes when the journey changes" {
  tab = open_game()
  tab.click("Hint")
  expect narration(tab) == "“Blow north,” sings the hoopoe. “The town is 3 days off.”"
  expect tab.texts(css(".aimed strong")) == ["north"]
  choose(tab, "The Two Sisters")
  expect not narration(tab).contains("hoopoe")
  blow(tab, "south south")
  tab.click("Hint")
  expect narration(tab) == "“No wind can save you now,” sighs the hoopoe. “Undo 2 days.”"
  tab.click("Undo")
  expect narration(tab).starts_with("Day 1.")
}

// Each dune's size, row by row from the north.
fn dune_map(tab: BrowserTab) -> Text {
  dunes = in_words(tab).filter_map(it => it.strip_prefix("A dune of size "))
  marks = squares.map(square => {
    dunes.filter_map(it => it.strip_suffix(" is at {square.name()}.")).first() else "."
  })

  marks.chunks(8).map(row => row.join("")).join(" ")
}

test "The Widow's Well plays as README.md shows it" {
  set_time_limit(120s)
  tab = open_game()
  choose(tab, "The Widow's Well")
  expect dune_map(tab) == "........ ......2. ....3... ...1.3.. 2.1.4... ........ ........"
  for (wind, camp, water, dunes) in [
    ("north", "(3, 5)", 2, "...1.... ..1.3... 2....3.. ....4... ........ ........ ......2."),
    ("east", "(5, 4)", 3, "......1. .....4.. ..2...3. .....4.. ........ ........ 2......."),
    ("north", "(7, 4)", 2, "..2..4.. ......3. .....4.. ........ 2.....1. ........ ........"),
    ("west", "(7, 1)", 1, "2...4... .....3.. ....4... ........ ...1..2. ........ ........"),
  ] {
    blow(tab, wind)
    expect in_words(tab)[0] == "The caravan is at {camp}." and supplies(tab)[0] == "{water} of 3"
    expect dune_map(tab) == dunes
  }

  expect tab.is_visible("You crossed with 4 winds. No guide could use fewer.")
  expect tab.count(css(".ending .earned")) == 3
}
