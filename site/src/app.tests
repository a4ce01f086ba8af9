import test_tabs { BrowserTab, css, wait }
import ./rules/chapters { chapters }
import ./rules/examples { at }
import ./tests/helpers/pixels { is_caravan_in, painted_row }
import ./tests/helpers/player { blow, choose, narration, open_game, supplies }

with test_tabs

test "a wind comes out of the bag, and moves the dunes on the canvas" {
  tab = open_game()
  wait(500ms)
  expect [2, 5].map(row => painted_row(tab, row)) == ["...G....", "..GGG..."]
  blow(tab, "east")
  expect [2, 5].map(row => painted_row(tab, row)) == ["....G...", "...GGG.."]
  expect tab.texts(css(".winds small")) == ["3 left", "2 left", "3 left", "3 left"]
}

test "the figures and the narrator follow each day" {
  tab = open_game()
  expect supplies(tab) == ["6 of 6", "0 of 3", "0 · par 3"]
  blow(tab, "east")
  expect narration(tab) == "Day 1. The wind blew east. The caravan was held up by sand."
  blow(tab, "east")
  expect narration(tab) == "Day 2. The wind blew east. The caravan walked on."
  expect supplies(tab) == ["4 of 6", "1 of 3", "2 · par 3"]
  expect [7, 5, 3].map(row => is_caravan_in(tab, at(4, row))) == [false, true, false]
  expect (tab.count(css(".skin.full")), tab.count(css(".skin"))) == (4, 6)
  blow(tab, "east")
  expect tab.is_disabled("Blow east") and tab.is_enabled("Blow west")
}

test "arriving ends the journey, with stars for using few winds" {
  tab = open_game()
  blow(tab, "east east north north")
  expect tab.is_visible("You crossed with 4 winds. It can be done with 3.")
  expect tab.count(css(".ending .earned")) == 2 and tab.is_disabled("Blow west")
  tab.click("Cross again")
  blow(tab, "north south east")
  expect tab.is_visible("You crossed with 3 winds. No guide could use fewer.")
  expect tab.count(css(".ending .earned")) == 3
}

test "running dry ends the journey, and the last day can be taken back" {
  tab = open_game()
  blow(tab, "east west east west east west")
  expect tab.is_visible("The waterskins are dry") and tab.is_disabled("Blow north")
  tab.click("Take back a day")
  expect not tab.is_visible("The waterskins are dry")
  expect supplies(tab) == ["1 of 6", "0 of 3", "5 · par 3"]
}

test "an empty bag ends the journey, unless its last wind reached the town" {
  set_time_limit(120s)
  tab = open_game()
  choose(tab, "The Miser's Bag")
  blow(tab, "north north east east south south west west")
  expect tab.texts(css(".ending h3")) == ["The bag is empty"]
  tab.click("Take back a day")
  expect tab.count(css(".ending")) == 0
  expect tab.texts(css(".winds small")) == ["0 left", "0 left", "0 left", "1 left"]

  blow(tab, "west")
  tab.click("Tell it again")
  expect supplies(tab) == ["3 of 3", "0 of 7", "0 · par 7"]
  blow(tab, "north north east west south west east south")
  expect tab.texts(css(".ending h3")) == ["The gates swing open"]
}

test "Undo takes back days, and takes back starting over" {
  tab = open_game()
  expect tab.is_disabled("Undo") and tab.is_disabled("Start over")
  blow(tab, "north south")
  tab.click("Start over")
  expect supplies(tab) == ["6 of 6", "0 of 3", "0 · par 3"]
  tab.click("Undo")
  expect supplies(tab) == ["4 of 6", "2 of 3", "2 · par 3"]
  tab.click("Undo")
  tab.click("Undo")
  wait(500ms)
  expect painted_row(tab, 5) == "..GGG..." and tab.is_disabled("Undo")
}

test "the ending waits for the caravan, unless the player has asked for less motion" {
  tab = open_game()
  blow(tab, "north south")
  tab.click("Blow east")
  wait(2s)
  expect not tab.is_visible("The gates swing open")
  tab.click("Undo")
  tab.set_reduced_motion(true)
  tab.click("Blow east")
  expect tab.is_visible("The gates swing open")
}

test "going back in the middle of a day puts the picture back at once" {
  tab = open_game()
  tab.click("Blow north")
  wait(1s)
  tab.click(each("Undo", "Start over"))
  wait(500ms)
  expect painted_row(tab, 5) == "..GGG..."
}

test "dunes of each size move and merge on the canvas, and an uncovered well refills the skins" {
  tab = open_game()
  choose(tab, "The Widow's Well")
  wait(500ms)
  expect [4, 5].map(row => painted_row(tab, row)) == ["...1.G..", "2.1.G..."]
  blow(tab, "east")
  expect [4, 5].map(row => painted_row(tab, row)) == ["...w..G.", "..2..G.."]
  expect narration(tab)
    == "Day 1. The wind blew east, and 2 dunes were swallowed. The caravan was held up by sand."

  tab.click("Undo")
  blow(tab, "north")
  expect supplies(tab) == ["2 of 3", "1 of 4", "1 · par 4"]
  tab.hover("Blow east")
  expect tab.is_visible("The way will be clear. The well will be open.")
  blow(tab, "east")
  expect supplies(tab) == ["3 of 3", "2 of 4", "2 · par 4"]
  expect narration(tab).ends_with("The caravan walked on, and refilled at the well.")
}

test "a hint names the next wind or the days to undo, and goes when the journey changes" {
  tab = open_game()
  tab.click("Hint")
  expect narration(tab) == "“Blow north,” sings the hoopoe. “The town is 3 days off.”"
  expect tab.texts(css(".aimed strong")) == ["north"]
  choose(tab, "The Two Sisters")
  expect not narration(tab).contains("hoopoe")
  blow(tab, "south south")
  tab.click("Hint")
  expect narration(tab) == "“No wind can save you now,” sighs the hoopoe. “Undo 2 days.”"
  tab.click("Undo")
  expect narration(tab).starts_with("Day 1.")
}

test "the legend gives each size's distance, and the help opens and closes" {
  tab = open_game()
  expect tab.texts(css(".legend b")) == ["Size 1", "Size 2", "3 and up"]
  expect tab.texts(css(".legend small")) == ["goes 3 squares", "goes 2 squares", "goes 1 square"]
  tab.click("How to play")
  expect tab.has_text(css("dialog"), "Foresee north")
  tab.click("Close")
  expect tab.count(css("dialog")) == 0
}

test "on a phone, the desert and all four winds are in sight together" {
  tab = open_game()
  tab.resize(375, 667)
  expect not tab.overflows_horizontally(css("html"))
  expect tab.bounding_boxes(css(".winds button")).count(box => box.y + box.height <= 667.0) == 4
}

test "on a phone that's held sideways, the desert and all four winds are in sight together" {
  tab = open_game()
  tab.resize(667, 375)
  boxes = tab.bounding_boxes(css("canvas, .winds button"))
  expect boxes.count(box => box.y + box.height <= 375.0) == 5
}

fn expect_in_sight(tab: BrowserTab, width: Int, height: Int) {
  tab.resize(width, height)
  boxes = tab.bounding_boxes(css("h2, canvas, #water, .winds button, .tools button"))
  expect boxes.size == 10
  for i, box in boxes {
    expect box.x >= 0.0 and box.x + box.width <= F64(width)
    expect box.y >= 0.0 and box.y + box.height <= F64(height)
    expect not boxes[..i].any(other => other.overlaps(box))
  }

  // That's not done by making the desert too small to read.
  expect tab.bounding_box(css("canvas")).width >= 310.0
}

test "on the smallest phones, each crossing's desert, water, winds and Undo are in sight together" {
  set_time_limit(180s)
  tab = open_game(has_touch: true)
  for title in chapters.map(tale => tale.title) + ["The Mirage"] {
    choose(tab, title)
    tab.hover(css("h1"))
    for (width, height) in [(360, 560), (375, 560), (667, 375)] {
      expect_in_sight(tab, width, height)

      // A hint or a day's report can be read there too.
      expect tab.bounding_box(css("#narrator")).y + 38.0 <= F64(height)
    }
  }
}

// The sizes lie on both sides of each change of layout.
test "in any larger window they're in sight too, with the longest story or the longest lesson" {
  set_time_limit(240s)
  tab = open_game(has_touch: true)
  choose(tab, each("What the Sand Swallows", "The First Knot"))
  tab.hover(css("h1"))
  for width in [360, 430, 559, 560, 667, 832, 833, 1280] {
    for height in [375, 500, 544, 545, 560, 667, 740, 833, 1200] {
      if height >= 560 or width >= 667 { expect_in_sight(tab, width, height) }
    }
  }
}

// A swipe on the desert releases a wind and the arrow keys do too, so neither can scroll to it.
test "in a window of any shape, the whole desert is in sight at a good size" {
  set_time_limit(120s)
  tab = open_game()

  // This one's story is the longest, so it leaves the least room.
  choose(tab, "What the Sand Swallows")
  tab.hover(css("h1"))
  for width in [320, 375, 480, 568, 667, 768, 844, 932, 1280, 1920] {
    for height in [320, 375, 430, 520, 600, 667, 800, 1200] {
      tab.resize(width, height)
      desert = tab.bounding_box(css("canvas"))
      expect desert.y >= 0.0 and desert.y + desert.height <= F64(height)
      expect desert.width >= 0.4 * F64(min(width, height))
      expect not tab.overflows_horizontally(css("html"))
      expect not tab.bounding_boxes(css("button, hgroup, .story")).any(box => box.overlaps(desert))
    }
  }
}

test "an ending is in sight even in the smallest windows" {
  tab = open_game()
  blow(tab, each("north south east", "east west east west east west"))
  tab.hover(css("h1"))
  for width in [320, 568, 667, 844] {
    tab.resize(width, 320)
    card = tab.bounding_box(css(".ending"))
    expect card.y >= 0.0 and card.y + card.height <= 320.0
  }
}

test "a loss's card is in sight and hides no square, in a window of any shape" {
  set_time_limit(240s)
  tab = open_game(has_touch: each(false, true))
  choose(tab, "The Last Wind")
  blow(tab, "east east")
  tab.hover(css("h1"))
  for width in [320, 360, 390, 667, 844, 1100, 1920] {
    for height in [320, 375, 390, 560, 800, 1200] {
      tab.resize(width, height)
      (desert, card) = (tab.bounding_box(css("canvas")), tab.bounding_box(css(".ending")))

      // The sky is 172 of the picture's 760 units.
      expect card.y >= 0.0 and card.y + card.height <= desert.y + desert.height * 172.0 / 760.0
      expect card.x >= 0.0 and card.x + card.width <= F64(width)
      expect not tab.bounding_boxes(css("header button, .controls")).any(box => box.overlaps(card))
    }
  }
}

test "random clicks and reloads break nothing" {
  set_time_limit(180s)
  tab = open_game()
  tab.run_random_steps(60)
}
