// Keeping, renaming and removing the player's own crossings, with other tabs and damage too.
import test_tabs { BrowserTab, css }
import ../rules/chapters { chapters }
import ../rules/examples { salt_road }
import ./helpers/maker {
  draw_salt_road, heap, keep_as, make_salt_road_by_keys, make_salt_road_by_touch, mark,
  press_button, salt_road_in_words, start_draft, tab_to, verdict,
}
import ./helpers/player {
  all_stored, blow, choose, in_words, link_to, open_game, open_title, remove, supplies, yours,
}

with test_tabs

fn expect_salt_road_plays(tab: BrowserTab) {
  expect open_title(tab) == "The Salt Road" and supplies(tab) == ["3 of 3", "0 of 3", "0 · par 4"]
  blow(tab, "north north west east south")
  expect tab.count(css(".ending .earned")) == 2
  tab.click("Cross again")
  blow(tab, "north north west south")
  expect tab.count(css(".ending .earned")) == 3
  expect yours(tab) == ["par 4, The Salt Road, 3 stars"]
  tab.click("Crossings")
  expect tab.texts(css("#total")) == ["You have 0 of 36 stars."]
}

test "The Salt Road is made and kept by keyboard alone" {
  set_time_limit(240s)
  tab = open_game()
  press_button(tab, "Crossings")
  press_button(tab, "Start a blank draft")
  make_salt_road_by_keys(tab)
  expect verdict(tab) == "Par 4, in 3 ways."
  tab_to(tab, "Waterskins")
  tab.press("up")
  expect verdict(tab) == "It can't be crossed." and tab.is_disabled("Keep")
  press_button(tab, "Undo")
  tab.reload()
  expect tab.value("Title") == "The Salt Road" and verdict(tab) == "Par 4, in 3 ways."
  press_button(tab, "Keep")
  expect_salt_road_plays(tab)
}

test "The Salt Road is made and kept by touch, on the smallest phone" {
  set_time_limit(240s)
  tab = open_game(has_touch: true)
  tab.resize(360, 560)
  tab.tap("Crossings")
  tab.tap("Start a blank draft")
  make_salt_road_by_touch(tab)
  expect verdict(tab) == "Par 4, in 3 ways." and in_words(tab) == salt_road_in_words
  tab.type("Waterskins", "2")
  expect verdict(tab) == "It can't be crossed." and tab.is_disabled("Keep")
  tab.tap("Undo")
  tab.reload()
  expect tab.value("Title") == "The Salt Road" and verdict(tab) == "Par 4, in 3 ways."
  tab.tap("Keep")
  expect tab.bounding_box(css("header")).y == 0.0
  expect_salt_road_plays(tab)
}

test "keeping the same crossing again only renames it, and a changed copy is a new one" {
  set_time_limit(240s)
  tab = open_game()
  tab.visit(link_to("The Salt Road", salt_road))
  blow(tab, "north north west south")
  start_draft(tab)
  mark(tab, "Sweep", 3, 1)
  heap(tab, 2, 3, 1)
  keep_as(tab, " Brine ")
  expect open_title(tab) == "Brine" and yours(tab) == ["par 4, Brine, 3 stars"]

  // The draft has been kept, so there's nothing to ask.
  start_draft(tab)
  mark(tab, "Sweep", 3, 1)
  expect verdict(tab) == "Par 3, in 4 ways."
  keep_as(tab, "Brine")
  expect supplies(tab)[2] == "0 · par 3"
  expect yours(tab) == ["par 3, Brine, 0 stars", "par 4, Brine, 3 stars"]

  // Renaming the older one leaves it in its place.
  tab.visit(link_to("Any", salt_road))
  start_draft(tab)
  keep_as(tab, "Old")
  expect yours(tab) == ["par 3, Brine, 0 stars", "par 4, Old, 3 stars"]
}

test "two tabs keep a crossing each, a third lists both, and a rename reaches an open one" {
  set_time_limit(240s)
  (first, second) = (open_game(), open_game())
  draw_salt_road(first)
  keep_as(first, "The Salt Road")
  start_draft(second)
  keep_as(second, "The First Knot")
  third = open_game()
  expect yours(third) == ["par 3, The First Knot, 0 stars", "par 4, The Salt Road, 0 stars"]

  start_draft(third)
  keep_as(third, "Knot")
  expect open_title(second) == "Knot" and open_title(first) == "The Salt Road"
}

fn keys_of_own(tab: BrowserTab) -> List<Text> {
  all_stored(tab).filter((key, text) => "{key} {text else ""}".contains("made")).keys()
}

test "removing asks first, takes the journey and the record, and opens The First Knot" {
  set_time_limit(180s)
  tab = open_game()
  blow(tab, "east")
  tab.visit(link_to("Salt", salt_road))
  blow(tab, "north north west south")
  tab.click("Cross again")
  blow(tab, "north")
  remove(tab, "Salt", answer: "Cancel")
  expect yours(tab) == ["par 4, Salt, 1 wind used, 3 stars"] and keys_of_own(tab).size == 4

  remove(tab, "Salt")
  expect open_title(tab) == "The First Knot" and supplies(tab)[2] == "1 · par 3"
  expect yours(tab) == [] and keys_of_own(tab) == []
  tab.reload()
  expect open_title(tab) == "The First Knot" and yours(tab) == []
  tab.visit(link_to("Sent", salt_road))
  expect supplies(tab)[2] == "0 · par 4" and yours(tab) == ["par 4, Sent, 0 stars"]
}

test "a crossing that's removed in one tab leaves the other, and nothing of it comes back" {
  set_time_limit(120s)
  (first, second) = (open_game(), open_game())
  choose(first, "Hare and Tortoise")
  second.visit(link_to("Salt", salt_road))
  second.click("Blow north")
  remove(first, "Salt")
  expect open_title(first) == "Hare and Tortoise" and open_title(second) == "The First Knot"
  expect keys_of_own(first) == [] and yours(second) == []
}

test "a tab that missed a removal saves no journey and no record" {
  set_time_limit(120s)
  tab = open_game()
  tab.visit(link_to("Salt", salt_road))
  for key in keys_of_own(tab) { tab.store(:local, key, none, is_heard: false) }
  blow(tab, "north")
  expect keys_of_own(tab) == []
  blow(tab, "north west south")
  expect keys_of_own(tab) == []
}

test "tabs that add at once keep both, and damage to one crossing costs only itself" {
  set_time_limit(240s)
  (first, second, third) = (open_game(), open_game(), open_game())
  blow(first, "east")
  third.click("Crossings")
  first.visit(link_to("Salt", salt_road))
  [salt_key] = first.stored_keys(:local).filter(it => it.starts_with("crossing ")) else panic("one")
  second.visit(link_to("Knot", chapters[0].crossing))
  expect third.texts(css("#yours strong")) == ["Knot", "Salt"]
  blow(first, "north")
  blow(second, "north south east")
  first.close()
  third.close()

  before = all_stored(second)
  sound = second.stored(:local, salt_key) else panic("it wasn't saved")
  another = "\{\"rank\":1,\"link\":\"{link_to("Salt", chapters[1].crossing)[2..]}\"}"
  for damage in ["", "null", "\{}", sound[..60], sound.replace("WzQ3", "WzU3"), another] {
    second.store(:local, salt_key, damage)
    second.reload()
    expect yours(second) == ["par 3, Knot, 3 stars"]
    for key, text in before { expect key == salt_key or second.stored(:local, key) == text }
  }

  // Its link mends it.
  second.visit(link_to("Salt", salt_road))
  expect supplies(second)[2] == "1 · par 4"
}

test "a crossing that the browser won't save lasts for the visit, and its next move saves it" {
  set_time_limit(120s)
  tab = open_game()
  tab.set_storage_full(true)
  tab.visit(link_to("Salt", salt_road))
  tab.press("up")
  choose(tab, "The First Knot")
  choose(tab, "Salt")
  expect yours(tab) == ["par 4, Salt, 1 wind used, 0 stars"]
  tab.click("Crossings")
  expect tab.is_visible(css("#unkept"))
  tab.click("Close")

  tab.set_storage_full(false)
  tab.press("up")
  tab.click("Crossings")
  expect not tab.is_visible(css("#unkept"))
  tab.reload()
  expect open_title(tab) == "Salt" and supplies(tab)[2] == "2 · par 4"
}
