// Trying a draft before it's kept.
import test_tabs { BrowserTab, css }
import ../rules/examples { salt_road }
import ./helpers/maker {
  draw_salt_road, go_back, keep_as, make_salt_road_by_touch, mark, press_button, salt_road_in_words,
  start_draft, try_it, verdict,
}
import ./helpers/player {
  blow, in_words, link_to, narration, open_game, open_title, remove, supplies, yours,
}

with test_tabs

fn is_trial(tab: BrowserTab) -> Bool { tab.texts(css(".which")) == ["Trial"] }

test "a draft is tried, left as it was, and tried again from where the trial stood" {
  set_time_limit(240s)
  tab = open_game()
  draw_salt_road(tab)
  try_it(tab)
  expect is_trial(tab) and open_title(tab) == "The Salt Road"
  expect supplies(tab) == ["3 of 3", "0 of 3", "0 · par 4"]
  blow(tab, "north north")
  expect supplies(tab) == ["1 of 3", "1 of 3", "2 · par 4"]
  expect in_words(tab)[0] == "The caravan is at (4, 5)."
  tab.click("Hint")
  expect narration(tab) == "“Blow west,” sings the hoopoe. “The town is 2 days off.”"

  go_back(tab)
  expect in_words(tab) == salt_road_in_words and verdict(tab) == "Par 4, in 3 ways."
  expect tab.is_enabled("Undo") and yours(tab) == []
  try_it(tab)
  expect supplies(tab) == ["1 of 3", "1 of 3", "2 · par 4"]
  tab.click("Undo")
  expect supplies(tab) == ["2 of 3", "0 of 3", "1 · par 4"]

  // The draft's Undo takes back its last edit, which left it one wind to the west.
  go_back(tab)
  tab.click("Undo")
  expect tab.value("Winds to the west") == "3"
}

test "a lost trial is still lost when it's tried again, and isn't carried over" {
  set_time_limit(240s)
  tab = open_game()
  draw_salt_road(tab)
  try_it(tab)
  blow(tab, "east south west")
  expect tab.is_visible("The waterskins are dry")
  go_back(tab)
  try_it(tab)
  expect tab.is_visible("The waterskins are dry") and supplies(tab)[2] == "3 · par 4"
  go_back(tab)
  tab.click("Keep")
  expect not is_trial(tab) and supplies(tab)[2] == "0 · par 4"
  expect yours(tab) == ["par 4, The Salt Road, 0 stars"]
}

test "a trial that has arrived starts afresh, and the best arrival is the kept draft's record" {
  set_time_limit(240s)
  tab = open_game()
  draw_salt_road(tab)
  try_it(tab)
  blow(tab, "north north west east south")
  expect tab.count(css(".ending .earned")) == 2
  expect tab.texts(css(".ending button")) == ["Cross again", "Back to the workshop"]
  tab.click(css(".ending button", text: "Back to the workshop"))
  try_it(tab)
  expect supplies(tab)[2] == "0 · par 4" and tab.is_disabled("Undo")
  blow(tab, "north north west south")
  tab.click("Cross again")
  blow(tab, "north north west east south")
  tab.click("Cross again")
  blow(tab, "west")
  go_back(tab)
  tab.click("Keep")
  expect supplies(tab)[2] == "0 · par 4" and yours(tab) == ["par 4, The Salt Road, 3 stars"]
  tab.reload()
  expect supplies(tab)[2] == "0 · par 4" and yours(tab) == ["par 4, The Salt Road, 3 stars"]
  tab.click("Crossings")
  expect tab.texts(css("#total")) == ["You have 0 of 36 stars."]
}

test "a kept crossing's journey stays out of its trial, and the better record of the two stands" {
  set_time_limit(240s)
  (short, long) = ("north north west south", "north north west east south")
  (kept, tried, stars) = each((short, long, 3), (long, short, 2))
  tab = open_game()
  draw_salt_road(tab)
  keep_as(tab, "The Salt Road")
  blow(tab, kept)
  tab.click("Cross again")
  blow(tab, "west")
  start_draft(tab, "Go on with your draft")
  try_it(tab)
  expect supplies(tab)[2] == "0 · par 4"
  blow(tab, tried)
  expect yours(tab) == ["par 4, The Salt Road, 1 wind used, {stars} stars"]
  go_back(tab)
  tab.click("Keep")
  expect supplies(tab)[2] == "1 · par 4"
  expect yours(tab) == ["par 4, The Salt Road, 1 wind used, 3 stars"]
}

test "an arrival goes to its own crossing alone, only when that's kept, and only once" {
  set_time_limit(240s)
  tab = open_game()
  draw_salt_road(tab)
  try_it(tab)
  blow(tab, "north north west south")
  go_back(tab)
  tab.type("Waterskins", "4")
  keep_as(tab, "Wet")
  tab.visit(link_to("Sent", salt_road))
  expect yours(tab) == ["par 4, Sent, 0 stars", "par 4, Wet, 0 stars"]

  start_draft(tab)
  keep_as(tab, "Dry")
  expect yours(tab) == ["par 4, Dry, 3 stars", "par 4, Wet, 0 stars"]
  remove(tab, "Dry")
  start_draft(tab, "Go on with your draft")
  keep_as(tab, "Dry")
  expect yours(tab) == ["par 4, Dry, 0 stars", "par 4, Wet, 0 stars"]
}

test "Try it is offered just when Keep is, and a reload forgets the trial and opens the workshop" {
  set_time_limit(240s)
  tab = open_game()
  always(
    () => tab.count(css("#try:enabled")) == tab.count(css(".actions .primary:enabled")),
    () => {
      start_draft(tab, "Start a blank draft")
      expect tab.is_disabled("Try it")
      make_salt_road_by_touch(tab)
      tab.type("Waterskins", "2")
      expect verdict(tab) == "It can't be crossed." and tab.is_disabled("Try it")
      tab.type("Waterskins", "3")
      try_it(tab)
    },
  )

  blow(tab, "north north")
  tab.reload()
  expect open_title(tab) == "The workshop" and tab.value("Title") == "The Salt Road"
  try_it(tab)
  expect supplies(tab)[2] == "0 · par 4"
}

test "a new title keeps a trial, any other edit has its own, and undoing that brings it back" {
  set_time_limit(240s)
  tab = open_game()
  draw_salt_road(tab)
  try_it(tab)
  blow(tab, "north north")
  go_back(tab)
  tab.type("Title", " Brine ")
  try_it(tab)
  expect open_title(tab) == "Brine" and supplies(tab)[2] == "2 · par 4"
  go_back(tab)
  mark(tab, "Sweep", 3, 1)
  try_it(tab)
  expect supplies(tab)[2] == "0 · par 3"
  blow(tab, "west")
  go_back(tab)
  tab.click("Undo")
  try_it(tab)
  expect supplies(tab) == ["1 of 3", "1 of 3", "2 · par 4"]
}

test "a trial is opened, played and left by keyboard alone" {
  set_time_limit(120s)
  tab = open_game()
  tab.resize(360, 560)
  start_draft(tab)
  expect verdict(tab).starts_with("Par 3, ")
  press_button(tab, "Try it")
  tab.press("up")
  expect supplies(tab)[2] == "1 · par 3"
  press_button(tab, "Back to the workshop")
  expect open_title(tab) == "The workshop" and tab.is_focused("Try it")
}
