// Trying a draft. A trial plays as a kept crossing does, apart from the open one and what's saved.
import random
import test_tabs { BrowserTab, css, wait }
import ../rules/examples { salt_road }
import ./helpers/maker {
  copy_salt_road, draw_salt_road, go_back, keep_as, make_salt_road_by_touch, mark, press_button,
  salt_road_in_words, start_draft, try_it, verdict,
}
import ./helpers/pixels { painted_row }
import ./helpers/player {
  all_stored, blow, choose, in_words, link_to, narration, open_game, open_title, remove, supplies,
  yours,
}

with test_tabs

fn is_trial(tab: BrowserTab) -> Bool { tab.texts(css(".which")) == ["Trial"] }

test "a draft is tried, left as it was, and tried again from where the trial stood" {
  set_time_limit(240s)
  tab = open_game()
  draw_salt_road(tab)
  try_it(tab)
  expect is_trial(tab) and open_title(tab) == "The Salt Road"
  expect supplies(tab) == ["3 of 3", "0 of 3", "0 · par 4"]
  blow(tab, "north north")
  expect supplies(tab) == ["1 of 3", "1 of 3", "2 · par 4"]
  expect in_words(tab)[0] == "The caravan is at (4, 5)."
  tab.click("Hint")
  expect narration(tab) == "“Blow west,” sings the hoopoe. “The town is 2 days off.”"

  go_back(tab)
  expect in_words(tab) == salt_road_in_words and verdict(tab) == "Par 4, in 3 ways."
  expect tab.is_enabled("Undo") and yours(tab) == []
  try_it(tab)
  expect supplies(tab) == ["1 of 3", "1 of 3", "2 · par 4"]
  tab.click("Undo")
  expect supplies(tab) == ["2 of 3", "0 of 3", "1 · par 4"]

  // The draft's Undo takes back its last edit, which left it one wind to the west.
  go_back(tab)
  tab.click("Undo")
  expect tab.value("Winds to the west") == "3"
}

test "a lost trial is still lost when it's tried again, and isn't carried over" {
  set_time_limit(240s)
  tab = open_game()
  draw_salt_road(tab)
  try_it(tab)
  blow(tab, "east south west")
  expect tab.is_visible("The waterskins are dry")
  go_back(tab)
  try_it(tab)
  expect tab.is_visible("The waterskins are dry") and supplies(tab)[2] == "3 · par 4"
  go_back(tab)
  tab.click("Keep")
  expect not is_trial(tab) and supplies(tab)[2] == "0 · par 4"
  expect yours(tab) == ["par 4, The Salt Road, 0 stars"]
}

test "a trial's Start over can be undone, but not after going back to the workshop" {
  set_time_limit(120s)
  tab = open_game()
  start_draft(tab)
  try_it(tab)
  blow(tab, "north south")
  tab.click("Start over")
  expect tab.is_enabled("Undo")
  go_back(tab)
  try_it(tab)
  expect supplies(tab) == ["6 of 6", "0 of 3", "0 · par 3"] and tab.is_disabled("Undo")
}

test "a trial that has arrived starts afresh, and the best arrival is the kept draft's record" {
  set_time_limit(240s)
  tab = open_game()
  draw_salt_road(tab)
  try_it(tab)
  blow(tab, "north north west east south")
  expect tab.count(css(".ending .earned")) == 2
  expect tab.texts(css(".ending button")) == ["Cross again", "Back to the workshop"]
  tab.click(css(".ending button", text: "Back to the workshop"))
  try_it(tab)
  expect supplies(tab)[2] == "0 · par 4" and tab.is_disabled("Undo")
  blow(tab, "north north west south")
  tab.click("Cross again")
  blow(tab, "north north west east south")
  tab.click("Cross again")
  blow(tab, "west")
  go_back(tab)
  tab.click("Keep")
  expect supplies(tab)[2] == "0 · par 4" and yours(tab) == ["par 4, The Salt Road, 3 stars"]
  tab.reload()
  expect supplies(tab)[2] == "0 · par 4" and yours(tab) == ["par 4, The Salt Road, 3 stars"]
  tab.click("Crossings")
  expect tab.texts(css("#total")) == ["You have 0 of 36 stars."]
}

test "a kept crossing's journey stays out of its trial, and the better record of the two stands" {
  set_time_limit(240s)
  (short, long) = ("north north west south", "north north west east south")
  (kept, tried, stars) = each((short, long, 3), (long, short, 2))
  tab = open_game()
  draw_salt_road(tab)
  keep_as(tab, "The Salt Road")
  blow(tab, kept)
  tab.click("Cross again")
  blow(tab, "west")
  start_draft(tab, "Go on with your draft")
  try_it(tab)
  expect supplies(tab)[2] == "0 · par 4"
  blow(tab, tried)
  expect yours(tab) == ["par 4, The Salt Road, 1 wind used, {stars} stars"]
  go_back(tab)
  tab.click("Keep")
  expect supplies(tab)[2] == "1 · par 4"
  expect yours(tab) == ["par 4, The Salt Road, 1 wind used, 3 stars"]
}

test "an arrival goes to its own crossing alone, only when that's kept, and only once" {
  set_time_limit(240s)
  tab = open_game()
  draw_salt_road(tab)
  try_it(tab)
  blow(tab, "north north west south")
  go_back(tab)
  tab.type("Waterskins", "4")
  keep_as(tab, "Wet")
  tab.visit(link_to("Sent", salt_road))
  expect yours(tab) == ["par 4, Sent, 0 stars", "par 4, Wet, 0 stars"]

  start_draft(tab)
  keep_as(tab, "Dry")
  expect yours(tab) == ["par 4, Dry, 3 stars", "par 4, Wet, 0 stars"]
  remove(tab, "Dry")
  start_draft(tab, "Go on with your draft")
  keep_as(tab, "Dry")
  expect yours(tab) == ["par 4, Dry, 0 stars", "par 4, Wet, 0 stars"]
}

test "Try it is offered just when Keep is, and a reload forgets the trial and opens the workshop" {
  set_time_limit(240s)
  tab = open_game()
  always(
    () => tab.count(css("#try:enabled")) == tab.count(css(".actions .primary:enabled")),
    () => {
      start_draft(tab, "Start a blank draft")
      expect tab.is_disabled("Try it")
      make_salt_road_by_touch(tab)
      tab.type("Waterskins", "2")
      expect verdict(tab) == "It can't be crossed." and tab.is_disabled("Try it")
      tab.type("Waterskins", "3")
      try_it(tab)
    },
  )

  blow(tab, "north north")
  tab.reload()
  expect open_title(tab) == "The workshop" and tab.value("Title") == "The Salt Road"
  try_it(tab)
  expect supplies(tab)[2] == "0 · par 4"
}

test "a new title keeps a trial, any other edit has its own, and undoing that brings it back" {
  set_time_limit(240s)
  tab = open_game()
  draw_salt_road(tab)
  try_it(tab)
  blow(tab, "north north")
  go_back(tab)
  tab.type("Title", " Brine ")
  try_it(tab)
  expect open_title(tab) == "Brine" and supplies(tab)[2] == "2 · par 4"
  go_back(tab)
  mark(tab, "Sweep", 3, 1)
  try_it(tab)
  expect supplies(tab)[2] == "0 · par 3"
  blow(tab, "west")
  go_back(tab)
  tab.click("Undo")
  try_it(tab)
  expect supplies(tab) == ["1 of 3", "1 of 3", "2 · par 4"]
}

test "a trial is opened, played and left by keyboard alone" {
  set_time_limit(120s)
  tab = open_game()
  tab.resize(360, 560)
  start_draft(tab)
  expect verdict(tab).starts_with("Par 3, ")
  press_button(tab, "Try it")
  tab.press("up")
  expect supplies(tab)[2] == "1 · par 3"
  press_button(tab, "Back to the workshop")
  expect open_title(tab) == "The workshop" and tab.is_focused("Try it")
}

// Salt is open after one wind, and its copy, Brine, is on trial after two.
fn try_brine_over_salt() -> BrowserTab {
  tab = open_game()
  tab.visit(link_to("Salt", salt_road))
  blow(tab, "west")
  start_draft(tab)
  tab.type("Title", "Brine")
  try_it(tab)
  blow(tab, "north north")
  tab
}

fn expect_playing(tab: BrowserTab, title: Str, used: Str) {
  expect open_title(tab) == title and supplies(tab)[2] == used
  expect tab.is_visible("Trial") == (title == "Brine")
}

fn shown(tab: BrowserTab) -> List<Text> {
  words = "h2, dl, .story, #narrator, #prediction, #survey li, .ending :is(h3, p), .winds small"
  tab.texts(css("{words}, .aimed, .controls :disabled")) + ["{tab.count(css(".earned"))} stars"]
}

test "under the same keys a trial shows all that the kept crossing does, and saves nothing" {
  set_time_limit(300s)
  (kept, tried) = (open_game(browser: "kept"), open_game())
  for tab in [kept, tried] {
    tab.resize(400, 700)
    tab.visit(link_to("Salt", salt_road))
  }

  start_draft(tried)
  try_it(tried)
  tried.hover(css("h2"))
  before = all_stored(tried)
  runs: List<Text> = [
    "up",
    "right",
    "down",
    "left",
    "shift+up",
    "shift+left",
    "escape",
    "z",
    "r",
    "h",
    "r up up left down",
    "r up up left right down",
    "r right down left",
  ]
  var rng = random.new(1), endings = Set<Text>()
  for _ in 0..40 {
    for key in runs[rng.below(runs.size)].words() {
      for tab in [kept, tried] { tab.press(key) }
    }

    wait(3500ms)
    expect shown(tried) == shown(kept) and all_stored(tried) == before
    for ending in tried.texts(css("#ending")) { endings.add(ending) }
  }

  expect endings.has("The gates swing open") and endings.has("The waterskins are dry")
}

test "a trial of a chapter's copy leaves the chapter open, with its journey and no stars" {
  set_time_limit(240s)
  tab = open_game()
  choose(tab, "The Last Wind")
  blow(tab, "west west")
  (words, sand) = (in_words(tab), painted_row(tab, 4))
  start_draft(tab)
  try_it(tab)
  expect painted_row(tab, 4) != sand
  blow(tab, "west west south north north west east east north east")
  expect tab.count(css(".ending .earned")) == 3
  go_back(tab)
  tab.click("Leave")
  tab.hover(css("h1"))
  wait(1s)
  expect_playing(tab, "The Last Wind", "2 · par 10")
  expect in_words(tab) == words and painted_row(tab, 4) == sand and yours(tab) == []
  tab.click("Undo")
  tab.click("Crossings")
  expect tab.count(css("dialog .earned")) == 0 and tab.texts(css("dialog .used")) == ["1 wind used"]
}

test "during a trial the list marks and copies the open crossing, whose Undo is as it was" {
  set_time_limit(120s)
  tab = open_game()
  blow(tab, "east")
  tab.click("Start over")
  start_draft(tab)
  tab.type("Title", "Brine")
  try_it(tab)
  tab.click("Hint")
  tab.click("Crossings")
  expect tab.texts(css("dialog [aria-current] strong")) == ["The First Knot"]
  tab.click("Copy the open crossing")
  tab.click(css("dialog.confirm button", text: "Start another"))
  expect tab.value("Title") == "The First Knot"
  tab.click("Leave")
  expect not narration(tab).contains("hoopoe")
  tab.click("Undo")
  expect_playing(tab, "The First Knot", "1 · par 3")
}

test "choosing from the list, or opening a link, leaves the trial, but a refused link doesn't" {
  set_time_limit(240s)
  tab = try_brine_over_salt()
  tab.visit(link_to("Salt", salt_road)[..40])
  tab.click("Close")
  expect_playing(tab, "Brine", "2 · par 4")
  for (way, title, used) in [
    ("Salt", "Salt", "1 · par 4"),
    ("The Last Wind", "The Last Wind", "0 · par 10"),
    (link_to("Sent", salt_road), "Salt", "1 · par 4"),
  ] {
    if way.starts_with("/") { tab.visit(way) } else { choose(tab, way) }
    expect_playing(tab, title, used)
    start_draft(tab, "Go on with your draft")
    try_it(tab)
    expect_playing(tab, "Brine", "2 · par 4")
  }

  choose(tab, "The First Knot")
  tab.reload()
  expect_playing(tab, "The First Knot", "0 · par 3")
}

test "removing the open crossing, in this tab or another, leaves its trial and its hint alone" {
  set_time_limit(120s)
  tab = try_brine_over_salt()
  tab.click("Hint")
  remove(if each(false, true) { open_game() } else { tab }, "Salt")
  expect_playing(tab, "Brine", "2 · par 4")
  expect narration(tab).starts_with("“Blow west,”")
  go_back(tab)
  tab.click("Leave")
  expect_playing(tab, "The First Knot", "0 · par 3")
}

test "a trial is its tab's own, and goes on while another tab renames, tries and edits" {
  set_time_limit(240s)
  first = try_brine_over_salt()
  second = open_game()
  expect_playing(second, "Salt", "1 · par 4")
  start_draft(second, "Go on with your draft")
  try_it(second)
  expect_playing(second, "Brine", "0 · par 4")
  blow(first, "west south")
  go_back(second)
  second.type("Title", "Theirs")
  second.click("Keep")
  expect yours(second) == ["par 4, Theirs, 1 wind used, 0 stars"]
  start_draft(second, "Go on with your draft")
  second.type("Waterskins", "4")
  expect_playing(first, "Brine", "4 · par 4")

  // The draft is no longer the crossing that was crossed.
  go_back(first)
  expect verdict(first).starts_with("Par 4, ")
  first.click("Keep")
  expect yours(first) == ["par 4, Theirs, 0 stars", "par 4, Theirs, 1 wind used, 0 stars"]
}

test "while storage is full a trial still plays, and its record lasts for the visit" {
  set_time_limit(120s)
  tab = open_game()
  tab.set_storage_full(true)
  start_draft(tab)
  try_it(tab)
  blow(tab, "north south east")
  go_back(tab)
  tab.click("Keep")
  expect yours(tab) == ["par 3, The First Knot, 3 stars"]
}

test "a double click on the card's way back doesn't edit the square that's under it" {
  set_time_limit(120s)
  tab = open_game()
  tab.resize(360, 560)
  copy_salt_road(tab)
  tab.click("Dune")
  try_it(tab)
  blow(tab, "north north west south")
  before = all_stored(tab)
  tab.double_click(css(".ending button", text: "Back to the workshop"))
  expect open_title(tab) == "The workshop" and all_stored(tab) == before
}
