// A trial plays as a kept crossing does, and stays apart from the open one and from what's saved.
import random
import test_tabs { BrowserTab, css, wait }
import ../rules/examples { salt_road }
import ./helpers/maker { copy_salt_road, go_back, start_draft, try_it, verdict }
import ./helpers/pixels { painted_row }
import ./helpers/player {
  all_stored, blow, choose, in_words, link_to, narration, open_game, open_title, remove, supplies,
  yours,
}

with test_tabs

// Salt is open after one wind, and its copy, Brine, is on trial after two.
fn try_brine_over_salt() -> BrowserTab {
  tab = open_game()
  tab.visit(link_to("Salt", salt_road))
  blow(tab, "west")
  start_draft(tab)
  tab.type("Title", "Brine")
  try_it(tab)
  blow(tab, "north north")
  tab
}

fn expect_playing(tab: BrowserTab, title: Str, used: Str) {
  expect open_title(tab) == title and supplies(tab)[2] == used
  expect tab.is_visible("Trial") == (title == "Brine")
}

fn shown(tab: BrowserTab) -> List<Text> {
  words = "h2, dl, .story, #narrator, #prediction, #survey li, .ending :is(h3, p), .winds small"
  tab.texts(css("{words}, .aimed, .controls :disabled")) + ["{tab.count(css(".earned"))} stars"]
}

test "under the same keys a trial shows all that the kept crossing does, and saves nothing" {
  set_time_limit(300s)
  (kept, tried) = (open_game(browser: "kept"), open_game())
  for tab in [kept, tried] {
    tab.resize(400, 700)
    tab.visit(link_to("Salt", salt_road))
  }

  start_draft(tried)
  try_it(tried)
  tried.hover(css("h2"))
  before = all_stored(tried)
  runs: List<Text> = [
    "up",
    "right",
    "down",
    "left",
    "shift+up",
    "shift+left",
    "escape",
    "z",
    "r",
    "h",
    "r up up left down",
    "r up up left right down",
    "r right down left",
  ]
  var rng = random.new(1), endings = Set<Text>()
  for _ in 0..40 {
    for key in runs[rng.below(runs.size)].words() {
      for tab in [kept, tried] { tab.press(key) }
    }

    wait(3500ms)
    expect shown(tried) == shown(kept) and all_stored(tried) == before
    for ending in tried.texts(css("#ending")) { endings.add(ending) }
  }

  expect endings.has("The gates swing open") and endings.has("The waterskins are dry")
}

test "a trial of a chapter's copy leaves the chapter open, with its journey and no stars" {
  set_time_limit(240s)
  tab = open_game()
  choose(tab, "The Last Wind")
  blow(tab, "west west")
  (words, sand) = (in_words(tab), painted_row(tab, 4))
  start_draft(tab)
  try_it(tab)
  expect painted_row(tab, 4) != sand
  blow(tab, "west west south north north west east east north east")
  expect tab.count(css(".ending .earned")) == 3
  go_back(tab)
  tab.click("Leave")
  tab.hover(css("h1"))
  wait(1s)
  expect_playing(tab, "The Last Wind", "2 · par 10")
  expect in_words(tab) == words and painted_row(tab, 4) == sand and yours(tab) == []
  tab.click("Undo")
  tab.click("Crossings")
  expect tab.count(css("dialog .earned")) == 0 and tab.texts(css("dialog .used")) == ["1 wind used"]
}

test "during a trial the list marks and copies the open crossing, whose Undo is as it was" {
  set_time_limit(120s)
  tab = open_game()
  blow(tab, "east")
  tab.click("Start over")
  start_draft(tab)
  tab.type("Title", "Brine")
  try_it(tab)
  tab.click("Hint")
  tab.click("Crossings")
  expect tab.texts(css("dialog [aria-current] strong")) == ["The First Knot"]
  tab.click("Copy the open crossing")
  tab.click(css("dialog.confirm button", text: "Start another"))
  expect tab.value("Title") == "The First Knot"
  tab.click("Leave")
  expect not narration(tab).contains("hoopoe")
  tab.click("Undo")
  expect_playing(tab, "The First Knot", "1 · par 3")
}

test "choosing from the list, or opening a link, leaves the trial, but a refused link doesn't" {
  set_time_limit(240s)
  tab = try_brine_over_salt()
  tab.visit(link_to("Salt", salt_road)[..40])
  tab.click("Close")
  expect_playing(tab, "Brine", "2 · par 4")
  for (way, title, used) in [
    ("Salt", "Salt", "1 · par 4"),
    ("The Last Wind", "The Last Wind", "0 · par 10"),
    (link_to("Sent", salt_road), "Salt", "1 · par 4"),
  ] {
    if way.starts_with("/") { tab.visit(way) } else { choose(tab, way) }
    expect_playing(tab, title, used)
    start_draft(tab, "Go on with your draft")
    try_it(tab)
    expect_playing(tab, "Brine", "2 · par 4")
  }

  choose(tab, "The First Knot")
  tab.reload()
  expect_playing(tab, "The First Knot", "0 · par 3")
}

test "removing the open crossing, in this tab or another, leaves its trial and its hint alone" {
  set_time_limit(120s)
  tab = try_brine_over_salt()
  tab.click("Hint")
  remove(if each(false, true) { open_game() } else { tab }, "Salt")
  expect_playing(tab, "Brine", "2 · par 4")
  expect narration(tab).starts_with("“Blow west,”")
  go_back(tab)
  tab.click("Leave")
  expect_playing(tab, "The First Knot", "0 · par 3")
}

test "a trial is its tab's own, and goes on while another tab renames, tries and edits" {
  set_time_limit(240s)
  first = try_brine_over_salt()
  second = open_game()
  expect_playing(second, "Salt", "1 · par 4")
  start_draft(second, "Go on with your draft")
  try_it(second)
  expect_playing(second, "Brine", "0 · par 4")
  blow(first, "west south")
  go_back(second)
  second.type("Title", "Theirs")
  second.click("Keep")
  expect yours(second) == ["par 4, Theirs, 1 wind used, 0 stars"]
  start_draft(second, "Go on with your draft")
  second.type("Waterskins", "4")
  expect_playing(first, "Brine", "4 · par 4")

  // The draft is no longer the crossing that was crossed.
  go_back(first)
  expect verdict(first).starts_with("Par 4, ")
  first.click("Keep")
  expect yours(first) == ["par 4, Theirs, 0 stars", "par 4, Theirs, 1 wind used, 0 stars"]
}

test "while storage is full a trial still plays, and its record lasts for the visit" {
  set_time_limit(120s)
  tab = open_game()
  tab.set_storage_full(true)
  start_draft(tab)
  try_it(tab)
  blow(tab, "north south east")
  go_back(tab)
  tab.click("Keep")
  expect yours(tab) == ["par 3, The First Knot, 3 stars"]
}

test "a double click on the card's way back doesn't edit the square that's under it" {
  set_time_limit(120s)
  tab = open_game()
  tab.resize(360, 560)
  copy_salt_road(tab)
  tab.click("Dune")
  try_it(tab)
  blow(tab, "north north west south")
  before = all_stored(tab)
  tab.double_click(css(".ending button", text: "Back to the workshop"))
  expect open_title(tab) == "The workshop" and all_stored(tab) == before
}
