// Each crossing keeps its own unfinished journey.
import test_tabs { BrowserTab, css }
import time { Date }
import ./helpers/player { blow, choose, open_game, supplies }

with test_tabs

// The caption and the winds used of each journey in the open list.
fn listed(tab: BrowserTab) -> List<Text> {
  tab.texts(css("dialog button:has(.used) :is(small, .used)")).chunks(2).map(it => it.join(": "))
}

fn mirages(tab: BrowserTab) -> List<Text> { tab.texts(css("dialog :is(p + button, ul) small")) }

test "a journey outlasts a look at another crossing and a reload, and Undo steps back through it" {
  set_time_limit(120s)
  tab = open_game()
  choose(tab, "The Last Wind")
  blow(tab, "west west south")
  choose(tab, "Hare and Tortoise")
  blow(tab, "east south")
  tab.reload()
  expect tab.is_visible("Hare and Tortoise") and supplies(tab) == ["4 of 6", "2 of 4", "2 · par 4"]
  tab.click("Crossings")
  expect listed(tab) == ["2: 2 winds used", "12: 3 winds used"]
  tab.click(css("dialog strong", text: "The Last Wind"))
  expect supplies(tab) == ["2 of 2", "2 of 9", "3 · par 10"]
  tab.click("Undo")
  tab.click("Undo")
  expect supplies(tab) == ["1 of 2", "1 of 9", "1 · par 10"]
}

test "Next crossing resumes a journey, and a crossing that was left after arriving starts afresh" {
  set_time_limit(120s)
  tab = open_game()
  choose(tab, "Hare and Tortoise")
  blow(tab, "east")
  choose(tab, "The First Knot")
  blow(tab, "north south east")
  tab.click("Next crossing")
  expect supplies(tab) == ["5 of 6", "1 of 4", "1 · par 4"]
  choose(tab, "The First Knot")
  expect supplies(tab) == ["6 of 6", "0 of 3", "0 · par 3"] and tab.is_disabled("Undo")
  tab.click("Crossings")
  expect tab.count(css("dialog li:first-child .earned")) == 3
  expect listed(tab) == ["2: 1 wind used"]
}

test "a lost journey is shown again, and its last day can be taken back" {
  set_time_limit(120s)
  tab = open_game()
  choose(tab, "The Last Wind")
  blow(tab, "east east")
  choose(tab, "The First Knot")
  expect not tab.is_visible("The waterskins are dry")
  choose(tab, "The Last Wind")
  expect tab.is_visible("The waterskins are dry")
  tab.click("Take back a day")
  expect supplies(tab) == ["1 of 2", "0 of 9", "1 · par 10"]
}

test "two tabs that play at once keep both journeys" {
  set_time_limit(120s)
  (first, second) = (open_game(), open_game())
  choose(first, "The Last Wind")
  choose(second, "Hare and Tortoise")
  first.click("Blow west")
  second.click("Blow east")
  first.click("Blow west")
  third = open_game()
  expect supplies(third)[2] == "2 · par 10"
  choose(third, "Hare and Tortoise")
  expect supplies(third)[2] == "1 · par 4"

  // A list that's left open follows the other tabs.
  third.click("Crossings")
  first.click("Undo")
  expect listed(third) == ["2: 1 wind used", "12: 1 wind used"]
}

test "a journey that was saved in the bookmark alone becomes its crossing's" {
  set_time_limit(120s)
  tab = open_game()
  tab.store(:local, "bookmark", `{"tale":{"chapter":2},"winds":["east","south"]}`)
  tab.reload()
  choose(tab, "The First Knot")
  tab.reload()
  choose(tab, "Hare and Tortoise")
  expect supplies(tab) == ["4 of 6", "2 of 4", "2 · par 4"]
}

// Players' journeys are saved like this, so neither the key nor the text can change.
test "a journey is saved under its crossing's name, and resumed from there" {
  set_time_limit(120s)
  tab = open_game()
  tab.click("Blow west")
  expect tab.stored(:local, "journey chapter 1") == `{"tale":{"chapter":1},"winds":["west"]}`
  tab.store(:local, "journey chapter 2", `{"tale":{"chapter":2},"winds":["east"]}`, is_heard: false)
  choose(tab, "Hare and Tortoise")
  expect supplies(tab) == ["5 of 6", "1 of 4", "1 · par 4"]
}

test "a journey or a bookmark that can't be read costs only itself" {
  set_time_limit(180s)
  tab = open_game()
  tab.click("Blow north")
  unknown_wind = `{"tale":{"chapter":2},"winds":["east","up"]}`
  unknown_tale = `{"tale":{"chapter":99},"winds":["east"]}`
  for damage in ["nonsense", "", "null", `{}`, unknown_wind, unknown_tale] {
    choose(tab, "Hare and Tortoise")
    tab.click("Blow east")
    tab.store(:local, "bookmark", damage)
    tab.store(:local, "journey chapter 2", damage)
    tab.reload()
    expect supplies(tab) == ["5 of 6", "1 of 3", "1 · par 3"]
    choose(tab, "Hare and Tortoise")
    expect supplies(tab) == ["6 of 6", "0 of 4", "0 · par 4"]
  }
}

test "while storage is full a journey lasts for the visit, and its next move saves it" {
  set_time_limit(120s)
  tab = open_game()
  tab.set_storage_full(true)
  tab.press("up")
  choose(tab, "Hare and Tortoise")
  choose(tab, "The First Knot")
  expect supplies(tab)[2] == "1 · par 3"
  tab.click("Crossings")
  expect listed(tab) == ["1: 1 wind used"] and tab.is_visible(css("#unsaved"))
  tab.click("Close")
  tab.set_storage_full(false)
  tab.press("down")
  tab.click("Crossings")
  expect not tab.is_visible(css("#unsaved"))
  tab.click("Close")
  choose(tab, "Hare and Tortoise")
  tab.reload()
  choose(tab, "The First Knot")
  expect supplies(tab)[2] == "2 · par 3"
}

test "an earlier date's Mirage is offered while it's unfinished or open" {
  set_time_limit(120s)
  tab = open_game()
  tab.store(:local, "bookmark", `{"tale":{"mirage":"2027-01-08"},"winds":["west"]}`)
  tab.reload()
  expect supplies(tab) == ["1 of 2", "0 of 6", "1 · par 6"]
  choose(tab, "The First Knot")
  tab.reload()
  tab.click("Crossings")
  expect mirages(tab) == ["Mar 1, 2027", "Jan 8, 2027"]
  expect listed(tab) == ["Jan 8, 2027: 1 wind used"]
  tab.click(css("dialog small", text: "Jan 8, 2027"))
  expect tab.is_visible("January 8, 2027") and supplies(tab) == ["1 of 2", "0 of 6", "1 · par 6"]

  tab.click("Start over")
  tab.click("Crossings")
  expect mirages(tab) == ["Mar 1, 2027", "Jan 8, 2027"] and listed(tab) == []
  tab.click(css("dialog strong", text: "The First Knot"))
  tab.click("Crossings")
  expect mirages(tab) == ["Mar 1, 2027"]
}

test "a year of unfinished Mirages is listed newest first, with none for one that's damaged" {
  set_time_limit(180s)
  tab = open_game()
  for date in Date { year: 2026, month: 3, day: 1 }.through(Date { year: 2027, month: 3, day: 1 }) {
    journey = "\{\"tale\":\{\"mirage\":\"{date}\"},\"winds\":[\"west\"]}"
    tab.store(:local, "journey mirage {date}", journey, is_heard: false)
  }

  tab.store(:local, "journey mirage 2027-02-27", "nonsense")
  tab.click("Crossings")
  dates = mirages(tab)
  expect dates.size == 365 and listed(tab).size == 365
  expect dates[..3] == ["Mar 1, 2027", "Feb 28, 2027", "Feb 26, 2027"]
  expect dates.last() == "Mar 1, 2026"
}
