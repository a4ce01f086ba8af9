// Today's Mirage, and those of other dates.
import test_tabs { BrowserTab, css, wait }
import time { Date }
import ./helpers/pixels { painted_row }
import ./helpers/player { choose, listed_journeys, narration, open_game, supplies }

with test_tabs

fn mirages(tab: BrowserTab) -> List<Text> { tab.texts(css("dialog :is(p + button, ul) small")) }

test "the day's mirage can be crossed, is kept through a reload, and is new the next day" {
  set_time_limit(120s)
  tab = open_game(time_zone: "Pacific/Pago_Pago")
  tab.set_reduced_motion(true)
  choose(tab, "The Mirage")
  while tab.is_enabled("Hint") {
    tab.click("Hint")
    tab.click("Blow {tab.texts(css(".aimed strong"))[0]}")
  }

  tab.reload()
  expect narration(tab).ends_with("The caravan reached the town.")
  tab.click("All crossings")
  expect tab.count(css("dialog .earned")) == 3

  // It's always a later date on this side of the date line.
  tomorrow = open_game(time_zone: "Pacific/Kiritimati")
  tomorrow.click("All crossings")
  expect tomorrow.name_of(css("dialog p + button .stars")) == "0 of 3 stars"

  // The one that was crossed is offered too, since it's open.
  expect tomorrow.name_of(css("dialog ul [aria-current] .stars")) == "3 of 3 stars"
  expect tomorrow.count(css("dialog .earned")) == 3
}

test "a mirage that was begun on an earlier date is resumed in that date's desert" {
  tab = open_game()
  tab.store(:local, "bookmark", `{"tale":{"mirage":"2027-01-08"},"winds":["west"]}`)
  tab.reload()
  wait(500ms)
  expect tab.is_visible("January 8, 2027")
  expect [1, 3].map(row => painted_row(tab, row)) == ["G2....2.", "G.1....."]
}

test "an earlier date's Mirage is offered while it's unfinished or open" {
  set_time_limit(120s)
  tab = open_game()
  tab.store(:local, "bookmark", `{"tale":{"mirage":"2027-01-08"},"winds":["west"]}`)
  tab.reload()
  expect supplies(tab) == ["1 of 2", "0 of 6", "1 · par 6"]
  choose(tab, "The First Knot")
  tab.reload()
  tab.click("Crossings")
  expect mirages(tab) == ["Mar 1, 2027", "Jan 8, 2027"]
  expect listed_journeys(tab) == ["Jan 8, 2027: 1 wind used"]
  tab.click(css("dialog small", text: "Jan 8, 2027"))
  expect tab.is_visible("January 8, 2027") and supplies(tab) == ["1 of 2", "0 of 6", "1 · par 6"]

  tab.click("Start over")
  tab.click("Crossings")
  expect mirages(tab) == ["Mar 1, 2027", "Jan 8, 2027"] and listed_journeys(tab) == []
  tab.click(css("dialog strong", text: "The First Knot"))
  tab.click("Crossings")
  expect mirages(tab) == ["Mar 1, 2027"]
}

test "a year of unfinished Mirages is listed newest first, with none for one that's damaged" {
  set_time_limit(180s)
  tab = open_game()
  for date in Date { year: 2026, month: 3, day: 1 }.through(Date { year: 2027, month: 3, day: 1 }) {
    journey = "\{\"tale\":\{\"mirage\":\"{date}\"},\"winds\":[\"west\"]}"
    tab.store(:local, "journey mirage {date}", journey, is_heard: false)
  }

  tab.store(:local, "journey mirage 2027-02-27", "nonsense")
  tab.click("Crossings")
  dates = mirages(tab)
  expect dates.size == 365 and listed_journeys(tab).size == 365
  expect dates[..3] == ["Mar 1, 2027", "Feb 28, 2027", "Feb 26, 2027"]
  expect dates.last() == "Mar 1, 2026"
}
