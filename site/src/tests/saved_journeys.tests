// Each crossing keeps its own unfinished journey, and the bookmark says which one a reload opens.
import test_tabs { css }
import ../rules/examples { salt_road }
import ./helpers/player {
  blow, choose, link_to, listed_journeys, open_game, open_title, remove, stars_by_crossing,
  supplies,
}

with test_tabs

test "a journey outlasts a look at another crossing and a reload, and Undo steps back through it" {
  set_time_limit(120s)
  tab = open_game()
  choose(tab, "The Last Wind")
  blow(tab, "west west south")
  choose(tab, "Hare and Tortoise")
  blow(tab, "east south")
  tab.reload()
  expect tab.is_visible("Hare and Tortoise") and supplies(tab) == ["4 of 6", "2 of 4", "2 · par 4"]
  tab.click("Crossings")
  expect listed_journeys(tab) == ["2: 2 winds used", "12: 3 winds used"]
  tab.click(css("dialog strong", text: "The Last Wind"))
  expect supplies(tab) == ["2 of 2", "2 of 9", "3 · par 10"]
  tab.click("Undo")
  tab.click("Undo")
  expect supplies(tab) == ["1 of 2", "1 of 9", "1 · par 10"]
}

test "Next crossing resumes a journey, and a crossing that was left after arriving starts afresh" {
  set_time_limit(120s)
  tab = open_game()
  choose(tab, "Hare and Tortoise")
  blow(tab, "east")
  choose(tab, "The First Knot")
  blow(tab, "north south east")
  tab.click("Next crossing")
  expect supplies(tab) == ["5 of 6", "1 of 4", "1 · par 4"]
  choose(tab, "The First Knot")
  expect supplies(tab) == ["6 of 6", "0 of 3", "0 · par 3"] and tab.is_disabled("Undo")
  tab.click("Crossings")
  expect tab.count(css("dialog li:first-child .earned")) == 3
  expect listed_journeys(tab) == ["2: 1 wind used"]
}

test "a lost journey is shown again, and its last day can be taken back" {
  set_time_limit(120s)
  tab = open_game()
  choose(tab, "The Last Wind")
  blow(tab, "east east")
  choose(tab, "The First Knot")
  expect not tab.is_visible("The waterskins are dry")
  choose(tab, "The Last Wind")
  expect tab.is_visible("The waterskins are dry")
  tab.click("Take back a day")
  expect supplies(tab) == ["1 of 2", "0 of 9", "1 · par 10"]
}

test "two tabs that play at once keep both journeys" {
  set_time_limit(120s)
  (first, second) = (open_game(), open_game())
  choose(first, "The Last Wind")
  choose(second, "Hare and Tortoise")
  first.click("Blow west")
  second.click("Blow east")
  first.click("Blow west")
  third = open_game()
  expect supplies(third)[2] == "2 · par 10"
  choose(third, "Hare and Tortoise")
  expect supplies(third)[2] == "1 · par 4"

  // A list that's left open follows the other tabs.
  third.click("Crossings")
  first.click("Undo")
  expect listed_journeys(third) == ["2: 1 wind used", "12: 1 wind used"]
}

test "a journey that was saved in the bookmark alone becomes its crossing's" {
  set_time_limit(120s)
  tab = open_game()
  tab.store(:local, "bookmark", `{"tale":{"chapter":2},"winds":["east","south"]}`)
  tab.reload()
  choose(tab, "The First Knot")
  tab.reload()
  choose(tab, "Hare and Tortoise")
  expect supplies(tab) == ["4 of 6", "2 of 4", "2 · par 4"]
}

// Players' journeys are saved like this, so neither the key nor the text can change.
test "a journey is saved under its crossing's name, and resumed from there" {
  set_time_limit(120s)
  tab = open_game()
  tab.click("Blow west")
  expect tab.stored(:local, "journey chapter 1") == `{"tale":{"chapter":1},"winds":["west"]}`
  tab.store(:local, "journey chapter 2", `{"tale":{"chapter":2},"winds":["east"]}`, is_heard: false)
  choose(tab, "Hare and Tortoise")
  expect supplies(tab) == ["5 of 6", "1 of 4", "1 · par 4"]
}

test "a journey or a bookmark that can't be read costs only itself" {
  set_time_limit(180s)
  tab = open_game()
  tab.click("Blow north")
  unknown_wind = `{"tale":{"chapter":2},"winds":["east","up"]}`
  unknown_tale = `{"tale":{"chapter":99},"winds":["east"]}`
  for damage in ["nonsense", "", "null", `{}`, unknown_wind, unknown_tale] {
    choose(tab, "Hare and Tortoise")
    tab.click("Blow east")
    tab.store(:local, "bookmark", damage)
    tab.store(:local, "journey chapter 2", damage)
    tab.reload()
    expect supplies(tab) == ["5 of 6", "1 of 3", "1 · par 3"]
    choose(tab, "Hare and Tortoise")
    expect supplies(tab) == ["6 of 6", "0 of 4", "0 · par 4"]
  }
}

test "while storage is full a journey lasts for the visit, and its next move saves it" {
  set_time_limit(120s)
  tab = open_game()
  tab.set_storage_full(true)
  tab.press("up")
  choose(tab, "Hare and Tortoise")
  choose(tab, "The First Knot")
  expect supplies(tab)[2] == "1 · par 3"
  tab.click("Crossings")
  expect listed_journeys(tab) == ["1: 1 wind used"] and tab.is_visible(css("#unsaved"))
  tab.click("Close")
  tab.set_storage_full(false)
  tab.press("down")
  tab.click("Crossings")
  expect not tab.is_visible(css("#unsaved"))
  tab.click("Close")
  choose(tab, "Hare and Tortoise")
  tab.reload()
  choose(tab, "The First Knot")
  expect supplies(tab)[2] == "2 · par 3"
}

test "a journey goes on after a reload, or after choosing the same crossing" {
  tab = open_game()
  choose(tab, "Hare and Tortoise")
  blow(tab, "east south")
  tab.reload()
  choose(tab, "Hare and Tortoise")
  expect supplies(tab) == ["4 of 6", "2 of 4", "2 · par 4"]
  tab.click("Undo")
  tab.reload()
  expect supplies(tab) == ["5 of 6", "1 of 4", "1 · par 4"]
}

test "choosing the open crossing makes it the one that a reload opens, even if it has arrived" {
  set_time_limit(120s)
  (winds, figures, stars) = each(
    ("east", "5 of 6, 0 of 3, 1 · par 3", 0),
    ("north south east", "3 of 6, 3 of 3, 3 · par 3", 3),
  )
  (first, second) = (open_game(), open_game())
  blow(first, winds)
  choose(second, "The Last Wind")
  choose(first, "The First Knot")
  expect supplies(first).join(", ") == figures and first.count(css(".ending .earned")) == stars
  first.reload()
  expect open_title(first) == "The First Knot"
  expect supplies(first).join(", ") == figures and first.count(css(".ending .earned")) == stars
}

test "choosing the open crossing leaves its Undo as it is" {
  tab = open_game()
  blow(tab, "east")
  tab.click("Start over")
  choose(tab, "The First Knot")
  tab.click("Undo")
  expect supplies(tab)[2] == "1 · par 3"
}

test "removing the open crossing chooses no other, so a reload opens the one that was last chosen" {
  set_time_limit(120s)
  (first, second) = (open_game(), open_game())
  first.visit(link_to("Salt", salt_road))
  choose(second, "The Last Wind")
  remove(first, "Salt")
  expect open_title(first) == "The First Knot"
  first.reload()
  expect open_title(first) == "The Last Wind"
}

test "a choice is saved even by a tab that didn't hear of the one before" {
  tab = open_game()
  blow(tab, "east")
  tab.store(:local, "bookmark", `{"tale":{"chapter":12},"winds":[]}`, is_heard: false)
  choose(tab, "The First Knot")
  tab.reload()
  expect open_title(tab) == "The First Knot" and supplies(tab)[2] == "1 · par 3"
}

test "a bookmark that makes no sense opens the first crossing" {
  tab = open_game()
  choose(tab, "Hare and Tortoise")
  blow(tab, "east")
  sound = tab.stored(:local, "bookmark") else panic("nothing was saved")
  tab.store(:local, "bookmark", each("nonsense", sound.replace("2", "99")))
  tab.reload()
  expect tab.is_visible("The First Knot") and tab.is_disabled("Undo")
}

test "a bookmark can't spend winds that the bag lacks, and finishing it earns an honest score" {
  tab = open_game()
  winds = `["east","east","east","east","east"]`
  tab.store(:local, "bookmark", "\{\"tale\":\{\"chapter\":1},\"winds\":{winds}}")
  tab.reload()
  expect supplies(tab) == ["3 of 6", "2 of 3", "3 · par 3"]
  blow(tab, "north")
  expect stars_by_crossing(tab) == "2 0 0 0 0 0 0 0 0 0 0 0"
}
