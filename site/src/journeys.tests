// Each crossing keeps its own unfinished journey.
import test_tabs { css }
import ./player { blow, choose, open_game, supplies }

with test_tabs

test "a journey outlasts a look at another crossing and a reload, and Undo steps back through it" {
  set_time_limit(120s)
  tab = open_game()
  choose(tab, "The Last Wind")
  blow(tab, "west west south")
  choose(tab, "Hare and Tortoise")
  blow(tab, "east south")
  tab.reload()
  expect tab.is_visible("Hare and Tortoise") and supplies(tab) == ["4 of 6", "2 of 4", "2 · par 4"]
  choose(tab, "The Last Wind")
  expect supplies(tab) == ["2 of 2", "2 of 9", "3 · par 10"]
  tab.click("Undo")
  tab.click("Undo")
  expect supplies(tab) == ["1 of 2", "1 of 9", "1 · par 10"]
}

test "Next crossing resumes a journey, and a crossing that was left after arriving starts afresh" {
  set_time_limit(120s)
  tab = open_game()
  choose(tab, "Hare and Tortoise")
  blow(tab, "east")
  choose(tab, "The First Knot")
  blow(tab, "north south east")
  tab.click("Next crossing")
  expect supplies(tab) == ["5 of 6", "1 of 4", "1 · par 4"]
  choose(tab, "The First Knot")
  expect supplies(tab) == ["6 of 6", "0 of 3", "0 · par 3"] and tab.is_disabled("Undo")
  tab.click("Crossings")
  expect tab.count(css("dialog li:first-child .earned")) == 3
}

test "a lost journey is shown again, and its last day can be taken back" {
  set_time_limit(120s)
  tab = open_game()
  choose(tab, "The Last Wind")
  blow(tab, "east east")
  choose(tab, "The First Knot")
  expect not tab.is_visible("The waterskins are dry")
  choose(tab, "The Last Wind")
  expect tab.is_visible("The waterskins are dry")
  tab.click("Take back a day")
  expect supplies(tab) == ["1 of 2", "0 of 9", "1 · par 10"]
}

test "two tabs that play at once keep both journeys" {
  set_time_limit(120s)
  (first, second) = (open_game(), open_game())
  choose(first, "The Last Wind")
  choose(second, "Hare and Tortoise")
  first.click("Blow west")
  second.click("Blow east")
  first.click("Blow west")
  third = open_game()
  expect supplies(third)[2] == "2 · par 10"
  choose(third, "Hare and Tortoise")
  expect supplies(third)[2] == "1 · par 4"
}

test "a journey that was saved in the bookmark alone becomes its crossing's" {
  set_time_limit(120s)
  tab = open_game()
  tab.store(:local, "bookmark", `{"tale":{"chapter":2},"winds":["east","south"]}`)
  tab.reload()
  choose(tab, "The First Knot")
  tab.reload()
  choose(tab, "Hare and Tortoise")
  expect supplies(tab) == ["4 of 6", "2 of 4", "2 · par 4"]
}

// Players' journeys are saved like this, so neither the key nor the text can change.
test "a journey is saved under its crossing's name, and resumed from there" {
  set_time_limit(120s)
  tab = open_game()
  tab.click("Blow west")
  expect tab.stored(:local, "journey chapter 1") == `{"tale":{"chapter":1},"winds":["west"]}`
  tab.store(:local, "journey chapter 2", `{"tale":{"chapter":2},"winds":["east"]}`, is_heard: false)
  choose(tab, "Hare and Tortoise")
  expect supplies(tab) == ["5 of 6", "1 of 4", "1 · par 4"]
}

test "a journey or a bookmark that can't be read costs only itself" {
  set_time_limit(180s)
  tab = open_game()
  tab.click("Blow north")
  unknown_wind = `{"tale":{"chapter":2},"winds":["east","up"]}`
  unknown_tale = `{"tale":{"chapter":99},"winds":["east"]}`
  for damage in ["nonsense", "", "null", `{}`, unknown_wind, unknown_tale] {
    choose(tab, "Hare and Tortoise")
    tab.click("Blow east")
    tab.store(:local, "bookmark", damage)
    tab.store(:local, "journey chapter 2", damage)
    tab.reload()
    expect supplies(tab) == ["5 of 6", "1 of 3", "1 · par 3"]
    choose(tab, "Hare and Tortoise")
    expect supplies(tab) == ["6 of 6", "0 of 4", "0 · par 4"]
  }
}

test "while storage is full a journey lasts for the visit, and its next move saves it" {
  set_time_limit(120s)
  tab = open_game()
  tab.set_storage_full(true)
  tab.press("up")
  choose(tab, "Hare and Tortoise")
  choose(tab, "The First Knot")
  expect supplies(tab)[2] == "1 · par 3"
  tab.set_storage_full(false)
  tab.press("down")
  choose(tab, "Hare and Tortoise")
  tab.reload()
  choose(tab, "The First Knot")
  expect supplies(tab)[2] == "2 · par 3"
}
