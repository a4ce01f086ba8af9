// The best result on each crossing, and the stars that the list shows for it.
import test_tabs { BrowserTab, css }
import ./helpers/player { blow, choose, narration, open_game, stars_by_crossing, supplies }

with test_tabs

fn total(tab: BrowserTab) -> Text {
  tab.click("Crossings")
  said = tab.texts(css("#total")).join("")
  tab.click("Close")
  said
}

test "the best result is kept, through a worse one and a reload, and a loss earns nothing" {
  set_time_limit(120s)
  tab = open_game()
  blow(tab, "north south east")
  tab.click("Cross again")
  blow(tab, "east east north north")
  choose(tab, "The Two Sisters")
  blow(tab, "south south")
  expect tab.is_visible("The waterskins are dry")
  tab.reload()
  tab.click("Crossings")
  expect tab.texts(css("#total")) == ["You have 3 of 36 stars."]
  expect tab.count(css("dialog li:first-child .earned")) == 3
}

test "a hint, an Undo and a fresh start cost no star, and earn no other crossing any" {
  tab = open_game()
  tab.press("h")
  expect narration(tab).contains("hoopoe")
  for key in "right r left z".words() { tab.press(key) }
  blow(tab, "north south east")
  expect stars_by_crossing(tab) == "3 0 0 0 0 0 0 0 0 0 0 0"
}

test "two tabs that play at once keep both records, and a reload resumes the later journey" {
  set_time_limit(120s)
  (first, second) = (open_game(), open_game())
  choose(second, "Hare and Tortoise")
  blow(first, "east east north")
  blow(second, "east south west")
  first.click("Blow north")
  second.click("Blow west")
  for tab in [first, second] { expect stars_by_crossing(tab) == "2 3 0 0 0 0 0 0 0 0 0 0" }

  expect supplies(first) == ["2 of 6", "3 of 3", "4 · par 3"]
  first.reload()
  expect supplies(first) == ["2 of 6", "4 of 4", "4 · par 4"]
}

test "the records and the journey that a player has already saved are still understood" {
  tab = open_game()
  records = `{"chapter 2":5,"chapter 12":10,"mirage 2027-02-01":6,"mirage 2027-03-01":8}`
  tab.store(:local, "records", "\{\"fewest_winds\":{records}}")
  tab.store(:local, "bookmark", `{"tale":{"chapter":2},"winds":["east","south"]}`)
  tab.reload()
  expect supplies(tab) == ["4 of 6", "2 of 4", "2 · par 4"]
  expect stars_by_crossing(tab) == "0 2 0 0 0 0 0 0 0 0 0 3"

  // A test's clock says March 1, and February 1's three stars aren't today's.
  tab.click("Crossings")
  expect tab.name_of(css("dialog p + button .stars")) == "1 of 3 stars"
}

test "one damaged record hides no other's stars, then or after the next save" {
  tab = open_game()
  tab.store(:local, "records", `{"fewest_winds":{"chapter 1":3,"chapter 2":-4}}`)
  tab.reload()
  expect total(tab) == "You have 3 of 36 stars."
  choose(tab, "Hare and Tortoise")
  blow(tab, "east south west west")
  tab.reload()
  expect total(tab) == "You have 6 of 36 stars."
}

test "whichever record is damaged, and however, it costs only itself" {
  set_time_limit(180s)
  tab = open_game()
  for damage in `-1 2.5 99999999999999999999 "3" null true [3,4] {} {"a":[]} NaN 3x " ,`.words() {
    for damaged in 0..3 {
      var scores: List<Text> = ["3", "5", "9"], stars = ["3", "2", "1"]
      scores[damaged] = damage
      stars[damaged] = "0"
      records = List.filled_by(3, i => "\"chapter {i + 1}\":{scores[i]}").join(",")
      tab.store(:local, "records", "\{\"fewest_winds\":\{{records}}}")
      expect stars_by_crossing(tab) == "{stars.join(" ")} 0 0 0 0 0 0 0 0 0"
    }
  }
}
