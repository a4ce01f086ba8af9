// Moving between crossings, and what's kept between visits.
import test_tabs { BrowserTab, css, wait }
import ../rules/examples { salt_road }
import ./helpers/pixels { painted_row }
import ./helpers/player {
  blow, choose, link_to, narration, open_game, open_title, remove, supplies,
}

with test_tabs

// The stars that the list of crossings shows for each chapter.
fn stars_by_crossing(tab: BrowserTab) -> Text {
  tab.click("Crossings")
  stars = List.filled_by(12, i => "{tab.count(css("dialog li:nth-child({i + 1}) .earned"))}")
  tab.click("Close")
  stars.join(" ")
}

fn total(tab: BrowserTab) -> Text {
  tab.click("Crossings")
  said = tab.texts(css("#total")).join("")
  tab.click("Close")
  said
}

test "arriving leads on to the next crossing, which starts afresh" {
  tab = open_game()
  blow(tab, "north south east")
  tab.click("Next crossing")
  expect tab.is_visible("Crossing 2 of 12") and tab.is_visible("Hare and Tortoise")
  expect supplies(tab) == ["6 of 6", "0 of 4", "0 · par 4"] and tab.is_disabled("Undo")
}

test "the best result is kept, through a worse one and a reload, and a loss earns nothing" {
  set_time_limit(120s)
  tab = open_game()
  blow(tab, "north south east")
  tab.click("Cross again")
  blow(tab, "east east north north")
  choose(tab, "The Two Sisters")
  blow(tab, "south south")
  expect tab.is_visible("The waterskins are dry")
  tab.reload()
  tab.click("Crossings")
  expect tab.texts(css("#total")) == ["You have 3 of 36 stars."]
  expect tab.count(css("dialog li:first-child .earned")) == 3
}

test "a hint, an Undo and a fresh start cost no star, and earn no other crossing any" {
  tab = open_game()
  tab.press("h")
  expect narration(tab).contains("hoopoe")
  for key in "right r left z".words() { tab.press(key) }
  blow(tab, "north south east")
  expect stars_by_crossing(tab) == "3 0 0 0 0 0 0 0 0 0 0 0"
}

test "two tabs that play at once keep both records, and a reload resumes the later journey" {
  set_time_limit(120s)
  (first, second) = (open_game(), open_game())
  choose(second, "Hare and Tortoise")
  blow(first, "east east north")
  blow(second, "east south west")
  first.click("Blow north")
  second.click("Blow west")
  for tab in [first, second] { expect stars_by_crossing(tab) == "2 3 0 0 0 0 0 0 0 0 0 0" }

  expect supplies(first) == ["2 of 6", "3 of 3", "4 · par 3"]
  first.reload()
  expect supplies(first) == ["2 of 6", "4 of 4", "4 · par 4"]
}

test "the records and the journey that a player has already saved are still understood" {
  tab = open_game()
  records = `{"chapter 2":5,"chapter 12":10,"mirage 2027-02-01":6,"mirage 2027-03-01":8}`
  tab.store(:local, "records", "\{\"fewest_winds\":{records}}")
  tab.store(:local, "bookmark", `{"tale":{"chapter":2},"winds":["east","south"]}`)
  tab.reload()
  expect supplies(tab) == ["4 of 6", "2 of 4", "2 · par 4"]
  expect stars_by_crossing(tab) == "0 2 0 0 0 0 0 0 0 0 0 3"

  // A test's clock says March 1, and February 1's three stars aren't today's.
  tab.click("Crossings")
  expect tab.name_of(css("dialog p + button .stars")) == "1 of 3 stars"
}

test "a journey goes on after a reload, or after choosing the same crossing" {
  tab = open_game()
  choose(tab, "Hare and Tortoise")
  blow(tab, "east south")
  tab.reload()
  choose(tab, "Hare and Tortoise")
  expect supplies(tab) == ["4 of 6", "2 of 4", "2 · par 4"]
  tab.click("Undo")
  tab.reload()
  expect supplies(tab) == ["5 of 6", "1 of 4", "1 · par 4"]
}

test "choosing the open crossing makes it the one that a reload opens, even if it has arrived" {
  set_time_limit(120s)
  (winds, figures, stars) = each(
    ("east", "5 of 6, 0 of 3, 1 · par 3", 0),
    ("north south east", "3 of 6, 3 of 3, 3 · par 3", 3),
  )
  (first, second) = (open_game(), open_game())
  blow(first, winds)
  choose(second, "The Last Wind")
  choose(first, "The First Knot")
  expect supplies(first).join(", ") == figures and first.count(css(".ending .earned")) == stars
  first.reload()
  expect open_title(first) == "The First Knot"
  expect supplies(first).join(", ") == figures and first.count(css(".ending .earned")) == stars
}

test "choosing the open crossing leaves its Undo as it is" {
  tab = open_game()
  blow(tab, "east")
  tab.click("Start over")
  choose(tab, "The First Knot")
  tab.click("Undo")
  expect supplies(tab)[2] == "1 · par 3"
}

test "removing the open crossing chooses no other, so a reload opens the one that was last chosen" {
  set_time_limit(120s)
  (first, second) = (open_game(), open_game())
  first.visit(link_to("Salt", salt_road))
  choose(second, "The Last Wind")
  remove(first, "Salt")
  expect open_title(first) == "The First Knot"
  first.reload()
  expect open_title(first) == "The Last Wind"
}

test "a choice is saved even by a tab that didn't hear of the one before" {
  tab = open_game()
  blow(tab, "east")
  tab.store(:local, "bookmark", `{"tale":{"chapter":12},"winds":[]}`, is_heard: false)
  choose(tab, "The First Knot")
  tab.reload()
  expect open_title(tab) == "The First Knot" and supplies(tab)[2] == "1 · par 3"
}

test "a bookmark that makes no sense opens the first crossing" {
  tab = open_game()
  choose(tab, "Hare and Tortoise")
  blow(tab, "east")
  sound = tab.stored(:local, "bookmark") else panic("nothing was saved")
  tab.store(:local, "bookmark", each("nonsense", sound.replace("2", "99")))
  tab.reload()
  expect tab.is_visible("The First Knot") and tab.is_disabled("Undo")
}

test "a bookmark can't spend winds that the bag lacks, and finishing it earns an honest score" {
  tab = open_game()
  winds = `["east","east","east","east","east"]`
  tab.store(:local, "bookmark", "\{\"tale\":\{\"chapter\":1},\"winds\":{winds}}")
  tab.reload()
  expect supplies(tab) == ["3 of 6", "2 of 3", "3 · par 3"]
  blow(tab, "north")
  expect stars_by_crossing(tab) == "2 0 0 0 0 0 0 0 0 0 0 0"
}

test "the keys release no wind behind a dialog" {
  tab = open_game()
  tab.click("Crossings")
  tab.press("up")
  tab.press("escape")
  expect tab.count(css("dialog")) == 0 and tab.is_disabled("Undo")
}

test "the day's mirage can be crossed, is kept through a reload, and is new the next day" {
  set_time_limit(120s)
  tab = open_game(time_zone: "Pacific/Pago_Pago")
  tab.set_reduced_motion(true)
  choose(tab, "The Mirage")
  while tab.is_enabled("Hint") {
    tab.click("Hint")
    tab.click("Blow {tab.texts(css(".aimed strong"))[0]}")
  }

  tab.reload()
  expect narration(tab).ends_with("The caravan reached the town.")
  tab.click("All crossings")
  expect tab.count(css("dialog .earned")) == 3

  // It's always a later date on this side of the date line.
  tomorrow = open_game(time_zone: "Pacific/Kiritimati")
  tomorrow.click("All crossings")
  expect tomorrow.name_of(css("dialog p + button .stars")) == "0 of 3 stars"

  // The one that was crossed is offered too, since it's open.
  expect tomorrow.name_of(css("dialog ul [aria-current] .stars")) == "3 of 3 stars"
  expect tomorrow.count(css("dialog .earned")) == 3
}

test "a mirage that was begun on an earlier date is resumed in that date's desert" {
  tab = open_game()
  tab.store(:local, "bookmark", `{"tale":{"mirage":"2027-01-08"},"winds":["west"]}`)
  tab.reload()
  wait(500ms)
  expect tab.is_visible("January 8, 2027")
  expect [1, 3].map(row => painted_row(tab, row)) == ["G2....2.", "G.1....."]
}

test "the sound can be turned off in the middle of a day, and stays off" {
  tab = open_game()
  tab.click("Blow north")
  tab.click("Mute")
  tab.reload()
  tab.click("Blow south")
  expect tab.is_visible("Unmute") and supplies(tab) == ["4 of 6", "2 of 3", "2 · par 3"]
  expect tab.browser_messages() == []
}

test "one damaged record hides no other's stars, then or after the next save" {
  tab = open_game()
  tab.store(:local, "records", `{"fewest_winds":{"chapter 1":3,"chapter 2":-4}}`)
  tab.reload()
  expect total(tab) == "You have 3 of 36 stars."
  choose(tab, "Hare and Tortoise")
  blow(tab, "east south west west")
  tab.reload()
  expect total(tab) == "You have 6 of 36 stars."
}

test "whichever record is damaged, and however, it costs only itself" {
  set_time_limit(180s)
  tab = open_game()
  for damage in `-1 2.5 99999999999999999999 "3" null true [3,4] {} {"a":[]} NaN 3x " ,`.words() {
    for damaged in 0..3 {
      var scores: List<Text> = ["3", "5", "9"], stars = ["3", "2", "1"]
      scores[damaged] = damage
      stars[damaged] = "0"
      records = List.filled_by(3, i => "\"chapter {i + 1}\":{scores[i]}").join(",")
      tab.store(:local, "records", "\{\"fewest_winds\":\{{records}}}")
      expect stars_by_crossing(tab) == "{stars.join(" ")} 0 0 0 0 0 0 0 0 0"
    }
  }
}
