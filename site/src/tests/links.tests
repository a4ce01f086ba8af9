// Copying a link, opening it, and playing the crossing that it brings.
import test_tabs { css, in_row }
import ../rules/bag { Bag }
import ../rules/chapters { chapters }
import ../rules/chart
import ../rules/crossing { Crossing }
import ../rules/examples { at, salt_road }
import ../state/copying { Copier }
import ./helpers/maker {
  copy_salt_road, draw_salt_road, go_back, keep_as, salt_road_in_words, start_draft, try_it,
  verdict,
}
import ./helpers/player {
  all_stored, blow, choose, in_words, link_to, open_game, open_title, supplies, yours,
}

with test_tabs

test "a copied link has the crossing and its title, and none of the play" {
  set_time_limit(120s)
  title = "Sel & sable #1 <é> 100% 🐪"
  tab = open_game()
  tab.visit(link_to(title, salt_road))
  blow(tab, "west")
  tab.click("Crossings")
  tab.click("Copy link")
  expect tab.is_visible("The link is copied.") and tab.count(css("textarea")) == 0
  address = tab.copied() else panic("nothing was copied")
  expect address.starts_with("http") and address.ends_with(link_to(title, salt_road))

  friend = open_game(browser: "friend")
  friend.visit("/#{address.cut('#').1 else ""}")
  expect open_title(friend) == title and supplies(friend) == ["3 of 3", "0 of 3", "0 · par 4"]
}

test "Copy link gives its own row's crossing, and not the open one" {
  set_time_limit(240s)
  tab = open_game()
  draw_salt_road(tab)
  keep_as(tab, "The Salt Road")
  choose(tab, "The First Knot")
  start_draft(tab)
  keep_as(tab, "The First Knot")
  tab.click("Crossings")
  expect tab.texts(css("#yours [aria-current] strong")) == ["The First Knot"]
  tab.click(in_row("The Salt Road", "Copy link"))

  friend = open_game(browser: "friend")
  friend.visit("/#{tab.copied()?.cut('#').1 else ""}")
  expect open_title(friend) == "The Salt Road" and supplies(friend)[2] == "0 · par 4"
  expect in_words(friend) == salt_road_in_words
}

data Refusing {}

Refusing is Copier {
  fn put(self, _text: Str) -> Copier.put { :refused }
}

test "a link that the browser won't copy is shown" with test_tabs, Copier = Refusing {} {
  tab = open_game()
  tab.visit(link_to("Salt", salt_road))
  tab.click("Crossings")
  tab.click("Copy link")
  expect tab.value("Link").ends_with(link_to("Salt", salt_road)) and tab.is_focused("Link")
  expect tab.is_visible("This browser wouldn't copy the link, so here it is.")
}

test "a link adds its crossing and opens it, once, and then resumes it under the player's title" {
  set_time_limit(120s)
  tab = open_game()
  tab.click("How to play")
  tab.visit(link_to("Mine", salt_road))
  expect open_title(tab) == "Mine" and supplies(tab) == ["3 of 3", "0 of 3", "0 · par 4"]
  expect tab.address() == "/" and tab.count(css("dialog")) == 0
  blow(tab, "north north")
  choose(tab, "The First Knot")
  tab.reload()
  expect open_title(tab) == "The First Knot"

  tab.visit(link_to("Theirs", salt_road))
  expect open_title(tab) == "Mine" and supplies(tab) == ["1 of 3", "1 of 3", "2 · par 4"]
  tab.reload()
  expect open_title(tab) == "Mine" and supplies(tab) == ["1 of 3", "1 of 3", "2 · par 4"]
  expect yours(tab) == ["par 4, Mine, 2 winds used, 0 stars"]
}

test "a link that starts the page opens over the bookmark, whose journey is kept" {
  set_time_limit(120s)
  first = open_game()
  choose(first, "The Last Wind")
  blow(first, "west west")
  second = test_tabs.open_tab(link_to("Salt", salt_road))
  expect open_title(second) == "Salt" and supplies(second)[2] == "0 · par 4"
  second.reload()
  expect open_title(second) == "Salt"
  choose(second, "The Last Wind")
  expect supplies(second)[2] == "2 · par 10"
}

test "a link that's cut short, breaks a limit or can't be crossed is refused, and changes nothing" {
  set_time_limit(180s)
  whole = link_to("Sel & sable #1 <é> 100% 🐪", salt_road)
  var towering = copy salt_road
  towering.sand.dunes[at(3, 1)] = 10
  gusty = Crossing { ..salt_road, bag: Bag { ..salt_road.bag, north: 4 } }

  tab = open_game()
  choose(tab, "The Last Wind")
  blow(tab, "west west")
  before = all_stored(tab)
  for (address, reason) in [
    (whole[..whole.size - 1], "The link has been cut short."),
    (whole[..whole.size / 2], "The link has been cut short."),
    (whole.replace("WzQ3", "WzU3"), "The link has been damaged on its way."),
    (link_to("A", Crossing { ..salt_road, skins: 2 }), "Its desert can't be crossed."),
    (link_to("A", gusty), "There have to be 0 to 3 of each wind."),
    (link_to("A", towering), "A dune's size has to be 1 to 9: see (3, 1)."),
  ] {
    // One tab has the page open already, and the other loads it afresh.
    tab.visit(address)
    for each_tab in [tab, test_tabs.open_tab(address)] {
      expect each_tab.texts(css("#refusal p")) == [reason]
      each_tab.click("Close")
      expect open_title(each_tab) == "The Last Wind" and supplies(each_tab)[2] == "2 · par 10"
      expect yours(each_tab) == [] and all_stored(each_tab) == before
      if each_tab != tab { each_tab.close() }
    }
  }

  tab.reload()
  expect tab.count(css("dialog")) == 0
}

test "a link of an unknown version is refused, and an address that's no link is ignored" {
  set_time_limit(120s)
  tab = open_game()
  blow(tab, "east")
  tab.visit("/#crossing=2.a.b.c")
  expect tab.texts(css("#refusal p"))
    == ["The link is from a version of this page that this one doesn't know."]
  tab.click("Close")
  tab.visit("/#top")
  expect tab.count(css("dialog")) == 0 and open_title(tab) == "The First Knot"
  expect supplies(tab) == ["5 of 6", "0 of 3", "1 · par 3"]
}

test "a chapter's exact copy has forecasts, hints and Undo, and its own journey and stars" {
  set_time_limit(120s)
  tab = open_game()
  blow(tab, "east")
  tab.visit(link_to("The First Knot", chapters[0].crossing))
  expect supplies(tab)[2] == "0 · par 3"
  tab.click("Hint")
  expect tab.texts(css(".aimed strong")) == ["north"] and tab.is_visible("The way will be clear.")
  blow(tab, "west")
  tab.click("Undo")
  blow(tab, "north south east")
  tab.click("All crossings")
  expect tab.texts(css("#total")) == ["You have 0 of 36 stars."]
  expect tab.texts(css("dialog .used")) == ["1 wind used"]
  expect tab.is_focused(css("#yours [aria-current]"))
  tab.click("Close")
  expect yours(tab) == ["par 3, The First Knot, 3 stars"]
}

test "a crossing with the most stages, winds and ways opens, and has a hint, a verdict and a trial" {
  set_time_limit(120s)
  bag = Bag { north: 3, east: 3, south: 3, west: 3 }
  bare = chart.read(0, "e e e e e e/e n n n n n n", dunes: "", bag: bag, skins: 6)
  tab = open_game()
  tab.visit(link_to("Bare", bare))
  expect supplies(tab) == ["6 of 6", "0 of 12", "0 · par 12"]
  tab.click("Hint")
  expect tab.has_text(css("#narrator"), "The town is 12 days off.")
  start_draft(tab)
  expect verdict(tab) == "Par 12, in 369,600 ways."
  try_it(tab)
  tab.click("Hint")
  expect tab.has_text(css("#narrator"), "The town is 12 days off.")
  blow(tab, "north east south west ".repeat(3))
  go_back(tab)
  tab.click("Keep")
  expect yours(tab) == ["par 12, Bare, 3 stars"]
}

test "a friend opens a link, renames its crossing, removes it and opens the link again" {
  set_time_limit(240s)
  title = "Sel & sable #1 <é> 100% 🐪"
  sender = open_game()
  copy_salt_road(sender, "The Salt Road")
  keep_as(sender, title)
  blow(sender, "west")
  sender.click("Crossings")
  sender.click("Copy link")
  address = "/#{sender.copied()?.cut('#').1 else ""}"
  sender.close()

  tab = test_tabs.open_blank_tab("friend")
  tab.set_frame_rate(4)
  tab.visit(address)
  expect open_title(tab) == title and supplies(tab)[2] == "0 · par 4"
  blow(tab, "north north")
  start_draft(tab)
  keep_as(tab, "Mine")
  choose(tab, "The First Knot")
  tab.reload()
  expect open_title(tab) == "The First Knot"

  // A link leaves the workshop too.
  start_draft(tab, "Go on with your draft")
  tab.visit(address)
  expect open_title(tab) == "Mine" and supplies(tab) == ["1 of 3", "1 of 3", "2 · par 4"]
  expect yours(tab) == ["par 4, Mine, 2 winds used, 0 stars"]
  tab.click("Crossings")
  tab.click(in_row("Mine", "Remove"))
  tab.click(css("dialog.confirm button", text: "Remove"))
  tab.reload()
  expect open_title(tab) == "The First Knot" and yours(tab) == []
  tab.visit(address)
  expect open_title(tab) == title and yours(tab) == ["par 4, {title}, 0 stars"]
}
