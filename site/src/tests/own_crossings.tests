// Sending and removing the player's own crossings, and what other tabs and damage do to them.
import test_tabs { BrowserTab, css }
import ./helpers/player {
  all_stored, blow, choose, link_to, open_game, open_title, remove, supplies, yours,
}
import ../rules/chapters { chapters }
import ../rules/examples { salt_road }
import ../state/copying { Copier }

with test_tabs

fn keys_of_own(tab: BrowserTab) -> List<Text> {
  all_stored(tab).filter((key, text) => "{key} {text else ""}".contains("made")).keys()
}

test "a copied link has the crossing and its title, and none of the play" {
  set_time_limit(120s)
  title = "Sel & sable #1 <é> 100% 🐪"
  tab = open_game()
  tab.visit(link_to(title, salt_road))
  blow(tab, "west")
  tab.click("Crossings")
  tab.click("Copy link")
  expect tab.is_visible("The link is copied.") and tab.count(css("textarea")) == 0
  address = tab.copied() else panic("nothing was copied")
  expect address.starts_with("http") and address.ends_with(link_to(title, salt_road))

  friend = open_game(browser: "friend")
  friend.visit("/#{address.cut('#').1 else ""}")
  expect open_title(friend) == title and supplies(friend) == ["3 of 3", "0 of 3", "0 · par 4"]
}

data Refusing {}

Refusing is Copier {
  fn put(self, _text: Str) -> Copier.put { :refused }
}

test "a link that the browser won't copy is shown" with test_tabs, Copier = Refusing {} {
  tab = open_game()
  tab.visit(link_to("Salt", salt_road))
  tab.click("Crossings")
  tab.click("Copy link")
  expect tab.value("Link").ends_with(link_to("Salt", salt_road)) and tab.is_focused("Link")
  expect tab.is_visible("This browser wouldn't copy the link, so here it is.")
}

test "removing asks first, takes the journey and the record, and opens The First Knot" {
  set_time_limit(180s)
  tab = open_game()
  blow(tab, "east")
  tab.visit(link_to("Salt", salt_road))
  blow(tab, "north north west south")
  tab.click("Cross again")
  blow(tab, "north")
  remove(tab, "Salt", answer: "Cancel")
  expect yours(tab) == ["par 4, Salt, 1 wind used, 3 stars"] and keys_of_own(tab).size == 4

  remove(tab, "Salt")
  expect open_title(tab) == "The First Knot" and supplies(tab)[2] == "1 · par 3"
  expect yours(tab) == [] and keys_of_own(tab) == []
  tab.reload()
  expect open_title(tab) == "The First Knot" and yours(tab) == []
  tab.visit(link_to("Sent", salt_road))
  expect supplies(tab)[2] == "0 · par 4" and yours(tab) == ["par 4, Sent, 0 stars"]
}

test "a crossing that's removed in one tab leaves the other, and nothing of it comes back" {
  set_time_limit(120s)
  (first, second) = (open_game(), open_game())
  choose(first, "Hare and Tortoise")
  second.visit(link_to("Salt", salt_road))
  second.click("Blow north")
  remove(first, "Salt")
  expect open_title(first) == "Hare and Tortoise" and open_title(second) == "The First Knot"
  expect keys_of_own(first) == [] and yours(second) == []
}

test "a tab that missed a removal saves no journey and no record" {
  set_time_limit(120s)
  tab = open_game()
  tab.visit(link_to("Salt", salt_road))
  for key in keys_of_own(tab) { tab.store(:local, key, none, is_heard: false) }
  blow(tab, "north")
  expect keys_of_own(tab) == []
  blow(tab, "north west south")
  expect keys_of_own(tab) == []
}

test "tabs that add at once keep both, and damage to one crossing costs only itself" {
  set_time_limit(240s)
  (first, second, third) = (open_game(), open_game(), open_game())
  blow(first, "east")
  third.click("Crossings")
  first.visit(link_to("Salt", salt_road))
  [salt_key] = first.stored_keys(:local).filter(it => it.starts_with("crossing ")) else panic("one")
  second.visit(link_to("Knot", chapters[0].crossing))
  expect third.texts(css("#yours strong")) == ["Knot", "Salt"]
  blow(first, "north")
  blow(second, "north south east")
  first.close()
  third.close()

  before = all_stored(second)
  sound = second.stored(:local, salt_key) else panic("it wasn't saved")
  another = "\{\"rank\":1,\"link\":\"{link_to("Salt", chapters[1].crossing)[2..]}\"}"
  for damage in ["", "null", "\{}", sound[..60], sound.replace("WzQ3", "WzU3"), another] {
    second.store(:local, salt_key, damage)
    second.reload()
    expect yours(second) == ["par 3, Knot, 3 stars"]
    for key, text in before { expect key == salt_key or second.stored(:local, key) == text }
  }

  // Its link mends it.
  second.visit(link_to("Salt", salt_road))
  expect supplies(second)[2] == "1 · par 4"
}

test "a crossing that the browser won't save lasts for the visit, and its next move saves it" {
  set_time_limit(120s)
  tab = open_game()
  tab.set_storage_full(true)
  tab.visit(link_to("Salt", salt_road))
  tab.press("up")
  choose(tab, "The First Knot")
  choose(tab, "Salt")
  expect yours(tab) == ["par 4, Salt, 1 wind used, 0 stars"]
  tab.click("Crossings")
  expect tab.is_visible(css("#unkept"))
  tab.click("Close")

  tab.set_storage_full(false)
  tab.press("up")
  tab.click("Crossings")
  expect not tab.is_visible(css("#unkept"))
  tab.reload()
  expect open_title(tab) == "Salt" and supplies(tab)[2] == "2 · par 4"
}
