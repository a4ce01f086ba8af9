// Each crossing keeps its own unfinished journey.
import test_tabs
import ./player { blow, choose, open_game, supplies }

with test_tabs

test "a journey outlasts a look at another crossing and a reload, and Undo steps back through it" {
  tab = open_game()
  choose(tab, "The Last Wind")
  blow(tab, "west west south")
  choose(tab, "Hare and Tortoise")
  blow(tab, "east south")
  tab.reload()
  expect tab.is_visible("Hare and Tortoise") and supplies(tab) == ["4 of 6", "2 of 4", "2 · par 4"]
  choose(tab, "The Last Wind")
  expect supplies(tab) == ["2 of 2", "2 of 9", "3 · par 10"]
  tab.click("Undo")
  tab.click("Undo")
  expect supplies(tab) == ["1 of 2", "1 of 9", "1 · par 10"]
}
