import test_tabs { css, wait }
import ./player { blow, open_game, painted_row }

with test_tabs

test "a wind comes out of the bag, and moves the dunes on the canvas" {
  tab = open_game()
  wait(500ms)
  expect [1, 4].map(row => painted_row(tab, row)) == ["...G....", "..GGG..."]
  blow(tab, "east")
  expect [1, 4].map(row => painted_row(tab, row)) == ["....G...", "...GGG.."]
  expect tab.texts(css(".winds small")) == ["3 left", "2 left", "3 left", "3 left"]
}
