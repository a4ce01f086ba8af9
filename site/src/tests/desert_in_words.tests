// The desert in words.
import test_tabs { css, role }
import ./helpers/player { blow, choose, in_words, open_game }

with test_tabs

test "the words give the position at the outset, after each wind, and after Undo" {
  set_time_limit(120s)
  outset: List<Text> = [
    "The caravan is at (2, 7).",
    "The next stage is at (2, 6), (2, 5) and (3, 5).",
    "Stage 2 is at (4, 5), (5, 5) and (5, 4).",
    "Stage 3 is at (6, 4) and (7, 4).",
    "Stage 4 is at (7, 3), (7, 2) and (7, 1).",
    "The well at (4, 4), beside the camp at (5, 4), is buried.",
    "A dune of size 2 is at (7, 2).",
    "A dune of size 3 is at (5, 3).",
    "A dune of size 1 is at (4, 4).",
    "A dune of size 3 is at (6, 4).",
    "A dune of size 2 is at (1, 5).",
    "A dune of size 1 is at (3, 5).",
    "A dune of size 4 is at (5, 5).",
  ]
  tab = open_game()
  choose(tab, "The Widow's Well")
  expect in_words(tab) == outset

  // A forecast isn't the position.
  tab.hover("Blow north")
  expect in_words(tab) == outset

  // The words don't wait for the day to be acted out.
  tab.click("Blow north")
  tab.click("Blow east")
  expect in_words(tab) == [
    "The caravan is at (5, 4).",
    "The next stage is at (6, 4) and (7, 4).",
    "Stage 4 is at (7, 3), (7, 2) and (7, 1).",
    "The well at (4, 4), beside the camp at (5, 4), is uncovered.",
    "A dune of size 1 is at (7, 1).",
    "A dune of size 4 is at (6, 2).",
    "A dune of size 2 is at (3, 3).",
    "A dune of size 3 is at (7, 3).",
    "A dune of size 4 is at (6, 4).",
    "A dune of size 2 is at (1, 7).",
  ]
  tab.click("Undo")
  tab.click("Undo")
  expect in_words(tab) == outset

  blow(tab, "north east north west")
  expect in_words(tab)[..2] == ["The caravan is at (7, 1).", "No stage is left to walk."]
}

test "the words give every well, and a screen reader can find them but isn't made to hear them" {
  set_time_limit(120s)
  tab = open_game()
  choose(tab, "The Last Wind")
  tab.click("Blow south")
  expect in_words(tab).filter(it => it.starts_with("The well")) == [
    "The well at (3, 7), beside the camp at (3, 6), is uncovered.",
    "The well at (2, 2), beside the camp at (2, 3), is uncovered.",
    "The well at (7, 5), beside the camp at (7, 4), is uncovered.",
    "The well at (5, 3), beside the camp at (5, 2), is buried.",
  ]
  expect tab.count(role(:region, "The desert in words")) == 1
  live_region = ":is([aria-live], [role=status], [role=alert], [role=log])"
  expect tab.count(css("{live_region} #survey, #survey{live_region}, #survey {live_region}")) == 0
  expect tab.count(css("{live_region} #prediction, #narrator{live_region}")) > 0
}
