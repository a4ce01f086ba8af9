// What the tests of the workshop do and see. Squares count from 1, as they do on the page.
import test_tabs { BrowserTab, becomes_true, css }
import ../../rules/examples { salt_road }
import ./player { link_to }

pub fn square(column: Int, row: Int) -> Text { css("#square-{column}-{row}") }

// `how` is one of the list's buttons.
pub fn start_draft(tab: BrowserTab, how: Str = "Copy the open crossing") {
  tab.click("Crossings")
  tab.click(how)
}

pub fn mark(tab: BrowserTab, tool: Str, column: Int, row: Int) {
  tab.click(tool)
  tab.click(square(column, row))
}

pub fn heap(tab: BrowserTab, size: Int, column: Int, row: Int) {
  tab.type("Dune size", "{size}")
  mark(tab, "Dune", column, row)
}

pub fn report(tab: BrowserTab) -> Text { tab.texts(css("#report")).join("") }

// It's waited for, but for no more than two seconds.
pub fn verdict(tab: BrowserTab) -> Text {
  expect becomes_true(2s, () => tab.attribute(css("#verdict"), "aria-busy") != "true")
  tab.texts(css("#verdict p")).join(" ")
}

pub fn keep_as(tab: BrowserTab, title: Str) {
  tab.type("Title", title)
  expect verdict(tab).starts_with("Par ")
  tab.click("Keep")
}

pub fn try_it(tab: BrowserTab) {
  expect verdict(tab).starts_with("Par ")
  tab.click("Try it")
}

pub fn go_back(tab: BrowserTab) {
  tab.click(css("header button", text: "Back to the workshop"))
}

// The winds clockwise from north, and then the waterskins.
pub fn counts(tab: BrowserTab) -> Text {
  winds = ["north", "east", "south", "west"].map(wind => tab.value("Winds to the {wind}"))
  "{winds.join(" ")} {tab.value("Waterskins")}"
}

pub fn press(tab: BrowserTab, keys: Str) {
  for key in keys.words() { tab.press(key) }
}

// These two start from a blank draft.
pub fn make_salt_road_by_keys(tab: BrowserTab) {
  press(tab, "right right right r up r 4 up r c right r up r 3 up r c up r up r")
  press(tab, "left left 2 left down down 1 right right right right w down 3")

  // Tab passes the tools and the buttons, and selects the title.
  tab_to(tab, "Title")
  for letter in "The Salt Road".chars {
    tab.press(if letter == ' ' { "space" } else { "{letter}" })
  }

  press(tab, "tab up tab up up tab up up tab up up")
}

pub fn tab_to(tab: BrowserTab, target: Str) {
  for _ in 0..40 {
    if tab.is_focused(target) { return }
    tab.press("tab")
  }

  panic("Tab never reaches it")
}

pub fn press_button(tab: BrowserTab, target: Str) {
  tab_to(tab, target)
  tab.press("enter")
}

pub fn make_salt_road_by_touch(tab: BrowserTab) {
  for (column, row) in [(4, 7), (4, 6), (4, 5), (5, 5), (5, 4), (5, 3), (5, 2), (5, 1)] {
    tab.tap(square(column, row))
  }

  tab.tap("Camp")
  for (column, row) in [(4, 5), (5, 3), (5, 1)] { tab.tap(square(column, row)) }
  tab.tap("Well")
  tab.tap(square(6, 3))
  tab.tap("Dune")
  for (size, column, row) in [(1, 2, 3), (2, 3, 1), (4, 4, 6), (3, 5, 4), (3, 6, 4)] {
    tab.type("Dune size", "{size}")
    tab.tap(square(column, row))
  }

  tab.type("Title", "The Salt Road")
  tab.type("Winds to the north", "2")
  for wind in ["east", "south", "west"] { tab.type("Winds to the {wind}", "1") }
}

// These two leave The Salt Road in the workshop. Only the copy has it among "Your crossings" too.
pub fn draw_salt_road(tab: BrowserTab) {
  start_draft(tab, "Start a blank draft")
  make_salt_road_by_touch(tab)
}

pub fn copy_salt_road(tab: BrowserTab, title: Str = "Salt") {
  tab.visit(link_to(title, salt_road))
  start_draft(tab)
}

pub const salt_road_in_words: List<Text> = [
  "The caravan is at (4, 7).",
  "The next stage is at (4, 6) and (4, 5).",
  "Stage 2 is at (5, 5), (5, 4) and (5, 3).",
  "Stage 3 is at (5, 2) and (5, 1).",
  "The well at (6, 3), beside the camp at (5, 3), is uncovered.",
  "A dune of size 2 is at (3, 1).",
  "A dune of size 1 is at (2, 3).",
  "A dune of size 3 is at (5, 4).",
  "A dune of size 3 is at (6, 4).",
  "A dune of size 4 is at (4, 6).",
]
