// What the page tests do and see.
import test_tabs { BrowserTab, css, in_row, open_blank_tab, wait }
import ../../rules/crossing { Crossing }
import ../../rules/link

// Every frame is really painted, so the tests ask for few of them.
pub fn open_game(
  time_zone: Str = "UTC",
  has_touch: Bool = false,
  browser: Str = "tab",
) -> BrowserTab {
  tab = open_blank_tab(browser)
  tab.set_frame_rate(4)
  tab.set_time_zone(time_zone)
  if has_touch { tab.add_touch_screen() }
  tab.visit("/")
  tab
}

pub fn choose(tab: BrowserTab, title: Str) {
  tab.click("Crossings")
  tab.click(css("dialog strong", text: title))
}

pub fn link_to(title: Str, crossing: Crossing) -> Text { "/#{link.write(title, crossing)}" }

pub fn open_title(tab: BrowserTab) -> Text { tab.texts(css("hgroup h2")).join("") }

// Each row under "Your crossings", with its stars.
pub fn yours(tab: BrowserTab) -> List<Text> {
  tab.click("Crossings")
  rows = List.filled_by(tab.count(css("#yours li")), i => {
    row = "#yours li:nth-child({i + 1})"
    words = tab.texts(css("{row} :is(strong, small, .used)")).join(", ")
    "{words}, {tab.count(css("{row} .earned"))} stars"
  })

  tab.click("Close")
  rows
}

pub fn remove(tab: BrowserTab, title: Str, answer: Str = "Remove") {
  tab.click("Crossings")
  tab.click(in_row(title, "Remove"))
  tab.click(css("dialog.confirm button", text: answer))
  tab.click("Close")
}

pub fn all_stored(tab: BrowserTab) -> Map<Text, Text?> {
  Map.of(tab.stored_keys(:local), key => (key, tab.stored(:local, key)))
}

// Releases each wind in a list such as "north east", and waits for the last day to end.
pub fn blow(tab: BrowserTab, winds: Str) {
  for wind in winds.words() { tab.click("Blow {wind}") }
  wait(3500ms)
}

// The water, the stages and the winds used.
pub fn supplies(tab: BrowserTab) -> List<Text> { tab.texts(css("#water, #stages, #used")) }

pub fn narration(tab: BrowserTab) -> Text { tab.texts(css("#narrator")).join("") }

pub fn in_words(tab: BrowserTab) -> List<Text> { tab.texts(css("#survey li")) }

// The stars that the list of crossings shows for each chapter.
pub fn stars_by_crossing(tab: BrowserTab) -> Text {
  tab.click("Crossings")
  stars = List.filled_by(12, i => "{tab.count(css("dialog li:nth-child({i + 1}) .earned"))}")
  tab.click("Close")
  stars.join(" ")
}

// The caption and the winds used of each journey in the open list.
pub fn listed_journeys(tab: BrowserTab) -> List<Text> {
  tab.texts(css("dialog button:has(.used) :is(small, .used)")).chunks(2).map(it => it.join(": "))
}
