// Going between the workshop and the game. On a phone the player may have scrolled down, so each
// of these goes back to the top.
import ../state/trial
import ../state/workshop

pub fn keep_draft() {
  workshop.keep()
  scroll_to_top()
}

pub fn try_draft() {
  workshop.try_out()
  scroll_to_top()
}

// The focus goes back to "Try it", where it was before the trial.
pub fn back_to_workshop() {
  trial.leave()
  scroll_to_top()
  Window.focus("try")
}

fn scroll_to_top() { Window.scroll("html", 0, 0) }
