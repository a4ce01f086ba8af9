// How the pointer and the focus aim a wind: by a drag across the desert, or on the wind's button.
import browser
import ../rules/grid { Wind }
import ../state/animation
import ../state/cues
import ../state/game

// Where a pointer went down, in the screen's pixels.
data Grip { pointer: Int, x: F64, y: F64 }

const shortest_drag = 24.0

fn Grip.wind_toward(self, x: F64, y: F64) -> Wind? {
  (dx, dy) = (x - @x, y - @y)
  if dx.hypot(dy) < shortest_drag { return none }
  if dx.abs() > dy.abs() {
    return if dx > 0.0 { :east } else { :west }
  }

  if dy > 0.0 { :south } else { :north }
}

var grip: Grip? = none

fn grip_of(event: PointerEvent) -> Grip? {
  if @grip?.pointer == event.id { @grip } else { none }
}

pub fn take_hold(event: PointerEvent) {
  if event.button != 0 { return }
  @grip = Grip { pointer: event.id, x: event.x, y: event.y }
  cues.aim(none)
}

pub fn drag(event: PointerEvent) {
  if grip_of(event) is some(held) { cues.aim(held.wind_toward(event.x, event.y)) }
}

// A key may have changed the aim since the pointer last moved, and then nothing is released.
pub fn let_go(event: PointerEvent) {
  held = grip_of(event) else return
  aimed = copy cues.aimed
  cancel()
  if held.wind_toward(event.x, event.y) is some(wind) and wind == aimed { game.release(wind) }
}

// A button that comes up in another tab or window is never reported.
task drop_grip {
  loop {
    await Window.wait_for(["blur"])
    if @grip is not none { cancel() }
  }
}

pub fn cancel() {
  @grip = none
  cues.aim(none)
}

// The wind whose button lost the focus to nothing on the page, as it does when the tab is left. If
// it gets the focus back before any key is pressed, that's the browser's doing and not the
// player's.
var left_focused: Wind? = none

pub fn let_next_focus_aim() { @left_focused = none }

// A wind's button aims it when the pointer or the focus comes to it, and until either leaves.
pub helper wind_button(wind: Wind) {
  var is_pointed_at = false

  pub fn pointer_enters() {
    @is_pointed_at = true
    cues.aim(wind)
  }

  pub fn pointer_moves() {
    if animation.acting is none { cues.aim(wind) }
  }

  pub fn pointer_leaves() {
    @is_pointed_at = false
    stop_aiming()
  }

  pub fn gains_focus() {
    if @left_focused != wind or @is_pointed_at { cues.aim(wind) }
  }

  pub fn loses_focus(next: EventTarget?) {
    @left_focused = if next is none { wind } else { none }
    stop_aiming()
  }

  fn stop_aiming() {
    if cues.aimed == wind { cues.aim(none) }
  }
}
