// The bag, with a button on each side for the wind that blows that way.
import browser
import icons { Icon }
import ../rules/grid { Wind }
import ../state/animation
import ../state/cues
import ../state/game

// The wind whose button lost the focus to nothing on the page, as it does when the tab is left. If
// it gets the focus back before any key is pressed, that's the browser's doing and not the
// player's.
var left_focused: Wind? = none

pub fn hear_key() { @left_focused = none }

pub view Winds() {
  <div class="winds" role="group" aria-label="The bag of winds">
    for wind in Wind.all { <WindButton wind={wind}/> }
    <Bag/>
  </div>
}

view WindButton(wind: Wind) {
  live left = game.journey.now.bag.count(wind)
  var is_pointed_at = false

  fn stop_aiming() {
    if cues.aimed == wind { cues.aim(none) }
  }

  fn lose_focus(next: EventTarget?) {
    @left_focused = if next is none { wind } else { none }
    stop_aiming()
  }

  <button
    class="plain to-{wind.name}"
    aria-label="Blow {wind.name}"
    aria-describedby="left-{wind.name}"
    disabled={not game.journey.allows(wind)}
    class.aimed={cues.aimed == wind}
    on.click={game.release(wind)}
    on.pointerenter={
      @is_pointed_at = true
      cues.aim(wind)
    }
    on.pointermove={if animation.acting is none { cues.aim(wind) }}
    on.pointerleave={
      @is_pointed_at = false
      stop_aiming()
    }
    on.focus={if @left_focused != wind or @is_pointed_at { cues.aim(wind) }}
    on.blur={lose_focus(browser.event_of(event.handle)?.as<FocusEvent>()?.related_target)}
  >
    <span class="arrow"><Icon name={icons.arrow_big_up_dash}/></span>
    <strong>{wind.name}</strong>
    <small id="left-{wind.name}">"{@left} left"</small>
  </button>
}

view Bag() {
  <svg class="bag" viewBox="0 0 80 80" aria-hidden="true" stroke-linecap="round">
    <path
      d="M33 24L26 8Q33 12 40 7Q47 12 54 8L47 24C74 36 78 76 40 76C2 76 6 36 33 24Z"
      fill="#a8643c"
    />
    <path d="M47 24C74 36 78 76 40 76C64 68 62 40 44 25Z" fill="#84472f"/>
    <path d="M31 24H49q10 0 13 8" fill="none" stroke="#efc263" stroke-width="4"/>
    <path
      d="M24 48H42a5 5 0 1 0-5-6M21 55H52a5 5 0 1 0-4-7M27 62H41a4 4 0 1 1-3 6"
      fill="none"
      stroke="#dff6ff"
      stroke-width="2.5"
    />
  </svg>
}
