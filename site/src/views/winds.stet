// The bag, with a button on each side for the wind that blows that way.
import browser
import icons { Icon }
import ../rules/grid { Wind }
import ../state/cues
import ../state/game
import ./aiming

pub view Winds() {
  <div class="winds" role="group" aria-label="The bag of winds">
    for wind in Wind.all { <WindButton wind={wind}/> }
    <Bag/>
  </div>
}

view WindButton(wind: Wind) {
  live left = game.journey.now.bag.count(wind)
  live aim = aiming.wind_button(wind)

  <button
    class="plain to-{wind.name}"
    aria-label="Blow {wind.name}"
    aria-describedby="left-{wind.name}"
    disabled={not game.journey.allows(wind)}
    class.aimed={cues.aimed == wind}
    on.click={game.release(wind)}
    on.pointerenter={@aim.pointer_enters()}
    on.pointermove={@aim.pointer_moves()}
    on.pointerleave={@aim.pointer_leaves()}
    on.focus={@aim.gains_focus()}
    on.blur={@aim.loses_focus(browser.event_of(event.handle)?.as<FocusEvent>()?.related_target)}
  >
    <span class="arrow"><Icon name={icons.arrow_big_up_dash}/></span>
    <strong>{wind.name}</strong>
    <small id="left-{wind.name}">"{@left} left"</small>
  </button>
}

view Bag() {
  <svg class="bag" viewBox="0 0 80 80" aria-hidden="true" stroke-linecap="round">
    <path
      d="M33 24L26 8Q33 12 40 7Q47 12 54 8L47 24C74 36 78 76 40 76C2 76 6 36 33 24Z"
      fill="#a8643c"
    />
    <path d="M47 24C74 36 78 76 40 76C64 68 62 40 44 25Z" fill="#84472f"/>
    <path d="M31 24H49q10 0 13 8" fill="none" stroke="#efc263" stroke-width="4"/>
    <path
      d="M24 48H42a5 5 0 1 0-5-6M21 55H52a5 5 0 1 0-4-7M27 62H41a4 4 0 1 1-3 6"
      fill="none"
      stroke="#dff6ff"
      stroke-width="2.5"
    />
  </svg>
}
