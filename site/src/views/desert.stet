// The game's picture, with the words of a forecast in its sky.
import ../rules/words
import ../state/cues
import ../state/game
import ./aiming
import ./canvas { Canvas }
import ./caption { Caption }

pub view Desert() {
  <Canvas
    subject={:game}
    class="desert"
    role="img"
    aria-label="The desert"
    on.pointerdown={aiming.take_hold(event)}
    on.pointermove={aiming.drag(event)}
    on.pointerup={aiming.let_go(event)}
    on.pointercancel={aiming.cancel()}
  />

  // An ending's card may stand in the sky.
  <Caption aria-live="polite" is_sky_taken={game.journey.fate() != :traveling}>
    if game.foreseen is some(day) {
      <p id="prediction">{words.prediction(game.journey.crossing, day)}</p>
    } else if cues.aimed is some(wind) and not game.journey.now.bag.has(wind) {
      <p id="prediction">"The bag has no wind that blows {wind.name}."</p>
    }
  </Caption>
}
