// The canvas. Dragging across it aims a wind, and letting go releases that.
import browser
import ../picture/brush { Pen }
import ../picture/layout
import ../picture/picture
import ../rules/words
import ../state/animation
import ../state/cues
import ../state/game
import ./aiming
import ./caption { Caption }

// Gives the canvas a pixel for each of the screen's, so that its lines are sharp.
fn fit(canvas: HTMLCanvasElement) {
  pixels = F64(canvas.client_width) * window.device_pixel_ratio
  width = pixels.to_int_clamped(200, 2000)
  height = (F64(width) * layout.height / layout.width).to_int_clamped()
  if canvas.width != width { canvas.width = width }
  if canvas.height != height { canvas.height = height }
}

pub fn keep_painted(canvas: HTMLCanvasElement, paint: fn(Pen, F64)) {
  pen = canvas.get_context("2d") else return
  var seconds = 0.0
  loop {
    fit(canvas)
    paint(pen, seconds)
    now = await Window.next_frame()
    if not animation.prefers_stillness() { seconds = now / 1000.0 }
  }
}

fn paint_game(pen: Pen, seconds: F64) {
  picture.paint(pen, game.journey, animation.acting, game.foreseen, seconds)
}

pub view Desert() {
  <canvas
    role="img"
    aria-label="The desert"
    on.mount={await keep_painted(element, paint_game)}
    on.pointerdown={aiming.take_hold(event)}
    on.pointermove={aiming.drag(event)}
    on.pointerup={aiming.let_go(event)}
    on.pointercancel={aiming.cancel()}
  ></canvas>

  // An ending's card may stand in the sky.
  <Caption aria-live="polite" is_sky_taken={game.journey.fate() != :traveling}>
    if game.foreseen is some(day) {
      <p id="prediction">{words.prediction(game.journey.crossing, day)}</p>
    } else if cues.aimed is some(wind) and not game.journey.now.bag.has(wind) {
      <p id="prediction">"The bag has no wind that blows {wind.name}."</p>
    }
  </Caption>
}
