// The canvas. Dragging across it aims a wind, and letting go releases that.
import browser
import ../picture/brush { Pen }
import ../picture/layout
import ../picture/picture
import ../rules/grid { Wind }
import ../rules/words
import ../state/animation
import ../state/cues
import ../state/game
import ./caption { Caption }

// Gives the canvas a pixel for each of the screen's, so that its lines are sharp.
fn fit(canvas: HTMLCanvasElement) {
  pixels = F64(canvas.client_width) * window.device_pixel_ratio
  width = pixels.to_int_clamped(200, 2000)
  height = (F64(width) * layout.height / layout.width).to_int_clamped()
  if canvas.width != width { canvas.width = width }
  if canvas.height != height { canvas.height = height }
}

pub fn keep_painted(canvas: HTMLCanvasElement, paint: fn(Pen, F64)) {
  pen = canvas.get_context("2d") else return
  var seconds = 0.0
  loop {
    fit(canvas)
    paint(pen, seconds)
    now = await Window.next_frame()
    if not animation.prefers_stillness() { seconds = now / 1000.0 }
  }
}

fn paint_game(pen: Pen, seconds: F64) {
  picture.paint(pen, game.journey, animation.acting, game.foreseen, seconds)
}

// Where a pointer went down, in the screen's pixels.
data Grip { pointer: Int, x: F64, y: F64 }

const shortest_drag = 24.0

fn Grip.wind_toward(self, x: F64, y: F64) -> Wind? {
  (dx, dy) = (x - @x, y - @y)
  if dx.hypot(dy) < shortest_drag { return none }
  if dx.abs() > dy.abs() {
    return if dx > 0.0 { :east } else { :west }
  }

  if dy > 0.0 { :south } else { :north }
}

var grip: Grip? = none

fn grip_of(event: PointerEvent) -> Grip? {
  if @grip?.pointer == event.id { @grip } else { none }
}

fn take_hold(event: PointerEvent) {
  if event.button != 0 { return }
  @grip = Grip { pointer: event.id, x: event.x, y: event.y }
  cues.aim(none)
}

fn drag(event: PointerEvent) {
  if grip_of(event) is some(held) { cues.aim(held.wind_toward(event.x, event.y)) }
}

// A key may have changed the aim since the pointer last moved, and then nothing is released.
fn let_go(event: PointerEvent) {
  held = grip_of(event) else return
  aimed = copy cues.aimed
  cancel_aim()
  if held.wind_toward(event.x, event.y) is some(wind) and wind == aimed { game.release(wind) }
}

// A button that comes up in another tab or window is never reported.
task drop_grip {
  loop {
    await Window.wait_for(["blur"])
    if @grip is not none { cancel_aim() }
  }
}

pub fn cancel_aim() {
  @grip = none
  cues.aim(none)
}

pub view Desert() {
  <canvas
    role="img"
    aria-label="The desert"
    on.mount={await keep_painted(element, paint_game)}
    on.pointerdown={take_hold(event)}
    on.pointermove={drag(event)}
    on.pointerup={let_go(event)}
    on.pointercancel={cancel_aim()}
  ></canvas>

  // An ending's card may stand in the sky.
  <Caption aria-live="polite" is_sky_taken={game.journey.fate() != :traveling}>
    if game.foreseen is some(day) {
      <p id="prediction">{words.prediction(game.journey.crossing, day)}</p>
    } else if cues.aimed is some(wind) and not game.journey.now.bag.has(wind) {
      <p id="prediction">"The bag has no wind that blows {wind.name}."</p>
    }
  </Caption>
}
