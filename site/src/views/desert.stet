// The canvas.
import browser
import ../picture/layout
import ../picture/picture
import ../state/game

// Gives the canvas a pixel for each of the screen's, so that its lines are sharp.
fn fit(canvas: HTMLCanvasElement) {
  pixels = F64(canvas.client_width) * window.device_pixel_ratio
  width = pixels.to_int_clamped(200, 2000)
  if canvas.width == width { return }
  canvas.width = width
  canvas.height = (F64(width) * layout.height / layout.width).to_int_clamped()
}

fn keep_painted(canvas: HTMLCanvasElement) {
  pen = canvas.get_context("2d") else return
  var seconds = 0.0
  loop {
    fit(canvas)
    picture.paint(pen, game.journey, game.acting, seconds)
    now = await Window.next_frame()
    if not game.prefers_stillness() { seconds = now / 1000.0 }
  }
}

pub view Desert() {
  <canvas role="img" aria-label="The desert" on.mount={await keep_painted(element)}></canvas>
}
