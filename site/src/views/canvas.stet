// The canvas of the game's picture or the draft's, which is painted afresh in every frame.
import browser
import ../picture/layout
import ../picture/picture
import ../state/animation
import ../state/game
import ../state/workshop

pub type Subject = game | draft

pub view Canvas(subject: Subject, ...canvas) {
  <canvas on.mount={await keep_painted(element, subject)} ...></canvas>
}

fn keep_painted(canvas: HTMLCanvasElement, subject: Subject) {
  pen = canvas.get_context("2d") else return
  var seconds = 0.0
  loop {
    fit(canvas)
    match subject {
      :game => picture.paint(pen, game.journey, animation.acting, game.foreseen, seconds)
      :draft => picture.paint_draft(pen, workshop.draft, seconds)
    }

    now = await Window.next_frame()
    if not animation.prefers_stillness() { seconds = now / 1000.0 }
  }
}

// Gives the canvas a pixel for each of the screen's, so that its lines are sharp.
fn fit(canvas: HTMLCanvasElement) {
  pixels = F64(canvas.client_width) * window.device_pixel_ratio
  width = pixels.to_int_clamped(200, 2000)
  height = (F64(width) * layout.height / layout.width).to_int_clamped()
  if canvas.width != width { canvas.width = width }
  if canvas.height != height { canvas.height = height }
}
