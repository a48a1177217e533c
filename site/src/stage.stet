// The canvas, and the loop that keeps it drawn.
import browser
import ./drawing/paint { Pen }
import ./drawing/scene
import ./park
import ./rules/camera { Camera, Frame }

// The camera closes about two thirds of the way to where it's wanted in this many seconds.
const camera_lag = 0.25

pub view Stage() {
  <div class="stage">
    <canvas role="img" aria-label="The coaster" on.mount={await animate(element)}></canvas>
  </div>
}

fn animate(canvas: HTMLCanvasElement) {
  pen = canvas.get_context("2d") else return
  var eye: Camera? = none, last_frame = await Window.next_frame()
  loop {
    now = await Window.next_frame()
    is_calm = Window.matches_media("(prefers-reduced-motion: reduce)")
    wanted = camera.overview(fit(canvas, pen), park.layout)
    share = if is_calm { 1.0 } else { 1.0 - ((last_frame - now) / 1000.0 / camera_lag).exp() }
    moved = (eye else wanted).toward(wanted, share)
    scene.draw(pen, moved, park.layout, if is_calm { 0.0 } else { now / 1000.0 })
    eye = moved
    last_frame = now
  }
}

// Gives the canvas a pixel for each of the screen's, and scales the pen to draw in the page's.
fn fit(canvas: HTMLCanvasElement, pen: Pen) -> Frame {
  frame = Frame {
    width: F64(max(canvas.client_width, 1)),
    height: F64(max(canvas.client_height, 1)),
  }

  ratio = min(window.device_pixel_ratio, 2.0)
  width = (frame.width * ratio).round().to_int_clamped()
  height = (frame.height * ratio).round().to_int_clamped()
  if canvas.width != width { canvas.width = width }
  if canvas.height != height { canvas.height = height }
  pen.set_transform(ratio, 0, 0, ratio, 0, 0)
  frame
}
