// The canvas, and the loop that keeps it drawn.
import browser
import ./drawing/paint { Pen }
import ./drawing/scene { Scene }
import ./park
import ./queue
import ./rules/camera { Camera, Frame }
import ./rules/wording

// The camera closes about two thirds of the way to where it's wanted in this many seconds.
const camera_lag = 0.25

pub view Stage() {
  live description = wording.description(park.layout)
  live caption = wording.caption(park.car)

  // The button is about to go, and shouldn't take the focus with it.
  fn skip() {
    park.skip_to_end()
    Window.focus("ride")
  }

  <div class="stage">
    <canvas role="img" aria-label={@description} on.mount={await animate(element)}></canvas>
    if park.is_moving {
      <div class="dashboard">
        <p class="speed">{@caption}</p>
        <button class="small" on.click={skip()}>"Skip to the end"</button>
      </div>
    }
  </div>
}

fn animate(canvas: HTMLCanvasElement) {
  pen = canvas.get_context("2d") else return
  var eye: Camera? = none, last_frame = await Window.next_frame()
  loop {
    now = await Window.next_frame()
    is_calm = Window.matches_media("(prefers-reduced-motion: reduce)")
    wanted = aim(fit(canvas, pen), is_calm)
    share = if is_calm { 1.0 } else { 1.0 - ((last_frame - now) / 1000.0 / camera_lag).exp() }
    moved = (eye else wanted).toward(wanted, share)
    current_scene().draw(pen, moved, park.layout, if is_calm { 0.0 } else { now / 1000.0 })
    eye = moved
    last_frame = now
  }
}

fn current_scene() -> Scene {
  var shown = match park.trip {
    some(trip) => Scene.during(trip, park.seconds, queue.rider.face)
    none => Scene { face: queue.rider.face }
  }

  if park.shows_reach { shown.reach_end = F64.infinity() }
  shown
}

// The camera follows the car until the verdict, looking a little ahead of it.
fn aim(frame: Frame, is_calm: Bool) -> Camera {
  if park.is_moving and park.finished is none and not is_calm {
    camera.close_up(frame, park.layout, park.car.place + 1.0)
  } else {
    camera.overview(frame, park.layout)
  }
}

// Gives the canvas a pixel for each of the screen's, and scales the pen to draw in the page's.
fn fit(canvas: HTMLCanvasElement, pen: Pen) -> Frame {
  frame = Frame {
    width: F64(max(canvas.client_width, 1)),
    height: F64(max(canvas.client_height, 1)),
  }

  ratio = min(window.device_pixel_ratio, 2.0)
  width = (frame.width * ratio).round().to_int_clamped()
  height = (frame.height * ratio).round().to_int_clamped()
  if canvas.width != width { canvas.width = width }
  if canvas.height != height { canvas.height = height }
  pen.set_transform(ratio, 0, 0, ratio, 0, 0)
  frame
}
