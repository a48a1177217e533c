// The canvas, and the loop that keeps it drawn.
import browser
import ./drawing/paint { Pen }
import ./drawing/scene { Scene }
import ./park
import ./queue
import ./rules/camera { Camera, Frame }
import ./rules/wording

// The camera closes about two thirds of the way to where it's wanted in this many seconds.
const camera_lag = 0.25

pub view Stage() {
  live description = wording.description(park.layout)
  live caption = wording.caption(park.car)

  // The button is about to go, and shouldn't take the focus with it.
  fn skip() {
    park.skip_to_end()
    Window.focus("ride")
  }

  <div id="stage" class="stage">
    <canvas role="img" aria-label={@description} on.mount={await animate(element)}></canvas>
    if park.is_moving {
      <div class="dashboard">
        <p class="speed">{@caption}</p>
        <button class="small" on.click={skip()}>"Skip to the end"</button>
      </div>
    }
  </div>
}

// For someone who has asked for less motion, nothing moves but the car.
fn animate(canvas: HTMLCanvasElement) {
  pen = canvas.get_context("2d") else return
  var eye: Camera? = none, clock = 0.0, seconds_pleased = 0.0
  var last_frame = await Window.next_frame()
  loop {
    now = await Window.next_frame()
    is_calm = Window.matches_media("(prefers-reduced-motion: reduce)")
    elapsed = if is_calm { 0.0 } else { (now - last_frame) / 1000.0 }
    last_frame = now
    clock += elapsed
    seconds_pleased = if park.is_pleased { seconds_pleased + elapsed } else { 0.0 }

    wanted = aim(fit(canvas, pen), is_calm)
    share = if is_calm { 1.0 } else { 1.0 - (-elapsed / camera_lag).exp() }
    moved = (eye else wanted).toward(wanted, share)
    current_scene(seconds_pleased).draw(pen, moved, park.layout, clock)
    eye = moved
  }
}

fn current_scene(seconds_pleased: F64) -> Scene {
  var shown = match park.trip {
    some(trip) => Scene.during(trip, park.seconds, queue.rider.face)
    none => Scene { face: queue.rider.face }
  }

  if park.shows_reach { shown.reach_end = F64.infinity() }
  shown.seconds_of_fireworks = seconds_pleased
  shown
}

// The camera follows the car until the verdict, looking a little ahead of it.
fn aim(frame: Frame, is_calm: Bool) -> Camera {
  if park.is_moving and park.finished is none and not is_calm {
    camera.close_up(frame, park.layout, park.car.place + 1.0)
  } else {
    camera.overview(frame, park.layout)
  }
}

// Gives the canvas a pixel for each of the screen's, and scales the pen to draw in the page's.
fn fit(canvas: HTMLCanvasElement, pen: Pen) -> Frame {
  frame = Frame {
    width: F64(max(canvas.client_width, 1)),
    height: F64(max(canvas.client_height, 1)),
  }

  ratio = min(window.device_pixel_ratio, 2.0)
  width = (frame.width * ratio).round().to_int_clamped()
  height = (frame.height * ratio).round().to_int_clamped()
  if canvas.width != width { canvas.width = width }
  if canvas.height != height { canvas.height = height }
  pen.set_transform(ratio, 0, 0, ratio, 0, 0)
  frame
}
