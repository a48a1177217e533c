// The souvenir picture of a ride: the whole track, a snapshot of the rider, and a caption.
import browser
import ../rules/camera { Frame }
import ../rules/layout { Layout }
import ../rules/playback { Playback }
import ../rules/riders { Rider }
import ../rules/wording
import ./paint { Pen, cream, night, slab }
import ./scene { Scene }

pub const width = 1200.0
pub const height = 720.0

const border = 24.0
const view_frame = Frame { width: width - 2.0 * border, height: 500.0 }

// With its frame, its shadow and its slant, the snapshot just fits on the card below the view.
const snapshot_size = 148.0

pub fn draw(pen: Pen, trip: Playback, rider: Rider) {
  // Every picture bears its phrase and the line about its ride, however that ended.
  claim write_line(text: trip.ride.phrase.text().upper_ascii()) called
  claim write_line(text: wording.souvenir(trip.ride, rider)) called

  shown = Layout(trip.ride.phrase.text())
  moment = Scene {
    ..Scene.during(trip, trip.duration(), rider.face),
    car: trip.car_at(trip.snapshot_time()),
  }

  slab(pen, 0.0, 0.0, width, height, 0.0, cream)
  pen.save()
  pen.translate(border, border)
  clip_to(pen, view_frame.width, view_frame.height)
  moment.draw(pen, camera.overview(view_frame, shown), shown, 0.0)
  pen.restore()

  draw_caption(pen, trip, rider)
  draw_snapshot(pen, moment, shown)
}

fn clip_to(pen: Pen, across: F64, down: F64) {
  pen.begin_path()
  pen.round_rect(0, 0, across, down, 8)
  pen.clip()
}

fn draw_caption(pen: Pen, trip: Playback, rider: Rider) {
  write_line(pen, "THE ALPHABET COASTER", 568.0, 18.0, "#c22b45")
  write_line(pen, trip.ride.phrase.text().upper_ascii(), 630.0, 56.0, night)
  write_line(pen, wording.souvenir(trip.ride, rider), 676.0, 22.0, "#54488f")
}

// A line that's too long is set smaller.
fn write_line(pen: Pen, text: Str, y: F64, size: F64, color: Str) {
  (left, room) = (border + 12.0, view_frame.width - snapshot_size - 80.0)
  pen.text_align = :left
  pen.text_baseline = :alphabetic
  paint.set_font(pen, size)
  paint.set_font(pen, size * min(1.0, room / pen.measure_text(text).width))
  pen.fill_style = color
  pen.fill_text(text, left, y)
}

// A close-up of the car, stuck on at a slant. It keeps off the view, where it could hide the ride.
fn draw_snapshot(pen: Pen, moment: Scene, shown: Layout) {
  pen.save()
  pen.translate(width - snapshot_size - 40.0, border + view_frame.height + 17.0)
  pen.rotate(0.07)
  slab(pen, -6.0, -5.0, snapshot_size + 18.0, snapshot_size + 18.0, 12.0, "rgb(23 18 58 / 0.3)")
  slab(pen, -9.0, -9.0, snapshot_size + 18.0, snapshot_size + 18.0, 12.0, "white")
  slab(pen, 0.0, 0.0, snapshot_size, snapshot_size, 8.0, night)
  clip_to(pen, snapshot_size, snapshot_size)

  eye = camera.close_up(view_frame, shown, moment.car.place)
  pen.translate(snapshot_size / 2.0, snapshot_size / 2.0)
  pen.scale(1.43, 1.43)
  pen.translate(-eye.x(moment.car.place), 8.0 - eye.y(shown.height_at(moment.car.place)))
  moment.draw(pen, eye, shown, 0.0)
  pen.restore()
}
