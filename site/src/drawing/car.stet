// The car and its rider, and the line that shows the car's energy.
import browser
import ../rules/camera { Camera }
import ../rules/layout { Layout }
import ../rules/playback { Car }
import ../rules/run { letters_a_level }
import ./paint { Pen, cream, disc, gold, night, segment, slab, stroke }

// The car sits on the rail, and leans as the rail does between its wheels.
pub fn draw(pen: Pen, camera: Camera, shown: Layout, car: Car, face: Str) {
  zoom = max(camera.zoom(), 0.6)
  half_length = 6.0 * zoom / camera.across
  fall = shown.height_at(car.place - half_length) - shown.height_at(car.place + half_length)

  pen.save()
  pen.translate(camera.x(car.place), camera.y(shown.height_at(car.place)))
  pen.rotate((fall * camera.up).atan2(2.0 * half_length * camera.across))
  pen.scale(zoom, zoom)
  if car.stage == :coasting { draw_slipstream(pen, car.spare) }
  draw_rider(pen, face, is_cheering: car.stage == :rolling_back or car.spare > 3.0)
  draw_body(pen)
  pen.restore()
}

fn draw_slipstream(pen: Pen, spare: F64) {
  pen.begin_path()
  for (y, share) in [(-9.0, 1.0), (-16.0, 0.6), (-23.0, 0.85)] {
    segment(pen, -24.0, y, -24.0 - spare * 1.4 * share, y)
  }

  stroke(pen, 1.5, "rgb(255 243 220 / 0.55)")
}

fn draw_rider(pen: Pen, face: Str, is_cheering: Bool = false) {
  if is_cheering {
    for side in [-1.0, 1.0] {
      pen.begin_path()
      segment(pen, side * 7.0 - 2.0, -18.0, side * 15.0 - 4.0, -41.0)
      stroke(pen, 3.0, cream)
      disc(pen, side * 15.0 - 4.0, -41.0, 3.2, cream)
    }
  }

  paint.emoji(pen, face, -2.0, -27.0, 21.0)
}

fn draw_body(pen: Pen) {
  pen.begin_path()
  pen.move_to(-18, -6)
  pen.line_to(-20, -27)
  pen.quadratic_curve_to(-14, -28, -13, -19)
  pen.line_to(7, -19)
  pen.line_to(9, -22)
  pen.quadratic_curve_to(22, -20, 22, -6)
  pen.close_path()
  stroke(pen, 2.5, night)
  pen.fill_style = paint.red
  pen.fill()
  slab(pen, -18.0, -14.0, 34.0, 2.5, 1.0, gold)
  disc(pen, 19.0, -13.0, 2.4, cream)
  for x in [-10.0, 12.0] {
    disc(pen, x, -5.5, 4.4, night)
    disc(pen, x, -5.5, 2.4, cream)
  }
}

// The highest that the car could climb, from its release up to the place `until`.
pub fn draw_reach(pen: Pen, camera: Camera, shown: Layout, until: F64) {
  release = F64((shown.signs.first() else return).level)
  per_level = F64(letters_a_level)
  end = min(min(until, F64(shown.last_letter())), release * per_level)
  if end <= 0.0 { return }

  pen.begin_path()
  segment(pen, camera.x(0.0), camera.y(release), camera.x(end), camera.y(release - end / per_level))
  pen.set_line_dash([7.0, 5.0])
  stroke(pen, 2.0, gold)
  pen.set_line_dash(List<F64>())
  if end * camera.across > 90.0 {
    y = camera.y(release - end / per_level) - 14.0
    paint.tag(pen, "reach", camera.x(end) - 36.0, y, 11.0, gold)
  }
}

// Rings the letter that the car couldn't get over.
pub fn draw_obstacle(pen: Pen, camera: Camera, shown: Layout, index: Int) {
  (x, y) = (camera.x(F64(index)), camera.y(F64(shown.signs[index].level)))
  radius = max(20.0 * camera.zoom(), 10.0)
  disc(pen, x, y, radius, "rgb(240 67 90 / 0.5)")
  stroke(pen, 2.5, paint.red)
  paint.tag(pen, "too high", x, y - radius - 12.0, 11.0, "#ff9aa6")
}
