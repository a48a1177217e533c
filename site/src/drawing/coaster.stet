// The track, with its timbers, its stations and its letters.
import browser
import ../rules/camera { Camera }
import ../rules/layout { Layout, Sign, place_of }
import ../rules/letters
import ../rules/track { first_point, lift_foot, span }
import ./paint { Pen, cream, disc, night, polygon, segment, slab, stroke, write }

pub fn draw_structure(pen: Pen, camera: Camera, shown: Layout) {
  draw_timbers(pen, camera, shown)
  draw_station(pen, camera, first_point, 0.0, "START")
  home = shown.last_letter() * span
  draw_station(pen, camera, home, shown.height(home), "HOME")

  draw_rail(pen, camera, shown, first_point, 0, cream)
  draw_rail(pen, camera, shown, home, shown.last_point(), cream)
  for index in 1..shown.signs.size {
    color = color_of(shown.signs[index])
    draw_rail(pen, camera, shown, (index - 1) * span, index * span, color)
  }
}

// The alphabet runs up the left edge, with a faint line across at every fifth level.
pub fn draw_ruler(pen: Pen, camera: Camera) {
  for level in 0..=letters.top_level {
    y = camera.y(F64(level))
    if level % 5 == 0 {
      pen.begin_path()
      segment(pen, 22.0, y, camera.frame.width, y)
      stroke(pen, 1.0, "rgb(255 255 255 / 0.07)")
    }

    if level % 5 == 0 or camera.up >= 10.0 {
      write(pen, letters.letter_at(level), 12.0, y, 9.5, "rgb(255 243 220 / 0.7)")
    }
  }
}

// The signs light up as the car passes them, so those up to the place `reached` are lit.
pub fn draw_signs(pen: Pen, camera: Camera, shown: Layout, reached: F64) {
  radius = max(13.0 * camera.zoom(), 6.0)
  for index, sign in shown.signs {
    (x, y, color) = (camera.x(F64(index)), camera.y(F64(sign.level)), color_of(sign))
    is_lit = F64(index) <= reached
    if is_lit { disc(pen, x, y, radius * 1.5, "{color}38") }
    disc(pen, x, y, radius, if is_lit { color } else { night })
    stroke(pen, radius * 0.18, color)
    write(
      pen,
      letters.letter_at(sign.level),
      x,
      y,
      radius * 1.2,
      if is_lit { night } else { cream },
    )
  }
}

// A ride that's squeezed too narrow has no room for these.
pub fn draw_drop_tags(pen: Pen, camera: Camera, shown: Layout) {
  if camera.across < 24.0 { return }
  size = max(11.0 * camera.zoom(), 9.0)
  for (text, place) in shown.drop_tags() {
    paint.tag(pen, text, camera.x(place), camera.y(shown.height_at(place)), size, cream)
  }
}

fn color_of(sign: Sign) -> Text {
  if sign.is_buildable { paint.word_color(sign.word) } else { "#8d87ab" }
}

fn trace(pen: Pen, camera: Camera, shown: Layout, from: Int, to: Int) {
  pen.begin_path()
  for point in from..=to {
    pen.line_to(camera.x(place_of(point)), camera.y(shown.height(point)))
  }
}

fn draw_rail(pen: Pen, camera: Camera, shown: Layout, from: Int, to: Int, color: Str) {
  zoom = camera.zoom()
  trace(pen, camera, shown, from, to)

  // A wide dashed line makes the ties.
  pen.set_line_dash([2.0 * zoom, 6.0 * zoom])
  stroke(pen, 11.0 * zoom, "{color}b0")
  pen.set_line_dash(List<F64>())
  stroke(pen, 7.5 * zoom, night)
  stroke(pen, 5.0 * zoom, color)
}

// A lattice fills the space under the track, as on a wooden coaster.
fn draw_timbers(pen: Pen, camera: Camera, shown: Layout) {
  (left, right) = (camera.x(place_of(lift_foot)), camera.x(place_of(shown.last_point())))
  bay = span / 2
  pen.save()
  trace(pen, camera, shown, lift_foot, shown.last_point())
  pen.line_to(right, camera.y(0.0))
  pen.fill_style = "rgb(23 18 58 / 0.28)"
  pen.fill()
  pen.clip()

  pen.begin_path()
  for floor in 0..=letters.top_level by 3 {
    (low, high) = (camera.y(F64(floor)), camera.y(F64(floor + 3)))
    segment(pen, left, low, right, low)
    pen.move_to(left, low)
    for point in lift_foot..=shown.last_point() by bay {
      pen.line_to(camera.x(place_of(point)), if point % span == 0 { low } else { high })
    }
  }

  stroke(pen, camera.zoom(), "rgb(255 243 220 / 0.2)")
  pen.restore()

  pen.begin_path()
  for point in lift_foot..=shown.last_point() by bay {
    x = camera.x(place_of(point))
    segment(pen, x, camera.y(0.0), x, camera.y(shown.height(point)))
  }

  stroke(pen, 1.8 * camera.zoom(), "rgb(255 243 220 / 0.42)")
}

// A platform under a striped awning, from a point onward.
fn draw_station(pen: Pen, camera: Camera, point: Int, level: F64, name: Str) {
  zoom = camera.zoom()
  (left, right) =
    (camera.x(place_of(point) + 0.4), camera.x(place_of(point + track.platform_length)))
  (floor, eaves) = (camera.y(level), camera.y(level) - 46.0 * zoom)
  slab(pen, left, eaves, right - left, floor - eaves, 0.0, "rgb(255 209 102 / 0.16)")
  slab(pen, left - 4.0 * zoom, floor, right - left + 8.0 * zoom, 9.0 * zoom, 2.0, "#b98a6a")
  pen.begin_path()
  for x in [left, right] { segment(pen, x, floor, x, eaves) }
  stroke(pen, 2.5 * zoom, cream)

  stripes = 7
  width = (right - left + 12.0 * zoom) / F64(stripes)
  middle = (left + right) / 2.0
  for stripe in 0..stripes {
    x = left - 6.0 * zoom + F64(stripe) * width
    color = if stripe % 2 == 0 { paint.red } else { cream }
    polygon(pen, [(x, eaves), (middle, eaves - 20.0 * zoom), (x + width, eaves)], color)
    slab(pen, x, eaves - 1.0, width, 6.0 * zoom, 2.0 * zoom, color)
  }

  size = max(10.0 * zoom, 7.0)
  paint.tag(pen, name, middle, floor + 11.0 * zoom + size, size, paint.gold)
}
