// The fairground at dusk, behind the ride. Farther things slide by more slowly.
import browser
import math { tau }
import ../rules/camera { Camera }
import ../rules/scale
import ./paint { Pen, disc, polygon, scatter, segment, stroke }

// `clock` is in seconds, and turns the wheel and the stars.
pub fn draw(pen: Pen, camera: Camera, clock: F64) {
  draw_sky(pen, camera, clock)
  draw_hills(pen, camera, 0.08, 0.24, "#6a3573")
  draw_hills(pen, camera, 0.18, 0.13, "#472764")
  draw_fair(pen, camera, clock)
  draw_ground(pen, camera)
}

// How far a layer has slid to the left, where a nearness of 1 moves with the track in a close-up.
fn slide(camera: Camera, nearness: F64) -> F64 {
  camera.middle * camera.up * scale.levels_a_span * nearness
}

fn draw_sky(pen: Pen, camera: Camera, clock: F64) {
  (width, horizon) = (camera.frame.width, camera.y(0.0))
  sky = pen.create_linear_gradient(0, 0, 0, horizon)
  sky.add_color_stop(0, paint.night)
  sky.add_color_stop(0.4, "#35226b")
  sky.add_color_stop(0.7, "#8f3f7d")
  sky.add_color_stop(0.9, "#f58b62")
  pen.fill_style = sky
  pen.fill_rect(0, 0, width, camera.frame.height)

  for star in 0..(width / 14.0).to_int_clamped(0, 200) {
    depth = scatter(star, 2.0)
    glow = (1.0 - depth) * (0.65 + 0.35 * (clock * 1.5 + F64(star)).sin())
    radius = 0.5 + scatter(star, 3.0)
    disc(
      pen,
      scatter(star, 1.0) * width,
      depth * horizon * 0.55,
      radius,
      "rgb(255 243 220 / {glow})",
    )
  }

  (sun_x, sun_y, radius) = (width * 0.7, horizon * 0.76, horizon * 0.13)
  halo = pen.create_radial_gradient(sun_x, sun_y, radius, sun_x, sun_y, radius * 5.0)
  halo.add_color_stop(0, "rgb(255 170 110 / 0.4)")
  halo.add_color_stop(1, "rgb(255 170 110 / 0)")
  pen.fill_style = halo
  pen.fill_rect(0, 0, width, horizon)
  disc(pen, sun_x, sun_y, radius, "#ffbe85")
}

fn draw_hills(pen: Pen, camera: Camera, nearness: F64, height: F64, color: Str) {
  horizon = camera.y(0.0)
  var outline: List<(F64, F64)> = [(camera.frame.width, horizon), (0.0, horizon)]
  for step in 0..=80 {
    x = camera.frame.width * F64(step) / 80.0
    along = (x + slide(camera, nearness)) / horizon + nearness * 40.0
    swell = 1.0 + 0.22 * (along * 2.3).sin() + 0.12 * (along * 5.9).sin()
    outline.push((x, horizon * (1.0 - height * swell)))
  }

  polygon(pen, outline, color)
}

const silhouette = "#2c1b52"

// The fair is a row of plots that repeats, with a big wheel, tents and trees on them.
fn draw_fair(pen: Pen, camera: Camera, clock: F64) {
  plot_width = camera.y(0.0) / 7.0
  offset = slide(camera, 0.35)
  first = (offset / plot_width).floor().to_int_clamped() - 2
  for plot in first..first + (camera.frame.width / plot_width).to_int_clamped(0, 200) + 5 {
    pen.save()
    pen.translate(F64(plot) * plot_width - offset, camera.y(0.0))
    pen.scale(plot_width / 56.0, plot_width / 56.0)
    match plot.floor_mod(29) {
      5 => draw_wheel(pen, clock)
      9 | 16 | 23 => draw_tent(pen)
      else => draw_tree(pen, plot)
    }

    pen.restore()
  }
}

fn draw_wheel(pen: Pen, clock: F64) {
  (hub, radius, cabins) = (-88.0, 68.0, 14)
  rim = List.filled_by(cabins, cabin => {
    angle = clock * 0.12 + tau * F64(cabin) / F64(cabins)
    (radius * angle.cos(), hub + radius * angle.sin())
  })

  pen.begin_path()
  pen.arc(0, hub, radius, 0, tau)
  for (x, y) in rim { segment(pen, 0.0, hub, x, y) }
  stroke(pen, 1.5, silhouette)
  pen.begin_path()
  segment(pen, -30.0, 0.0, 0.0, hub)
  pen.line_to(30, 0)
  stroke(pen, 4.0, silhouette)
  for (x, y) in rim {
    paint.slab(pen, x - 5.0, y, 10.0, 10.0, 3.0, silhouette)
    disc(pen, x, y + 4.0, 1.8, "rgb(255 209 102 / 0.8)")
  }
}

fn draw_tent(pen: Pen) {
  outline = [
    (-32.0, 0.0), (-30.0, -22.0), (-37.0, -22.0), (0.0, -48.0), (37.0, -22.0), (30.0, -22.0),
    (32.0, 0.0),
  ]
  polygon(pen, outline, silhouette)
  polygon(
    pen,
    [(-1.0, -46.0), (-1.0, -62.0), (12.0, -57.0), (1.0, -53.0), (1.0, -46.0)],
    silhouette,
  )
  polygon(pen, [(-7.0, 0.0), (0.0, -18.0), (7.0, 0.0)], "rgb(255 190 110 / 0.6)")
}

fn draw_tree(pen: Pen, plot: Int) {
  (x, height) = (scatter(plot, 4.0) * 24.0 - 12.0, 20.0 + scatter(plot, 5.0) * 22.0)
  if scatter(plot, 6.0) < 0.5 {
    polygon(pen, [(x - height / 3.0, 0.0), (x, -height), (x + height / 3.0, 0.0)], silhouette)
  } else {
    disc(pen, x, -height * 0.3, height * 0.4, silhouette)
    disc(pen, x + height * 0.45, -height * 0.15, height * 0.3, silhouette)
  }
}

fn draw_ground(pen: Pen, camera: Camera) {
  (horizon, bottom) = (camera.y(0.0), camera.frame.height)
  grass = pen.create_linear_gradient(0, horizon, 0, bottom)
  grass.add_color_stop(0, "#251a4d")
  grass.add_color_stop(1, paint.night)
  pen.fill_style = grass
  pen.fill_rect(0, horizon, camera.frame.width, bottom - horizon)
}
