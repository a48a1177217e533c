// A few seconds of fireworks, for a rider who's pleased.
import browser
import math { tau }
import ../rules/camera { Frame }
import ./paint { Pen, scatter }

const bursts = 11
const sparks_a_burst = 26
const seconds_apart = 0.38
const seconds_alight = 1.5

// `seconds` is the time since they were lit.
pub fn draw(pen: Pen, frame: Frame, seconds: F64) {
  for burst in 0..bursts {
    age = (seconds - F64(burst) * seconds_apart) / seconds_alight
    if 0.0 < age < 1.0 { draw_burst(pen, frame, burst, age) }
  }
}

// A burst spreads quickly, and then sags and fades as its age goes from 0 to 1.
fn draw_burst(pen: Pen, frame: Frame, burst: Size, age: F64) {
  x = frame.width * (0.1 + 0.8 * (F64(burst) * 0.382).floor_mod(1.0))
  y = frame.height * (0.16 + 0.2 * scatter(burst, 7.0) + 0.06 * age * age)
  radius = frame.height * 0.17 * (1.0 - (1.0 - age).powi(3))
  pen.global_alpha = 1.0 - age * age
  pen.begin_path()
  for spark in 0..sparks_a_burst {
    angle = tau * F64(spark) / F64(sparks_a_burst)
    reach = if spark % 2 == 0 { radius } else { radius * 0.65 }
    (across, down) = (angle.cos() * reach, angle.sin() * reach)
    tail = 0.5 + 0.45 * age
    paint.segment(pen, x + across * tail, y + down * tail, x + across, y + down)
  }

  paint.stroke(pen, 2.2, paint.word_color(burst))
  pen.global_alpha = 1.0
}
