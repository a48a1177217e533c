// The shape of the track. It's all in whole numbers, so that nothing is lost to rounding.
//
// A place on the track is a point. Point 0 is the first letter, and the letters are `span` points
// apart. The boarding station and the lift come before them, and the home platform comes after.
import ./letters { Level }

pub const span = 32

pub const lift_length = 3 * span
pub const platform_length = 2 * span
pub const lift_foot = -lift_length
pub const first_point = lift_foot - platform_length

// A curve's control points are in twelfths of a level, and a cubic multiplies those by `span` three
// times. Heights are in the resulting unit, of which this many make a level.
pub const level_height = 12 * span * span * span

// The track leaves the first letter on a slope, as a car at rest would never leave a flat top.
const release_tilt = 3

pub type Levels = List<Level> where it.size > 0

pub data Track { levels: Levels }

pub fn Track.last_letter_point(self) -> Int { (@levels.size - 1) * span }
pub fn Track.last_point(self) -> Int { @last_letter_point() + platform_length }

pub fn Track.height(self, point: Int) -> Int {
  claim never panics
  claim 0 <= result <= letters.top_level * level_height

  if point <= lift_foot { return 0 }
  if point < 0 { return @lift_height(point - lift_foot) }
  if point >= @last_letter_point() { return @levels[@levels.size - 1] * level_height }
  @span_height(point / span, point % span)
}

// The track is at each letter's height as it passes that letter.
pub proof fn passes_through_letter(track: Track, index: Int) {
  require 0 <= index < track.levels.size
  claim track.height(index * span) == track.levels[index] * level_height
}

// Between two letters, the track is never above the higher one or below the lower one.
pub proof fn never_overshoots(track: Track, index: Int, point: Int) {
  require 0 <= index < track.levels.size - 1
  require index * span <= point <= (index + 1) * span

  spec from = track.levels[index] * level_height
  spec to = track.levels[index + 1] * level_height
  claim min(from, to) <= track.height(point) <= max(from, to)
}

// If the second letter is lower, the track falls by more than a quarter of a level a span right
// from the release. That's what lets a car at rest overcome friction.
pub proof fn falls_from_release(track: Track, point: Int) {
  require track.levels.size > 1, track.levels[1] < track.levels[0], 0 < point < span
  claim track.height(point) < track.height(0) - point * level_height / (4 * span)
}

// The height at `step` points past a letter, on the way to the next.
fn Track.span_height(self, index: Int, step: Int) -> Int {
  require 0 <= index < @levels.size - 1, 0 <= step < span
  claim min(@levels[index], @levels[index + 1]) * level_height <= result
  claim result <= max(@levels[index], @levels[index + 1]) * level_height

  (from, to) = (@levels[index] * 12, @levels[index + 1] * 12)
  bezier(from, from + @tilt(index), to - @tilt(index + 1), to, step)
}

// How far the curve's control point is above a letter, just after it. A hilltop or a dip is flat.
// Elsewhere the tilt is at most half of the change on either side, which rules out an overshoot.
fn Track.tilt(self, index: Int) -> Int {
  require 0 <= index < @levels.size

  if index == @levels.size - 1 { return 0 }
  after = @levels[index + 1] - @levels[index]
  if index == 0 { return release_tilt * after.clamp(-1, 1) }
  before = @levels[index] - @levels[index - 1]
  steepest = min(6 * min(before.abs(), after.abs()), 2 * (before + after).abs())
  if before > 0 and after > 0 { steepest } else if before < 0 and after < 0 { -steepest } else { 0 }
}

// The lift levels out at the top if the track falls from there. Otherwise it's still climbing, so
// the car will roll back down it.
fn Track.lift_height(self, step: Int) -> Int {
  require 0 < step < lift_length
  claim 0 <= result <= @levels[0] * level_height

  top = @levels[0] * 12
  last_control = if @tilt(0) < 0 { top } else { max(top - 3 * release_tilt, 0) }

  // The lift is three spans long, so two in three of its points fall between the curve's own.
  (whole, thirds) = (step / 3, step % 3)
  below = bezier(0, 0, last_control, top, whole)
  above = bezier(0, 0, last_control, top, whole + 1)
  (below * (3 - thirds) + above * thirds) / 3
}

// A cubic Bézier curve, `step` points along a span, multiplied by the cube of `span`.
fn bezier(a: Int, b: Int, c: Int, d: Int, step: Int) -> Int {
  require 0 <= step <= span
  claim result >= min(min(a, b), min(c, d)) * span * span * span
  claim result <= max(max(a, b), max(c, d)) * span * span * span

  (early, middle, late) = (mix(a, b, step), mix(b, c, step), mix(c, d, step))
  mix(mix(early, middle, step), mix(middle, late, step), step)
}

// The value that's `step` points of the way from one number to another, multiplied by `span`.
fn mix(from: Int, to: Int, step: Int) -> Int {
  require 0 <= step <= span
  claim min(from, to) * span <= result <= max(from, to) * span

  from * span + (to - from) * step
}
