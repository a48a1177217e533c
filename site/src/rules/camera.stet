// Which part of the park is in the picture, and at what scale.
import ./layout { Layout, place_of }
import ./letters { top_level }
import ./scale { blend, levels_a_span }
import ./track

// A picture's size in pixels.
pub data Frame { width: F64, height: F64 }

// The room that's left above Z and below A, as shares of the frame's height.
const sky_share = 0.15
const ground_share = 0.1

// The room at each end of the track, in letters.
const margin = 0.7

// `middle` is the place in the middle of the frame. The scales are in pixels a letter and a level.
pub data Camera { frame: Frame, middle: F64, across: F64, up: F64 }

pub fn Camera.x(self, place: F64) -> F64 { @frame.width / 2.0 + (place - @middle) * @across }
pub fn Camera.y(self, level: F64) -> F64 { @frame.height * (1.0 - ground_share) - level * @up }

// How large to draw things that keep their shape, such as the car. It's about 1 on a laptop.
pub fn Camera.zoom(self) -> F64 { min(@up / 13.0, @across.sqrt() / 8.0) }

// Shows the whole ride. A long one is squeezed sideways, and then downward too if it gets spiky.
pub fn overview(frame: Frame, shown: Layout) -> Camera {
  (left, right) = ends_of(shown)
  across = min(frame.width / (right - left), closest_scale(frame))
  Camera { frame, middle: (left + right) / 2.0, across, up: min(level_scale(frame), across / 2.0) }
}

// Follows a place at the ride's true proportions, without looking past the track's ends.
pub fn close_up(frame: Frame, shown: Layout, place: F64) -> Camera {
  (left, right) = ends_of(shown)
  across = closest_scale(frame)
  reach = min(frame.width / across, right - left) / 2.0
  middle = max(left + reach, min(place, right - reach))
  Camera { frame, middle, across, up: level_scale(frame) }
}

pub fn Camera.toward(self, target: Camera, share: F64) -> Camera {
  Camera {
    frame: target.frame,
    middle: blend(@middle, target.middle, share),
    across: blend(@across, target.across, share),
    up: blend(@up, target.up, share),
  }
}

fn ends_of(shown: Layout) -> (F64, F64) {
  (place_of(track.first_point) - margin, place_of(shown.last_point()) + margin)
}

fn level_scale(frame: Frame) -> F64 {
  frame.height * (1.0 - sky_share - ground_share) / F64(top_level)
}

fn closest_scale(frame: Frame) -> F64 { level_scale(frame) * levels_a_span }
