// The track is worked out in whole numbers, and shown in floats. These go from one to the other.
import ./track { level_height }

// Letters are as far apart as this many levels are high.
pub const levels_a_span = 8.0

pub fn height_in_levels(height: Int) -> F64 { F64(height) / F64(level_height) }

// The value that's a share of the way from one to another.
pub fn blend(from: F64, to: F64, share: F64) -> F64 { from + (to - from) * share }
