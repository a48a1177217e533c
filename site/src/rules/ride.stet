// A phrase that has been ridden, and the figures that riders judge it by.
import ./drops
import ./letters { Level }
import ./phrase { Phrase }
import ./run { Mark, Run }
import ./track { Track, level_height, span }

pub const meters_a_level = 2.0
const gravity = 9.81

pub type Ride { pub readonly phrase: Phrase, pub readonly run: Run }
  claim @run.track.levels == @phrase.levels
  claim @run.is_home() == run.clears_every_letter(@phrase.levels)
  claim if @run.is_home() { run.coasts_to(@run.marks, @run.track.last_letter_point()) }

// Whether a car that's still coasting at a letter would be shown a speed under `limit` km/h there.
// Its speed squared is 2 × 9.81 × 2 × 3.6², or 508.5504, for each level that it has to spare. The
// speed is rounded, so it has to be less than `limit - 1/2`.
pub spec fn is_slower_at(levels: [Level], index: Int, limit: Int) -> Bool {
  require 0 <= index < levels.size

  quarter_levels = 4 * (levels[0] - levels[index]) - index
  5_085_504 * quarter_levels < 10_000 * (2 * limit - 1) * (2 * limit - 1)
}

pub spec fn is_speed_at(levels: [Level], index: Int, speed: Int) -> Bool {
  require 0 <= index < levels.size

  speed > 0 and is_slower_at(levels, index, speed + 1) and not is_slower_at(levels, index, speed)
}

// The claims judge `has_hilltop_at` by this, so keep the two apart.
pub spec fn is_hilltop(levels: [Level], index: Int) -> Bool {
  0 < index < levels.size - 1
    and levels[index - 1] < levels[index]
    and levels[index + 1] < levels[index]
}

pub fn Ride.new(take built: Phrase) -> Ride {
  claim result.phrase == built

  Ride { run: Run(Track { levels: built.levels }), phrase: built }
}

// Returns none if the text isn't a phrase that can be built.
pub fn Ride.of(text: Str) -> Ride? {
  claim (result is not none) == phrase.can_be_built(text)
  claim if result is some(made) { made.run.track.levels == letters.heights_in(text) }

  Ride(Phrase(text) catch _ { return none })
}

pub fn Ride.is_home(self) -> Bool { @run.is_home() }

// The position of the letter that the car couldn't get over.
pub fn Ride.stalled_before(self) -> Int? {
  if @is_home() { none } else { @farthest_point() / span + 1 }
}

pub fn Ride.farthest_point(self) -> Int {
  @run.marks.map(mark => mark.point).max() else panic("a run has a mark for its release")
}

pub fn Ride.big_drops(self) -> Size {
  claim result == drops.big_drop_count(@phrase.levels)

  drops.count_big_drops(@phrase.levels)
}

pub fn Ride.deepest_drop(self) -> Int { drops.deepest_drop(@phrase.levels) }

pub fn Ride.lowest_level(self) -> Level { @phrase.levels.min() else panic("a phrase has letters") }

pub fn Ride.has_level_stretch(self) -> Bool { has_level_stretch_in(@phrase.levels) }

// A level stretch comes from a doubled letter.
pub fn has_level_stretch_in(levels: [Level]) -> Bool {
  for i in 1..levels.size {
    if levels[i] == levels[i - 1] { return true }
  }

  false
}

// A hilltop is a letter that's higher than those on both sides.
pub fn has_hilltop_at(levels: [Level], index: Size) -> Bool {
  proved require 0 < index < levels.size - 1

  levels[index] > levels[index - 1] and levels[index] > levels[index + 1]
}

// Speeds are in whole kilometers an hour, so that a rider judges just what the player is shown.
pub fn Ride.top_speed(self) -> Int {
  @run.marks.map(mark => @speed_at(mark)).max() else panic("a run has a mark for its release")
}

// The speed at the last letter, or none if the car never got there.
pub fn Ride.finish_speed(self) -> Int? {
  claim if @is_home() {
    result is some(speed) and is_speed_at(@phrase.levels, @phrase.levels.size - 1, speed)
  }

  @speed_at_letter(@phrase.levels.size - 1)
}

// The speed over the slowest hilltop, or none if the car crossed none.
pub fn Ride.slowest_hilltop(self) -> Int? {
  claim if @is_home() and result is some(speed) {
    any i in 0..@phrase.levels.size {
      is_hilltop(@phrase.levels, i) and is_speed_at(@phrase.levels, i, speed)
    }
  }

  claim if @is_home() {
    every i in 0..@phrase.levels.size {
      if is_hilltop(@phrase.levels, i) {
        result is some(speed) and not is_slower_at(@phrase.levels, i, speed)
      }
    }
  }

  levels = @phrase.levels
  var speeds = List<Int>()
  for i in 1..levels.size - 1 {
    invariant if @is_home() {
      every j in 0..i {
        if is_hilltop(levels, j) {
          any speed in speeds { is_speed_at(levels, j, speed) }
        }
      }
    }

    if has_hilltop_at(levels, i) and @speed_at_letter(i) is some(speed) { speeds.push(speed) }
  }

  speeds.min()
}

fn Ride.speed_at_letter(self, index: Int) -> Int? {
  require 0 < index < @phrase.levels.size
  claim if @is_home() {
    result is some(speed) and is_speed_at(@phrase.levels, index, speed)
  }

  mark = try @run.marks.first_where(mark => mark.point == index * span)
  spec quarters = 4 * (@phrase.levels[0] - @phrase.levels[index]) - index
  proof track.passes_through_letter(@run.track, index)
  prove if @is_home() { mark == @run.marks[index * span] and 0 < quarters <= 100 }

  if @is_home() {
    proof rounds_to_nearest(quarters)
  }

  @speed_at(mark)
}

// At a letter, a car has a whole number of quarter levels to spare. None of those speeds is near
// enough to a half for the floats to round it the wrong way.
proof fn rounds_to_nearest(quarters: Int) {
  require 0 < quarters <= 100

  spec spare = F64(quarters * level_height / 4) / F64(level_height)
  spec speed = kilometers_an_hour(spare)
  claim speed > 0
  claim 10_000 * (2 * speed - 1) * (2 * speed - 1) <= 5_085_504 * quarters
  claim 5_085_504 * quarters < 10_000 * (2 * speed + 1) * (2 * speed + 1)

  spec exact = meters_a_second(spare) * 3.6
  prove (spare - F64(quarters) / 4.0).abs() <= 1e-12
  prove 10.0 <= exact <= 120.0
  prove (exact * exact - 127.1376 * F64(quarters)).abs() <= 1e-8
  prove (F64(speed) - exact).abs() <= 0.5000001
  prove 10 <= speed <= 121
  prove (F64(speed) - 0.5) * (F64(speed) - 0.5) <= 127.1376 * F64(quarters) + 1e-4
  prove (F64(speed) + 0.5) * (F64(speed) + 0.5) >= 127.1376 * F64(quarters) - 1e-4
  prove 10_000 * (2 * speed - 1) * (2 * speed - 1) <= 5_085_504 * quarters + 5
  prove 10_000 * (2 * speed + 1) * (2 * speed + 1) >= 5_085_504 * quarters - 5
}

fn Ride.speed_at(self, mark: Mark) -> Int {
  kilometers_an_hour(F64(mark.energy - @run.track.height(mark.point)) / F64(level_height))
}

// The speed of a car that has the energy to climb this many more levels.
pub fn meters_a_second(spare_levels: F64) -> F64 {
  (2.0 * gravity * meters_a_level * spare_levels).sqrt()
}

pub fn kilometers_an_hour(spare_levels: F64) -> Int {
  (meters_a_second(spare_levels) * 3.6).round().to_int() else panic("a car's speed is a number")
}
