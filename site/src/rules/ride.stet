// A phrase that has been ridden, and the figures that riders judge it by.
import ./drops
import ./letters
import ./phrase { Phrase }
import ./run { Mark, Run }
import ./track { Track, level_height, span }

pub const meters_a_level = 2.0
const gravity = 9.81

pub type Ride { pub readonly phrase: Phrase, pub readonly run: Run }
  claim @run.track.levels == @phrase.levels
  claim @run.is_home() == run.clears_every_letter(@phrase.levels)

pub fn Ride.new(take built: Phrase) -> Ride {
  claim result.phrase == built

  Ride { run: Run(Track { levels: built.levels }), phrase: built }
}

// Returns none if the text isn't a phrase that can be built.
pub fn Ride.of(text: Str) -> Ride? {
  claim if result is some(made) { made.run.track.levels == letters.heights_in(text) }

  Ride(Phrase(text) catch _ { return none })
}

pub fn Ride.is_home(self) -> Bool { @run.is_home() }

// The position of the letter that the car couldn't get over.
pub fn Ride.stalled_before(self) -> Int? {
  if @is_home() { none } else { @farthest_point() / span + 1 }
}

pub fn Ride.farthest_point(self) -> Int {
  @run.marks.map(mark => mark.point).max() else panic("a run has a mark for its release")
}

pub fn Ride.big_drops(self) -> Size {
  claim result == drops.big_drop_count(@phrase.levels)

  drops.count_big_drops(@phrase.levels)
}

pub fn Ride.deepest_drop(self) -> Int { drops.deepest_drop(@phrase.levels) }

pub fn Ride.lowest_level(self) -> letters.Level {
  @phrase.levels.min() else panic("a phrase has letters")
}

pub fn Ride.has_level_stretch(self) -> Bool {
  for i in 1..@phrase.levels.size {
    if @phrase.levels[i] == @phrase.levels[i - 1] { return true }
  }

  false
}

// Speeds are in whole kilometers an hour, so that a rider judges just what the player is shown.
pub fn Ride.top_speed(self) -> Int {
  @run.marks.map(mark => @speed_at(mark)).max() else panic("a run has a mark for its release")
}

// The speed at the last letter, or none if the car never got there.
pub fn Ride.finish_speed(self) -> Int? { @speed_at_letter(@phrase.levels.size - 1) }

// The speed over the slowest hilltop, which is a letter that's higher than those on both sides.
pub fn Ride.slowest_crest(self) -> Int? {
  levels = @phrase.levels
  var speeds = List<Int>()
  for i in 1..levels.size - 1 {
    is_crest = levels[i] > levels[i - 1] and levels[i] > levels[i + 1]
    if is_crest and @speed_at_letter(i) is some(speed) { speeds.push(speed) }
  }

  speeds.min()
}

fn Ride.speed_at_letter(self, index: Int) -> Int? {
  @speed_at(try @run.marks.first_where(mark => mark.point == index * span))
}

fn Ride.speed_at(self, mark: Mark) -> Int {
  kilometers_an_hour(F64(mark.energy - @run.track.height(mark.point)) / F64(level_height))
}

// The speed of a car that has the energy to climb this many more levels.
pub fn meters_a_second(spare_levels: F64) -> F64 {
  (2.0 * gravity * meters_a_level * spare_levels).sqrt()
}

pub fn kilometers_an_hour(spare_levels: F64) -> Int {
  (meters_a_second(spare_levels) * 3.6).round().to_int() else panic("a car's speed is a number")
}
