// One run of the car, from its release at the first letter until it's at rest.
//
// The car's energy is given as the height that it could climb to, so its speed comes from how far
// that is above the track. Gravity leaves the energy as it is, and friction takes some at each
// step.
import ./letters { Level }
import ./track { Track, level_height, span }

// Friction costs the car one level for every this many letters. That holds on any slope, since a
// steeper stretch is longer, but presses on the wheels less by just as much.
pub const letters_a_level = 4
pub const friction = level_height / (letters_a_level * span)

// A car that has rolled back would rock for minutes, so its brakes tighten at each later turn.
const safety_brakes = 24 * friction

// A station's brakes stop any car within this many points.
const braking_length = 48

type Heading = Int where it == 1 or it == -1

pub data Mark { point: Int, energy: Int }

// The marks are every point that the car passes, in order.
pub type Run { pub readonly track: Track, pub readonly marks: List<Mark> }
  // The car is released from rest at the first letter.
  claim @marks.size > 0 and @marks[0] == Mark { point: 0, energy: @track.levels[0] * level_height }
  // It never gains energy, and it never jumps.
  claim every i in 1..@marks.size {
    @marks[i].energy < @marks[i - 1].energy and (@marks[i].point - @marks[i - 1].point).abs() == 1
  }
  // Each step costs it at least a step's friction. The claim above stays beside this one, since it
  // would still catch a slip in `friction`.
  claim every i in 1..@marks.size { @marks[i].energy <= @marks[i - 1].energy - friction }
  // So it can only go so far.
  claim every mark in @marks {
    mark.point.abs() * friction <= @marks[0].energy - mark.energy
  }
  // It's never higher than its energy could lift it.
  claim every mark in @marks { @track.height(mark.point) <= mark.energy }

// Whether a car that was released at one level can get over a letter that's `index` letters on.
pub fn clears(release: Level, index: Size, level: Level) -> Bool {
  index < (release - level) * letters_a_level
}

// The highest letter that a car could get over, this many letters after its release.
pub fn highest_cleared(release: Level, index: Size) -> Level? {
  claim every level: Level {
    clears(release, index, level) == (result is some(highest) and level <= highest)
  }

  Level.of(release - index / letters_a_level - 1)
}

pub spec fn clears_every_letter(levels: [Level]) -> Bool {
  every index in 1..levels.size { clears(levels[0], index, levels[index]) }
}

// Whether the car stalls somewhere among these letters.
pub fn stalls_in(levels: [Level]) -> Bool {
  claim result == not clears_every_letter(levels)

  for index in 1..levels.size {
    if not clears(levels[0], index, levels[index]) { return true }
  }

  false
}

// Whether the marks go straight out to a point, and lose only a level in four letters on the way.
pub spec fn coasts_to(marks: [Mark], last: Int) -> Bool {
  last < marks.size and every i in 0..=last {
    marks[i].point == i and marks[i].energy == marks[0].energy - i * level_height / (4 * span)
  }
}

pub fn Run.new(take track: Track) -> Run {
  claim terminates
  claim result.track == track
  claim result.is_home() == clears_every_letter(track.levels)
  claim if result.is_home() { coasts_to(result.marks, track.last_letter_point()) }
  claim result.latest().energy == track.height(result.latest().point)

  release = Mark { point: 0, energy: track.height(0) }
  var run = Run { track, marks: [release] }
  run.coast_forward()
  if run.is_home() { run.brake(1) } else { run.roll_back() }
  run
}

pub fn Run.latest(self) -> Mark { @marks[@marks.size - 1] }

pub fn Run.is_home(self) -> Bool { @latest().point >= @track.last_letter_point() }

// Moves the car by one point, unless it lacks the energy.
fn Run.advance(edit self, heading: Heading, drag: Int) -> Bool {
  require drag >= friction

  next = Mark { point: @latest().point + heading, energy: @latest().energy - drag }
  if next.energy <= @track.height(next.point) { return false }
  @marks.push(next)
  true
}

// The car can't get to another point, so the little speed that it has left is lost.
fn Run.halt(edit self) {
  last = @marks.size - 1
  @marks[last].energy = @track.height(@marks[last].point)
}

// Takes the car from its release to the last letter, or as far as it can get.
fn Run.coast_forward(edit self) {
  proved require @marks.size == 1
  claim @track == old @track
  claim @is_home() == clears_every_letter(@track.levels)
  claim if @is_home() { @marks.size == @track.last_letter_point() + 1 }
  claim coasts_to(@marks, @marks.size - 1)

  while not @is_home() {
    decreases @latest().energy
    invariant @latest().energy == @track.height(0) - @latest().point * friction
    invariant every index in 1..=@latest().point / span {
      clears(@track.levels[0], index, @track.levels[index])
    }

    proof only_letters_stop_a_car(@track, @latest().point + 1)
    if not @advance(1, friction) { return }
  }
}

// A car that can clear the letters on both sides of a point can pass that point too.
proof fn only_letters_stop_a_car(line: Track, point: Int) {
  require 0 < point <= line.last_letter_point()

  spec can_pass = line.height(point) < line.height(0) - point * friction
  claim if clears_every_letter(line.levels) { can_pass }
  claim if point % span == 0 {
    can_pass == clears(line.levels[0], point / span, line.levels[point / span])
  }

  if point % span == 0 {
    // At a letter, the track is at that letter's height.
    track.passes_through_letter(line, point / span)
  } else if point > span {
    // A letter is cleared by a quarter of a level or more, which pays for a span's friction.
    track.never_overshoots(line, point / span, point)
  } else if line.levels[1] < line.levels[0] {
    // The car has nothing to spare at its release, so it relies on the slope there.
    track.falls_from_release(line, point)
  }
}

// Brings the car to rest along a station's platform.
fn Run.brake(edit self, heading: Heading) {
  claim @track == old @track
  claim (@latest().point - old @latest().point) * heading >= 0
  claim @marks.size >= old @marks.size
  claim every i in 0..old @marks.size - 1 { @marks[i] == (old @marks)[i] }

  // A car that arrives with some speed rolls on, so the mark for its arrival stays as it was.
  claim if heading == 1
      and old @is_home()
      and old @latest().energy > old @track.height(@latest().point) + friction {
    @marks[old @marks.size - 1] == old @latest()
  }

  claim @latest().energy == @track.height(@latest().point)

  spare = @latest().energy - @track.height(@latest().point)
  drag = max(friction, spare.ceil_div(braking_length))
  while @advance(heading, drag) { decreases @latest().energy }
  @halt()
}

// Lets a car that has stalled swing to and fro until it settles, or runs back down the lift.
fn Run.roll_back(edit self) {
  claim @track == old @track
  claim @latest().point <= old @latest().point
  claim @latest().energy == @track.height(@latest().point)

  stall = @latest().point
  var heading: Heading = -1, drag = friction
  @halt()
  while @swing(heading, drag, stall) {
    decreases @latest().energy

    if @latest().point == track.lift_foot { return @brake(-1) }
    @halt()
    heading = -heading
    drag += safety_brakes
  }
}

// Moves the car one way for as long as it can, between the foot of the lift and the point where it
// stalled. Returns false if it couldn't move at all.
fn Run.swing(edit self, heading: Heading, drag: Int, stall: Int) -> Bool {
  require drag >= friction, @latest().point <= stall
  claim @track == old @track and @latest().point <= stall
  claim if result { @latest().energy < old @latest().energy } else { @latest() == old @latest() }

  start = @latest()
  while track.lift_foot <= @latest().point + heading <= stall
      and @advance(heading, @drag_toward(heading, drag)) {
    decreases @latest().energy
  }

  @latest() != start
}

// The brakes let go on the way down, so that a car isn't left hanging on a steep slope.
fn Run.drag_toward(self, heading: Heading, braked: Int) -> Int {
  point = @latest().point
  if @track.height(point + heading) < @track.height(point) { friction } else { braked }
}
