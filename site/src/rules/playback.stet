// When the car is where. This spreads a run out in time, and adds the haul and the pause before it.
import ./drops
import ./ride { Ride }
import ./scale { blend, height_in_levels, levels_a_span }
import ./track { level_height, span }
import ./waypoints { Waypoint, waypoints_of }

pub const haul_seconds = 2.6
pub const pause_seconds = 1.0
pub const release_time = haul_seconds + pause_seconds

// A ride is shown faster than life, or a long phrase would take most of a minute.
const haste = 2.0

// The car waits here, in the middle of the boarding station.
pub const boarding_point = track.lift_foot - track.platform_length / 2

pub type Stage = boarding | hauling | pausing | coasting | rolling_back | stopped

// The car at one instant. Its place is in letters from the first, and its energy is in levels.
pub data Car { stage: Stage, place: F64, energy: F64 = 0.0, spare: F64 = 0.0 }

pub fn Car.is_released(self) -> Bool { @stage is :coasting | :rolling_back | :stopped }

pub const waiting_car = Car { stage: :boarding, place: F64(boarding_point) / F64(span) }

// `times` has the seconds from the start of the haul to each waypoint.
pub type Playback {
  pub readonly ride: Ride,
  waypoints: List<Waypoint>,
  times: List<F64>,
  pub readonly farthest_point: Int,
}
  claim waypoints.follow(@waypoints, @ride.run) and @times.size == @waypoints.size

// In levels. It's room for the floats' rounding, and comes to two nanometers.
const rounding = 1e-9

// Whether a car is a share of the way along the rail between two waypoints, with energy that's
// between theirs. That energy is the rail's height there, plus what the speedometer goes by.
spec fn Car.is_partway(self, from: Waypoint, to: Waypoint, share: F64) -> Bool {
  unit = F64(2 * level_height)
  place = (F64(from.point) + (F64(to.point) - F64(from.point)) * share) / F64(2 * span)
  height = (F64(from.height) + F64(to.height - from.height) * share) / unit
  0.0 <= share <= 1.0
    and (@place - place).abs() <= rounding
    and @spare >= 0.0
    and (height + @spare - @energy).abs() <= rounding
    and F64(to.energy) / unit - rounding <= @energy <= F64(from.energy) / unit + rounding
}

spec fn Car.is_between(self, from: Waypoint, to: Waypoint) -> Bool {
  any share: F64 { @is_partway(from, to, share) }
}

pub fn Playback.new(take ride: Ride) -> Playback {
  route = waypoints_of(ride.run)
  var times: List<F64> = [release_time]
  for i in 1..route.size {
    times.push(times[i - 1] + seconds_between(route[i - 1], route[i]))
  }

  Playback { farthest_point: ride.farthest_point(), ride, waypoints: route, times }
}

pub fn Playback.duration(self) -> F64 { @times[@times.size - 1] }

// When the car first gets to a point on its way out, or else when it stalls.
pub fn Playback.time_at(self, point: Int) -> F64 { @times[2 * point.clamp(0, @farthest_point)] }

// When it becomes plain how the ride ends, as the car passes the last letter or stalls.
pub fn Playback.verdict_time(self) -> F64 { @time_at(@ride.run.track.last_letter_point()) }

// The best moment for a photograph is a third of the way down the deepest drop, or at the stall.
pub fn Playback.snapshot_time(self) -> F64 {
  if not @ride.is_home() { return @verdict_time() }
  deepest = drops.drops_in(@ride.phrase.levels).max_by(drop => drop.depth)
    else panic("a ride that gets home begins with a drop")
  line = @ride.run.track
  wanted = line.height(deepest.from * span) - deepest.depth * level_height / 3
  var point = deepest.from * span
  while line.height(point) > wanted { point += 1 }
  @time_at(point)
}

pub fn Playback.car_at(self, seconds: F64) -> Car {
  // Once it's released, the car is on the stretch that the time calls for, or else at the end.
  claim if seconds >= release_time {
    if seconds >= @duration() {
      result.is_between(@waypoints[@waypoints.size - 1], @waypoints[@waypoints.size - 1])
    } else {
      any i in 1..@waypoints.size {
        @times[i - 1] <= seconds
          and not @times[i] <= seconds
          and result.is_between(@waypoints[i - 1], @waypoints[i])
      }
    }
  }

  release = height_in_levels(@ride.run.marks[0].energy)
  if seconds < haul_seconds { return hauled_car(seconds / haul_seconds) }
  if seconds < release_time { return Car { stage: :pausing, place: 0.0, energy: release } }
  if seconds >= @duration() {
    last = @waypoints[@waypoints.size - 1]
    return car_between(last, last, 0.0, :stopped)
  }

  next = @times.partition_point(time => time <= seconds)
  (from, to) = (@waypoints[next - 1], @waypoints[next])
  elapsed = (seconds - @times[next - 1]) / (@times[next] - @times[next - 1])
  share = share_covered(elapsed, speed_at(from), speed_at(to))
  car_between(from, to, share, if next > 2 * @farthest_point { :rolling_back } else { :coasting })
}

fn car_between(from: Waypoint, to: Waypoint, share: F64, stage: Stage) -> Car {
  require 0.0 <= share <= 1.0
  proved require from.is_possible() and to.is_possible() and (from == to or from.leads_to(to))
  claim result.is_partway(from, to, share)

  Car {
    stage,
    place: blend(F64(from.point), F64(to.point), share) / F64(2 * span),
    energy: blend(height_in_levels(from.energy), height_in_levels(to.energy), share) / 2.0,
    spare: blend(spare_at(from), spare_at(to), share),
  }
}

// The chain starts and stops smoothly.
fn hauled_car(progress: F64) -> Car {
  eased = progress * progress * (3.0 - 2.0 * progress)
  Car { stage: :hauling, place: waiting_car.place * (1.0 - eased) }
}

fn seconds_between(from: Waypoint, to: Waypoint) -> F64 {
  rise = height_in_levels(to.height - from.height) / 2.0
  meters = rise.hypot(levels_a_span / F64(2 * span)) * ride.meters_a_level
  meters / ((speed_at(from) + speed_at(to)) / 2.0) / haste
}

// How much of a stretch is behind a car whose speed changes evenly along it. Rounding mustn't take
// it past the end, where a car that's stopping would have no speed that's a number.
fn share_covered(elapsed: F64, first_speed: F64, last_speed: F64) -> F64 {
  speed = blend(first_speed, last_speed, elapsed)
  min(elapsed * (first_speed + speed) / (first_speed + last_speed), 1.0)
}

fn speed_at(waypoint: Waypoint) -> F64 { ride.meters_a_second(spare_at(waypoint)) }

fn spare_at(waypoint: Waypoint) -> F64 { height_in_levels(waypoint.energy - waypoint.height) / 2.0 }
