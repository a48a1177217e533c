import ./layout { Layout }
import ./riders
import ./samples { listed_text, ride_of }

fn playback_of(text: Str) -> Playback { Playback(ride_of(text)) }

fn stages_of(playback: Playback) -> List<Stage> {
  var stages = List<Stage>()
  for frame in 0..2000 {
    stage = playback.car_at(F64(frame) / 50.0).stage
    if stages.last() != stage { stages.push(stage) }
  }

  stages
}

test "the car is hauled up, pauses, and then coasts" {
  expect stages_of(playback_of("zebra")) == [:hauling, :pausing, :coasting, :stopped]
  expect stages_of(playback_of("maze")) == [:hauling, :pausing, :coasting, :rolling_back, :stopped]
  expect stages_of(playback_of("mud")) == [:hauling, :pausing, :rolling_back, :stopped]
  expect stages_of(playback_of("at")) == [:hauling, :pausing, :stopped]
}

test "the car waits at the first letter, with that letter's energy and no speed" {
  expect playback_of("zebra").car_at(each(2.6, 3.0, 3.59))
    == Car { stage: :pausing, place: 0.0, energy: 25.0, spare: 0.0 }
}

test "the car passes a letter with what it hasn't lost to friction" {
  playback = playback_of("zebra")
  expect playback.car_at(playback.time_at(3 * span))
    == Car { stage: :coasting, place: 3.0, energy: 24.25, spare: 7.25 }
}

test "between frames the car never gains energy or leaps, and it stops in time" (picks: List<u16>) {
  text = listed_text(picks, most_words: 4)
  playback = Playback(Ride.of("{each("", "we", "zoo")} {text}") else return)
  expect playback.duration() < 75.0

  var before = playback.car_at(release_time), seconds = release_time
  while before.stage != :stopped {
    seconds += 1.0 / 60.0
    car = playback.car_at(seconds)
    expect car.energy <= before.energy and car.spare >= 0.0

    // Nothing is faster than a free fall from Z, which ends at 31.4 m/s. Letters are 16 m apart.
    expect (car.place - before.place).abs() < 31.4 * haste / 60.0 / 16.0
    before = car
  }
}

// The next few measure the car as a player would, from where it's drawn and when. They have their
// own numbers: a level is 2 m, letters are 16 m apart, and a second on screen is two of the ride's.

// The corners of the drawn rail from one place to another, in meters along and up.
fn rail_between(rail: Layout, from: F64, to: F64) -> List<(F64, F64)> {
  var places: List<F64> = [min(from, to)]
  while places[places.size - 1] < max(from, to) {
    places.push(min(((places[places.size - 1] * 32.0).floor() + 1.0) / 32.0, max(from, to)))
  }

  places.map(place => (place * 16.0, rail.height_at(place) * 2.0))
}

fn length_of(corners: [(F64, F64)]) -> F64 {
  var meters = 0.0
  for i in 1..corners.size {
    meters += (corners[i].0 - corners[i - 1].0).hypot(corners[i].1 - corners[i - 1].1)
  }

  meters
}

// How many meters a car could climb on the speed with which it covers some meters in some seconds.
fn climb_from(meters: F64, seconds: F64) -> F64 {
  (meters / (seconds * 2.0)).powi(2) / (2.0 * 9.81)
}

const blink = 1e-7
const frame_time = 1.0 / 60.0

// In meters of height. It covers the error in timing a blink, and is a 150th of a step's friction.
const leeway = 1e-4

fn watch(ridden: Ride) {
  (playback, rail) = (Playback(ridden), Layout(ridden.phrase.text()))
  var seconds = haul_seconds, place = 0.0, lowest_energy = 2.0 * F64(ridden.phrase.levels[0])
  while seconds < playback.duration() + 3.0 * frame_time {
    car = playback.car_at(seconds)

    // Since the last frame, it has gone no farther than its energy could take it.
    passed = rail_between(rail, place, car.place)
    dip = passed.map(corner => corner.1).min() else panic("a rail has corners")
    expect dip + climb_from(length_of(passed), frame_time) <= lowest_energy + leeway

    // Its height and its speed come to no more than they have at any time since its release.
    ahead = rail_between(rail, car.place, playback.car_at(seconds + blink).place)
    (height, climb) = (rail.height_at(car.place) * 2.0, climb_from(length_of(ahead), blink))
    expect height + climb <= lowest_energy + leeway

    // The speedometer shows that speed, and the car's own account of its energy is true.
    expect (car.spare * 2.0 - climb).abs() <= leeway
    expect (car.energy * 2.0 - height - climb).abs() <= leeway

    (place, lowest_energy) = (car.place, min(lowest_energy, height + climb))
    seconds += frame_time
  }
}

test "the car that's watched never gains energy, whether it gets home or rolls back" {
  text = each(
    "zebra",
    "we",
    "wild goose chases",
    "maze",
    "the lazy dog",
    "mud",
    "eel",
    "at",
    "cab a a a a a a",
  )
  watch(ride_of(text))
}

test "nor does it on the long rides that riders' requests come from" {
  watch(riders.rider_at(each(0..20)).request.source)
}

test "nor does it on any other phrase" (picks: List<u16>) {
  text = listed_text(picks, most_words: 4)
  watch(Ride.of("{each("", "we", "zoo")} {text}") else return)
}

test "the photograph is taken on the deepest drop, or at the stall" {
  (home, stalled) = (playback_of("wild goose chase"), playback_of("maze"))
  expect 7.3 < home.car_at(home.snapshot_time()).place < 7.5
  expect stalled.car_at(stalled.snapshot_time()).spare == 0.0
}
