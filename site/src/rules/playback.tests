import ./words

fn playback_of(text: Str) -> Playback {
  Playback(Ride.of(text) else panic("that phrase can't be built"))
}

fn stages_of(playback: Playback) -> List<Stage> {
  var stages = List<Stage>()
  for frame in 0..2000 {
    stage = playback.car_at(F64(frame) / 50.0).stage
    if stages.last() != stage { stages.push(stage) }
  }

  stages
}

test "the car is hauled up, pauses, and then coasts" {
  expect stages_of(playback_of("zebra")) == [:hauling, :pausing, :coasting, :stopped]
  expect stages_of(playback_of("maze")) == [:hauling, :pausing, :coasting, :rolling_back, :stopped]
  expect stages_of(playback_of("mud")) == [:hauling, :pausing, :rolling_back, :stopped]
  expect stages_of(playback_of("at")) == [:hauling, :pausing, :stopped]
}

test "the car waits at the first letter, with that letter's energy and no speed" {
  expect playback_of("zebra").car_at(each(2.6, 3.0, 3.59))
    == Car { stage: :pausing, place: 0.0, energy: 25.0, spare: 0.0 }
}

test "the car passes a letter with what it hasn't lost to friction" {
  playback = playback_of("zebra")
  expect playback.car_at(playback.time_at(3 * span))
    == Car { stage: :coasting, place: 3.0, energy: 24.25, spare: 7.25 }
}

test "between frames the car never gains energy or leaps, and it stops in time" (picks: List<u16>) {
  text = picks[..min(picks.size, 4)].map(pick => words.all[Int(pick) % words.all.size]).join(" ")
  playback = Playback(Ride.of("{each("", "we", "zoo")} {text}") else return)
  expect playback.duration() < 75.0

  var before = playback.car_at(release_time), seconds = release_time
  while before.stage != :stopped {
    seconds += 1.0 / 60.0
    car = playback.car_at(seconds)
    expect car.energy <= before.energy and car.spare >= 0.0

    // Nothing is faster than a free fall from Z, which ends at 31.4 m/s. Letters are 16 m apart.
    expect (car.place - before.place).abs() < 31.4 * haste / 60.0 / 16.0
    before = car
  }
}

test "the photograph is taken on the deepest drop, or at the stall" {
  (home, stalled) = (playback_of("wild goose chase"), playback_of("maze"))
  expect 7.3 < home.car_at(home.snapshot_time()).place < 7.5
  expect stalled.car_at(stalled.snapshot_time()).spare == 0.0
}
