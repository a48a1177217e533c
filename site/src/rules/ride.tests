import ./samples { listed_text, ride_of }

// Each speed is the square root of 2 × 9.81 × 2 × the spare levels, times 3.6.
test "the figures of a ride that gets home" {
  ride = ride_of("zebra")
  expect ride.is_home() and ride.stalled_before() is none
  expect ride.big_drops() == 2 and ride.deepest_drop() == 24 and ride.lowest_level() == 0

  // At the A, the car has fallen 25 levels and lost one of them to friction.
  expect ride.top_speed() == 110 and ride.finish_speed() == 110

  // At the R, it has fallen 8 levels and lost three quarters of one.
  expect ride.slowest_hilltop() == 61
}

test "the last letter isn't a hilltop, and nor is a doubled one" {
  expect ride_of(each("wet", "wall", "yell a")).slowest_hilltop() is none
}

test "a ride that stalls has no finish" {
  ride = ride_of("wet wet wet")
  expect not ride.is_home() and ride.stalled_before() == 3 and ride.finish_speed() is none
}

test "a level stretch may cross a space" {
  expect ride_of("wall").has_level_stretch() and ride_of("wild dog").has_level_stretch()
  expect not ride_of("wild cat").has_level_stretch()
}

test "the car stalls at the first letter that the rule says is too high" (picks: List<u16>) {
  ride = Ride.of("{each("", "we", "zoo")} {listed_text(picks)}") else return
  levels = ride.phrase.levels
  var expected: Int? = none
  for i in reverse 1..levels.size {
    if 4 * levels[i] + i >= 4 * levels[0] { expected = i }
  }

  expect ride.stalled_before() == expected
}
