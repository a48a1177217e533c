fn track_of(text: Str) -> Track { Track { levels: letters.levels_of(text) } }

test "the track starts on the ground, and ends level with its last letter" {
  track = track_of("wild")
  expect track.height(first_point) == 0 and track.height(lift_foot) == 0
  expect track.height(0) == 22 * level_height
  expect track.height(span) == 8 * level_height
  expect track.height(track.last_point()) == 3 * level_height
}

test "halfway from a hilltop to a dip, the track is halfway down" {
  expect track_of("azbz").height(span + span / 2) == 13 * level_height
}

test "a steady climb is a straight line" {
  track = track_of("acegi")
  for step in 0..=span {
    expect track.height(span + step) == 2 * level_height + step * 2 * level_height / span
  }
}

test "the track never changes direction between two letters" (first: Level, rest: List<Level>) {
  track = Track { levels: [first] + rest }
  for point in 0..track.last_letter_point() {
    wanted = track.levels[point / span + 1] - track.levels[point / span]
    change = track.height(point + 1) - track.height(point)
    expect change.clamp(-1, 1) == wanted.clamp(-1, 1)
  }
}

test "the lift only climbs" (first: Level, second: Level) {
  track = Track { levels: [first, second] }
  for point in first_point..0 { expect track.height(point) <= track.height(point + 1) }
}
