import ./samples { ride_of }

fn tune_of(text: Str) -> List<Cue> {
  trip = Playback(ride_of(text))
  var cues = List<Cue>()
  for frame in 0..600 {
    cues.append(cues_between(trip, F64(frame) / 20.0, F64(frame + 1) / 20.0))
  }

  expect cues.count(cue => cue == :clank) > 10
  cues.filter(cue => cue != :clank)
}

test "each letter that the car gets to sounds once, in order" {
  expect tune_of("wed") == [:letter(22), :letter(4), :letter(3), :arrival]
  expect tune_of("maze") == [:letter(12), :letter(0), :stall]
}

expect pitch_of(12).is_near(440.0, 0.1)
