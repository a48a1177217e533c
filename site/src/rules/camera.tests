const frames = [Frame { width: 1280.0, height: 440.0 }, Frame { width: 320.0, height: 280.0 }]

test "the overview has the whole track in it" {
  frame = frames[each(0..frames.size)]
  shown = Layout(each("", "we", "wild goose chase", "zebra ".repeat(12)))
  camera = overview(frame, shown)
  expect camera.x(place_of(track.first_point)) > 0.0
  expect camera.x(place_of(shown.last_point())) < frame.width
  expect 0.0 < camera.y(25.0) < camera.y(0.0) < frame.height
}

test "the close-up keeps its place in the picture" {
  frame = frames[each(0..frames.size)]
  shown = Layout(each("we", "young dragons breathe fire again"))
  for point in track.first_point..=shown.last_point() {
    expect 0.0 < close_up(frame, shown, place_of(point)).x(place_of(point)) < frame.width
  }
}
