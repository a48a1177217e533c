fn run_of(text: Str) -> Run { Run(Track { levels: letters.levels_of(text) }) }

fn furthest(run: Run) -> Int {
  run.marks.map(mark => mark.point).max() else panic("no marks")
}

test "a car that gets home stops on the platform" {
  run = run_of("wild")
  expect run.is_home()
  expect run.marks[3 * span].energy == 22 * level_height - 3 * level_height / 4
  expect run.latest().point == 3 * span + braking_length - 1
}

test "friction takes a level for every four letters, and a tie isn't enough" {
  expect run_of("zaay").is_home()
  expect not run_of("zaaay").is_home()
}

test "a car rolls back from a letter that's too high, and settles in the dip" {
  run = run_of("maze")
  expect not run.is_home()
  expect span < furthest(run) < 2 * span
  expect (run.latest().point - span).abs() < span / 4
}

test "a car that's released on a climb, or on the level, runs back down the lift" {
  run = run_of(each("mud", "ooh", "eel"))
  expect furthest(run) == 0
  expect track.first_point < run.latest().point < track.lift_foot
}

test "a car that's released on the ground never moves" {
  expect run_of(each("at", "aa")).marks.size == 1
}

test "the gentlest first drop still starts the car" (second: Level) {
  expect run_of("ba").is_home()
  expect Run(Track { levels: [25, 24, second] }).is_home() == (second < 25)
}

test "the car stays on the track, and soon comes to rest" (first: Level, rest: List<Level>) {
  run = Run(Track { levels: [first] + rest })
  expect run.marks.all(mark => track.first_point < mark.point < run.track.last_point())
  expect run.marks.size < 3 * (run.track.last_point() - track.first_point)
}

test "a car that has rolled back comes to rest where the track is nearly level" (
  first: Level,
  rest: List<Level>,
) {
  run = Run(Track { levels: [first] + rest })
  if run.is_home() { return }
  (point, height) = (run.latest().point, run.latest().energy)
  for beside in [point - 1, point + 1] { expect height - run.track.height(beside) <= friction }
}
