// The places that the car on screen passes through: each of its run's marks, and one halfway along
// each step. A step can go from one standstill to another, and the car needs some speed in between.
import ./run { Mark, Run, friction }
import ./track { Track }

// All three numbers are doubled, so that they're whole halfway along a step too.
pub data Waypoint { point: Int, height: Int, energy: Int }

pub fn waypoints_of(ridden: Run) -> List<Waypoint> {
  marks = ridden.marks
  List.filled_by(2 * marks.size - 1, i => halfway(ridden.track, marks[i / 2], marks[(i + 1) / 2]))
}

// A car that's nearly at rest meets a step's friction late, which leaves it some speed halfway. So
// it never stands still between two marks, and it never has to be pushed.
fn halfway(line: Track, from: Mark, to: Mark) -> Waypoint {
  height = line.height(from.point) + line.height(to.point)
  least_spare = if from == to { 0 } else { friction }
  Waypoint {
    point: from.point + to.point,
    height,
    energy: max(from.energy + to.energy, height + least_spare),
  }
}
