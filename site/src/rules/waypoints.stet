// The places that the car on screen passes through: each of its run's marks, and one halfway along
// each step. A step can go from one standstill to another, and the car needs some speed in between.
import ./run { Mark, Run, friction }
import ./track { Track, level_height, span }

// All three numbers are doubled, so that they're whole halfway along a step too.
pub data Waypoint { point: Int, height: Int, energy: Int }

// Nothing is higher than Z, and no car gets farther than 100 letters from its release.
pub spec fn Waypoint.is_possible(self) -> Bool {
  0 <= @height <= @energy <= 2 * 25 * level_height and @point.abs() <= 2 * 100 * span
}

// The rail is drawn straight from each of the track's points to the next.
pub spec fn Waypoint.is_on(self, line: Track) -> Bool {
  @is_possible() and @height == line.height(@point.floor_div(2)) + line.height(@point.ceil_div(2))
}

// The car moves by half a step, gains no energy, and has some speed at one end or the other.
pub spec fn Waypoint.leads_to(self, next: Waypoint) -> Bool {
  (next.point - @point).abs() == 1
    and next.energy <= @energy
    and (@energy > @height or next.energy > next.height)
}

pub spec fn follow(waypoints: [Waypoint], ridden: Run) -> Bool {
  waypoints.size == 2 * ridden.marks.size - 1
    and (every i, mark in ridden.marks {
      waypoints[2 * i].point == 2 * mark.point and waypoints[2 * i].energy == 2 * mark.energy
    })
    and (every waypoint in waypoints { waypoint.is_on(ridden.track) })
    and every i in 1..waypoints.size { waypoints[i - 1].leads_to(waypoints[i]) }
}

pub fn waypoints_of(ridden: Run) -> List<Waypoint> {
  claim follow(result, ridden)

  marks = ridden.marks
  List.filled_by(2 * marks.size - 1, i => halfway(ridden.track, marks[i / 2], marks[(i + 1) / 2]))
}

// A car that's nearly at rest meets a step's friction late, which leaves it some speed halfway. So
// it never stands still between two marks, and it never has to be pushed.
fn halfway(line: Track, from: Mark, to: Mark) -> Waypoint {
  height = line.height(from.point) + line.height(to.point)
  least_spare = if from == to { 0 } else { friction }
  Waypoint {
    point: from.point + to.point,
    height,
    energy: max(from.energy + to.energy, height + least_spare),
  }
}
