// One whole picture of the park.
import browser
import ../rules/camera { Camera }
import ../rules/layout { Layout }
import ../rules/playback { Car, Playback }
import ./car
import ./coaster
import ./fireworks
import ./paint { Pen }
import ./scenery

// What's happening on the track. The two places say how far the lit signs and the reach line go.
pub data Scene {
  car: Car = playback.waiting_car,
  face: Text,
  reached: F64 = -1.0,
  reach_end: F64 = 0.0,
  obstacle: Int? = none,
  seconds_of_fireworks: F64 = 0.0,
}

pub fn Scene.during(trip: Playback, seconds: F64, face: Str) -> Scene {
  now = trip.car_at(seconds)
  if seconds < trip.verdict_time() {
    return Scene { car: now, face, reached: now.place, reach_end: now.place }
  }

  Scene {
    car: now,
    face,
    reached: layout.place_of(trip.farthest_point),
    reach_end: F64.infinity(),
    obstacle: trip.ride.stalled_before(),
  }
}

pub fn Scene.draw(self, pen: Pen, camera: Camera, shown: Layout, clock: F64) {
  pen.line_join = :round
  scenery.draw(pen, camera, clock)
  fireworks.draw(pen, camera.frame, @seconds_of_fireworks)
  coaster.draw_structure(pen, camera, shown)
  coaster.draw_ruler(pen, camera)
  car.draw_reach(pen, camera, shown, @reach_end)
  coaster.draw_drop_tags(pen, camera, shown)
  if @obstacle is some(index) { car.draw_obstacle(pen, camera, shown, index) }
  coaster.draw_signs(pen, camera, shown, @reached)
  car.draw(pen, camera, shown, @car, @face)
}
