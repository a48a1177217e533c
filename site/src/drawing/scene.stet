// One whole picture of the park.
import browser
import ../rules/camera { Camera }
import ../rules/layout { Layout }
import ./coaster
import ./paint { Pen }
import ./scenery

pub fn draw(pen: Pen, camera: Camera, shown: Layout, clock: F64) {
  pen.line_join = :round
  scenery.draw(pen, camera, clock)
  coaster.draw_ruler(pen, camera)
  coaster.draw_structure(pen, camera, shown)
  coaster.draw_drop_tags(pen, camera, shown)
  coaster.draw_signs(pen, camera, shown, -1.0)
}
