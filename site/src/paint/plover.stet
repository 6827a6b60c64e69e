// A bird in its dots, its feathers or some of each, as both a patch and a close-up show it.
import browser
import ../figure/point { Point }
import ../figure/pose { Pose, patch_above, patch_below, patch_width }
import ../rules/anatomy { Dot }
import ./feathers { paint_feathers }
import ./lights { paint_lights }
import ./surface { Pen, glow }

// `plumage` goes from 0 for only dots to 1 for only feathers. This has to be the first thing on its
// canvas, since the feathers are faded as a whole by rubbing them out.
pub fn paint_bird(pen: Pen, pose: Pose, dots: [Dot], plumage: F64) {
  if plumage > 0.0 { paint_feathers(pen, pose) }
  if 0.0 < plumage < 1.0 {
    pen.save()
    pen.global_composite_operation = :destination_out
    pen.fill_style = "rgb(0 0 0 / {1.0 - plumage})"
    pen.fill_rect(-patch_width, -2.0 * patch_above, 2.0 * patch_width, 3.0 * patch_above)
    pen.restore()
  }

  if plumage < 1.0 { paint_lights(pen, pose, dots, 1.0 - plumage.powi(3)) }
  paint_sheen(pen, pose.hip.x, 90.0, "255 190 105", 0.2)
}

// Light on the wet sand, which gives the feet something to stand on. It goes behind what's there.
pub fn paint_sheen(pen: Pen, x: F64, radius: F64, rgb: Str, strength: F64) {
  pen.save()
  pen.global_composite_operation = :destination_over
  pen.scale(1, patch_below / radius)
  glow(pen, Point { x }, radius, rgb, strength)
  pen.restore()
}
