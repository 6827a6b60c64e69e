// One bird on its own patch of sand.
import browser
import ../figure/point { Point }
import ../figure/pose { Pose, patch_above, patch_below, patch_width }
import ../rules/anatomy { Dot }
import ./lights { paint_lights }
import ./surface { Pen, Surface, glow }

// The whole patch is fitted into the canvas, standing on the middle of its bottom edge.
pub fn paint_patch(surface: Surface, pose: Pose, dots: [Dot]) {
  pen = surface.pen
  scale = min(surface.width / patch_width, surface.height / (patch_above + patch_below))
  pen.translate(surface.width / 2.0, surface.height - patch_below * scale)
  pen.scale(scale, scale)
  paint_sheen(pen, 0.0, patch_width / 2.0, "150 140 200", 0.3)
  paint_sheen(pen, pose.hip.x, 90.0, "255 190 105", 0.2)
  paint_lights(pen, pose, dots, 1.0)
}

// Light on the wet sand, which gives the feet something to stand on.
pub fn paint_sheen(pen: Pen, x: F64, radius: F64, rgb: Str, strength: F64) {
  pen.save()
  pen.scale(1, patch_below / radius)
  glow(pen, Point { x }, radius, rgb, strength)
  pen.restore()
}
