// A tuft of marram grass. It's all dull greens and thin blades, so no part of it looks like a dot.
import browser
import random
import ../figure/grass { Tuft, tuft_height, tuft_width }
import ../figure/point { Point, mix }
import ./surface { Pen }

// From back to front, each row has shorter blades. Their tips catch the last of the light.
const rows = [(1.0, "#3d5148"), (0.92, "#565440"), (0.64, "#41544a"), (0.36, "#4c5240")]
const root_color = "#1b252b"
const row_blades = 13

pub fn paint_tuft(pen: Pen, tuft: Tuft, opacity: F64) {
  var rng = random.new(tuft.spot)
  pen.save()
  pen.translate(tuft.x(), 0)
  pen.global_alpha = opacity
  for (share, color) in rows {
    height = share * tuft_height
    pen.begin_path()
    for blade in 0..row_blades {
      across = mix(-0.5, 0.5, (F64(blade) + rng.float()) / F64(row_blades)) * tuft_width
      lean = across + mix(-5.0, 5.0, rng.float())
      root = Point { x: 0.78 * across, y: mix(2.0, 7.0, rng.float()) }
      trace_blade(pen, root, Point { x: lean, y: -height * mix(0.75, 1.05, rng.float()) })
    }

    light = pen.create_linear_gradient(0, 5, 0, -0.7 * height)
    light.add_color_stop(0, root_color)
    light.add_color_stop(1, color)
    pen.fill_style = light
    pen.fill()
  }

  pen.restore()
}

// A blade rises straight from its root, and then leans over and tapers to its tip.
fn trace_blade(pen: Pen, root: Point, tip: Point) {
  pen.move_to(root.x - 1.5, root.y)
  pen.quadratic_curve_to(root.x - 2.2, 0.7 * tip.y, tip.x, tip.y)
  pen.quadratic_curve_to(root.x + 2.2, 0.7 * tip.y, root.x + 1.5, root.y)
}
