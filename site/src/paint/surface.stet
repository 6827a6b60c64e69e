// A canvas that's ready to paint on, and the shapes that every picture uses.
import browser
import math { tau }
import ../figure/point { Point }

pub type Pen = CanvasRenderingContext2D

// The size is in CSS pixels, whatever the screen's density.
pub data Surface { pen: Pen, width: F64, height: F64 }

// Wipes a canvas, and matches its pixels to the size that the styles have given it.
pub fn Surface.fresh(canvas: HTMLCanvasElement) -> Surface? {
  pen = try canvas.get_context("2d")
  (width, height) = (F64(canvas.client_width), F64(canvas.client_height))
  if width == 0.0 or height == 0.0 { return none }
  density = min(window.device_pixel_ratio, 2.0)
  (columns, rows) = ((width * density).to_int_clamped(), (height * density).to_int_clamped())
  if canvas.width != columns { canvas.width = columns }
  if canvas.height != rows { canvas.height = rows }
  pen.set_transform(density, 0, 0, density, 0, 0)
  pen.clear_rect(0, 0, width, height)
  Surface { pen, width, height }
}

pub fn oval(pen: Pen, center: Point, half_width: F64, half_height: F64, color: Str) {
  pen.fill_style = color
  pen.begin_path()
  pen.ellipse(center.x, center.y, half_width, half_height, 0, 0, tau)
  pen.fill()
}

pub fn disc(pen: Pen, center: Point, radius: F64, color: Str) {
  oval(pen, center, radius, radius, color)
}

pub fn line(pen: Pen, points: [Point], width: F64, color: Str) {
  pen.stroke_style = color
  pen.line_width = width
  pen.line_cap = :round
  pen.line_join = :round
  pen.begin_path()
  for point in points { pen.line_to(point.x, point.y) }
  pen.stroke()
}

pub fn polygon(pen: Pen, points: [Point], color: Str) {
  pen.fill_style = color
  pen.begin_path()
  for point in points { pen.line_to(point.x, point.y) }
  pen.fill()
}

// A pool of light that fades to nothing at its edge. `rgb` is three numbers, such as "255 200 120".
pub fn glow(pen: Pen, center: Point, radius: F64, rgb: Str, strength: F64) {
  light = pen.create_radial_gradient(center.x, center.y, 0, center.x, center.y, radius)
  light.add_color_stop(0, "rgb({rgb} / {strength})")
  light.add_color_stop(0.4, "rgb({rgb} / {strength * 0.3})")
  light.add_color_stop(1, "rgb({rgb} / 0)")
  pen.fill_style = light
  pen.fill_rect(center.x - radius, center.y - radius, 2.0 * radius, 2.0 * radius)
}
