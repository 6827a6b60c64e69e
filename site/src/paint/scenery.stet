// The sky, the sea and the sand. They keep still, so that nothing moves but the birds.
// `darkness` goes from 0 at sunset to 1 at nightfall.
import browser
import random
import ../figure/point { Point, mix }
import ./surface { Surface, disc, glow, line, oval, polygon }

// The horizon's least distance from the top of the sky's canvas, as a share of its height.
const highest_horizon = 0.8
const wet_sand = "#211d38"

// The sun keeps to a strip along the bottom that's `sun_room` high, since there may be words above.
pub fn paint_sky(surface: Surface, darkness: F64, sun_room: F64) {
  radius = min(min(surface.height * 0.11, surface.width * 0.04), sun_room / 3.0)
  highest_sun = surface.height - sun_room + radius + 1.0
  sea_top = max(surface.height * highest_horizon, highest_sun + 0.5 * radius)
  wash(surface, 0.0, sea_top, [
    shade([24, 24, 66], [6, 8, 24], darkness),
    shade([58, 40, 92], [11, 14, 38], darkness),
    shade([122, 58, 104], [20, 22, 56], darkness),
    shade([226, 118, 92], [52, 42, 86], darkness),
  ])

  paint_stars(surface, sea_top, darkness)
  sun = Point { x: surface.width * 0.86, y: sea_top + radius * mix(-0.5, 2.4, darkness) }
  glow(surface.pen, sun, radius * 9.0, "255 160 90", mix(0.75, 0.12, darkness))
  disc(surface.pen, sun, radius, shade([255, 222, 160], [255, 96, 70], darkness))
  paint_headland(surface, sea_top)
  wash(surface, sea_top, surface.height, [
    shade([112, 70, 112], [28, 28, 64], darkness),
    shade([44, 42, 88], [18, 20, 48], darkness),
  ])

  paint_glitter(surface, sea_top, sun.x, darkness)
  paint_shore(surface, sea_top)
}

pub fn paint_sand(surface: Surface) {
  wash(surface, 0.0, surface.height, [wet_sand, "#151328", "#100f1f", "#0c0b17"])
  var rng = random.new(3)
  for _ in 0..260 {
    depth = rng.float()
    pebble = Point { x: rng.float() * surface.width, y: depth * surface.height }
    size = 0.5 + (0.6 + 2.6 * depth) * rng.float().powi(3)
    oval(surface.pen, pebble, size * 1.8, size, "rgb(150 135 175 / {0.03 + 0.08 * rng.float()})")
  }

  for x in [0.0, 0.035, 0.965, 1.0] { paint_reeds(surface, x * surface.width, edit rng) }
}

fn paint_stars(surface: Surface, sea_top: F64, darkness: F64) {
  var rng = random.new(1)
  for _ in 0..(surface.width / 10.0).to_int_clamped() {
    lowness = rng.float()
    star = Point { x: rng.float() * surface.width, y: lowness * sea_top }
    brightness = mix(0.25, 0.8, darkness) * (1.0 - lowness) * rng.float()
    disc(surface.pen, star, 0.5 + 0.6 * rng.float(), "rgb(225 228 255 / {brightness})")
  }
}

fn paint_headland(surface: Surface, sea_top: F64) {
  foot = Point { y: sea_top + 1.0 }
  scale = min(surface.height / 230.0, surface.width / 1100.0)
  cliff = [(0, 0), (0, 30), (40, 33), (95, 27), (128, 25), (146, 11), (190, 6), (250, 0)]
  tower = [
    (99, 24), (102, 52), (100, 53), (102, 55), (102, 60), (106, 64), (110, 60), (110, 55),
    (112, 53), (110, 52), (113, 24),
  ]
  for outline in [cliff[..], tower[..]] {
    polygon(
      surface.pen,
      outline.map(((x, up)) => foot + Point { x: F64(x), y: -F64(up) } * scale),
      "#14122a",
    )
  }

  glow(surface.pen, foot + Point { x: 106.0, y: -57.0 } * scale, 12.0 * scale, "255 240 200", 0.9)
}

fn paint_glitter(surface: Surface, sea_top: F64, sun_x: F64, darkness: F64) {
  var rng = random.new(2)
  for _ in 0..170 {
    depth = rng.float()
    is_sunlit = rng.chance(0.4)
    x = if is_sunlit {
      sun_x + rng.normal() * (10.0 + 26.0 * depth)
    } else {
      rng.float() * surface.width
    }

    ripple = Point { x, y: mix(sea_top, surface.height, mix(0.025, 0.8, depth)) }
    brightness = (if is_sunlit { 0.6 } else { 0.14 }) * mix(1.0, 0.15, darkness)
    oval(surface.pen, ripple, 5.0 + 18.0 * rng.float(), 0.6, "rgb(255 185 135 / {brightness})")
  }
}

fn paint_shore(surface: Surface, sea_top: F64) {
  // The sand takes less of a narrow sea, so that it never reaches the horizon.
  scale = min(1.0, (surface.height - sea_top) / 20.0)
  edge = List.filled_by(81, step => {
    x = surface.width * F64(step) / 80.0
    depth = 8.0 - 3.5 * (x / 130.0).sin() - 1.8 * (x / 47.0).sin()
    Point { x, y: surface.height - depth * scale }
  })

  corners = [Point { x: surface.width, y: surface.height + 1.0 }, Point { y: surface.height + 1.0 }]
  line(surface.pen, edge, 3.0 * scale, "rgb(205 185 225 / 0.35)")
  polygon(surface.pen, edge + corners, wet_sand)
}

fn paint_reeds(surface: Surface, x: F64, edit rng: random.Rng) {
  for _ in 0..22 {
    root = Point { x: x + 14.0 * rng.normal(), y: surface.height }
    (lean, height) = (34.0 * rng.normal(), 40.0 + 80.0 * rng.float())
    blade =
      [0.0, 0.3, 0.55, 0.8, 1.0].map(up => root + Point { x: lean * up * up, y: -height * up })
    line(surface.pen, blade, 1.6, "#1c1d33")
  }
}

// Fills a band of the canvas with these colors, from top to bottom.
fn wash(surface: Surface, top: F64, bottom: F64, colors: List<Text>) {
  gradient = surface.pen.create_linear_gradient(0, top, 0, bottom)
  for index, color in colors {
    gradient.add_color_stop(F64(index) / F64(colors.size - 1), color)
  }

  surface.pen.fill_style = gradient
  surface.pen.fill_rect(0, top, surface.width, bottom - top)
}

fn shade(sunset: [Int], night: [Int], darkness: F64) -> Text {
  channels = List.filled_by(3, at => mix(F64(sunset[at]), F64(night[at]), darkness).to_fixed(0))
  "rgb({channels.join(" ")})"
}
