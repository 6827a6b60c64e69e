// A bird as points of light.
import browser
import ../figure/pose { Pose }
import ../rules/anatomy { Dot }
import ./surface { Pen, disc, glow }

pub fn paint_lights(pen: Pen, pose: Pose, dots: [Dot], brightness: F64) {
  places = dots.map(dot => pose.dot(dot))
  for place in places { glow(pen, place, 14.0, "255 190 105", 0.85 * brightness) }

  // The cores go on last, so that no dot is lost in its neighbor's halo.
  for place in places { disc(pen, place, 3.7, "rgb(255 248 226 / {brightness})") }
}
