// A bird as points of light.
import browser
import ../figure/pose { Pose, halo_radius }
import ../rules/anatomy { Dot }
import ./surface { Pen, disc, glow }

pub fn paint_lights(pen: Pen, pose: Pose, dots: [Dot], brightness: F64) {
  // Each dot in turn gets one core, at its place in the pose.
  claim disc.calls.size == dots.size
  claim before disc(_, center, _, _) {
    disc.calls.size < dots.size and identical(center, pose.dot(dots[disc.calls.size]))
  }

  places = dots.map(dot => pose.dot(dot))
  for place in places {
    glow(pen, place, halo_radius, "255 190 105", 0.85 * brightness)
  }

  // The cores go on last, so that no dot is lost in its neighbor's halo.
  for place in places { disc(pen, place, 3.7, "rgb(255 248 226 / {brightness})") }
}
