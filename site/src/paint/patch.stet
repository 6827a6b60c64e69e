// One bird on its own patch of sand.
import browser
import ../figure/grass { Tuft }
import ../figure/pose { Pose, patch_above, patch_below, patch_width }
import ../rules/anatomy { Dot }
import ../rules/round { Round }
import ./lights { paint_lights }
import ./plover { paint_bird, paint_sheen }
import ./surface { Surface }
import ./tuft { paint_tuft }

// The whole patch is fitted into the canvas, standing on the middle of its bottom edge.
pub fn paint_patch(
  surface: Surface,
  round: Round,
  place: Int,
  tuft: Tuft?,
  time: Int,
  plumage: F64,
) {
  require 0 <= place < round.birds.size

  // A bird without feathers is lit once, at full brightness, with all of its round's dots that
  // aren't behind a tuft, and no others.
  claim if plumage == 0.0 { paint_lights.calls.size == 1 }
  claim before paint_lights(_, pose, dots, brightness) {
    identical(pose, Pose(round.birds[place], time))
      and dots == dots_in_view(round.dots_of(round.birds[place]), pose, tuft)
      and (plumage != 0.0 or brightness == 1.0)
  }

  // A tuft is painted once, until the feathers are back.
  claim paint_tuft.calls.size == if tuft is not none and plumage < 1.0 { 1 } else { 0 }
  claim before paint_tuft(_, painted, _) { tuft == painted }

  pen = surface.pen
  scale = min(surface.width / patch_width, surface.height / (patch_above + patch_below))
  pen.translate(surface.width / 2.0, surface.height - patch_below * scale)
  pen.scale(scale, scale)
  bird = round.birds[place]
  pose = Pose(bird, time)
  paint_bird(pen, pose, dots_in_view(round.dots_of(bird), pose, tuft), plumage)
  paint_sheen(pen, 0.0, patch_width / 2.0, "150 140 200", 0.3)
  if plumage < 1.0 and tuft is some(grass) { paint_tuft(pen, grass, 1.0 - plumage) }
}

// A dot that's behind the tuft isn't painted at all, or it would glint between the blades.
fn dots_in_view(dots: [Dot], pose: Pose, tuft: Tuft?) -> List<Dot> {
  claim if tuft is none { result == dots }
  claim if tuft is some(grass) {
    every dot: Dot {
      result.has(dot) == (dots.has(dot) and not grass.hides(pose.dot(dot)))
    }
  }

  grass = tuft else return dots
  dots.filter(dot => not grass.hides(pose.dot(dot)))
}
