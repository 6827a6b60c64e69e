// One bird, large, with the camera following it.
import browser
import random
import ../figure/point { Point, mix }
import ../figure/pose { Pose, patch_above, patch_width }
import ../rules/anatomy { Dot, Joint, Limb }
import ./colors { honest_rgb, slip_rgb }
import ./plover { paint_bird, paint_sheen }
import ./surface { Pen, Surface, disc, glow, line, oval, polygon }

// The least that the camera takes in.
const view_width = 200.0
const view_below = 22.0

// This leaves the pen following the bird, so that a protractor can be laid on top.
pub fn paint_close_up(surface: Surface, pose: Pose, dots: [Dot], plumage: F64) {
  pen = surface.pen
  scale = min(surface.width / view_width, surface.height / (patch_above + view_below))
  pen.translate(surface.width / 2.0, surface.height / 2.0)
  pen.scale(scale, scale)
  pen.translate(-pose.hip.x, (patch_above - view_below) / 2.0)
  paint_bird(pen, pose, dots, plumage)

  reach = surface.width / scale / 2.0
  pen.save()
  pen.global_composite_operation = :destination_over
  paint_shingle(pen, pose.hip.x, reach)
  paint_sheen(pen, pose.hip.x, reach, "190 165 190", 0.45)
  glow(pen, Point { x: pose.hip.x, y: -63.0 }, 85.0, "255 190 130", 0.2 * plumage)
  pen.restore()
}

// The pebbles stay put as the camera passes, which shows how fast the bird is going.
fn paint_shingle(pen: Pen, camera_x: F64, reach: F64) {
  var rng = random.new(4)
  for _ in 0..170 {
    pebble = Point {
      x: 0.75 * patch_width * mix(-1.0, 1.0, rng.float()),
      y: mix(-5.0, 17.0, rng.float()),
    }

    size = 0.3 + 1.3 * rng.float().powi(3)
    light = 1.0 - (pebble.x - camera_x).abs() / reach
    if light > 0.0 {
      oval(pen, pebble, 1.8 * size, size, "rgb(190 165 160 / {0.55 * light})")
    }
  }
}

// A green wedge shows how far a hurt joint can go, and a red one how far this joint has gone past
// it.
pub fn paint_protractor(pen: Pen, pose: Pose, joint: Joint) {
  limit = F64(joint.limb.limit).to_radians()
  is_past = pose.bend(joint) > limit
  paint_wedge(pen, pose, joint, 0.0, limit, honest_rgb)
  if is_past {
    paint_wedge(pen, pose, joint, limit, pose.bend(joint), slip_rgb)
  }

  hinge = joint.hinge()
  bones = [hinge.anchor, hinge.pivot, hinge.tip].map(dot => pose.dot(dot))
  line(pen, bones, 1.8, "rgb(20 16 36 / 0.6)")
  line(pen, bones, 0.7, "#fff8e2")
  for place in bones {
    disc(pen, place, 3.0, "#2a1f38")
    disc(pen, place, 2.2, "#ffd796")
  }
}

fn paint_wedge(pen: Pen, pose: Pose, joint: Joint, from: F64, to: F64, rgb: Str) {
  pivot = pose.dot(joint.hinge().pivot)
  rim = List.filled_by(17, step => {
    pivot.toward(pose.tip(joint, mix(from, to, F64(step) / 16.0)), wedge_reach(joint.limb))
  })

  outline = [pivot] + rim + [pivot]
  polygon(pen, outline, "rgb({rgb} / 0.32)")
  line(pen, outline, 0.7, "rgb({rgb})")
}

// A wedge is this many times as long as its bone, so that it stands clear of the feathers.
table wedge_reach(limb: Limb) -> F64 {
  :leg  => 1.35
  :wing => 1.15
  :neck => 2.1
}
