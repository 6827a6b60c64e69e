// A ringed plover in full plumage, hung on the same skeleton as its dots.
import browser
import math { pi, tau }
import ../figure/point { Point, mix, smooth }
import ../figure/pose { Pose, side }
import ../rules/anatomy { Joint }
import ./surface { Pen, disc, line, polygon }

const white = "#f6efe4"
const sandy = "#b4946e"
const black = "#2c2630"
const orange = "#f2a03d"
const shaded_orange = "#b06c2a"

const head_radius = 15.5
const folded_bend = 1.17

// A bird never turns its back on the warden, so one order of painting suits every yaw.
pub fn paint_feathers(pen: Pen, pose: Pose) {
  legs = [Joint.left_leg, Joint.right_leg].sorted_by(leg => pose.nearness(leg))
  wings = [Joint.left_wing, Joint.right_wing].sorted_by(wing => pose.nearness(wing))
  paint_wing(pen, pose, wings[0])
  paint_leg(pen, pose, legs[0], shaded_orange)
  paint_leg(pen, pose, legs[1], orange)
  paint_body(pen, pose)
  paint_back(pen, pose)
  paint_wing(pen, pose, wings[1])
  paint_neck(pen, pose)
  paint_head(pen, pose)
  paint_beak(pen, pose)
}

fn paint_leg(pen: Pen, pose: Pose, leg: Joint, color: Str) {
  (hock, foot) = (pose.dot(leg.hinge().pivot), pose.dot(leg.hinge().tip))
  line(pen, [pose.hip, hock, foot], 2.8, color)
  disc(pen, hock, 2.3, color)

  // The toes hang down as the foot leaves the sand.
  hang = smooth(-foot.y / 16.0)
  for spread in [-1.0, 0.0, 1.0] {
    ahead = mix(11.0, 4.0, hang) - 3.0 * spread.abs()
    toe = Point {
      x: ahead * pose.yaw.cos() + 6.0 * spread * pose.yaw.sin(),
      y: 8.0 * hang + 1.6 * spread,
    }

    line(pen, [foot, foot + toe], 1.8, color)
  }
}

fn paint_body(pen: Pen, pose: Pose) {
  middle = pose.on_body(6.0, 12.0)
  belly = pen.create_linear_gradient(0, middle.y, 0, middle.y + 26.0)
  belly.add_color_stop(0, white)
  belly.add_color_stop(1, "#c2b4be")

  // The profile narrows to nothing as the bird pivots, and leaves just the round of its chest.
  pen.fill_style = belly
  pen.begin_path()
  pen.arc(middle.x, middle.y, 24.0, 0, tau)
  pen.fill()
  trace_profile(pen, pose, [
    (-72, 15), (-36, 27), (-6, 40), (32, 37), (46, 12), (30, -15), (-10, -18), (-38, 5), (-66, 9),
  ])
  pen.fill()
}

// The brown of the back darkens toward the tail.
fn paint_back(pen: Pen, pose: Pose) {
  tail = pose.dot(:tail)
  back = pen.create_radial_gradient(tail.x, tail.y, 4, tail.x, tail.y, 44)
  back.add_color_stop(0, "#5d4a3e")
  back.add_color_stop(1, sandy)
  pen.fill_style = back
  trace_profile(pen, pose, [
    (-73, 15), (-36, 28), (-6, 41), (30, 37), (30, 20), (-14, 15), (-44, 14), (-66, 10),
  ])
  pen.fill()
}

// Traces a rounded outline through corners that are given as (forward, up) from the hip.
fn trace_profile(pen: Pen, pose: Pose, corners: [(Int, Int)]) {
  trace_rounded(pen, corners.map(((forward, up)) => pose.on_body(F64(forward), F64(up))))
}

fn trace_rounded(pen: Pen, corners: [Point]) {
  start = corners[corners.size - 1].toward(corners[0], 0.5)
  pen.begin_path()
  pen.move_to(start.x, start.y)
  for index, corner in corners {
    end = corner.toward(corners[(index + 1) % corners.size], 0.5)
    pen.quadratic_curve_to(corner.x, corner.y, end.x, end.y)
  }
}

// A wing is three rows of feathers, which fan out as it's raised or left to trail.
fn paint_wing(pen: Pen, pose: Pose, wing: Joint) {
  bend = pose.bend(wing)
  opening = smooth((bend - folded_bend).abs() / 0.7)
  innermost = mix(folded_bend - 0.5, 0.9, opening)
  root = pose.on_body(20.0, 23.0, 19.0 * side(wing))
  light = 5.0 * pose.nearness(wing)
  for (length, width, lightness) in [(1.0, 8.0, 28.0), (0.76, 10.0, 41.0), (0.52, 11.0, 52.0)] {
    for feather in 0..=6 {
      inward = F64(feather) / 6.0
      tip = pose.tip(wing, mix(bend, innermost, inward))
      end = root.toward(tip, length * mix(1.0, 0.68, inward))
      paint_feather(pen, root, end, width, "hsl(31 28% {lightness + light}%)")
    }
  }
}

fn paint_feather(pen: Pen, root: Point, end: Point, width: F64, color: Str) {
  along = end - root
  pen.begin_path()
  middle = root.toward(end, 0.5)
  pen.ellipse(middle.x, middle.y, along.length() / 2.0, width / 2.0, along.y.atan2(along.x), 0, tau)
  pen.fill_style = color
  pen.fill()

  // Only the outer end has a pale fringe.
  pen.begin_path()
  pen.ellipse(
    middle.x,
    middle.y,
    along.length() / 2.0,
    width / 2.0,
    along.y.atan2(along.x),
    -pi / 3.0,
    pi / 3.0,
  )
  pen.stroke_style = "rgb(246 236 218 / 0.55)"
  pen.line_width = 0.6
  pen.stroke()
}

fn paint_neck(pen: Pen, pose: Pose) {
  (base, head) = (pose.on_body(21.0, 16.0), pose.dot(:head))
  disc(pen, base.toward(head, 0.44), 17.2, black)
  line(pen, [base.toward(head, 0.7), head], 2.0 * head_radius, white)
}

fn paint_head(pen: Pen, pose: Pose) {
  disc(pen, pose.dot(:head), head_radius, white)
  pen.save()
  pen.clip()
  disc(pen, pose.on_head(-6.0, 12.0), 15.0, sandy)
  for cheek in [-1.0, 1.0] {
    if cheek * pose.yaw.cos() < -0.6 { continue }
    eye = pose.on_head(5.0, 1.5, 9.0 * cheek)
    line(pen, [pose.on_head(15.0, -2.0), eye, pose.on_head(-5.0, -1.0, 14.0 * cheek)], 6.0, black)
    line(pen, [eye, pose.on_head(7.0, 9.0, 6.0 * cheek), pose.on_head(10.0, 12.0)], 4.0, black)
    disc(pen, eye, 3.4, "#f4c454")
    disc(pen, eye, 2.6, "#0d0a10")
    disc(pen, eye + Point { x: 0.8, y: -0.9 }, 0.8, "white")
  }

  pen.restore()
}

fn paint_beak(pen: Pen, pose: Pose) {
  (top, bottom, tip) = (pose.on_head(14.0, 0.5), pose.on_head(14.0, -5.0), pose.dot(:beak))
  disc(pen, top.toward(bottom, 0.5), 2.8, orange)
  polygon(pen, [top, tip, bottom], orange)
  line(pen, [top.toward(tip, 0.68), tip, bottom.toward(tip, 0.68)], 1.3, "#5a4a50")
}
