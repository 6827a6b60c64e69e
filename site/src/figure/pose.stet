// A bird's skeleton at one instant. The dots, the feathers and the replay's protractor are all
// drawn from this, so they can't disagree.
//
// The bird is a figure in three dimensions, seen from the side without perspective. So whenever
// it's side-on, the angle between a hinge's dots is exactly the one that the rules gave. The sand
// is at y = 0, and angles are in radians.
import math { pi }
import ../rules/anatomy { Dot, Joint }
import ../rules/bird { Bird, degree }
import ../rules/effort { surge, swinging_leg, whole }
import ../rules/routine { LapTime, Routine, lap_length }
import ./gait
import ./point { Point }

// Each bird has a patch of sand to itself, which it never leaves.
pub const patch_width = 530.0
pub const patch_above = 148.0
pub const patch_below = 14.0

// A dot's light reaches this far from its middle.
pub const halo_radius = 14.0

const leg_bone = 26.0
const wing_length = 66.0
const neck_length = 28.0
const beak_length = 27.0

// With no bend, a wing trails toward the sand and the neck hangs a little below level.
const wing_droop = 1.15
const neck_droop = 0.26

pub type Pose {
  pub readonly hip: Point,
  pub readonly yaw: F64,
  pitch: F64,        // How far the body is tipped forward.
  bends: List<F64>,  // These are in the order of `Joint.all`.
  left_thigh: F64,   // A thigh's angle is measured forward from straight down.
  right_thigh: F64,
}
  claim @bends.size == Joint.all.size

pub fn Pose.new(bird: Bird, time: Int) -> Pose {
  claim never panics

  stand(bird.routine, time.floor_mod(lap_length), pitch(bird, time), bends_of(bird, time))
}

// The player sees dots and not bends, so the act has to be perfect in those too. Except while it's
// forgetting, an actor has each dot just where it would be if the bird were hurt.
pub proof fn only_a_lapse_shows(bird: Bird, time: Int, dot: Dot) {
  require 0 <= time <= Int.max_value()

  spec if_hurt = Bird { ..bird, role: :hurt }
  spec looks_hurt = identical(Pose(bird, time).dot(dot), Pose(if_hurt, time).dot(dot))
  claim if bird.lapse(time) == 0 { looks_hurt }
  claim if bird.routine.move(time) == :walk or bird.routine.move(time) == :peck { looks_hurt }

  if bird.lapse(time) == 0 {
    prove identical(bends_of(bird, time), bends_of(if_hurt, time))
  }
}

fn bends_of(bird: Bird, time: Int) -> List<F64> {
  Joint.all.map(joint => (F64(bird.bend(joint, time)) / F64(degree)).to_radians())
}

// Puts a body on its legs. This isn't told whether the bird is hurt.
fn stand(routine: Routine, time: LapTime, tilt: F64, take bends: List<F64>) -> Pose {
  proved require bends.size == Joint.all.size

  x = gait.body_x(routine, time)
  yaw = gait.yaw(routine, time)
  legs = [Joint.left_leg, Joint.right_leg].map(leg => {
    aim_leg((gait.foot_x(routine, leg, time) - x) * yaw.cos(), bends[Int(leg)])
  })

  // The bird stands on whichever leg reaches lower, so a stiff leg drags and a sound one lifts.
  hip = Point { x, y: -max(legs[0].depth, legs[1].depth) }
  Pose { hip, yaw, pitch: tilt, bends, left_thigh: legs[0].thigh, right_thigh: legs[1].thigh }
}

data Leg { thigh: F64, depth: F64 }

// Swings a leg at the hip, without changing its bend, until its foot is this far ahead.
fn aim_leg(ahead: F64, bend: F64) -> Leg {
  span = 2.0 * leg_bone * (bend / 2.0).cos()
  aim = (ahead / span).asin()
  Leg { thigh: aim - bend / 2.0, depth: span * aim.cos() }
}

// A bird tips forward to peck, and a lame one lurches whenever its bad leg takes the weight.
fn pitch(bird: Bird, time: Int) -> F64 {
  (move, phase) = (bird.routine.move(time), bird.routine.phase(time))
  if move == :peck { return 0.64 * F64(surge(phase)) / F64(whole) }
  if bird.favored.limb != :leg or bird.favored == swinging_leg(move, phase) { return 0.0 }
  care = 1.0 - F64(bird.lapse(time)) / F64(whole)
  depth = if move == :walk { 0.2 } else { 0.1 }
  depth * care * (pi * gait.step_share(bird.routine, time)).sin().powi(2)
}

pub fn Pose.bend(self, joint: Joint) -> F64 { @bends[Int(joint)] }

pub fn Pose.dot(self, dot: Dot) -> Point {
  claim never panics

  match dot {
    :hip => @hip
    :tail => @on_body(-64.0, 14.0)
    :shoulder => @shoulder()
    :breast => @breast()
    :head => @head()
    :beak => @on_head(beak_length, -3.0)
    :left_wingtip => @tip(:left_wing, @bend(:left_wing))
    :right_wingtip => @tip(:right_wing, @bend(:right_wing))
    :left_hock => @hock(:left_leg)
    :right_hock => @hock(:right_leg)
    :left_foot => @tip(:left_leg, @bend(:left_leg))
    :right_foot => @tip(:right_leg, @bend(:right_leg))
  }
}

// Where the far end of a joint would be, if it had this bend.
pub fn Pose.tip(self, joint: Joint, bend: F64) -> Point {
  match joint.limb {
    :leg => @hock(joint) + @project(0.0, -leg_bone, 3.0 * side(joint), -@thigh(joint) - bend)
    :neck => @breast() + @project(neck_length, 0.0, 0.0, @pitch + neck_droop - bend)
    :wing => {
      // The nearer wing is drawn longer, so that one wingtip never hides the other.
      length = wing_length + 5.0 * @nearness(joint)
      @shoulder() + @project(-length, 0.0, 30.0 * side(joint), @pitch - wing_droop + bend)
    }
  }
}

// This goes from 1 for a limb on the warden's side of the bird, to -1 for one on the far side.
pub fn Pose.nearness(self, joint: Joint) -> F64 { side(joint) * @yaw.cos() }

// A place that moves with the body, measured from the hip.
pub fn Pose.on_body(self, forward: F64, up: F64, right: F64 = 0.0) -> Point {
  @hip + @project(forward, up, right, @pitch)
}

// A place that moves with the head, measured from its middle.
pub fn Pose.on_head(self, forward: F64, up: F64, right: F64 = 0.0) -> Point {
  @head() + @project(forward, up, right, @pitch * 1.1)
}

fn Pose.shoulder(self) -> Point { @on_body(12.0, 26.0) }

fn Pose.breast(self) -> Point { @on_body(25.0, 14.0) }

fn Pose.head(self) -> Point { @tip(:neck, @bend(:neck)) }

fn Pose.hock(self, leg: Joint) -> Point {
  @hip + @project(0.0, -leg_bone, 7.0 * side(leg), -@thigh(leg))
}

fn Pose.thigh(self, leg: Joint) -> F64 {
  if leg == :left_leg { @left_thigh } else { @right_thigh }
}

// Tips an offset forward by `tilt`, turns it with the bird, and flattens it onto the picture.
fn Pose.project(self, forward: F64, up: F64, right: F64, tilt: F64) -> Point {
  ahead = forward * tilt.cos() + up * tilt.sin()
  above = up * tilt.cos() - forward * tilt.sin()
  Point { x: ahead * @yaw.cos() - right * @yaw.sin(), y: -above }
}

pub table side(joint: Joint) -> F64 {
  :left_leg or :left_wing   => -1.0
  :right_leg or :right_wing => 1.0
  :neck                     => 0.0
}
