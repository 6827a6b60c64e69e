import ../rules/bird { Role, Skill }
import ../rules/round { Round }
import ../rules/routine { Crossing, Routine, Strain }
import ../rules/samples { crossings, sample_bird }

// Measures a hinge from its three dots alone, as a player with a protractor would.
fn measured_angle(pose: Pose, joint: Joint) -> F64 {
  hinge = joint.hinge()
  a = pose.dot(hinge.anchor) - pose.dot(hinge.pivot)
  b = pose.dot(hinge.tip) - pose.dot(hinge.pivot)
  across = (a.x * b.y - a.y * b.x) * pose.yaw.cos()
  across.atan2(a.x * b.x + a.y * b.y).to_degrees()
}

// With no bend, a leg is straight, a wing is 56.9 degrees below the tail, and a neck 14.9 below
// level.
fn measured_bend(pose: Pose, joint: Joint) -> F64 {
  angle = measured_angle(pose, joint)
  match joint.limb {
    :leg => 180.0 - angle
    :wing => angle + 56.9
    :neck => 194.9 - angle.floor_mod(360.0)
  }
}

test "whenever a bird is side-on, its dots show the bend that the rules gave" {
  bird = sample_bird(each(Role.hurt, Role.actor(:novice)), each(Joint.all))
  for time in 0..12_000 by 20 {
    if bird.routine.heading(time) is none { continue }
    pose = Pose(bird, time)
    for joint in Joint.all {
      expect measured_bend(pose, joint).is_near(F64(bird.bend(joint, time)) / 1000.0, 0.1)
    }
  }
}

test "every dot stays well inside the patch and out of the sand, whatever the order of moves" {
  dash_at = each(0..4)
  crossing = Crossing { dash_at, peck_at: (dash_at + each(1..4)) % 4 }
  plain = sample_bird(each(Role.hurt, Role.actor(:novice)), each(Joint.all))
  bird = Bird { ..plain, routine: Routine { out: crossing, back: crossing } }
  for time in 0..12_000 by 50 {
    pose = Pose(bird, time)
    for dot in Dot.all {
      place = pose.dot(dot)
      expect place.x.abs() < patch_width / 2.0 - 5.0 and 5.0 - patch_above < place.y < 1.0
    }
  }
}

test "no dot jumps, even between moves or laps" {
  bird = sample_bird(:actor(:practiced), each(Joint.all))
  for time in 0..=12_000 by 5 {
    (before, after) = (Pose(bird, time - 1), Pose(bird, time))
    for dot in Dot.all { expect (after.dot(dot) - before.dot(dot)).length() < 1.2 }
  }
}

fn highest_lift(bird: Bird, foot: Dot) -> F64 {
  List.filled_by(1200, step => -Pose(bird, step * 10).dot(foot).y).max() else 0.0
}

test "a hurt leg drags its foot, while the other steps high" {
  bird = sample_bird(:hurt, :left_leg)
  expect highest_lift(bird, :left_foot) < 3.0 and highest_lift(bird, :right_foot) > 20.0
}

test "a planted foot doesn't slide" {
  bird = sample_bird(:hurt, :neck)
  planted = Pose(bird, 1600).dot(:right_foot).x
  for time in 1600..1800 {
    expect Pose(bird, time).dot(:right_foot).x.is_near(planted, 0.001)
  }
}

test "an actor's dots differ from a hurt bird's only in the beats where it slips" {
  (skill, beats) = each(
    (Skill.novice, Set.of([1, 4, 7, 9])),
    (Skill.practiced, Set.of([1, 7])),
    (Skill.master, Set.of([1])),
  )
  joint = each(Joint.right_leg, Joint.right_wing, Joint.neck)
  (actor, hurt) = (sample_bird(:actor(skill), joint), sample_bird(:hurt, joint))
  var differing = Set<Int>()
  for time in 0..12_000 by 25 {
    (acted, honest) = (Pose(actor, time), Pose(hurt, time))
    if Dot.all.any(dot => acted.dot(dot) != honest.dot(dot)) { differing.add(time / 1200) }
  }

  expect differing == beats
}

test "every lap looks like the first, even before the round and at the end of the clock" {
  bird = sample_bird(:actor(:master), :left_leg)
  time = each(-1500, 12_000 + 9300, Int.min_value(), Int.max_value())
  expect Pose(bird, time) == Pose(bird, time.floor_mod(12_000))
}

// A dot's core is 7.4 across. Two may touch as the legs cross, but neither covers the other's
// middle.
test "a slip moves the joint's tip by more than a dot's width, and no dot hides its hinge" {
  joint = each(Joint.all)
  actor = sample_bird(:actor(each(Skill.all)), joint, strain: each(Strain.all))
  hinge = joint.hinge()
  acted = Pose(actor, actor.telltale())
  honest = Pose(Bird { ..actor, role: :hurt }, actor.telltale())
  expect (acted.dot(hinge.tip) - honest.dot(hinge.tip)).length() > 7.4
  for dot in [hinge.anchor, hinge.pivot, hinge.tip] {
    expect Dot.all.filter(other => (acted.dot(other) - acted.dot(dot)).length() < 3.7) == [dot]
  }
}

// How far the telltale stride puts the favored joint's tip from a hurt bird's, on a patch of 220 by
// 64 pixels.
fn slip_in_pixels(actor: Bird) -> F64 {
  (tip, due) = (actor.favored.hinge().tip, actor.telltale())
  moved = Pose(actor, due).dot(tip) - Pose(Bird { ..actor, role: :hurt }, due).dot(tip)
  moved.length() * min(220.0 / patch_width, 64.0 / (patch_above + patch_below))
}

test "every actor's slip is 6 pixels or more on the smallest patch, and a better one's is no larger" (
  head_start: LapTime,
) {
  for out in crossings {
    for back in crossings {
      routine = Routine { out, back, head_start }
      for favored in Joint.all {
        for strain in Strain.all {
          slips = [Skill.master, :practiced, :novice].map(skill => slip_in_pixels(Bird {
            role: :actor(skill),
            favored,
            strain,
            routine,
          }))

          expect 6.0 <= slips[0] <= slips[1] <= slips[2]
        }
      }
    }
  }
}

test "in round 8 of beach 7, Cove's foot slips by 6 pixels, and Dune's neck stays stiff" {
  birds = Round.deal(7, 7).birds
  (cove, dune) = (birds[2], birds[3])
  expect cove.favored == :left_leg and cove.telltale() == 10_504
  expect cove.routine.move(10_504) == :dash and slip_in_pixels(cove) >= 6.0
  for time in 0..12_000 { expect dune.bend(:neck, time) <= 20_000 }
}
