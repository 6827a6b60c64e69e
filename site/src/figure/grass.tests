import ../rules/anatomy { Dot, Joint }
import ../rules/bird { Skill }
import ../rules/levels { Level }
import ../rules/round { Round }
import ../rules/routine { Routine, Strain }
import ../rules/samples { crossings, sample_bird }

test "a tuft is a tenth as wide as the sand, and as tall as a standing bird" {
  tuft = Tuft { spot: 10 }
  across = List.filled_by(530, x => Point { x: F64(x - 265), y: -50.0 })
  expect across.count(place => tuft.hides(place)) == 53

  // A head's feathers reach 15.5 above its dot.
  crown = Pose(sample_bird(:hurt, :left_wing), 0).dot(:head).y - 15.5
  expect tuft.hides(Point { x: 90.0 }) and tuft.hides(Point { x: 90.0, y: crown + 2.0 })
  expect not tuft.hides(Point { x: 90.0, y: crown - 2.0 })
}

test "wherever a tuft stands, the bird passes behind it going out and coming back" {
  crossing = each(crossings)
  bird = Bird { ..sample_bird(:hurt, :neck), routine: Routine { out: crossing, back: crossing } }
  for start in [0, 6000] {
    // Each half of the lap runs from the middle of one pivot to the middle of the next.
    poses = List.filled_by(120, step => Pose(bird, start - 950 + 50 * step))
    for dot in Dot.all {
      // A raised wingtip may pass above the tuft.
      is_wingtip = dot is :left_wingtip | :right_wingtip
      way = poses.map(pose => if is_wingtip { Point { x: pose.dot(dot).x } } else { pose.dot(dot) })
      for spot in -last_spot..=last_spot { expect way.any(place => Tuft { spot }.hides(place)) }
    }
  }
}

// This tries every bird that can be dealt, but for its head start, which only shifts its clock.
test "every bird has three fair tufts or more, and none touches its hinge around its stride" {
  set_time_limit(120s)
  (favored, strain, out) = (each(Joint.all), each(Strain.all), each(crossings))
  hinge = favored.hinge()
  for back in crossings {
    for role in [Role.hurt] + Skill.all.map(skill => Role.actor(skill)) {
      bird = Bird { role, favored, strain, routine: Routine { out, back } }
      tufts = fair_tufts(bird)
      expect tufts.size >= 3

      poses = List.filled_by(401, step => Pose(bird, bird.telltale() - 200 + step))
      xs = poses.flat_map(
        pose => [hinge.anchor, hinge.pivot, hinge.tip].map(dot => pose.dot(dot).x)
      )
      (left, right) = (try xs.min(), try xs.max())

      // A tuft reaches 26.5 from its middle, and this leaves 10 more.
      expect tufts.all(tuft => tuft.x() < left - 36.5 or tuft.x() > right + 36.5)
    }
  }
}

test "a head start makes no difference to a bird's fair tufts" (bird: Bird) {
  on_time = Bird { ..bird, routine: Routine { ..bird.routine, head_start: 0 } }
  expect fair_tufts(bird) == fair_tufts(on_time)
}

test "a flock's tufts are the same whichever bird is hurt" (plan: Level, seed: Int) {
  birds = Round.draw(plan, seed).birds
  for hurt in 0..birds.size {
    recast = List.filled_by(birds.size, place => Bird {
      ..birds[place],
      role: if place == hurt { :hurt } else { :actor(plan.skill) },
    })

    expect plant(recast, seed, []) == plant(birds, seed, [])
  }
}

test "tufts vary from patch to patch and flock to flock, even with the least choice" (seed: Int) {
  // A neck that slips in the middle of the patch leaves the least room.
  birds = List.filled(6, sample_bird(:hurt, :neck))
  first = plant(birds, seed, [])
  second = plant(birds, seed, first)
  for place in 0..6 {
    expect second[place] != first[place] and second.get(place + 1) != second[place]
  }
}

test "tufts stand all along the way" {
  plan = Level { birds: 6, dots: 8, skill: :novice, limb: none }
  tufts = List.filled_by(100, seed => plant(Round.draw(plan, seed).birds, seed, []))
  expect Set.of(tufts.flat_map(flock => flock)).size == 31
}
