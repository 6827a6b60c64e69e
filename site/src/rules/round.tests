test "watching for one lap leaves just the hurt bird" (beach: u32, index: RoundIndex) {
  round = Round.deal(beach, index)
  for place, bird in round.birds {
    // This looks only ten times a second, and doesn't ask the bird when to look.
    widest = List.filled_by(120, look => bird.bend(bird.favored, look * 100)).max() else 0
    expect if place == round.hurt { widest <= 20_000 } else { widest > 35_000 }
  }
}

test "the hurt bird is as likely to be in one place as another" {
  places = List.filled_by(600, beach => Round.deal(beach, 7).hurt)
  for place in 0..6 { expect 70 <= places.count(hurt => hurt == place) <= 130 }
}

test "a round that's about one limb has no bird that favors another" (beach: u32) {
  expect Round.deal(beach, 0).birds.all(bird => bird.favored == :neck)
  expect Round.deal(beach, 1).birds.all(bird => bird.favored.limb == :wing)
  expect Round.deal(beach, 2).birds.all(bird => bird.favored.limb == :leg)
}

test "a mixed round can have any joint" {
  expect Set.of(List.filled_by(60, beach => Round.deal(beach, 3).birds[0].favored)).size == 5
}

// Each of these is something that a player could notice without waiting for a slip.
fn traits(bird: Bird) -> List<Text> {
  (out, back) = (bird.routine.out, bird.routine.back)
  [
    "favors its {bird.favored.label}",
    "starts in beat {bird.routine.beat(0)}",
    "starts in quarter {bird.routine.phase(0) / 300} of a beat",
    "dashes out at {out.dash_at} and pecks at {out.peck_at}",
    "dashes back at {back.dash_at} and pecks at {back.peck_at}",
  ]
}

test "the deal gives a hurt bird the same joints and routines as an actor" {
  index = each(0..8)
  var hurt = List<Text>(), actors = List<Text>()
  for beach in 0..1000 {
    round = Round.deal(beach, index)
    hurt.append(traits(round.birds[round.hurt]))
    actors.append(traits(round.birds[(round.hurt + 1) % round.birds.size]))
  }

  // Chance makes two counts differ by about the square root of their sum.
  for habit in Set.of(hurt + actors) {
    (of_hurt, of_actors) = (hurt.count(seen => seen == habit), actors.count(seen => seen == habit))
    expect F64(of_hurt - of_actors).abs() < 4.0 * F64(of_hurt + of_actors).sqrt()
  }
}

test "each round has the flock, the dots and the actors that its briefing is written for" (
  beach: Int,
) {
  rounds = List.filled_by(8, index => Round.deal(beach, index))
  expect rounds.map(round => Int(round.birds.size)) == [2, 3, 3, 4, 4, 5, 5, 6]
  expect rounds.map(round => Int(round.dot_count)) == [12, 11, 10, 9, 7, 6, 5, 3]
  for index, round in rounds {
    role: Role = :actor(if index < 3 { :novice } else if index < 5 { :practiced } else { :master })
    expect round.birds.count(bird => bird.role == role) == round.birds.size - 1
  }
}

// These figures were taken before there was any practice.
test "a beach keeps the birds that it has always had" {
  starts =
    List.filled_by(8, index => Round.deal(7, index).birds.sum(bird => Int(bird.routine.head_start)))
  expect starts == [6670, 20855, 13986, 27601, 19743, 32480, 24137, 50359]
}

test "a drawn flock isn't an evening's, even with a round's plan and its beach for a seed" (
  beach: Int,
  index: RoundIndex,
) {
  drawn = Round.draw(level(index), beach)
  for other in 0..8 {
    expect drawn.birds[0].routine != Round.deal(beach, other).birds[0].routine
  }
}

test "whatever the plan, one lap of a drawn flock leaves just the hurt bird" (
  plan: Level,
  seed: Int,
) {
  round = Round.draw(plan, seed)
  expect round.birds.size == plan.birds and round.dot_count == plan.dots
  for place, bird in round.birds {
    expect plan.limb is none or plan.limb == bird.favored.limb
    widest = List.filled_by(240, look => bird.bend(bird.favored, look * 50)).max() else 0
    expect if place == round.hurt { widest <= 20_000 } else { widest >= 60_000 }
  }
}
