test "watching for one lap leaves just the hurt bird" (beach: u32, index: RoundIndex) {
  round = Round.deal(beach, index)
  for place, bird in round.birds {
    // This looks only ten times a second, and doesn't ask the bird when to look.
    widest = List.filled_by(120, look => bird.bend(bird.favored, look * 100)).max() else 0
    expect if place == round.hurt { widest <= 20_000 } else { widest > 35_000 }
  }
}

test "the hurt bird is as likely to be in one place as another" {
  places = List.filled_by(600, beach => Round.deal(beach, 7).hurt)
  for place in 0..6 { expect 70 <= places.count(hurt => hurt == place) <= 130 }
}

test "a round that's about one limb has no bird that favors another" (beach: u32) {
  expect Round.deal(beach, 0).birds.all(bird => bird.favored == :neck)
  expect Round.deal(beach, 1).birds.all(bird => bird.favored.limb == :wing)
  expect Round.deal(beach, 2).birds.all(bird => bird.favored.limb == :leg)
}

test "a mixed round can have any joint" {
  expect Set.of(List.filled_by(60, beach => Round.deal(beach, 3).birds[0].favored)).size == 5
}
