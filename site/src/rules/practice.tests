fn begin(dots: DotCount, dots_follow: Bool) -> Practice {
  Practice(Choices { plan: Level { birds: 3, dots, skill: :novice, limb: none }, dots_follow }, 0)
}

fn decide(edit practice: Practice, is_right: Bool) {
  hurt = practice.round.hurt
  expect practice.rescue(if is_right { hurt } else { (hurt + 1) % 3 }, 2000)
}

test "a flock can't be skipped, or guessed at twice, and counts only once it's decided" {
  var practice = begin(8, false)
  expect not practice.next_flock(1)
  expect not practice.rescue(3, 0) and not practice.rescue(-1, 0)
  decide(edit practice, false)
  hurt = practice.round.hurt
  expect not practice.rescue(hurt, 3000)
  expect practice.next_flock(1) and practice.verdict() is none
  expect practice.tally() == Tally { right: 0, decided: 1 }
}

test "the tally is split by the picked bird's joint" (picks: List<u8>) {
  var practice = begin(8, false), picked = List<(Limb, Bool)>()
  for seed, pick in picks {
    bird = practice.round.birds[pick % 3]
    picked.push((bird.favored.limb, bird.is_hurt()))
    expect practice.rescue(pick % 3, 0) and practice.next_flock(seed)
  }

  expect practice.tally() == Tally { right: picked.count(one => one.1), decided: picks.size }
  for limb in Limb.all {
    right = picked.count(one => one == (limb, true))
    expect practice.tally(limb: limb)
      == Tally { right, decided: picked.count(one => one.0 == limb) }
  }
}
