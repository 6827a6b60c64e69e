fn begin(dots: DotCount, dots_follow: Bool) -> Practice {
  Practice(Choices { plan: Level { birds: 3, dots, skill: :novice, limb: none }, dots_follow }, 0)
}

fn decide(edit practice: Practice, is_right: Bool) {
  hurt = practice.round.hurt
  expect practice.rescue(if is_right { hurt } else { (hurt + 1) % 3 }, 2000)
}

test "a flock can't be skipped, or guessed at twice, and counts only once it's decided" {
  var practice = begin(8, false)
  expect not practice.next_flock(1)
  expect not practice.rescue(3, 0) and not practice.rescue(-1, 0)
  decide(edit practice, false)
  hurt = practice.round.hurt
  expect not practice.rescue(hurt, 3000)
  expect practice.next_flock(1) and practice.verdict() is none
  expect practice.tally() == Tally { right: 0, decided: 1 }
}

test "the tally is split by the picked bird's joint" (picks: List<u8>) {
  var practice = begin(8, false), picked = List<(Limb, Bool)>()
  for seed, pick in picks {
    bird = practice.round.birds[pick % 3]
    picked.push((bird.favored.limb, bird.is_hurt()))
    expect practice.rescue(pick % 3, 0) and practice.next_flock(seed)
  }

  expect practice.tally() == Tally { right: picked.count(one => one.1), decided: picks.size }
  for limb in Limb.all {
    right = picked.count(one => one == (limb, true))
    expect practice.tally(limb: limb)
      == Tally { right, decided: picked.count(one => one.0 == limb) }
  }
}

// Each of `answers` is y for a right one or n for a miss. This returns each flock's dots, with
// those of the one that follows, and then the best dots.
fn play(dots: DotCount, dots_follow: Bool, answers: Str) -> (List<Int>, Int?) {
  var practice = begin(dots, dots_follow), dealt: List<Int> = [practice.round.dot_count]
  for seed, answer in answers.bytes {
    decide(edit practice, answer == 'y')
    expect practice.next_flock(seed)
    dealt.push(practice.round.dot_count)
  }

  (dealt, practice.best_dots().map(best => Int(best)))
}

test play {
  5, true, "yyynyyyyyyn" => ([5, 5, 4, 4, 5, 5, 4, 4, 3, 3, 3, 4], some(3))
  12, true, "nyny"       => ([12, 12, 12, 12, 12], none)
  6, false, "yyn"        => ([6, 6, 6, 6], some(6))
  5, true, "yyy"         => ([5, 5, 4, 4], some(5))
  3, true, ""            => ([3], none)
}

// This keeps a count of two, as the owner's rule does.
fn model(first: Int, dots_follow: Bool, answers: Str) -> (List<Int>, Int?) {
  var dots = first, count = 0, dealt: List<Int> = [first]
  for answer in answers.bytes {
    count = if answer == 'y' { count + 1 } else { 0 }
    if dots_follow and count == 0 and dots < 12 { dots += 1 }
    if dots_follow and count == 2 and dots > 3 { dots -= 1 }
    if count == 2 { count = 0 }
    dealt.push(dots)
  }

  var in_a_row = List<Int>()
  for at in 1..answers.size {
    if answers[at - 1] == 'y' and answers[at] == 'y' {
      in_a_row.push(max(dealt[at - 1], dealt[at]))
    }
  }

  (dealt, in_a_row.min())
}

test "the dots agree with a plain count of two, from every start and for every eight answers" {
  (dots, dots_follow) = (each(3..=12), each(false, true))
  for bits in 0..256 {
    answers = List.filled_by(8, at => if (bits >> at) % 2 == 1 { "y" } else { "n" }).join("")
    expect play(dots, dots_follow, answers) == model(dots, dots_follow, answers)
  }
}

test "the grass changes nothing but the tufts" (plan: Level, dots_follow: Bool, picks: (u8, u8)) {
  var bare = Practice(Choices { plan, dots_follow }, 0)
  var grassy = Practice(Choices { plan, dots_follow, has_grass: true }, 0)
  for seed, pick in [picks.0, picks.1] {
    expect bare.rescue(pick % plan.birds, 0) and grassy.rescue(pick % plan.birds, 0)
    expect bare.next_flock(seed) and grassy.next_flock(seed)
    expect grassy.round == bare.round and grassy.attempts == bare.attempts
    expect bare.tufts == [] and grassy.tufts.size == plan.birds
  }
}
