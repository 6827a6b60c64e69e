import ./samples { sample_bird }

fn beats_with_slips(bird: Bird) -> List<Int> {
  List
    .filled_by(10, beat => beat)
    .filter(beat => bird.bend(bird.favored, beat * 1200 + 800) > 20_000)
}

test "better actors slip less often" {
  expect beats_with_slips(sample_bird(:actor(:novice), :neck)) == [1, 4, 7, 9]
  expect beats_with_slips(sample_bird(:actor(:practiced), :neck)) == [1, 7]
  expect beats_with_slips(sample_bird(:actor(:practiced), :neck, strain: :turn)) == [4, 9]
  expect beats_with_slips(sample_bird(:actor(:master), :right_wing)) == [1]
  expect beats_with_slips(sample_bird(:actor(:master), :left_wing)) == [7]
  expect beats_with_slips(sample_bird(:hurt, :neck)).is_empty()
}

test "better actors slip less far" {
  (joint, due, degrees) = each(
    (Joint.left_leg, 7 * 1200 + 900, [20, 101, 105, 110]),
    (Joint.left_wing, 7 * 1200 + 800, [20, 69, 87, 110]),
    (Joint.neck, 1200 + 800, [20, 64, 80, 100]),
  )
  for at, role in [Role.hurt, :actor(:master), :actor(:practiced), :actor(:novice)] {
    bird = sample_bird(role, joint)
    expect bird.telltale() == due
    expect bird.bend(joint, due) == degrees[at] * 1000
  }
}

test "no joint jumps from one millisecond to the next" {
  bird = sample_bird(:actor(:practiced), each(Joint.all))
  for joint in Joint.all {
    for time in 0..lap_length {
      expect (bird.bend(joint, time + 1) - bird.bend(joint, time)).abs() < 2 * degree
    }
  }
}

test "even a master stays past the limit for over a tenth of a second" {
  bird = sample_bird(:actor(:master), each(Joint.all), strain: each(Strain.all))
  for offset in -60..=60 {
    expect bird.bend(bird.favored, bird.telltale() + offset) > 25 * degree
  }
}
