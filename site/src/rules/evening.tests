expect [0, 23_999, 24_000, 47_999, 48_000, 9_000_000].map(time => Int(stars_on_offer(time)))
  == [3, 3, 2, 2, 1, 1]

test "a round can't be skipped, or guessed at twice" {
  var evening = Evening(7)
  expect not evening.next_round()
  expect not evening.rescue(2, 0) and not evening.rescue(-1, 0)
  hurt = evening.round.hurt
  expect evening.rescue(1 - hurt, 5000)
  expect not evening.rescue(hurt, 6000)
  expect evening.stars() == 0
}

test "an evening has eight rounds, and adds up their stars" (beach: u16) {
  var evening = Evening(beach)
  for index in 0..8 {
    expect evening.verdict() is none
    hurt = evening.round.hurt
    expect evening.rescue(hurt, index * 10_000)
    expect evening.next_round() == (index < 7)
  }

  expect evening.stars() == 3 + 3 + 3 + 2 + 2 + 1 + 1 + 1
}
