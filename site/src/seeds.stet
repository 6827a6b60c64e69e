// Where practice flocks come from. It's a port so that a test can know which bird is hurt.
pub port Seeds {
  draw() -> Int
}

pub data RandomSeeds {}

pub RandomSeeds is Seeds {
  fn draw(self) -> Int { Random.below(Int.max_value()) }
}

test "no two flocks are drawn from the same seed" with Seeds = RandomSeeds {} {
  expect Set.of(List.filled_by(1000, _ => Seeds.draw())).size == 1000
}
