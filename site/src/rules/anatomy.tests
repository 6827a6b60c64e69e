expect lit_dots(:left_leg, 3) == [:hip, :left_hock, :left_foot]
expect lit_dots(:right_wing, 4) == [:tail, :shoulder, :right_wingtip, :head]
expect lit_dots(:neck, 5) == [:tail, :breast, :head, :left_foot, :right_foot]

test "no dot is lit twice" {
  count = each(3..=12)
  expect Set.of(lit_dots(each(Joint.all), count)).size == count
}

test "a dot that has gone out doesn't come back as the count falls" {
  joint = each(Joint.all)
  count = each(3..12)
  expect lit_dots(joint, count).all(dot => lit_dots(joint, count + 1).has(dot))
}
