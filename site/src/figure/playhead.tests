import ../rules/samples { sample_bird }

expect round_time(sample_bird(:actor(:master), :left_leg), 1500) == 7 * 1200 + 900
expect speed(0.0) == 1.0 and speed(6000.0) == 1.0
expect advanced(11_990.0, 16) == 6.0

test "the half second around the stride takes three seconds to play" {
  var playhead = 1250.0
  for _ in 0..300 { playhead = advanced(playhead, 10) }
  expect playhead.is_near(1750.0, 0.01)
}
