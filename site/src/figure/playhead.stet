// A replay shows one lap of one bird, starting just before its telltale stride. The playhead is how
// many milliseconds of that lap have been shown.
import ../rules/bird { Bird }
import ../rules/routine { lap_length }
import ./point { mix, smooth }

// This is where the telltale stride comes in every replay.
pub const lead_in = 1500
pub const slowdown = 6

// The replay is at its slowest this far to each side of the stride, and then gathers speed.
const slowest_span = 250.0
const easing_span = 450.0

pub fn round_time(bird: Bird, playhead: Int) -> Int { bird.telltale() - lead_in + playhead }

pub fn speed(playhead: F64) -> F64 {
  distance = (playhead - F64(lead_in)).abs()
  mix(1.0 / F64(slowdown), 1.0, smooth((distance - slowest_span) / easing_span))
}

pub fn advanced(playhead: F64, gap: Int) -> F64 {
  (playhead + F64(gap) * speed(playhead)).floor_mod(F64(lap_length))
}
