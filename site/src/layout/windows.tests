// The windows that the layout tests try, each as its width and height.

// Any window that's at least as large as one of these is promised room for the whole flock.
pub const smallest_windows: List<(Int, Int)> = [(320, 568), (440, 500), (640, 320)]

// These are for a test that has many screens to try.
pub const common_windows: List<(Int, Int)> = smallest_windows + [
  (1920, 1080), (1280, 640), (820, 1180), (390, 740), (360, 620), (844, 390),
  (520, 640), (667, 320), (600, 700),
]

// These are for a test that has one.
pub const swept_windows: List<(Int, Int)> = around_changes() + tightest() + sideways_phones

// These lie on both sides of the sizes where the styles or the arrangement change.
const widths = [320, 375, 439, 440, 499, 500, 560, 639, 640, 659, 660, 749, 750, 1024, 2560]
pub const heights = [320, 345, 420, 500, 512, 513, 568, 592, 593, 704, 705, 769, 900, 1440]

const sideways_phones: List<(Int, Int)> = [(780, 320), (769, 330)]

fn is_promised(size: (Int, Int)) -> Bool {
  smallest_windows.any(least => size.0 >= least.0 and size.1 >= least.1)
}

fn around_changes() -> List<(Int, Int)> {
  widths.flat_map(width => heights.map(height => (width, height))).filter(is_promised)
}

// Styles change at whole rems, and have least room just past one. So these are the shortest
// promised window just past each rem of width, and the narrowest just past each rem of height.
// Unlike the lists above, they needn't be told where a style changes.
fn tightest() -> List<(Int, Int)> {
  lengths = List.filled_by(61, rems => 16 * (20 + rems) + 1)
  shortest = lengths.filter_map(
    width => [320, 500, 568].map(height => (width, height)).first_where(is_promised)
  )
  narrowest = lengths.filter_map(
    height => [320, 440, 640].map(width => (width, height)).first_where(is_promised)
  )
  shortest + narrowest
}
