// No word lies over the sun.
import test_tabs { BoundingBox, BrowserTab, TestColor, css, wait }
import ../rules/levels { Level }
import ../seeds { RandomSeeds, Seeds }
import ../warden { kept_after, open_first_round, open_page, start_in_grass, wait_for_replay }
import ./fit { sky_words }
import ./windows { heights, smallest_windows, swept_windows }

with test_tabs

const sun_color = TestColor { r: 255, g: 222, b: 160, a: 255 }

// Finds the sun in the sky's canvas, as it is at sunset, when it's highest. A quarter of its disc
// is below the horizon.
fn sun_box(tab: BrowserTab) -> BoundingBox {
  sky = css(".sky .backdrop")
  box = tab.bounding_box(sky)
  x = 0.86 * box.width
  var top = box.height - 1.0, height = 0.0
  while tab.color_at(sky, x, top) != sun_color { top -= 4.0 }
  while tab.color_at(sky, x, top - 1.0) == sun_color { top -= 1.0 }
  while tab.color_at(sky, x, top + height) == sun_color { height += 1.0 }
  expect height >= 8.0

  // This takes in the disc's soft edge.
  radius = (height + 2.0) / 1.5
  BoundingBox { x: x - radius, y: top - 1.0, width: 2.0 * radius, height: height + 2.0 }
}

fn check_sun(tab: BrowserTab, windows: [(Int, Int)]) {
  for (width, height) in windows {
    tab.resize(width, height)
    wait(100ms)
    sun = sun_box(tab)
    words = tab.bounding_boxes(css(sky_words))
    expect (width, height, words.filter(box => box.overlaps(sun))) == (width, height, [])
  }
}

test "no word lies over the sun, on any screen that opens at sunset" {
  set_time_limit(300s)
  windows = smallest_windows + [(390, 740), (1280, 800)]
  tab = open_page("/?beach=7", has_touch_screen: true)
  for button in ["Practice", "Start", "Rescue Ash", "End practice", "Done", "Begin the watch"] {
    check_sun(tab, windows)
    wait(100ms)
    tab.click(button)
    if button == "Rescue Ash" { wait_for_replay(tab) }
  }

  check_sun(tab, windows)
}

test "no word lies over the sun above a flock of six in the grass" with Seeds = RandomSeeds {} {
  set_time_limit(120s)
  tab = open_page("/", kept: kept_after(1), has_touch_screen: true)
  tab.click("Practice")
  _ = start_in_grass(tab, Level { birds: 6, dots: 12, skill: :novice, limb: none }, 1)
  check_sun(tab, smallest_windows)
}

test "the longest line under a heading at sunset is clear of the sun at every size" {
  set_time_limit(300s)
  tab = open_first_round(has_touch_screen: true)

  // From 1216 pixels wide, the sun is beside the words and not below them.
  check_sun(tab, swept_windows + heights.map(height => (1216, height)))
}
