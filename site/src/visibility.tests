// A canvas can hold the right dots while a style fades, hides or covers it. So these look at
// screenshots of the whole window, which are what the warden sees.
//
// A plain `stet test` may not start the program that reads them, so `browser_only` leaves these out
// of it, and test/visibility.sh runs them.
import test_tabs { BrowserTab, browser_only, wait }
import ./figure/grass { Tuft }
import ./figure/point { Point }
import ./figure/pose { Pose }
import ./pixels { patch, pixel_in_patch, scale_of }
import ./rules/levels { Level }
import ./rules/round { Round }
import ./seeds { RandomSeeds, Seeds }
import ./warden { go_to_next_round, open_first_round, open_page, start_in_grass }
import ./words { names }

port Screenshots {
  open(name: Str)

  // The green in each pixel of a part of the open screenshot, row by row.
  brightness(left: Int, top: Int, width: Int, height: Int) -> List<u8>
}

with test_tabs
with Screenshots = process("../host/screenshots.mjs")

// A marked bird is dimmed, and still has to stand out from the sand.
const plain_dot = 230
const marked_dot = 110
const brightest_sand = 85

const halo_radius = 14.0

// Each round is watched in a different window.
const windows = [
  (390, 740), (1920, 1080), (844, 390), (820, 1180), (1280, 640), (667, 320), (360, 620),
  (1280, 800),
]

fn is_behind(tuft: Tuft?, place: Point, margin: F64) -> Bool {
  tuft is some(grass)
    and (place.x - grass.x()).abs() <= 26.5 + margin
    and place.y >= -100.0 - margin
}

fn check_patch(tab: BrowserTab, round: Round, place: Int, time: Int, least: Int, tuft: Tuft?) {
  box = tab.bounding_box(patch(place))

  // The browser puts a canvas on the nearest whole pixel.
  (left, top) = (box.x.round().to_int_clamped(), box.y.round().to_int_clamped())
  (width, height) = (box.width.to_int_clamped() - 1, box.height.to_int_clamped() - 1)
  levels = Screenshots.brightness(left, top, width, height)

  bird = round.birds[place]
  places = round.dots_of(bird).map(dot => Pose(bird, time).dot(dot))
  dots = places.filter(at => not is_behind(tuft, at, 0.0)).map(at => pixel_in_patch(box, at))

  // A blade's tip may lean over a dot that's just beside the tuft, or just above it.
  for dot in places.filter(at => not is_behind(tuft, at, 6.0)).map(at => pixel_in_patch(box, at)) {
    expect levels[dot.y.to_int_clamped() * width + dot.x.to_int_clamped()] >= least
  }

  for at, level in levels {
    if level <= brightest_sand { continue }
    pixel = Point { x: F64(at % width), y: F64(at / width) }
    expect dots.any(dot => (dot - pixel).length() < halo_radius * scale_of(box))
  }
}

// If this fails, tmp/screenshots/window.png shows what it saw.
fn check_window(tab: BrowserTab, round: Round, time: Int, least: Int, tufts: [Tuft] = []) {
  tab.screenshot("window")
  Screenshots.open("window")
  for place in 0..round.birds.size {
    check_patch(tab, round, place, time, least, tufts.get(place))
  }
}

test "each bird's dots show, and nothing else on its patch does, even once it's marked" {
  browser_only()
  set_time_limit(300s)
  tab = open_first_round()
  for index, (width, height) in windows {
    round = Round.deal(7, index)
    tab.resize(width, height)
    wait(1s)
    check_window(tab, round, 2000, plain_dot)
    for bird in names[..round.birds.size] { tab.click("Mark {bird} as acting") }
    wait(1s)
    check_window(tab, round, 3000, marked_dot)

    for bird in names[..round.birds.size] { tab.click("Mark {bird} as acting") }
    tab.click("Pause")
    tab.hover(patch(0))
    wait(1s)
    check_window(tab, round, 3000, plain_dot)
    if index == 7 { break }
    tab.click("Rescue Ash")
    go_to_next_round(tab)
    wait(1s)
  }
}

test "in the grass, only the dots that are clear of a tuft show" with Seeds = RandomSeeds {} {
  browser_only()
  set_time_limit(300s)
  tab = open_page("/")
  tab.click("Practice")
  practice = start_in_grass(tab, Level { birds: 6, dots: 12, skill: :novice, limb: none }, 1)
  for index, (width, height) in windows {
    tab.resize(width, height)
    wait(1s)
    check_window(tab, practice.round, 1000 * (index + 1), plain_dot, tufts: practice.tufts)
  }
}
