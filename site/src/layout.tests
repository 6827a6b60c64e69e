// figure/arrangement.stet proves that the patches fit the sand. These check that the styles follow
// it, and leave it enough sand.
import test_tabs { BoundingBox, BrowserTab, TestColor, css, role, wait }
import ./rules/anatomy { Limb }
import ./rules/bird { Skill }
import ./rules/levels { Level }
import ./seeds { RandomSeeds, Seeds }
import ./warden {
  choose, draw_flock, hurt_birds, kept_after, open_first_round, open_last_round, open_page,
  practice, start_in_grass, wait_for_replay,
}

with test_tabs

// Any window that's at least as large as one of these has room for the whole flock.
const smallest_windows = [(320, 568), (440, 500), (640, 320)]

const other_windows = [
  (1920, 1080), (1280, 640), (820, 1180), (390, 740), (360, 620), (844, 390),
  (520, 640), (667, 320), (600, 700),
]

const words_and_buttons = ".tag > *, header > *, .headline > *, footer > *"

// Checks that none of these parts is cut off or printed over another.
fn check_parts(tab: BrowserTab, parts: Str, width: Int, height: Int) {
  tab.resize(width, height)
  if tab.overflows_horizontally(css("html, button, [role=tablist]")) {
    panic("at {width} by {height}, something is wider than what holds it")
  }

  boxes = tab.bounding_boxes(css(parts))
  for box in boxes {
    is_inside = box.x >= 0.0
      and box.x + box.width <= F64(width)
      and box.y >= 0.0
      and box.y + box.height <= F64(height)
    if not is_inside {
      panic("at {width} by {height}, the box at {box.x}, {box.y} is cut off")
    }

    if boxes.count(other => other.overlaps(box)) != 1 {
      panic("at {width} by {height}, the box at {box.x}, {box.y} overlaps another")
    }
  }
}

// Checks a flock's parts, and returns its patches.
fn check_layout(tab: BrowserTab, width: Int, height: Int) -> List<BoundingBox> {
  check_parts(tab, ".flock canvas, {words_and_buttons}", width, height)
  tab.bounding_boxes(css(".flock canvas"))
}

fn check_ample_layout(tab: BrowserTab, width: Int, height: Int, birds: Int) {
  patches = check_layout(tab, width, height)
  expect patches.size == birds
  expect (width, height, patches.filter(patch => patch.width < 220.0 or patch.height < 64.0))
    == (width, height, [])
}

test "in every round, each patch and each bird's tab is in the window and clear of the others" {
  set_time_limit(300s)
  tab = open_first_round(has_touch_screen: each(false, true))
  for index, birds in [2, 3, 3, 4, 4, 5, 5, 6] {
    if index > 0 { tab.click("Next round") }
    tab.click("Pause")
    for (width, height) in smallest_windows[..] + other_windows {
      check_ample_layout(tab, width, height, birds)
    }

    // The right birds make the score as wide as it gets.
    tab.click("Rescue {hurt_birds[index]}")
    wait_for_replay(tab)
    for (width, height) in smallest_windows[..] + other_windows {
      check_tabs(tab, birds, width, height)
    }
  }

  tab.resize(360, 620)
  expect not tab.overflows_horizontally(css("html"))
}

test "saying that a flock is paused moves no patch, and covers nothing" {
  set_time_limit(120s)
  tab = open_last_round(has_touch_screen: true)
  for (width, height) in smallest_windows[..] + other_windows {
    running = check_layout(tab, width, height)
    tab.press("p")
    expect tab.is_visible("Paused") and check_layout(tab, width, height) == running
    tab.press("p")
  }
}

// These lie on both sides of the sizes where the styles or the arrangement change.
const widths = [320, 375, 439, 440, 499, 500, 560, 639, 640, 659, 660, 749, 750, 1024, 2560]
const heights = [320, 345, 420, 500, 512, 513, 568, 592, 593, 704, 705, 769, 900, 1440]

fn is_promised(size: (Int, Int)) -> Bool {
  smallest_windows.any(least => size.0 >= least.0 and size.1 >= least.1)
}

fn sizes_between() -> List<(Int, Int)> {
  widths.flat_map(width => heights.map(height => (width, height))).filter(is_promised)
}

// Styles change at whole rems, and have least room just past one. So these are the shortest
// promised window just past each rem of width, and the narrowest just past each rem of height.
// Unlike the lists above, they needn't be told where a style changes.
fn tightest_windows() -> List<(Int, Int)> {
  lengths = List.filled_by(61, rems => 16 * (20 + rems) + 1)
  shortest = lengths.filter_map(
    width => [320, 500, 568].map(height => (width, height)).first_where(is_promised)
  )
  narrowest = lengths.filter_map(
    height => [320, 440, 640].map(width => (width, height)).first_where(is_promised)
  )
  shortest + narrowest
}

test "the largest flock fits at all the sizes between, even with a touch screen's larger buttons" {
  set_time_limit(300s)
  tab = open_last_round(has_touch_screen: true)
  for (width, height) in sizes_between() { check_ample_layout(tab, width, height, 6) }
}

test "in a smaller window the birds shrink a little, and then the page scrolls" {
  set_time_limit(120s)
  tab = open_last_round(has_touch_screen: true)
  for (width, height) in [(320, 480), (480, 440), (600, 360)] {
    expect check_layout(tab, width, height).count(is_playable) == 6
  }

  for (width, height) in [(568, 320), (480, 400), (320, 320), (280, 400), (240, 320), (900, 200)] {
    tab.resize(width, height)
    expect tab.bounding_boxes(css(".flock canvas")).count(is_playable) == 6
  }

  expect tab.browser_messages() == []
}

fn is_playable(patch: BoundingBox) -> Bool { patch.width >= 160.0 and patch.height >= 48.0 }

// The windows in which any of these parts would have to be scrolled to, within `frame` or the page.
fn windows_that_cut_off(tab: BrowserTab, parts: Str, frame: Str = "main") -> List<(Int, Int)> {
  var found = List<(Int, Int)>()
  for (width, height) in sizes_between() + tightest_windows() {
    tab.resize(width, height)
    outer = tab.bounding_box(css(frame))
    bottom = min(F64(height), outer.y + outer.height)
    if tab.bounding_boxes(css(parts)).any(box => box.y < 0.0 or box.y + box.height > bottom) {
      found.push((width, height))
    }
  }

  found
}

const replay_parts = ".headline > *, [role=tab], .close-up canvas, .fader, .onward"

test "the replay's verdict, its tabs, its bird, its slider and the way on need no scrolling" {
  set_time_limit(300s)
  tab = open_last_round(has_touch_screen: each(false, true))
  wait(1s)
  tab.click("Rescue Dune")
  wait_for_replay(tab)
  for (width, height) in sizes_between() + tightest_windows() {
    check_parts(tab, replay_parts, width, height)
  }
}

fn check_tabs(tab: BrowserTab, count: Int, width: Int, height: Int) {
  check_parts(tab, "[role=tab]", width, height)
  expect tab.count(role(:tab)) == count
}

test "all six birds' tabs are in view in a small window, in round 8 and in practice" {
  set_time_limit(300s)
  tab = open_page("/?beach=7", kept: kept_after(7), has_touch_screen: each(false, true))
  tab.resize(440, 500)
  if each(false, true) {
    tab.click("Practice")
    tab.type("Birds", "6")
    tab.click("Start")
  } else {
    tab.click("Carry on: round 8")
  }

  wait(1s)
  tab.click("Rescue Fern")
  wait_for_replay(tab)
  for (width, height) in [(440, 500), (500, 600), (320, 568), (640, 320)] {
    check_tabs(tab, 6, width, height)
    expect tab.texts(css("[aria-selected=true]")) == ["Fern"]
    tab.click(role(:tab, "Ebb"))
    expect tab.texts(css(".notes h2"))[0].starts_with("Ebb ")
    tab.click(role(:tab, "Fern"))
  }
}

test "the field guide's tabs are in view in every window" {
  set_time_limit(300s)
  tab = open_first_round(has_touch_screen: each(false, true))
  tab.click("Field guide")
  for (width, height) in sizes_between() { check_tabs(tab, 3, width, height) }
}

test "the first screen's bird and buttons need no scrolling, whatever is kept" {
  set_time_limit(300s)
  rescues = each(0, 7, 8)
  kept: Text? = if rescues > 0 { kept_after(rescues) } else { none }
  tab = open_page("/?beach=7", kept: kept, has_touch_screen: each(false, true))
  expect tab.count(css(".story button")) == if rescues > 0 { 4 } else { 3 }
  expect windows_that_cut_off(tab, "main, h1, .host canvas, button") == []
  tab.resize(320, 568)
  expect not tab.overflows_horizontally(css("html, button"))
}

test "the first screen's four buttons are in view on a phone that's held sideways" {
  set_time_limit(120s)
  tab = open_page("/?beach=7", kept: kept_after(each(1, 8)), has_touch_screen: each(false, true))
  expect tab.count(css(".story button")) == 4
  for (width, height) in [(780, 320), (769, 330)] {
    check_parts(tab, ".story button", width, height)
    expect not scrolls(tab, height)
  }
}

test "the question and both its answers need no scrolling" {
  set_time_limit(300s)
  tab = open_page("/?beach=7", kept: kept_after(7), has_touch_screen: each(false, true))
  tab.click("Start over")
  parts = "dialog h2, dialog p, dialog button"
  expect tab.count(css(parts)) == 4 and windows_that_cut_off(tab, parts, frame: "dialog") == []
  for (width, height) in smallest_windows[..] + [(780, 320), (769, 330)] {
    check_parts(tab, parts, width, height)
  }
}

test "the field guide's words, birds and captions need no scrolling" {
  set_time_limit(300s)
  tab = open_first_round(has_touch_screen: true)
  tab.click("Field guide")
  tab.click(role(:tab, each("Trailing wing", "Stiff leg", "Bowed neck")))

  // This is the longest caption.
  wait(2200ms)
  expect tab.is_visible("There’s the slip")
  expect windows_that_cut_off(tab, "figure, .advice p", frame: "dialog") == []
}

test "the field guide's slider and keys need scrolling only in the shortest windows" {
  set_time_limit(300s)
  tab = open_first_round(has_touch_screen: true)
  tab.click("Field guide")
  cut_off = windows_that_cut_off(tab, ".fader, .keys", frame: "dialog")
  expect cut_off.filter(((_, height)) => height >= 420) == []
}

fn open_choices_by_touch() -> BrowserTab {
  tab = open_page("/", kept: kept_after(1), has_touch_screen: true)
  tab.click("Practice")
  tab
}

fn scrolls(tab: BrowserTab, height: Int) -> Bool {
  tab.bounding_box(css("main")).height > F64(height)
}

fn check_whole_screen(tab: BrowserTab, parts: Str) {
  for (width, height) in sizes_between() {
    check_parts(tab, "header > *, .headline > *, {parts}", width, height)
    expect (width, height, scrolls(tab, height)) == (width, height, false)
  }
}

test "the choices need no scrolling" {
  set_time_limit(300s)
  check_whole_screen(open_choices_by_touch(), "label, legend, form button")
}

test "a paused practice flock fits the smallest windows, whatever its heading says" {
  set_time_limit(300s)
  tab = open_choices_by_touch()
  for limb in [none, some(Limb.leg), some(Limb.wing), some(Limb.neck)] {
    for skill in Skill.all {
      choose(tab, Level { birds: 6, dots: 12, skill, limb })
      tab.click("Start")
      tab.press("p")
      for (width, height) in smallest_windows { check_ample_layout(tab, width, height, 6) }
      tab.click("End practice")
      tab.click("Practice again")
    }
  }
}

test "a flock of six in the grass needs no scrolling, and has no word over the sun"
    with Seeds = RandomSeeds {} {
  set_time_limit(120s)
  tab = open_choices_by_touch()
  _ = start_in_grass(tab, Level { birds: 6, dots: 12, skill: :novice, limb: none }, 1)
  for (width, height) in smallest_windows[..] + other_windows {
    check_ample_layout(tab, width, height, 6)
    expect not scrolls(tab, height)
  }

  check_sun(tab, smallest_windows)
}

// This ends in the twelfth flock, with a wide tally and 12 dots. Its hurt bird is Cove.
fn open_long_practice() -> BrowserTab {
  tab = open_choices_by_touch()
  plan = Level { birds: 6, dots: 12, skill: :novice, limb: none }
  choose(tab, plan)
  tab.click("Dots follow my progress")
  _ = practice(tab, plan, "yyyyyyyyyyy")
  expect draw_flock(tab, "Next flock", plan, 16).hurt == 2
  tab
}

test "a long practice's paused flock, replay and summary need no scrolling"
    with Seeds = RandomSeeds {} {
  set_time_limit(600s)
  tab = open_long_practice()
  tab.click("Pause")
  expect tab.is_visible("Paused") and tab.is_visible("End practice")
  for (width, height) in sizes_between() {
    check_ample_layout(tab, width, height, 6)
    expect not scrolls(tab, height)
  }

  tab.click("Rescue Cove")
  wait_for_replay(tab)
  for (width, height) in sizes_between() {
    check_parts(tab, "header > *, {replay_parts}", width, height)
  }

  tab.click("End practice")
  expect tab.texts(css(".summary dt")) == ["leg", "wing", "neck"]
    and tab.count(css(".summary p")) == 1
  check_whole_screen(tab, ".summary h2, .summary dl > *, .summary p, .summary button")
}

// Finds the sun in the sky's canvas, as it is at sunset, when it's highest. A quarter of its disc
// is below the horizon.
fn sun_box(tab: BrowserTab) -> BoundingBox {
  sky = css(".sky .backdrop")
  box = tab.bounding_box(sky)
  x = 0.86 * box.width
  var top = box.height - 1.0, height = 0.0
  while tab.color_at(sky, x, top) != sun_color { top -= 4.0 }
  while tab.color_at(sky, x, top - 1.0) == sun_color { top -= 1.0 }
  while tab.color_at(sky, x, top + height) == sun_color { height += 1.0 }
  expect height >= 8.0

  // This takes in the disc's soft edge.
  radius = (height + 2.0) / 1.5
  BoundingBox { x: x - radius, y: top - 1.0, width: 2.0 * radius, height: height + 2.0 }
}

const sun_color = TestColor { r: 255, g: 222, b: 160, a: 255 }

fn check_sun(tab: BrowserTab, windows: [(Int, Int)]) {
  for (width, height) in windows {
    tab.resize(width, height)
    wait(100ms)
    sun = sun_box(tab)
    words = tab.bounding_boxes(css("header > *, .headline > *"))
    expect (width, height, words.filter(box => box.overlaps(sun))) == (width, height, [])
  }
}

test "no word lies over the sun, on any screen that opens at sunset" {
  set_time_limit(300s)
  windows = smallest_windows[..] + [(390, 740), (1280, 800)]
  tab = open_page("/?beach=7", has_touch_screen: true)
  for button in ["Practice", "Start", "Rescue Ash", "End practice", "Done", "Begin the watch"] {
    check_sun(tab, windows)
    wait(100ms)
    tab.click(button)
    if button == "Rescue Ash" { wait_for_replay(tab) }
  }

  check_sun(tab, windows)
}

test "the longest line under a heading at sunset is clear of the sun at every size" {
  set_time_limit(300s)
  tab = open_first_round(has_touch_screen: true)

  // From 1216 pixels wide, the sun is beside the words and not below them.
  check_sun(tab, sizes_between() + heights.map(height => (1216, height)))
}
