// Practice with Tall grass on, read back from the patches' canvases.
import test_tabs { BrowserTab, TestColor, css, open_tab, wait }
import ./figure/grass { Tuft }
import ./figure/point { Point }
import ./figure/pose { Pose }
import ./rules/anatomy { Dot }
import ./rules/levels { Level }
import ./seeds { RandomSeeds, Seeds }
import ./warden {
  choose, chosen, colors_in_patch, go_to_next_round, is_light, patch, pixel_in_patch, progress,
  shows_flock, start_in_grass, wait_for_replay,
}
import ./words { names }

with test_tabs
with Seeds = RandomSeeds {}

const six_birds = Level { birds: 6, dots: 12, skill: :novice, limb: none }

fn open_choices() -> BrowserTab {
  tab = open_tab("/?beach=7")
  tab.set_frame_rate(20)
  tab.click("Practice")
  tab
}

// Dots, halos and feathers are all redder than this, and the sand is bluer.
fn is_grass(color: TestColor) -> Bool {
  color.a > 100 and color.g < 100 and color.g > color.b and color.g > color.r - 5
}

// Looks across the whole patch, at half a bird's height.
fn grass_in_patch(tab: BrowserTab, place: Int) -> List<F64> {
  row = List.filled_by(75, step => Point { x: 7.0 * F64(step - 37), y: -50.0 })
  colors = colors_in_patch(tab, patch(place), row)
  List.filled_by(row.size, at => at).filter(at => is_grass(colors[at])).map(at => row[at].x)
}

fn check_tufts(tab: BrowserTab, tufts: [Tuft]) {
  expect tab.count(css(".flock canvas")) == tufts.size
  for place, tuft in tufts {
    found = grass_in_patch(tab, place)
    expect found.size >= 5 and found.all(x => (x - tuft.x()).abs() < 30.0)
  }
}

fn check_bare(tab: BrowserTab, birds: Int) {
  expect tab.count(css(".flock canvas")) == birds
  for place in 0..birds { expect grass_in_patch(tab, place) == [] }
}

test "the grass is off at first, and then no patch has a tuft" {
  tab = open_choices()
  expect chosen(tab) == "any 3 8 novice on" and not tab.is_checked("Tall grass")
  tab.click("Start")
  wait(1s)
  check_bare(tab, 3)
}

test "each patch has one tuft, which stays put until the next flock" {
  set_time_limit(300s)
  tab = open_choices()
  var practice = start_in_grass(tab, six_birds, 1)
  first = copy practice.tufts
  wait(100ms)
  check_tufts(tab, first)
  expect Set.of(first).size > 1

  wait(30s)
  for button in ["Mark Bay as acting", "Pause", "Resume"] { tab.click(button) }
  for (width, height) in [(1280, 800), (320, 568), (640, 320)] {
    tab.resize(width, height)
    wait(100ms)
    check_tufts(tab, first)
  }

  tab.click("Rescue Ash")
  wait_for_replay(tab)
  Seeds.draw.answer_next(2)
  tab.click("Next flock")
  expect practice.rescue(0, 30_000) and practice.next_flock(2)
  wait(100ms)
  check_tufts(tab, practice.tufts)
  for place in 0..6 { expect practice.tufts[place] != first[place] }
}

test "a head can't be seen behind the tuft, and is back as soon as it comes out" {
  set_time_limit(120s)
  tab = open_choices()
  practice = start_in_grass(tab, six_birds, 1)
  (bird, middle) = (practice.round.birds[0], practice.tufts[0].x())
  frames = List.filled_by(240, frame => 50 * (frame + 1))
  behind = try frames.first_where(time => {
    bird.routine.move(time) == :walk and (Pose(bird, time).dot(:head).x - middle).abs() < 10.0
  })

  wait(Duration.from_ms(behind))
  tab.click("Pause")
  wait(400ms)
  pose = Pose(bird, behind)
  around_head = List.filled_by(81, at => {
    pose.dot(:head) + Point { x: F64(at % 9 - 4), y: F64(at / 9 - 4) } * 2.0
  })

  expect colors_in_patch(tab, patch(0), around_head).all(color => color.a < 10 or color.r < 100)
  clear = Dot.all.map(dot => pose.dot(dot)).filter(place => (place.x - middle).abs() > 32.0)
  expect clear.size >= 3 and colors_in_patch(tab, patch(0), clear).all(is_light)
  expect progress(tab)[1] == "12 dots"

  tab.click("Resume")
  out = try frames.first_where(time => {
    time > behind and (Pose(bird, time).dot(:head).x - middle).abs() > 28.0
  })

  wait(Duration.from_ms(out - behind))
  expect is_light(colors_in_patch(tab, patch(0), [Pose(bird, out).dot(:head)])[0])
}

test "a click on a tuft rescues its bird, and the grass fades as the feathers come back" {
  set_time_limit(120s)
  tab = open_choices()
  practice = start_in_grass(tab, six_birds, 1)
  hurt = practice.round.hurt
  wait(1s)
  at = pixel_in_patch(tab.bounding_box(patch(hurt)), Point {
    x: practice.tufts[hurt].x(),
    y: -50.0,
  })

  tab.point_at(patch(hurt), at.x, at.y)
  tab.pointer_down()
  tab.pointer_up()
  expect progress(tab) == ["Practice", "12 dots", "1 of 1 right"]

  // This bird keeps away from its tuft meanwhile.
  place = try List.filled_by(6, one => one).first_where(one => {
    [1000, 1400, 1800, 2200].all(time => {
      (Pose(practice.round.birds[one], time).hip.x - practice.tufts[one].x()).abs() > 100.0
    })
  })

  var opacities = List<Int>()
  for _ in 0..4 {
    middle = Point { x: practice.tufts[place].x(), y: -50.0 }
    opacities.push(colors_in_patch(tab, patch(place), [middle])[0].a)
    wait(400ms)
  }

  expect opacities[0] > opacities[1] > opacities[2] > opacities[3] and opacities[3] == 0
  check_bare(tab, 6)
}
