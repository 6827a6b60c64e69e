// Practice with Tall grass on, read back from the patches' canvases.
import test_tabs { BrowserTab, TestColor, css, wait }
import ./figure/grass { Tuft }
import ./figure/playhead { round_time }
import ./figure/point { Point }
import ./figure/pose { Pose }
import ./pixels {
  colors_in_close_up, colors_in_patch, is_light, patch, pixel_in_patch, shows_flock,
}
import ./rules/anatomy { Dot, Limb }
import ./rules/levels { Level }
import ./seeds { RandomSeeds, Seeds }
import ./warden {
  chosen, draw_flock, go_to_next_round, open_choices, open_first_round, play_to_log, progress,
  start_in_grass, wait_for_replay,
}

with test_tabs
with Seeds = RandomSeeds {}

const six_birds = Level { birds: 6, dots: 12, skill: :novice, limb: none }

// Dots, halos and feathers are all redder than this, and the sand is bluer.
fn is_grass(color: TestColor) -> Bool {
  color.a > 100 and color.g < 100 and color.g > color.b and color.g > color.r - 5
}

// Looks across the whole patch, at half a bird's height.
fn grass_in_patch(tab: BrowserTab, place: Int) -> List<F64> {
  row = List.filled_by(75, step => Point { x: 7.0 * F64(step - 37), y: -50.0 })
  colors = colors_in_patch(tab, patch(place), row)
  List.filled_by(row.size, at => at).filter(at => is_grass(colors[at])).map(at => row[at].x)
}

fn check_tufts(tab: BrowserTab, tufts: [Tuft]) {
  expect tab.count(css(".flock canvas")) == tufts.size
  for place, tuft in tufts {
    found = grass_in_patch(tab, place)
    expect found.size >= 5 and found.all(x => (x - tuft.x()).abs() < 30.0)
  }
}

fn check_bare(tab: BrowserTab, birds: Int) {
  expect tab.count(css(".flock canvas")) == birds
  for place in 0..birds { expect grass_in_patch(tab, place) == [] }
}

test "the grass is off at first, and then no patch has a tuft" {
  tab = open_choices()
  expect chosen(tab) == "any 3 8 novice on" and not tab.is_checked("Tall grass")
  tab.click("Start")
  wait(1s)
  check_bare(tab, 3)
}

test "each patch has one tuft, which stays put until the next flock" {
  set_time_limit(300s)
  tab = open_choices()
  var practice = start_in_grass(tab, six_birds, 1)
  first = copy practice.tufts
  wait(100ms)
  check_tufts(tab, first)
  expect Set.of(first).size > 1

  wait(30s)
  for button in ["Mark Bay as acting", "Pause", "Resume"] { tab.click(button) }
  for (width, height) in [(1280, 800), (320, 568), (640, 320)] {
    tab.resize(width, height)
    wait(100ms)
    check_tufts(tab, first)
  }

  tab.click("Rescue Ash")
  wait_for_replay(tab)
  Seeds.draw.answer_next(2)
  tab.click("Next flock")
  expect practice.rescue(0, 30_000) and practice.next_flock(2)
  wait(100ms)
  check_tufts(tab, practice.tufts)
  for place in 0..6 { expect practice.tufts[place] != first[place] }
}

test "a head can't be seen behind the tuft, and is back as soon as it comes out" {
  set_time_limit(120s)
  tab = open_choices()
  practice = start_in_grass(tab, six_birds, 1)
  (bird, middle) = (practice.round.birds[0], practice.tufts[0].x())
  frames = List.filled_by(240, frame => 50 * (frame + 1))
  behind = try frames.first_where(time => {
    bird.routine.move(time) == :walk and (Pose(bird, time).dot(:head).x - middle).abs() < 10.0
  })

  wait(Duration.from_ms(behind))
  tab.click("Pause")
  wait(400ms)
  pose = Pose(bird, behind)
  around_head = List.filled_by(81, at => {
    pose.dot(:head) + Point { x: F64(at % 9 - 4), y: F64(at / 9 - 4) } * 2.0
  })

  expect colors_in_patch(tab, patch(0), around_head).all(color => color.a < 10 or color.r < 100)
  clear = Dot.all.map(dot => pose.dot(dot)).filter(place => (place.x - middle).abs() > 32.0)
  expect clear.size >= 3 and colors_in_patch(tab, patch(0), clear).all(is_light)
  expect progress(tab)[1] == "12 dots"

  tab.click("Resume")
  out = try frames.first_where(time => {
    time > behind and (Pose(bird, time).dot(:head).x - middle).abs() > 28.0
  })

  wait(Duration.from_ms(out - behind))
  expect is_light(colors_in_patch(tab, patch(0), [Pose(bird, out).dot(:head)])[0])
}

test "a click on a tuft rescues its bird, and the grass fades as the feathers come back" {
  set_time_limit(120s)
  tab = open_choices()
  practice = start_in_grass(tab, six_birds, 1)
  hurt = practice.round.hurt
  wait(1s)
  at = pixel_in_patch(tab.bounding_box(patch(hurt)), Point {
    x: practice.tufts[hurt].x(),
    y: -50.0,
  })

  tab.point_at(patch(hurt), at.x, at.y)
  tab.pointer_down()
  tab.pointer_up()
  expect progress(tab) == ["Practice", "12 dots", "1 of 1 right"]

  // This bird keeps away from its tuft meanwhile.
  place = try List.filled_by(6, one => one).first_where(one => {
    [1000, 1400, 1800, 2200].all(time => {
      (Pose(practice.round.birds[one], time).hip.x - practice.tufts[one].x()).abs() > 100.0
    })
  })

  var opacities = List<Int>()
  for _ in 0..4 {
    middle = Point { x: practice.tufts[place].x(), y: -50.0 }
    opacities.push(colors_in_patch(tab, patch(place), [middle])[0].a)
    wait(400ms)
  }

  expect opacities[0] > opacities[1] > opacities[2] > opacities[3] and opacities[3] == 0
  check_bare(tab, 6)
}

test "the replay has no grass, and at Dots it has even the dots that the tuft hid" {
  set_time_limit(120s)
  tab = open_choices()
  practice = start_in_grass(tab, six_birds, 1)
  (bird, tuft) = (practice.round.birds[0], practice.tufts[0])
  wait(1s)
  tab.click("Rescue Ash")
  wait_for_replay(tab)
  playhead = try List.filled_by(600, step => 20 * step).first_where(at => {
    time = round_time(bird, at)
    bird.routine.move(time) == :walk and (Pose(bird, time).hip.x - tuft.x()).abs() < 10.0
  })

  tab.type("Replay position", "{playhead}")
  tab.type("Feathers", "0")
  wait(400ms)
  pose = Pose(bird, round_time(bird, playhead))
  canvas = css(".close-up canvas")
  for dot in Dot.all {
    // The protractor covers a dot's middle, and may tint its rim or cross it above or below.
    rims = [-3.35, 3.35].map(down => pose.dot(dot) + Point { x: -pose.hip.x, y: down })
    expect colors_in_close_up(tab, canvas, rims)
      .any(color => color.a > 240 and color.r > 200 and color.b > 200)
  }

  across_body = List.filled_by(60, step => Point { x: F64(step - 30), y: -60.0 })
  expect not colors_in_close_up(tab, canvas, across_body).any(is_grass)
}

test "in the grass, each bird's hinge is still lit through its telltale stride, lap after lap" {
  set_time_limit(300s)
  tab = open_choices()
  tab.resize(640, 320)
  plan = Level { birds: 6, dots: 3, skill: :master, limb: some(each(Limb.all)) }
  birds = start_in_grass(tab, plan, 1).round.birds
  var looks = List<(Int, Int)>(), time = 0
  for place, bird in birds {
    due = bird.telltale() / 50 * 50
    for later in [50, 200, 11_850, 12_000] { looks.push((due + later, place)) }
  }

  for (due, place) in looks.sorted() {
    wait(Duration.from_ms(due - time))
    time = due
    (pose, hinge) = (Pose(birds[place], due), birds[place].favored.hinge())
    dots = [hinge.anchor, hinge.pivot, hinge.tip].map(dot => pose.dot(dot))

    // On so small a patch, a dot's middle pixel takes in some of its halo.
    expect colors_in_patch(tab, patch(place), dots).all(color => color.a > 220 and color.g > 220)
  }
}

test "choices from before the grass still count, and the switch is kept only by Start" {
  tab = open_choices()
  tab.store(
    :local,
    "practice",
    `{"plan":{"birds":2,"dots":12,"skill":"practiced","limb":"leg"},"dots_follow":false}`,
  )
  tab.reload()
  for way_out in ["Back", "Start"] {
    tab.click("Practice")
    expect chosen(tab) == "leg 2 12 practiced off" and not tab.is_checked("Tall grass")
    tab.click("Tall grass")
    tab.click(way_out)
  }

  tab.reload()
  tab.click("Practice")
  expect chosen(tab) == "leg 2 12 practiced off" and tab.is_checked("Tall grass")
}

test "turning the grass off again leaves the patches bare" {
  tab = open_choices()
  _ = start_in_grass(tab, six_birds, 1)
  tab.click("End practice")
  tab.click("Practice again")
  expect tab.is_checked("Tall grass")
  tab.click("Tall grass")
  round = draw_flock(tab, "Start", six_birds, 1)
  wait(1s)
  expect shows_flock(tab, round, 1000)
  check_bare(tab, 6)
}

test "an evening has no grass after a practice that had, and Practice this leaves it on" {
  set_time_limit(300s)
  tab = open_first_round()
  tab.click("Rescue Bay")
  go_to_next_round(tab)
  tab.reload()
  tab.set_frame_rate(20)
  tab.click("Practice")
  practice = start_in_grass(tab, six_birds, 1)
  wait(1s)
  check_tufts(tab, practice.tufts)
  for button in ["End practice", "Done", "Carry on: round 2"] { tab.click(button) }
  wait(100ms)
  expect progress(tab) == ["Round 2 of 8", "11 dots", "3 stars"]
  check_bare(tab, 3)

  play_to_log(tab, ["Cove", "Cove", "Ash", "Dune", "Cove", "Cove", "Dune"])
  tab.click("Practice this, round 4")
  expect chosen(tab) == "wing 4 9 practiced on" and tab.is_checked("Tall grass")
}
