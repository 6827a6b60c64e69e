// These watch whole evenings, and read each actor's dots from its canvas as it slips.
import test_tabs { BrowserTab, css, wait }
import ./figure/pose { Pose }
import ./pixels { colors_in_patch, is_light, patch, pixel_in_patch }
import ./rules/anatomy { Dot, Joint }
import ./rules/bird { Bird }
import ./rules/round { Round }
import ./warden { go_to_next_round, open_first_round, open_last_round }

const beaches = [7, 107]

test "between them, the beaches have an actor for each joint that each round can deal" {
  index = each(0..8)
  var joints = Set<Joint>()
  for beach in beaches {
    for bird in Round.deal(beach, index).birds {
      if not bird.is_hurt() { joints.add(bird.favored) }
    }
  }

  expect joints.size == [1, 2, 2, 5, 2, 2, 5, 5][index]
}

// The frame that's nearest to the bird's next telltale stride, at twenty frames a second.
fn next_stride(bird: Bird, now: Int) -> Int {
  now + ((bird.telltale() + 25) / 50 * 50 - now).floor_mod(12_000)
}

fn check_dots(tab: BrowserTab, round: Round, place: Int, time: Int) {
  bird = round.birds[place]
  (pose, hinge, chosen) = (Pose(bird, time), bird.favored.hinge(), round.dots_of(bird))
  expect (bird.bend(bird.favored, time) > 25_000) == (place != round.hurt)

  // A dot that's out can pass behind one that's lit, and there's no reading it then.
  readable = Dot.all.filter(dot => {
    chosen.has(dot) or chosen.all(other => (pose.dot(other) - pose.dot(dot)).length() > 5.0)
  })

  colors = colors_in_patch(tab, patch(place), readable.map(dot => pose.dot(dot)))
  var lit = Set<Dot>()
  for at, dot in readable {
    if is_light(colors[at]) { lit.add(dot) }
  }

  expect lit.has(hinge.anchor) and lit.has(hinge.pivot) and lit.has(hinge.tip)
  expect tab.texts(css(".progress > *"))[1] == "{lit.size} dots"
  expect lit == Set.of(chosen)
}

test "at each telltale stride, the hinge is lit among as many dots as the page says"
    with test_tabs {
  set_time_limit(300s)
  beach = each(beaches)
  tab = open_first_round(beach: beach)
  var time = 1000
  for index in 0..8 {
    round = Round.deal(beach, index)
    strides =
      List.filled_by(round.birds.size, place => (next_stride(round.birds[place], time), place))
    for (due, place) in strides.sorted() {
      wait(Duration.from_ms(due - time))
      time = due
      check_dots(tab, round, place, time)
    }

    if index == 7 { break }
    tab.click("Rescue Ash")
    go_to_next_round(tab)
    time = 0
  }
}

test "a slip comes round again on a marked bird, on a phone's dense screen, with reduced motion"
    with test_tabs {
  set_time_limit(120s)
  tab = open_first_round()
  tab.resize(390, 740, pixel_ratio: 3.0)
  tab.set_reduced_motion(true)
  tab.click("Mark Ash as acting")
  round = Round.deal(7, 0)
  due = next_stride(round.birds[0], 24_000)
  wait(Duration.from_ms(due - 1000))
  check_dots(tab, round, 0, due)
}

// This isn't told the time, so it looks for any of the poses in which the joint is at 60 degrees.
fn shows_slip(tab: BrowserTab, bird: Bird, place: Int) -> Bool {
  hinge = bird.favored.hinge()
  List
    .filled_by(1200, step => step * 10)
    .filter(time => bird.bend(bird.favored, time) >= 60_000)
    .any(time => {
      dots = [hinge.anchor, hinge.pivot, hinge.tip].map(dot => Pose(bird, time).dot(dot))
      colors_in_patch(tab, patch(place), dots).all(is_light)
    })
}

test "a device that draws five frames a second still shows a master's slip" with test_tabs {
  set_time_limit(300s)

  // Dune lifts its leg for a fifth of a second, from 1.4 seconds into the round.
  tab = open_last_round(beach: 9)
  dune = Round.deal(9, 7).birds[3]
  tab.set_frame_rate(5)

  // A wait ends with a frame of its own, unless one is due. This brings the two into step.
  wait(450ms)
  expect not shows_slip(tab, dune, 3)
  var frames = 0
  while not shows_slip(tab, dune, 3) {
    frames += 1
    expect frames < 60
    wait(200ms)
  }
}

test "on a small phone, a master's lifted foot is drawn 6 pixels from a hurt one's" with test_tabs {
  set_time_limit(120s)
  tab = open_last_round()
  tab.resize(640, 320)
  wait(10_500ms)
  cove = Round.deal(7, 7).birds[2]
  feet = [cove, Bird { ..cove, role: :hurt }].map(bird => Pose(bird, 10_500).dot(:left_foot))
  expect colors_in_patch(tab, patch(2), feet).map(color => color.a > 220) == [true, false]
  box = tab.bounding_box(patch(2))
  expect (pixel_in_patch(box, feet[0]) - pixel_in_patch(box, feet[1])).length() >= 6.0
}
