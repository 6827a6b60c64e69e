import test_tabs { BrowserTab, TestColor, css, role, wait }
import ../figure/point { Point }
import ../figure/pose { Pose }
import ../pixels { colors_in_close_up, is_light }
import ../rules/anatomy { Dot }
import ../rules/round { Round }
import ../warden { open_first_round, open_last_round, wait_for_replay }

with test_tabs

fn open_replay_of_ash() -> BrowserTab {
  tab = open_first_round()
  tab.click("Rescue Ash")
  wait_for_replay(tab)
  tab
}

fn scrub_to(tab: BrowserTab, playhead: Int) {
  tab.type("Replay position", "{playhead}")
  wait(400ms)
}

fn color_in_replay(tab: BrowserTab, place: Point) -> TestColor {
  colors_in_close_up(tab, css(".close-up canvas"), [place])[0]
}

test "the replay opens on the bird that was picked, and explains each bird" {
  tab = open_replay_of_ash()
  expect tab.texts(css(".notes h2, .notes p")) == [
    "Ash was acting",
    "In a dash at 3.1 seconds, Ash forgot, and its neck reached 100°. A hurt one stops at 20°.",
  ]

  tab.click(role(:tab, "Bay"))
  expect tab.texts(css(".notes h2, .notes p")) == [
    "Bay has a hurt neck",
    "Even in a turn, when a sound neck reaches 100°, Bay’s never goes past 20°.",
  ]
}

test "at the telltale stride, only the actor's gauge and protractor go into the red" {
  // Both birds face right. This is 52 units from the breast, at a bend of about 50 degrees.
  past_the_limit = Point { x: 67.0, y: -94.0 }
  tab = open_replay_of_ash()
  scrub_to(tab, 1500)
  expect tab.texts(css(".gauge:not(.honest) > *")) == ["100°", "neck, limit 20°"]
  wedge = color_in_replay(tab, past_the_limit)
  expect wedge.a > 70 and wedge.r > wedge.g + 80

  tab.click(role(:tab, "Bay"))
  scrub_to(tab, 1500)
  expect tab.texts(css(".gauge.honest > *")) == ["20°", "neck, limit 20°"]
  expect color_in_replay(tab, past_the_limit).a < 20
}

test "the replay lingers on the stride, and can be sent back to it" {
  tab = open_replay_of_ash()
  for _ in 0..2 {
    expect not tab.is_visible("Slow motion")
    wait(2800ms)
    expect tab.is_visible("Slow motion") and tab.is_visible("100°")
    wait(1s)
    expect tab.is_visible("100°")
    wait(4s)
    expect not tab.is_visible("Slow motion")
    tab.click("Pause")
    tab.click("See the stride again")
  }
}

test "scrubbing holds the picture until Play is pressed" {
  tab = open_replay_of_ash()
  scrub_to(tab, 6000)
  expect tab.value("Replay position") == "6000"
  tab.click("Play")
  wait(1s)
  expect 6500 < (tab.value("Replay position").to_int() else 0) <= 7000
}

fn color_in_trace(tab: BrowserTab, seconds: F64, degrees: F64) -> TestColor {
  canvas = css(".trace canvas")
  box = tab.bounding_box(canvas)
  x = 8.0 + (box.width - 16.0) * seconds / 12.0
  tab.color_at(canvas, x, box.height - 4.0 - (box.height - 24.0) * degrees / 110.0)
}

test "the chart has a red peak for the actor, and stays green and low for the hurt bird" {
  tab = open_replay_of_ash()
  scrub_to(tab, 6000)
  peak = color_in_trace(tab, 1.5, 100.0)
  expect peak.a > 200 and peak.r > 240 and peak.g < 160

  tab.click(role(:tab, "Bay"))
  scrub_to(tab, 6000)
  plateau = color_in_trace(tab, 1.5, 20.0)
  expect plateau.a > 200 and plateau.g > 210 and plateau.r < 150

  // Above that, there's only the faint shading of Bay's turn.
  expect 25 < color_in_trace(tab, 1.5, 100.0).a < 35
}

test "a master's smaller slip is reported as it is, and each bird's replay starts afresh" {
  set_time_limit(120s)
  tab = open_last_round()
  wait(1s)
  tab.click("Rescue Cove")
  wait_for_replay(tab)
  scrub_to(tab, 1500)
  expect tab.texts(css(".gauge strong, .notes p")) == [
    "101°",
    "In a dash at 10.5 seconds, Cove forgot, and its left leg reached 101°. A hurt one stops at 20°.",
  ]

  expect is_light(color_in_trace(tab, 1.5, 101.0))
  tab.click(role(:tab, "Dune"))
  expect tab.value("Replay position") == "0" and tab.is_visible("Pause")
}

// The dots that glow at the telltale stride of a bird in beach 7's last round. A dot that's close
// to a lit one is lost in its halo, and is left out.
fn dots_at_stride(tab: BrowserTab, place: Int) -> List<Dot> {
  round = Round.deal(7, 7)
  bird = round.birds[place]
  (pose, chosen) = (Pose(bird, bird.telltale()), round.dots_of(bird))
  Dot.all.filter(dot => {
    // The protractor has a pin in the middle of each of its dots, so this looks at the rim.
    rim = pose.dot(dot) + Point { x: -pose.hip.x, y: -3.35 }
    color = color_in_replay(tab, rim)
    (chosen.has(dot) or chosen.all(other => (pose.dot(other) - pose.dot(dot)).length() > 8.0))
      and color.a > 240
      and color.r > 250
      and color.b > 200
  })
}

test "at Dots, a replay has just its flock's dots and the protractor, on each bird's tab" {
  set_time_limit(120s)
  tab = open_last_round()
  wait(1s)
  tab.click("Rescue Cove")
  wait_for_replay(tab)
  scrub_to(tab, 1500)
  cove = Round.deal(7, 7).birds[2]
  pose = Pose(cove, cove.telltale())
  below_hip = Point { x: pose.hip.x }
  body = pose.on_body(-10.0, 14.0) - below_hip
  expect tab.value("Feathers") == "100" and color_in_replay(tab, body).a == 255

  tab.type("Feathers", "0")
  wait(400ms)
  expect tab.is_visible("Play") and tab.texts(css(".gauge strong")) == ["101°"]
  expect dots_at_stride(tab, 2) == [:hip, :left_hock, :left_foot]
  expect color_in_replay(tab, body).a < 20
  wedge = color_in_replay(tab, pose.tip(:left_leg, 1.0) - below_hip)
  expect wedge.a > 70 and wedge.r > wedge.g + 80

  tab.click(role(:tab, "Dune"))
  scrub_to(tab, 1500)
  expect tab.value("Feathers") == "0" and dots_at_stride(tab, 3) == [:head, :breast, :tail]
}

test "the slider leaves a replay playing, and the next replay opens at Feathers" {
  tab = open_replay_of_ash()
  scrub_to(tab, 6000)
  tab.click("Play")
  wait(500ms)
  tab.type("Feathers", "0")
  wait(500ms)
  expect 6500 < (tab.value("Replay position").to_int() else 0) <= 7000 and tab.is_visible("Pause")
  tab.click("Next round")
  wait(1s)
  tab.click("Rescue Ash")
  wait_for_replay(tab)
  expect tab.value("Feathers") == "100"
}
