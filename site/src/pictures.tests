// These read the canvases back, a pixel at a time.
import test_tabs { BrowserTab, TestColor, css, wait }
import ./figure/pose { Pose }
import ./pixels { colors_in_patch, is_light, patch }
import ./rules/anatomy { Dot }
import ./rules/round { Round }
import ./warden { go_to_next_round, kept_after, open_first_round, open_last_round, open_page }

with test_tabs

test "the sunset fades from one round to the next" {
  tab = open_first_round()
  sunset = tab.color_at(css(".sky .backdrop"), 640.0, 175.0)
  expect sunset.r > 2 * sunset.b
  tab.click("Rescue Bay")
  go_to_next_round(tab)
  wait(2s)
  expect tab.color_at(css(".sky .backdrop"), 640.0, 175.0).r < sunset.r - 15
}

// The sky takes over three seconds to go from sunset to nightfall, or back.
fn settled_sky(tab: BrowserTab) -> TestColor {
  wait(4s)
  tab.color_at(css(".sky .backdrop"), 640.0, 5.0)
}

test "the log and a practice from it are at nightfall, and the first screen is at sunset" {
  set_time_limit(120s)
  tab = open_page("/", kept: kept_after(7))
  sunset = settled_sky(tab)
  tab.click("Carry on: round 8")
  night = settled_sky(tab)
  expect night.b < sunset.b - 30

  // Another page takes the evening, and finishes it.
  tab.store(:local, "player", "another page")
  tab.store(:local, "evening", kept_after(8))
  expect settled_sky(tab) == sunset
  for (button, sky) in [
    ("Practice", sunset), ("Back", sunset), ("See your log", night), ("Practice", night),
    ("Start", night), ("End practice", night), ("Practice again", night), ("Back", night),
    ("Watch another beach", sunset),
  ] {
    tab.click(button)
    expect (button, settled_sky(tab)) == (button, sky)
  }
}

test "a bird is only its dots until the rescue, and then has feathers" {
  tab = open_first_round()
  tab.click("Rescue Bay")
  go_to_next_round(tab)
  tab.click("Pause")
  wait(400ms)
  birds = Round.deal(7, 1).birds
  for place, bird in birds {
    colors = colors_in_patch(tab, patch(place), Dot.all.map(dot => Pose(bird, 0).dot(dot)))

    // The shoulder would be the first to go, but these birds favor a wing, which hinges there.
    expect Dot.all.filter(dot => not is_light(colors[Int(dot)])) == [:beak]
    expect colors[Int(Dot.beak)].a < 50
  }

  tab.click("Rescue Ash")
  wait(1600ms)
  for place, bird in birds {
    // The exact frame isn't known, so this looks all along the bird's way.
    way = List.filled_by(5, step => Pose(bird, 1200 + 100 * step).on_body(-10.0, 14.0))
    expect colors_in_patch(tab, patch(place), way)
      .any(color => color.a == 255 and not is_light(color))
  }
}

test "with three dots left, each bird shows its own hinge, moving at the true speed" {
  set_time_limit(120s)
  tab = open_last_round()
  wait(3s)
  tab.click("Pause")
  wait(400ms)
  neck: List<Dot> = [:tail, :breast, :head]
  wing: List<Dot> = [:tail, :shoulder, :left_wingtip]
  leg: List<Dot> = [:hip, :left_hock, :left_foot]
  for place, dots in [neck, wing, leg, neck, leg, wing] {
    pose = Pose(Round.deal(7, 7).birds[place], 3000)
    expect colors_in_patch(tab, patch(place), dots.map(dot => pose.dot(dot))).all(is_light)
  }
}
