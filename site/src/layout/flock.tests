// figure/arrangement.stet proves that the patches fit the sand. These check that the styles follow
// it, and leave it enough sand.
import test_tabs { BoundingBox, css }
import ../warden { hurt_birds, open_first_round, open_last_round, wait_for_replay }
import ./fit { check_fit, check_flock, check_replay, flock_parts, patches }
import ./windows { common_windows, swept_windows }

with test_tabs

test "in every round, each patch and each bird's tab is in the window and clear of the others" {
  set_time_limit(300s)
  tab = open_first_round(has_touch_screen: each(false, true))
  for index, birds in [2, 3, 3, 4, 4, 5, 5, 6] {
    if index > 0 { tab.click("Next round") }
    tab.click("Pause")
    check_flock(tab, birds, common_windows)

    // The right birds make the score as wide as it gets.
    tab.click("Rescue {hurt_birds[index]}")
    wait_for_replay(tab)
    check_replay(tab, birds, common_windows)
  }

  tab.resize(360, 620)
  expect not tab.overflows_horizontally(css("html"))
}

test "saying that a flock is paused moves no patch, and covers nothing" {
  set_time_limit(120s)
  tab = open_last_round(has_touch_screen: true)
  for window in common_windows {
    check_fit(tab, flock_parts, [window])
    running = patches(tab)
    tab.press("p")
    check_fit(tab, flock_parts, [window])
    expect tab.is_visible("Paused") and patches(tab) == running
    tab.press("p")
  }
}

test "the largest flock fits at all the sizes between, even with a touch screen's larger buttons" {
  set_time_limit(300s)
  check_flock(open_last_round(has_touch_screen: true), 6, swept_windows)
}

test "in a smaller window the birds shrink a little, and then the page scrolls" {
  set_time_limit(120s)
  tab = open_last_round(has_touch_screen: true)
  for window in [(320, 480), (480, 440), (600, 360)] {
    check_fit(tab, flock_parts, [window])
    expect patches(tab).count(is_playable) == 6
  }

  for (width, height) in [(568, 320), (480, 400), (320, 320), (280, 400), (240, 320), (900, 200)] {
    tab.resize(width, height)
    expect patches(tab).count(is_playable) == 6
  }

  expect tab.browser_messages() == []
}

fn is_playable(patch: BoundingBox) -> Bool { patch.width >= 160.0 and patch.height >= 48.0 }
