import test_tabs { css, role, wait }
import ../warden { kept_after, open_first_round, open_last_round, open_page, wait_for_replay }
import ./fit { check_replay }
import ./windows { swept_windows }

with test_tabs

test "the replay's verdict, its tabs, its bird, its slider and the way on need no scrolling" {
  set_time_limit(300s)

  // The way on takes the focus as a replay opens, which could scroll a short window.
  (birds, pick, has_touch_screen, opened_in) = each(
    (6, "Dune", false, (1280, 800)),
    (6, "Dune", true, (1280, 800)),
    (2, "Ash", true, (640, 320)),
  )
  tab = if birds == 2 {
    open_first_round(has_touch_screen: has_touch_screen)
  } else {
    open_last_round(has_touch_screen: has_touch_screen)
  }

  tab.resize(opened_in.0, opened_in.1)
  wait(1s)
  tab.click("Rescue {pick}")
  wait_for_replay(tab)
  check_replay(tab, birds, [opened_in] + swept_windows)
}

test "all six birds' tabs are in view in a small window, in round 8 and in practice" {
  set_time_limit(300s)
  tab = open_page("/?beach=7", kept: kept_after(7), has_touch_screen: each(false, true))
  tab.resize(440, 500)
  if each(false, true) {
    tab.click("Practice")
    tab.type("Birds", "6")
    tab.click("Start")
  } else {
    tab.click("Carry on: round 8")
  }

  wait(1s)
  tab.click("Rescue Fern")
  wait_for_replay(tab)
  for window in [(440, 500), (500, 600), (320, 568), (640, 320)] {
    check_replay(tab, 6, [window])
    expect tab.texts(css("[aria-selected=true]")) == ["Fern"]
    tab.click(role(:tab, "Ebb"))
    expect tab.texts(css(".notes h2"))[0].starts_with("Ebb ")
    tab.click(role(:tab, "Fern"))
  }
}
