import test_tabs { role, wait }
import ../warden { open_first_round }
import ./fit { check_fit }
import ./windows { swept_windows }

with test_tabs

test "the field guide's tabs are in view in every window" {
  set_time_limit(300s)
  tab = open_first_round(has_touch_screen: each(false, true))
  tab.click("Field guide")
  for window in swept_windows {
    check_fit(tab, "[role=tab]", [window])
    expect tab.count(role(:tab)) == 3
  }
}

test "the field guide's words, birds and captions need no scrolling" {
  set_time_limit(300s)
  tab = open_first_round(has_touch_screen: true)
  tab.click("Field guide")
  tab.click(role(:tab, each("Trailing wing", "Stiff leg", "Bowed neck")))

  // This is the longest caption.
  wait(2200ms)
  expect tab.is_visible("There’s the slip")
  check_fit(tab, "figure, .advice p", swept_windows)
}

test "the field guide's slider and keys need scrolling only in the shortest windows" {
  set_time_limit(300s)
  tab = open_first_round(has_touch_screen: true)
  tab.click("Field guide")
  check_fit(tab, ".fader, .keys", swept_windows.filter(((_, height)) => height >= 420))
}
