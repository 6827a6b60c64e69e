import test_tabs { css }
import ../warden { kept_after, open_page }
import ./fit { check_fit }
import ./windows { swept_windows }

with test_tabs

test "the first screen's bird and buttons need no scrolling, whatever is kept" {
  set_time_limit(300s)
  rescues = each(0, 1, 7, 8)
  kept: Text? = if rescues > 0 { kept_after(rescues) } else { none }
  tab = open_page("/?beach=7", kept: kept, has_touch_screen: each(false, true))
  expect tab.count(css(".story button")) == if rescues > 0 { 4 } else { 3 }
  check_fit(tab, "h1, .host canvas, button", swept_windows)
}

test "the question and both its answers need no scrolling" {
  set_time_limit(300s)
  tab = open_page("/?beach=7", kept: kept_after(7), has_touch_screen: each(false, true))
  tab.click("Start over")
  parts = "dialog h2, dialog p, dialog button"
  expect tab.count(css(parts)) == 4
  check_fit(tab, parts, swept_windows)
}
