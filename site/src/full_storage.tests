// A browser that can't save can still be played, and shows no warning.
import test_tabs { BrowserTab, css, role, wait }
import ./warden { hurt_birds, kept_after, open_page, play_rounds, wait_for_replay }

with test_tabs

fn shows_warning(tab: BrowserTab) -> Bool {
  tab.texts(role(:alert)).size > 0 or tab.texts(role(:status)).any(text => text != "")
}

test "a whole evening with storage full shows no warning, and its log opens at a tap" {
  set_time_limit(120s)
  tab = open_page("/?beach=7", is_storage_full: true, has_touch_screen: true, window: (390, 740))
  tab.click("Begin the watch")
  always(() => not shows_warning(tab), () => play_rounds(tab, hurt_birds))
  wait_for_replay(tab)
  tab.tap("See your log")
  expect tab.texts(css(".headline p, .best"))
    == ["You rescued 8 of 8 hurt birds, and earned 24 of 24 stars.", "Your best evening: 24 stars"]
  expect not shows_warning(tab)
}

// These presses visit every screen, and make every kind of save.
const tour: List<Text> = [
  "Start over", "Keep it", "Carry on: round 7", "Mark Ash as acting", "Rescue Cove", "Next round",
  "Pause", "Field guide", "Close", "Rescue Dune", "See your log", "Practice", "Start", "Pause",
  "Rescue Ash", "Next flock", "End practice", "Done", "Watch another beach",
]

test "no screen shows a warning, whichever of the page's saves fail" {
  set_time_limit(120s)
  is_full_first = each(false, true)
  tab = open_page("/", kept: kept_after(6))

  // Between the two runs, each press is made once with storage full and once with it free.
  for at, button in tour {
    tab.set_storage_full((at % 2 == 0) == is_full_first)
    tab.click(button)
    if button.starts_with("Rescue") { wait_for_replay(tab) } else { wait(600ms) }
    expect (button, shows_warning(tab)) == (button, false)
  }
}
