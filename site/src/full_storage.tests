// A browser that can't save can still be played, and shows no warning.
import test_tabs { BrowserTab, css, open_blank_tab, role, wait }
import ./warden { go_to_next_round, hurt_birds, wait_for_replay }

with test_tabs

fn shows_warning(tab: BrowserTab) -> Bool {
  tab.texts(role(:alert)).size > 0 or tab.texts(role(:status)).any(text => text != "")
}

test "a whole evening with storage full shows no warning, and its log opens at a tap" {
  set_time_limit(120s)
  tab = open_blank_tab()
  tab.add_touch_screen()
  tab.set_storage_full(true)
  tab.resize(390, 740)
  tab.visit("/?beach=7")
  tab.set_frame_rate(20)
  tab.click("Begin the watch")
  for index, name in hurt_birds {
    if index > 0 { go_to_next_round(tab) }
    wait(1s)
    tab.click("Rescue {name}")
    expect not shows_warning(tab)
  }

  wait_for_replay(tab)
  tab.tap("See your log")
  expect tab.texts(css(".headline p, .best"))
    == ["You rescued 8 of 8 hurt birds, and earned 24 of 24 stars.", "Your best evening: 24 stars"]
  expect not shows_warning(tab)
}
