// An unfinished evening that has had a rescue is replaced only when the warden says so.
import test_tabs { css, open_tab, wait }
import ./warden {
  first_round, kept_after, nothing_to_carry_on, open_page, open_second_round, progress, question,
  title_buttons,
}

with test_tabs

test "Start over asks, and only Replace it replaces the evening" {
  set_time_limit(120s)
  tab = open_second_round()
  tab.reload()
  for way in ["Keep it", "escape", "double click", "held enter"] {
    if way == "double click" {
      tab.double_click("Start over")
    } else if way == "held enter" {
      tab.focus("Start over")
      tab.key_down("enter")
      for _ in 0..20 {
        wait(50ms)
        tab.key_repeat("enter")
      }

      tab.key_up("enter")
    } else {
      tab.click("Start over")
    }

    expect question(tab) == ["round 2", "3 stars"] and tab.is_focused("Keep it")
    expect tab.texts(css("dialog button")) == ["Keep it", "Replace it"]
    if way == "Keep it" { tab.click("Keep it") } else { tab.press("escape") }
    expect question(tab) == [] and tab.is_focused("Start over")
    tab.reload()
    expect title_buttons(tab)[0] == "Carry on: round 2"
  }

  tab.click("Start over")
  tab.click("Replace it")
  expect progress(tab) == first_round and question(tab) == []
  tab.reload()
  expect title_buttons(tab)[0] == "Carry on: round 1"
}

test "a friend's link asks, and leaves the other tab playing until the evening is replaced" {
  set_time_limit(120s)
  first = open_second_round()
  second = open_tab("/?beach=8")
  second.click("Begin the watch")
  expect question(second) == ["round 2", "3 stars"]
  second.click("Keep it")
  wait(1s)
  expect progress(first) == ["Round 2 of 8", "11 dots", "3 stars"]
  second.click("Begin the watch")
  second.click("Replace it")
  expect progress(second) == first_round and title_buttons(first) == nothing_to_carry_on
  for address in ["/", "/?beach=8"] {
    first.visit(address)
    expect title_buttons(first)[0] == "Carry on: round 1"
  }
}

test "nothing is asked if the kept evening has had no rescue, or its eighth" {
  (rescues, buttons) = each(
    (0, ["Start over"][..]),
    (8, ["Begin the watch"][..]),
    (8, ["See your log", "Watch another beach"][..]),
  )
  tab = open_page("/?beach=7", kept: kept_after(rescues))
  for button in buttons { tab.click(button) }
  expect progress(tab) == first_round and question(tab) == []
}

test "Watch another beach asks once another tab has made a rescue" {
  set_time_limit(120s)
  log = open_page("/?beach=7", kept: kept_after(8))
  log.click("See your log")
  second = open_tab("/?beach=7")
  for button in ["Begin the watch", "Pause", "Rescue Ash"] { second.click(button) }
  shown = log.screen()
  expect log.texts(css("h1")) == ["The plovers give up"]
  log.click("Watch another beach")
  expect question(log) == ["round 1", "0 stars"]
  log.click("Keep it")
  expect log.screen() == shown and log.address() == "/?beach=7"
  log.click("Watch another beach")
  log.click("Replace it")
  expect progress(log) == first_round and not log.address().contains("beach")
  expect title_buttons(second) == nothing_to_carry_on
}

test "the question is about what's kept now, even if this tab hadn't heard of it" {
  tab = open_page("/?beach=7", kept: kept_after(0))
  tab.store(:local, "evening", kept_after(2), is_heard: false)
  tab.click("Start over")
  expect question(tab) == ["round 3", "6 stars"]
  tab.store(:local, "evening", kept_after(7))
  expect question(tab) == ["round 8", "21 stars"]

  // It goes once there's nothing to lose, begins nothing, and doesn't come back unasked.
  for rescues in [8, 1] {
    tab.store(:local, "evening", kept_after(rescues))
    wait(100ms)
    expect question(tab) == [] and tab.stored(:local, "evening") == kept_after(rescues)
  }
}

test "a double click replaces nothing, even where Replace it comes under the pointer" {
  tab = open_page("/?beach=7", kept: kept_after(1))
  tab.resize(640, 320)
  tab.click("Start over")
  above = tab.bounding_box("Replace it")
  tab.press("escape")
  wait(600ms)

  // The button is there if this tab still thinks that the evening is over.
  tab.store(:local, "evening", kept_after(8))
  tab.store(:local, "evening", kept_after(1), is_heard: false)
  below = tab.bounding_box("Begin the watch")
  expect above.overlaps(below)
  (x, y) = (max(above.x - below.x, 0.0) + 5.0, max(above.y - below.y, 0.0) + 5.0)
  tab.point_at("Begin the watch", x, y)
  tab.double_click("Begin the watch")
  expect question(tab) == ["round 2", "3 stars"] and tab.stored(:local, "evening") == kept_after(1)
}
