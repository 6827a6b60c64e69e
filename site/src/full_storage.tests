// A browser that can't save can still be played, and shows no warning.
import test_tabs { css, wait }
import ./warden {
  chosen, go_to_next_round, hurt_birds, kept_after, nothing_to_carry_on, open_page,
  open_second_round, play_rounds, progress, shows_warning, title_buttons, wait_for_replay,
}

with test_tabs

test "a whole evening with storage full shows no warning, and its log opens at a tap" {
  set_time_limit(120s)
  tab = open_page("/?beach=7", is_storage_full: true, has_touch_screen: true, window: (390, 740))
  tab.click("Begin the watch")
  always(() => not shows_warning(tab), () => play_rounds(tab, hurt_birds))
  wait_for_replay(tab)
  tab.tap("See your log")
  expect tab.texts(css(".headline p, .best"))
    == ["You rescued 8 of 8 hurt birds, and earned 24 of 24 stars.", "Your best evening: 24 stars"]
  expect not shows_warning(tab)
}

// These presses visit every screen, and make every kind of save.
const tour: List<Text> = [
  "Start over", "Keep it", "Carry on: round 7", "Mark Ash as acting", "Rescue Cove", "Next round",
  "Pause", "Field guide", "Close", "Rescue Dune", "See your log", "Practice", "Start", "Pause",
  "Rescue Ash", "Next flock", "End practice", "Done", "Watch another beach",
]

test "no screen shows a warning, whichever of the page's saves fail" {
  set_time_limit(120s)
  is_full_first = each(false, true)
  tab = open_page("/", kept: kept_after(6))

  // Between the two runs, each press is made once with storage full and once with it free.
  for at, button in tour {
    tab.set_storage_full((at % 2 == 0) == is_full_first)
    tab.click(button)
    if button.starts_with("Rescue") { wait_for_replay(tab) } else { wait(600ms) }
    expect (button, shows_warning(tab)) == (button, false)
  }
}

test "a browser that can't save can still be played, with nothing over the birds" {
  tab = open_page("/?beach=7", is_storage_full: true)
  tab.click("Begin the watch")
  wait(2s)
  tab.click("Mark Ash as acting")
  expect tab.texts(css(".marked h2")) == ["Ash"]
  expect not shows_warning(tab)
  tab.click("Rescue Bay")
  go_to_next_round(tab)
  expect progress(tab) == ["Round 2 of 8", "11 dots", "3 stars"]
}

test "a rescue that couldn't be saved doesn't leave its round to be played again" {
  tab = open_second_round()
  tab.set_storage_full(true)
  wait(2s)
  tab.reload()
  tab.click("Carry on: round 2")
  wait(1s)
  tab.click("Rescue Ash")
  expect tab.texts(css("h1")) == ["Ash fooled you"]
  tab.reload()
  expect title_buttons(tab) == nothing_to_carry_on
}

test "in a browser that can't save, practice shows no notice and doesn't drop the evening" {
  tab = open_second_round()
  tab.set_storage_full(true)
  tab.reload()
  tab.set_frame_rate(20)
  tab.click("Practice")
  tab.type("Dots", "4")
  tab.click("Start")
  wait(1s)
  tab.click("Rescue Ash")
  expect not shows_warning(tab)
  tab.click("End practice")
  tab.click("Practice again")
  expect chosen(tab) == "any 3 4 novice on"
  tab.reload()
  expect title_buttons(tab)[0] == "Carry on: round 2"
}
