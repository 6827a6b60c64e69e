// An evening is played in one page at a time.
import test_tabs { BrowserTab, css, open_tab, wait }
import ./warden {
  choices, go_to_next_round, open_first_round, open_second_round, progress, wait_for_replay,
}

with test_tabs

const round_4_to_carry_on: List<Text> = [
  "Carry on: round 4", "Start over", "Practice", "Show me how",
]

// From round 1's replay or round 2, this misses round 2 and gets round 3, for 6 stars in all.
fn carry_on_to_round_4(tab: BrowserTab) {
  tab.set_frame_rate(20)
  tab.click(css(".primary"))
  if tab.is_visible(css(".replay")) { tab.click("Next round") }
  for name in ["Ash", "Cove"] {
    wait(1s)
    tab.click("Rescue {name}")
    go_to_next_round(tab)
  }
}

test "Back to a round that has been played since takes back no rescue" {
  set_time_limit(120s)
  tab = open_second_round()
  tab.visit("/")
  carry_on_to_round_4(tab)
  tab.back()
  wait(2s)
  expect choices(tab) == round_4_to_carry_on
  tab.reload()
  tab.click("Carry on: round 4")
  expect progress(tab) == ["Round 4 of 8", "9 dots", "6 stars"]
}

test "an old tab goes to the first screen, and a practice in another goes on" {
  set_time_limit(300s)
  left_in = each("round", "pause", "replay")
  first = open_first_round()
  first.click("Rescue Bay")
  wait_for_replay(first)
  if left_in != "replay" { first.click("Next round") }
  if left_in == "pause" { first.click("Pause") }
  first.hide()

  practicing = open_tab("/")
  practicing.set_frame_rate(20)
  for button in ["Practice", "Start", "Pause", "Rescue Ash"] { practicing.click(button) }
  wait_for_replay(practicing)
  practicing.click("Next flock")
  tally = progress(practicing)
  expect tally[2].ends_with("of 1 right")

  second = open_tab("/")
  carry_on_to_round_4(second)
  first.show()
  expect choices(first) == round_4_to_carry_on and not first.is_visible("Paused")
  first.click("Carry on: round 4")
  expect progress(first) == ["Round 4 of 8", "9 dots", "6 stars"] and first.is_visible("Paused")
  expect choices(second) == round_4_to_carry_on
  expect progress(practicing) == tally and practicing.is_visible("Rescue Ash")
}
