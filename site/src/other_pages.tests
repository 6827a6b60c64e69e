// An evening is played in one page at a time.
import test_tabs { BrowserTab, becomes_true, css, open_tab, wait }
import ./pixels { shows_flock }
import ./rules/round { Round }
import ./warden {
  always_ash, first_round, go_to_next_round, kept_after, nothing_to_carry_on, open_first_round,
  open_page, open_second_round, play_rounds, play_to_log, progress, question, title_buttons,
  wait_for_replay,
}

with test_tabs

const round_4_to_carry_on: List<Text> = [
  "Carry on: round 4", "Start over", "Practice", "Show me how",
]

// From round 1's replay or round 2, this misses round 2 and gets round 3, for 6 stars in all.
fn carry_on_to_round_4(tab: BrowserTab) {
  tab.set_frame_rate(20)
  tab.click(css(".primary"))
  if tab.is_visible(css(".replay")) { tab.click("Next round") }
  play_rounds(tab, ["Ash", "Cove"])
  go_to_next_round(tab)
}

test "Back to a round that has been played since takes back no rescue" {
  set_time_limit(120s)
  tab = open_second_round()
  tab.visit("/")
  carry_on_to_round_4(tab)
  tab.back()
  wait(2s)
  expect title_buttons(tab) == round_4_to_carry_on
  tab.reload()
  tab.click("Carry on: round 4")
  expect progress(tab) == ["Round 4 of 8", "9 dots", "6 stars"]
}

test "an old tab goes to the first screen, and a practice in another goes on" {
  set_time_limit(300s)
  left_in = each("round", "pause", "replay")
  first = open_first_round()
  first.click("Rescue Bay")
  wait_for_replay(first)
  if left_in != "replay" { first.click("Next round") }
  if left_in == "pause" { first.click("Pause") }
  first.hide()

  practicing = open_page("/")
  for button in ["Practice", "Start", "Pause", "Rescue Ash"] { practicing.click(button) }
  wait_for_replay(practicing)
  practicing.click("Next flock")
  tally = progress(practicing)
  expect tally[2].ends_with("of 1 right")

  second = open_tab("/")
  carry_on_to_round_4(second)
  first.show()
  expect title_buttons(first) == round_4_to_carry_on and not first.is_visible("Paused")
  first.click("Carry on: round 4")
  expect progress(first) == ["Round 4 of 8", "9 dots", "6 stars"] and first.is_visible("Paused")
  expect title_buttons(second) == round_4_to_carry_on
  expect progress(practicing) == tally and practicing.is_visible("Rescue Ash")
}

// This is what a frozen tab misses, when another carries on and gets to round 5.
fn lose_hold_unheard(tab: BrowserTab) {
  tab.store(:local, "player", "another page", is_heard: false)
  tab.store(:local, "evening", kept_after(4), is_heard: false)
}

test "a page that hasn't heard of another's hold saves and scores nothing, whatever is pressed" {
  set_time_limit(120s)
  (rescues, button) = each(
    (1, "Rescue Cove"),
    (1, "Mark Ash as acting"),
    (1, "Pause"),
    (1, ""),
    (7, "Rescue Dune"),
    (1, "Next round"),
    (7, "See your log"),
  )
  tab = open_page("/", kept: kept_after(rescues))
  tab.click(css(".primary"))
  tab.click("Resume")
  if button is "Next round" | "See your log" {
    tab.click("Rescue Ash")
    wait_for_replay(tab)
  }

  best = tab.stored(:local, "logbook")
  lose_hold_unheard(tab)
  if button == "" { wait(1100ms) } else { tab.click(button) }
  expect title_buttons(tab)[0] == "Carry on: round 5" and not tab.is_visible("Paused")
  expect tab.stored(:local, "evening") == kept_after(4) and tab.stored(:local, "logbook") == best
}

test "a frozen tab finds out when it's shown again, and then begins a new evening" {
  tab = open_second_round()
  tab.click("Field guide")
  tab.hide()
  lose_hold_unheard(tab)
  tab.show()
  expect title_buttons(tab)[0] == "Carry on: round 5" and tab.count(css("dialog")) == 0
  tab.store(:local, "evening", none)
  tab.click("Begin the watch")
  expect progress(tab) == ["Round 1 of 8", "12 dots", "0 stars"]
}

test "the old page's last save doesn't end the hold of the page that it crossed with" {
  tab = open_second_round()
  tab.store(:local, "evening", kept_after(0))
  wait(1s)
  tab.reload()
  expect title_buttons(tab)[0] == "Carry on: round 2"
}

test "with storage full, Carry on still moves the evening, and the old tab offers what's kept" {
  set_time_limit(120s)
  first = open_second_round()
  first.click("Pause")
  first.click("Rescue Cove")
  wait_for_replay(first)
  first.set_storage_full(true)
  first.click("Next round")
  second = open_tab("/")
  second.set_storage_full(true)
  second.click("Carry on: round 2")
  expect title_buttons(first)[0] == "Carry on: round 2"
  second.set_frame_rate(20)
  for name in ["Cove", "Dune"] {
    second.click("Next round")
    wait(1s)
    second.click("Rescue {name}")
    wait_for_replay(second)
  }

  expect progress(second) == ["Round 4 of 8", "9 dots", "12 stars"]
  expect title_buttons(first) == nothing_to_carry_on
}

test "looking at the log doesn't disturb the last replay in another tab" {
  watching = open_page("/", kept: kept_after(7))
  for button in ["Carry on: round 8", "Resume", "Rescue Dune"] { watching.click(button) }
  wait_for_replay(watching)
  open_tab("/").click("See your log")
  expect watching.is_visible(css(".replay"))
}

test "with two tabs, the last to begin has the evening, and their evenings aren't mixed" {
  seven = open_second_round()
  seven.click("Mark Cove as acting")
  nine = open_tab("/?beach=9")
  nine.click("Begin the watch")
  nine.click("Replace it")
  nine.click("Mark Ash as acting")
  wait(3s)
  expect title_buttons(seven) == nothing_to_carry_on
  nine.click("Pause")

  // A tab that's only left open, or closed, saves nothing.
  wait(2s)
  (closed, last) = each((seven, nine), (nine, seven))
  closed.close()
  last.visit("/")
  last.click(css(".primary"))
  expect progress(last) == ["Round 1 of 8", "12 dots", "0 stars"]
  expect last.texts(css(".marked h2")) == ["Ash"]
}

test "Carry on opens what was saved last, even if this tab hadn't heard of it" {
  tab = open_page("/", kept: kept_after(1))
  tab.store(:local, "evening", kept_after(2))
  expect becomes_true(1s, () => title_buttons(tab)[0] == "Carry on: round 3")
  tab.store(:local, "evening", kept_after(4), is_heard: false)
  tab.click("Carry on: round 3")
  expect progress(tab) == ["Round 5 of 8", "7 dots", "12 stars"]
}

test "practice in one tab doesn't save over the evening in another" {
  watching = open_second_round()
  practicing = open_page("/?beach=9")
  practicing.click("Practice")
  practicing.click("Start")
  wait(1s)
  watching.click("Pause")
  kept = watching.stored(:local, "evening")
  wait(1s)
  for key in ["a", "p", "shift+b"] { practicing.press(key) }
  expect progress(practicing)[2].ends_with("of 1 right")
  expect watching.stored(:local, "evening") == kept
}

test "clearing the site's data ends a round, and Begin the watch starts the link's beach afresh" {
  is_heard = each(true, false)
  tab = open_second_round()
  for key in tab.stored_keys(:local) { tab.store(:local, key, none, is_heard: is_heard) }
  wait(2s)
  expect title_buttons(tab) == nothing_to_carry_on and tab.stored(:local, "evening") is none
  tab.click("Begin the watch")
  wait(1s)
  expect progress(tab) == first_round and shows_flock(tab, Round.deal(7, 0), 1000)
}

test "of two pages that began with storage full, the first to save has the evening" {
  set_time_limit(120s)
  first = open_page("/?beach=7", is_storage_full: true)
  for button in ["Begin the watch", "Pause"] { first.click(button) }
  second = open_page("/?beach=8", is_storage_full: true)
  for button in ["Begin the watch", "Pause"] { second.click(button) }
  wait(1s)
  expect progress(first) == first_round and progress(second) == first_round

  for tab in [first, second] { tab.set_storage_full(false) }
  first.click("Mark Ash as acting")
  expect progress(first) == first_round and title_buttons(second) == nothing_to_carry_on
  first.reload()
  first.click("Carry on: round 1")
  expect first.texts(css(".marked h2")) == ["Ash"]
}

test "a practice and the log behind it outlast an evening that's begun in another tab" {
  set_time_limit(300s)
  first = open_first_round()
  play_to_log(first, always_ash)
  log = first.screen()
  for button in ["Practice this, round 3", "Start"] { first.click(button) }
  headline: List<Text> = [
    "Watch the leg",
    "Look for a stiff leg that steps high. An actor slips in every turn and every dash.",
  ]
  expect first.texts(css(".headline > *")) == headline

  second = open_second_round()
  expect first.texts(css(".headline > *")) == headline and first.is_visible("Pause")
  for button in ["End practice", "Done"] { first.click(button) }
  expect first.screen() == log
  first.click("Watch another beach")
  expect question(first) == ["round 2", "3 stars"]
  expect progress(second) == ["Round 2 of 8", "11 dots", "3 stars"]
}

test "a page that has lost the evening starts over with nothing left of its round" {
  set_time_limit(120s)
  first = open_second_round()
  second = open_page("/")
  for button in ["Carry on: round 2", "Mark Bay as acting"] { second.click(button) }
  for button in ["Start over", "Replace it"] { first.click(button) }
  wait(1s)
  expect progress(first) == first_round and shows_flock(first, Round.deal(7, 0), 1000)
  expect first.is_visible("Pause") and first.count(css(".marked")) == 0
  expect title_buttons(second)[0] == "Carry on: round 1"
}
