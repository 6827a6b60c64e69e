import test_tabs { css }
import ./warden { open_first_round, open_second_round, title_buttons, wait_for_replay }

with test_tabs

test "a round can be played from the keyboard" {
  tab = open_first_round()
  tab.press("a")
  expect tab.texts(css(".marked h2")) == ["Ash"]
  tab.press("p")
  expect tab.is_visible("Resume")
  tab.press("shift+b")
  expect tab.texts(css("h1")) == ["Bay really was hurt"]

  // There's no Resume button during the reveal, so a pause here would never end.
  tab.press("p")
  wait_for_replay(tab)
  tab.press("enter")
  expect tab.texts(css("h1")) == ["The broken wing"]
}

test "a key doesn't rescue a bird that isn't there, or one that's behind the guide" {
  tab = open_first_round()
  tab.press("shift+c")
  tab.press("?")
  expect tab.is_visible("Trailing wing")
  tab.press("shift+a")
  tab.click("Close")
  expect tab.texts(css("h1")) == ["Two bowed heads"]
}

test "a mark stays on when its key is held down a little too long" {
  tab = open_first_round()
  tab.key_down("a")
  tab.key_repeat("a")
  tab.key_up("a")
  expect tab.texts(css(".marked h2")) == ["Ash"]
}

test "each kind of shortcut acts when its key goes down, and not again while it's held" {
  (key, has_shift) = each(("a", false), ("b", false), ("p", false), ("?", false), ("b", true))
  tab = open_first_round()
  untouched = tab.screen()
  if has_shift { tab.key_down("shift") }
  tab.key_down(key)
  pressed = tab.screen()
  expect pressed != untouched
  for _ in 0..3 {
    tab.key_repeat(key)
    expect tab.screen() == pressed
  }
}

test "on the first screen the field guide opens, and a round's keys do nothing" {
  tab = open_second_round()
  tab.reload()
  kept = tab.stored(:local, "evening")
  for is_by_key in [false, true] {
    if is_by_key { tab.press("?") } else { tab.click("Show me how") }
    expect tab.texts(css("[aria-selected=true]")) == ["Trailing wing"]
    expect tab.value("Feathers") == "50"
    tab.press("escape")
    expect tab.count(css("dialog")) == 0
  }

  untouched = tab.screen()
  for key in ["p", "a", "shift+c"] {
    tab.press(key)
    expect tab.screen() == untouched
  }

  expect title_buttons(tab)[0] == "Carry on: round 2" and tab.stored(:local, "evening") == kept
}
