import test_tabs { BrowserTab, css }
import ../rules/anatomy { Limb }
import ../rules/bird { Skill }
import ../rules/levels { Level }
import ../seeds { RandomSeeds, Seeds }
import ../warden {
  choose, draw_flock, kept_after, open_page, play_flocks, start_in_grass, wait_for_replay,
}
import ./fit { check_fit, check_flock, check_replay, sky_words }
import ./windows { common_windows, smallest_windows, swept_windows }

with test_tabs
with Seeds = RandomSeeds {}

const six_birds = Level { birds: 6, dots: 12, skill: :novice, limb: none }

fn open_choices_by_touch() -> BrowserTab {
  tab = open_page("/", kept: kept_after(1), has_touch_screen: true)
  tab.click("Practice")
  tab
}

test "the choices need no scrolling" {
  set_time_limit(300s)
  check_fit(open_choices_by_touch(), "{sky_words}, label, legend, form button", swept_windows)
}

test "a paused practice flock fits the smallest windows, whatever its heading says" {
  set_time_limit(300s)
  tab = open_choices_by_touch()
  for limb in [none, some(Limb.leg), some(Limb.wing), some(Limb.neck)] {
    for skill in Skill.all {
      choose(tab, Level { ..six_birds, skill, limb })
      tab.click("Start")
      tab.press("p")
      check_flock(tab, 6, smallest_windows)
      tab.click("End practice")
      tab.click("Practice again")
    }
  }
}

test "a flock of six in the grass needs no scrolling" {
  set_time_limit(120s)
  tab = open_choices_by_touch()
  _ = start_in_grass(tab, six_birds, 1)
  check_flock(tab, 6, common_windows)
}

// This ends in the twelfth flock, with a wide tally and 12 dots. Its hurt bird is Cove.
fn open_long_practice() -> BrowserTab {
  tab = open_choices_by_touch()
  choose(tab, six_birds)
  tab.click("Dots follow my progress")
  _ = play_flocks(tab, six_birds, "yyyyyyyyyyy")
  expect draw_flock(tab, "Next flock", six_birds, 16).hurt == 2
  tab
}

test "a long practice's paused flock, replay and summary need no scrolling" {
  set_time_limit(600s)
  tab = open_long_practice()
  tab.click("Pause")
  expect tab.is_visible("Paused") and tab.is_visible("End practice")
  check_flock(tab, 6, swept_windows)

  tab.click("Rescue Cove")
  wait_for_replay(tab)
  check_replay(tab, 6, swept_windows)

  tab.click("End practice")
  expect tab.texts(css(".summary dt")) == ["leg", "wing", "neck"]
    and tab.count(css(".summary p")) == 1
  parts = "{sky_words}, .summary h2, .summary dl > *, .summary p, .summary button"
  check_fit(tab, parts, swept_windows)
}
