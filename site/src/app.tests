import test_tabs { css, open_tab, wait }
import ./pixels { patch }
import ./warden { go_to_next_round, open_first_round, open_page }

with test_tabs

test "time on the first screen isn't held against the warden, even after a broken link" {
  tab = open_tab(each("/", "/?beach=sandy", "/?beach=-9223372036854775808"))
  tab.set_frame_rate(5)
  wait(3s)
  expect tab.texts(css("h1")) == ["The Plover’s Act"] and not tab.is_visible(css(".progress"))
  tab.click("Begin the watch")
  expect tab.texts(css(".stakes")) == ["for 24 s more"] and tab.is_visible(css(".progress"))
}

test "rescuing the hurt bird earns stars, and leads to a round with fewer dots" {
  tab = open_first_round()
  expect tab.texts(css(".progress > *")) == ["Round 1 of 8", "12 dots", "0 stars"]
  wait(2500ms)
  tab.click("Rescue Bay")
  expect tab.texts(css(".headline > *"))
    == ["Bay really was hurt", "You saw it in 3 seconds, and earn 3 stars."]
  expect tab.texts(css(".tag")) == ["Ash Acting", "Bay Hurt"]
  go_to_next_round(tab)
  expect tab.texts(css(".progress > *")) == ["Round 2 of 8", "11 dots", "3 stars"]
}

test "clicking an actor earns nothing, and there's no second guess" {
  tab = open_first_round()
  tab.click(patch(0))
  tab.click(patch(1))
  expect tab.texts(css(".headline > *")) == ["Ash fooled you", "It was Bay who needed your help."]
  expect tab.texts(css(".progress strong")) == ["0 stars"]
}

test "the stars on offer fall with time, but not while paused or hidden" {
  set_time_limit(120s)
  tab = open_first_round()
  wait(500ms)
  tab.click("Pause")
  wait(5s)
  expect tab.texts(css(".stakes")) == ["for 23 s more"]
  tab.click("Resume")
  tab.hide()
  wait(1m)
  tab.show()
  wait(20s)
  expect tab.name_of(css(".stakes .stars")) == "3 stars"
  wait(4s)
  expect tab.name_of(css(".stakes .stars")) == "2 stars"
  wait(24s)
  expect tab.texts(css(".stakes")) == ["Take your time"]
  tab.click("Rescue Bay")
  expect tab.texts(css(".progress strong")) == ["1 star"]
}

test "the verdict gives the whole seconds that were watched, and the stars for them" {
  set_time_limit(120s)
  (watched, verdict) = each(
    (0s, "You saw it in 0 seconds, and earn 3 stars."),
    (1500ms, "You saw it in 1 second, and earn 3 stars."),
    (30_500ms, "You saw it in 30 seconds, and earn 2 stars."),
    (50_500ms, "You saw it in 50 seconds, and earn 1 star."),
  )
  tab = open_page("/?beach=7")
  tab.click("Begin the watch")
  wait(watched)
  tab.click("Pause")
  tab.click("Rescue Bay")
  expect tab.texts(css(".headline p")) == [verdict]
}

test "a mark can be taken off, and neither it nor a pause outlasts the round" {
  tab = open_first_round()
  tab.click("Mark Ash as acting")
  tab.click("Mark Bay as acting")
  tab.click("Mark Bay as acting")
  expect tab.texts(css(".marked h2")) == ["Ash"]
  tab.click("Pause")
  tab.click("Rescue Bay")
  go_to_next_round(tab)
  expect tab.count(css(".marked")) == 0 and tab.is_visible("Pause")
}

test "a flock says that it's paused until it's resumed or decided" {
  tab = open_first_round()
  for way_out in ["Resume", "Rescue Bay"] {
    expect not tab.is_visible("Paused")
    tab.click("Pause")
    expect tab.is_visible("Paused")
    tab.click(way_out)
  }

  expect not tab.is_visible("Paused")
}

test "a stray click as a round opens rescues nobody" {
  tab = open_first_round()
  tab.click("Rescue Bay")
  go_to_next_round(tab)
  tab.click(patch(1))
  expect tab.texts(css("h1")) == ["The broken wing"]
}

test "random play never breaks the page" {
  set_time_limit(120s)
  tab = open_first_round()
  tab.run_random_steps(40)
}
