// An evening outlasts a reload.
import test_tabs { BrowserTab, css, wait }
import ./pixels { patch, shows_flock }
import ./rules/round { Round }
import ./warden {
  hurt_birds, kept_after, nothing_to_carry_on, open_first_round, open_page, open_second_round,
  play_rounds, progress, title_buttons,
}

with test_tabs

fn shows_flock_at(tab: BrowserTab, index: Int, time: Int) -> Bool {
  shows_flock(tab, Round.deal(7, index), time)
}

test "an undecided round comes back paused, with its birds, marks, stars and clock" {
  set_time_limit(120s)
  tab = open_second_round()
  tab.click("Mark Ash as acting")
  wait(each(30s, 30_900ms))
  tab.reload()
  tab.set_frame_rate(20)
  expect title_buttons(tab) == ["Carry on: round 2", "Start over", "Practice", "Show me how"]
  expect tab.texts(css(".primary")) == ["Carry on: round 2"] and tab.is_focused(css(".primary"))

  // Neither the time away nor the time on the first screen counts.
  tab.hide()
  wait(1h)
  tab.show()
  wait(2s)
  tab.double_click("Carry on: round 2")
  wait(100ms)
  expect progress(tab) == ["Round 2 of 8", "11 dots", "3 stars"]
  expect tab.texts(css(".marked h2")) == ["Ash"] and tab.is_visible("Paused")
  expect tab.name_of(css(".stakes .stars")) == "2 stars"
  expect tab.texts(css(".stakes")) == ["for 18 s more"] and shows_flock_at(tab, 1, 30_000)
  tab.click("Resume")
  tab.click("Rescue Cove")
  expect tab.texts(css(".progress strong")) == ["5 stars"]
}

test "a mark and a pause are kept at once" {
  tab = open_first_round()
  wait(700ms)
  tab.click("Pause")
  tab.reload()
  tab.click("Carry on: round 1")
  wait(1s)
  expect shows_flock_at(tab, 0, 1700)
  for marked in [1, 0] {
    tab.press("b")
    tab.reload()
    tab.click("Carry on: round 1")
    expect tab.count(css(".marked")) == marked
  }
}

test "a rescue counts from the moment it's made, and only once" {
  (name, verdict, stars) =
    each(("Ash", "Ash fooled you", "0 stars"), ("Bay", "Bay really was hurt", "3 stars"))
  tab = open_first_round()
  tab.click("Rescue {name}")
  for _ in 0..2 {
    tab.reload()
    tab.click("Carry on: round 1")
    expect tab.is_visible(css(".replay")) and tab.texts(css("h1")) == [verdict]
    expect progress(tab) == ["Round 1 of 8", "12 dots", stars]
  }

  tab.click("Next round")
  expect progress(tab) == ["Round 2 of 8", "11 dots", stars] and tab.is_visible("Pause")
  tab.reload()
  tab.click("Carry on: round 2")
  expect progress(tab) == ["Round 2 of 8", "11 dots", stars]
  expect tab.texts(css(".stakes")) == ["for 24 s more"]
}

test "an evening that's reloaded before and after every rescue scores each round once" {
  set_time_limit(120s)
  tab = open_first_round()
  var stars = 0
  for index, name in hurt_birds {
    if index > 0 { tab.click("Next round") }
    tab.reload()
    tab.click("Carry on: round {index + 1}")
    wait(600ms)
    expect progress(tab)[2] == "{stars} stars"
      and shows_flock_at(tab, index, if index == 0 { 1000 } else { 0 })
    is_fooled = index % 3 == 1
    tab.click(if is_fooled { "Rescue Ash" } else { "Rescue {name}" })
    if not is_fooled { stars += 3 }
    tab.reload()
    tab.click(if index < 7 { "Carry on: round {index + 1}" } else { "See your log" })
  }

  expect tab.texts(css(".headline p"))
    == ["You rescued 5 of 8 hurt birds, and earned 15 of 24 stars."]
}

test "a link to another beach offers only that, and replaces nothing until it's begun" {
  tab = open_second_round()
  tab.visit("/?beach=9")
  wait(2s)
  expect title_buttons(tab) == nothing_to_carry_on
  tab.visit("/")
  tab.click("Carry on: round 2")
  expect progress(tab) == ["Round 2 of 8", "11 dots", "3 stars"]
  wait(100ms)
  expect shows_flock_at(tab, 1, 0)

  tab.visit("/?beach=7")
  tab.click("Start over")
  tab.click("Replace it")
  tab.click("Pause")
  expect progress(tab) == ["Round 1 of 8", "12 dots", "0 stars"]
  wait(100ms)
  expect shows_flock_at(tab, 0, 0)

  tab.visit("/?beach=9")
  tab.click("Begin the watch")
  tab.visit("/?beach=7")
  expect title_buttons(tab) == nothing_to_carry_on
}

test "with no link, Start over is on a new beach" {
  tab = open_second_round()
  tab.visit("/")
  tab.click("Start over")
  tab.click("Replace it")
  expect progress(tab) == ["Round 1 of 8", "12 dots", "0 stars"]
  tab.reload()
  expect title_buttons(tab)[0] == "Carry on: round 1"
  tab.visit("/?beach=7")
  expect title_buttons(tab) == nothing_to_carry_on
}

test "an evening that's over keeps its log, until another is begun" {
  set_time_limit(120s)
  tab = open_first_round()
  play_rounds(tab, hurt_birds)
  tab.reload()
  expect title_buttons(tab) == ["Begin the watch", "See your log", "Practice", "Show me how"]
  tab.click("See your log")
  expect tab.texts(css(".log h2")) == List.filled_by(8, index => "Round {index + 1}: rescued")
  expect tab.texts(css(".headline p, .best"))
    == ["You rescued 8 of 8 hurt birds, and earned 24 of 24 stars.", "Your best evening: 24 stars"]

  tab.visit("/?beach=9")
  expect title_buttons(tab) == nothing_to_carry_on
  tab.visit("/?beach=7")
  tab.click("Begin the watch")
  expect progress(tab) == ["Round 1 of 8", "12 dots", "0 stars"]
  tab.reload()
  expect title_buttons(tab)[0] == "Carry on: round 1"
  expect tab.stored(:local, "logbook") == `{"best_stars":24}`
}

test "a damaged or impossible evening is left behind, and round 1 plays as usual" {
  sound = kept_after(1)
  damaged = each(
    sound.first_bytes(sound.size / 2),
    kept_after(9),
    sound.replace(`"picked":1`, `"picked":2`),
    sound.replace(`"index":1`, `"index":8`),
  )
  tab = open_page("/?beach=7", kept: sound)
  expect title_buttons(tab)[0] == "Carry on: round 2"
  tab.store(:local, "evening", damaged)
  tab.reload()
  expect title_buttons(tab) == nothing_to_carry_on
  tab.click("Begin the watch")
  wait(1s)
  tab.click("Rescue Bay")
  expect progress(tab) == ["Round 1 of 8", "12 dots", "3 stars"]
  tab.reload()
  expect title_buttons(tab)[0] == "Carry on: round 1"
}

test "a double click on Carry on does nothing more, whatever comes under the pointer" {
  set_time_limit(120s)
  (rescues, stars) = each((1, "3 stars"), (7, "21 stars"))
  tab = open_page("/", kept: kept_after(rescues))
  for (width, height) in [(1280, 800), (320, 568), (640, 320), (390, 740), (820, 1180)] {
    tab.resize(width, height)
    tab.double_click(css(".primary"))
    expect tab.is_visible("Resume") and tab.count(css(".marked")) == 0
    expect tab.texts(css(".progress strong")) == [stars]
    tab.reload()
  }
}

test "a stray click just after Carry on rescues nobody, but a later one does" {
  tab = open_page("/", kept: kept_after(1))
  tab.click("Carry on: round 2")
  wait(400ms)
  tab.click(patch(0))
  expect tab.texts(css("h1")) == ["The broken wing"]
  wait(200ms)
  tab.click(patch(2))
  expect tab.texts(css("h1")) == ["Cove really was hurt"]
}

test "a best evening from before evenings were kept still counts" {
  tab = open_page("/")
  tab.store(:local, "logbook", `{"best_stars":23}`)
  tab.reload()
  expect title_buttons(tab) == nothing_to_carry_on
  tab.store(:local, "evening", kept_after(8).replace(`"picked":2`, `"picked":0`))
  tab.reload()
  tab.click("See your log")
  expect tab.texts(css(".headline p, .best"))
    == ["You rescued 4 of 8 hurt birds, and earned 12 of 24 stars.", "Your best evening: 23 stars"]
}
