import json
import test_tabs { BrowserTab, css, role, wait }
import ../figure/point { Point }
import ../figure/pose { Pose }
import ../pixels { colors_in_close_up, is_light }
import ../rules/anatomy { Dot }
import ../rules/evening { Rescue }
import ../rules/kept { Kept }
import ../rules/levels { Level }
import ../rules/round { Round }
import ../seeds { RandomSeeds, Seeds }
import ../warden {
  always_ash, chosen, open_first_round, open_page, play_flocks, play_rounds, play_to_log,
  wait_for_replay,
}

with test_tabs

// This looks at the middle of the body, which has no dot.
fn has_feathers(tab: BrowserTab, round: Int) -> Bool {
  canvas = css(".log li:nth-child({round}) canvas")
  box = tab.bounding_box(canvas)
  tab.color_at(canvas, box.width / 2.0, box.height * 0.52).a == 255
}

test "the log lists each hurt bird, saves a best score, and offers a link to the same birds" {
  set_time_limit(120s)
  tab = open_first_round()
  play_to_log(tab, ["Bay", "Ash", "Cove", "Dune", "Dune", "Cove", "Cove", "Ash"])
  expect tab.texts(css(".headline > *"))
    == ["A sharp pair of eyes", "You rescued 6 of 8 hurt birds, and earned 18 of 24 stars."]
  expect tab.texts(css(".log li")) == [
    "Round 1: rescued neck, 12 dots",
    "Round 2: missed right wing, 11 dots Practice this",
    "Round 3: rescued left leg, 10 dots",
    "Round 4: rescued left leg, 9 dots",
    "Round 5: rescued left leg, 7 dots",
    "Round 6: rescued right wing, 6 dots",
    "Round 7: rescued left wing, 5 dots",
    "Round 8: missed neck, 3 dots Practice this",
  ]

  expect has_feathers(tab, 1) and not has_feathers(tab, 2)
  expect tab.count(css(".log .earned")) == 18
  expect tab.stored(:local, "logbook") == `{"best_stars":18}`
  tab.click("Challenge a friend")
  link = tab.copied() else ""
  expect link.starts_with("http") and link.ends_with("/?beach=7")
}

test "a worse evening keeps the old best, and another beach starts afresh" {
  set_time_limit(120s)
  tab = open_first_round()
  tab.store(:local, "logbook", `{"best_stars":20}`)
  play_to_log(tab, always_ash)
  expect tab.texts(css("h1, .best")) == ["Fooled like a fox", "Your best evening: 20 stars"]
  tab.click("Watch another beach")
  expect tab.texts(css(".progress > *")) == ["Round 1 of 8", "12 dots", "0 stars"]
  expect not tab.address().contains("beach")
}

// The dots of a missed bird that show in its portrait. One that passes behind a dot that the round
// had lit can't be read, and is left out.
fn dots_in_portrait(tab: BrowserTab, index: Int, time: Int) -> List<Dot> {
  round = Round.deal(7, index)
  bird = round.birds[round.hurt]
  (pose, chosen) = (Pose(bird, time), round.dots_of(bird))
  canvas = css(".log li:nth-child({index + 1}) canvas")
  places = Dot.all.map(dot => pose.dot(dot) - Point { x: pose.hip.x })
  colors = colors_in_close_up(tab, canvas, places)
  Dot.all.filter(dot => {
    (chosen.has(dot) or chosen.all(other => (pose.dot(other) - pose.dot(dot)).length() > 5.0))
      and is_light(colors[Int(dot)])
  })
}

test "a missed bird has just the dots that it had in its round" {
  set_time_limit(120s)
  tab = open_first_round()
  play_to_log(tab, always_ash)
  wait(1s)

  // The clock stopped for the replay, 2650 milliseconds after the rescue, and has run on since.
  time = 1000 + 2650 + 1000
  shown = List.filled_by(8, index => dots_in_portrait(tab, index, time))
  expect shown.map(dots => Int(dots.size)) == [12, 11, 10, 9, 7, 6, 5, 3]
  expect shown[7] == [:head, :breast, :tail]
}

test "a missed round can be practiced, and the log is the same afterward"
    with Seeds = RandomSeeds {} {
  set_time_limit(300s)
  tab = open_first_round()
  play_to_log(tab, ["Bay", "Cove", "Cove", "Ash", "Dune", "Cove", "Cove", "Cove"])
  (log, kept) = (tab.screen(), tab.stored(:local, "evening"))
  expect tab.texts(css(".log li:has(button) h2")) == ["Round 4: missed", "Round 8: missed"]
  for (button, choices) in [
    ("Practice this, round 4", "wing 4 9 practiced on"),
    ("Practice", "any 3 8 novice on"),
  ] {
    tab.click(button)
    expect chosen(tab) == choices
    tab.click("Back")
  }

  tab.click("Practice this, round 8")
  expect chosen(tab) == "leg 6 3 master on"
  plan = Level { birds: 6, dots: 3, skill: :master, limb: some(:leg) }
  expect play_flocks(tab, plan, "yyyyyyyyy") == List.filled(9, 3)
  tab.click("End practice")
  expect tab.texts(css("h1, .summary dl > *")) == ["9 of 9 right", "leg 9 of 9"]
  tab.click("Done")
  expect tab.screen() == log and tab.stored(:local, "evening") == kept
  expect tab.texts(css(".headline p, .best"))
    == ["You rescued 6 of 8 hurt birds, and earned 18 of 24 stars.", "Your best evening: 18 stars"]
  expect tab.stored(:local, "logbook") == `{"best_stars":18}`

  // Practice this leaves the following as it was last started, and Back still leads to the log.
  tab.click("Practice")
  tab.click("Dots follow my progress")
  tab.click("Start")
  tab.click("End practice")
  tab.click("Practice again")
  tab.click("Back")
  tab.click("Practice this, round 4")
  expect chosen(tab) == "wing 4 9 practiced off"
}

// A finished evening on beach 7, whose rounds earn three stars each until there are this many.
fn kept_with(stars: Int) -> Text {
  rescues = List.filled_by(8, index => {
    (hurt, earned) = (Round.deal(7, index).hurt, (stars - 3 * index).clamp(0, 3))
    Rescue { picked: if earned > 0 { hurt } else { 0 }, hurt, watched: 24_000 * (3 - earned) }
  })

  json.encode(Kept { beach: 7, index: 7, rescues, time: 72_000, marked: Set<Int>() })
}

test "the log's heading is the rank for the evening's stars" {
  (stars, rank) = each(
    (23, "Head warden"),
    (19, "Head warden"),
    (13, "A sharp pair of eyes"),
    (12, "A promising volunteer"),
    (7, "A promising volunteer"),
    (6, "Fooled like a fox"),
  )
  tab = open_page("/", kept: kept_with(stars))
  tab.click("See your log")
  expect tab.texts(css("h1")) == [rank] and tab.count(css(".log .earned")) == stars
}

test "each round has its heading, and a friend's link has only the beach" {
  set_time_limit(120s)
  tab = open_page("/?beach=7&from=me#top")
  tab.click("Begin the watch")
  for heading in [
    "Two bowed heads", "The broken wing", "Stiff legs", "Mixed company", "The limping chorus",
    "Old hands", "The last of the light", "Three points of light",
  ] {
    expect tab.texts(css("h1")) == [heading]
    play_rounds(tab, ["Ash"])
    wait_for_replay(tab)
    tab.click(css(".onward"))
  }

  tab.click("Challenge a friend")
  expect (tab.copied() else "").ends_with("/?beach=7")
  expect tab.texts(role(:status)) == ["Link copied. It has the same birds."]
}
