// Practice, from its choices to its summary.
import test_tabs { css, role, wait }
import ./figure/pose { Pose }
import ./pixels { colors_in_patch, is_light, patch, shows_flock }
import ./rules/anatomy { Dot }
import ./rules/levels { Level, level }
import ./rules/round { Round }
import ./seeds { RandomSeeds, Seeds }
import ./warden {
  choose, chosen, draw_flock, kept_after, open_choices, open_page, open_second_round, play_flocks,
  progress, shows_warning, wait_for_replay,
}
import ./words { names }

with test_tabs
with Seeds = RandomSeeds {}

const usual = Level { birds: 3, dots: 8, skill: :novice, limb: none }

test "a flock is as it was chosen, and has no stars or countdown" {
  set_time_limit(300s)
  tab = open_choices()
  expect chosen(tab) == "any 3 8 novice on"
  expect tab.texts(css("fieldset label")) == [
    "novice slips in every turn and every dash",
    "practiced slips in every turn, or every dash",
    "master slips just once in a lap",
  ]

  plan = Level { birds: 6, dots: 3, skill: :master, limb: some(:neck) }
  choose(tab, plan)
  round = draw_flock(tab, "Start", plan, 1)
  expect progress(tab) == ["Practice", "3 dots", "0 of 0 right"] and tab.count(css(".tag")) == 6
  expect tab.texts(css(".headline > *"))
    == ["Watch the neck", "Look for a low head that pops up. An actor slips just once in a lap."]

  // Each bird is read back at its telltale stride, where only the hurt one is within its limit.
  var time = 0
  for (due, place) in List.filled_by(6, at => (round.birds[at].telltale() / 50 * 50, at)).sorted() {
    wait(Duration.from_ms(due - time))
    time = due
    bird = round.birds[place]
    colors = colors_in_patch(tab, patch(place), Dot.all.map(dot => Pose(bird, due).dot(dot)))
    expect Dot.all.filter(dot => is_light(colors[Int(dot)])) == [:head, :breast, :tail]
    is_past = List.filled_by(240, look => bird.bend(:neck, look * 50) > 60_000)
    passes = List.filled_by(240, look => is_past[look] and not is_past[(look + 1) % 240])
    expect passes.count(is_pass => is_pass) == if place == round.hurt { 0 } else { 1 }
    expect (bird.bend(:neck, due) > 20_000) == (place != round.hurt)
  }

  wait(Duration.from_ms(60_000 - time))
  expect tab.count(css(".stars, .stakes")) == 0 and tab.texts(css("footer")) == ["Pause"]
  tab.click("Rescue {names[round.hurt]}")
  expect progress(tab) == ["Practice", "3 dots", "1 of 1 right"]
  expect tab.texts(css(".headline p")) == ["You saw it in 60 seconds."]
}

test "keys, marks, the guide and the guard against a stray click work as in an evening" {
  tab = open_choices()
  plan = Level { ..usual, birds: 6 }
  choose(tab, plan)
  round = draw_flock(tab, "Start", plan, 1)
  tab.click(patch(0))
  wait(1s)
  tab.press("f")
  tab.press("?")
  wait(1s)
  tab.click("Close")
  tab.press("p")
  wait(1s)
  expect tab.is_visible("Paused") and tab.texts(css(".marked h2")) == ["Fern"]
  expect shows_flock(tab, round, 1000) and progress(tab)[2] == "0 of 0 right"
  tab.press("shift+f")
  wait_for_replay(tab)
  expect tab.texts(css(".notes h2"))[0].starts_with("Fern") and tab.count(role(:tab)) == 6
  tab.press("enter")
  tab.click(patch(0))
  expect tab.texts(css("h1")) == ["Watch the joints"] and tab.count(css(".marked")) == 0
}

test "on a link, each flock is still drawn afresh" {
  tab = open_choices()
  for seed in [1, 2] {
    first = draw_flock(tab, "Start", usual, seed)
    wait(1s)
    expect shows_flock(tab, first, 1000)
    tab.click("Rescue Ash")
    wait_for_replay(tab)

    // Right or wrong, the next flock has at least these three dots.
    second = draw_flock(tab, "Next flock", Level { ..usual, dots: 3 }, seed + 10)
    wait(1s)
    expect shows_flock(tab, second, 1000)
    tab.reload()
    tab.click("Practice")
  }
}

test "two right in a row take a dot away, and a miss adds one" {
  set_time_limit(300s)
  tab = open_choices()
  plan = Level { ..usual, dots: 5 }
  choose(tab, plan)
  expect play_flocks(tab, plan, "yyynyyyyyyn") == [5, 5, 4, 4, 5, 5, 4, 4, 3, 3, 3]
  tab.click("Next flock")
  expect progress(tab) == ["Practice", "4 dots", "9 of 11 right"]
  tab.click("End practice")
  expect tab.texts(css("h1, .summary p"))
    == ["9 of 11 right", "Fewest dots with two right in a row: 3"]
  tab.click("Practice again")
  expect chosen(tab) == "any 3 5 novice on"
  tab.reload()
  tab.click("Practice")
  expect chosen(tab) == "any 3 5 novice on"
}

test "the dots never go above 12, and stay put if they don't follow" {
  set_time_limit(120s)
  tab = open_choices()
  plan = Level { ..usual, dots: 12 }
  choose(tab, plan)
  expect play_flocks(tab, plan, "nyny") == [12, 12, 12, 12]
  tab.click("Next flock")
  expect progress(tab)[1] == "12 dots"
  tab.click("End practice")
  expect tab.texts(css("h1, .summary p")) == ["2 of 4 right"]

  tab.click("Practice again")
  tab.type("Dots", "6")
  tab.click("Dots follow my progress")
  expect play_flocks(tab, plan, "yyn") == [6, 6, 6]
  tab.click("Next flock")
  expect progress(tab)[1] == "6 dots"
  tab.click("End practice")
  expect tab.texts(css("h1, .summary p"))
    == ["2 of 3 right", "Fewest dots with two right in a row: 6"]
}

test "the summary goes by the picked bird's joint, and a second rescue counts for nothing" {
  tab = open_choices()
  first = draw_flock(tab, "Start", usual, 5)
  expect first.hurt == 0 and first.birds[..2].map(bird => bird.favored.limb) == [:leg, :wing]
  wait(1s)
  tab.click("Rescue Bay")
  wait_for_replay(tab)
  second = draw_flock(tab, "Next flock", usual, 3)
  expect second.hurt == 0 and second.birds[0].favored == :neck
  wait(1s)
  tab.click("Rescue Ash")
  tab.press("shift+b")
  tab.click(patch(2))
  wait_for_replay(tab)
  tab.click("End practice")
  expect tab.texts(css("h1, .summary dt, .summary dd"))
    == ["1 of 2 right", "wing", "0 of 1", "neck", "1 of 1"]
}

test "practice can end in a pause or a reveal, and leaves neither behind" {
  (key, tally) = each(("p", "0 of 0 right"), ("shift+a", "1 of 1 right"))
  tab = open_choices()
  _ = draw_flock(tab, "Start", usual, 3)
  wait(1s)
  tab.press(key)
  tab.click("End practice")
  tab.press("shift+b")
  wait(4s)
  expect tab.texts(css("h1")) == [tally] and not tab.is_visible("Paused")
  expect tab.is_visible("No flock was decided.") == (key == "p")
  tab.click("Done")
  tab.click("Begin the watch")
  expect progress(tab) == ["Round 1 of 8", "12 dots", "0 stars"] and tab.is_visible("Pause")
  expect not tab.is_visible("End practice")
}

test "the choices that were last started with outlast a reload, and others don't" {
  tab = open_choices()
  choose(tab, Level { birds: 2, dots: 12, skill: :practiced, limb: some(:leg) })
  tab.click("Dots follow my progress")
  tab.click("Start")
  tab.reload()
  expect tab.texts(css("h1")) == ["The Plover’s Act"]
  tab.click("Practice")
  expect chosen(tab) == "leg 2 12 practiced off"
  choose(tab, usual)
  tab.click("Back")
  tab.click("Practice")
  expect chosen(tab) == "leg 2 12 practiced off"
  choose(tab, usual)
  tab.click("Start")
  tab.reload()
  tab.click("Practice")
  expect chosen(tab) == "any 3 8 novice off"
}

test "damaged or impossible choices give way to the first ones" {
  sound = `{"plan":{"birds":6,"dots":3,"skill":"master","limb":"wing"},"dots_follow":false}`
  tab = open_choices()
  for (text, shown) in [(sound, "wing 6 3 master off")]
      + [
        sound.first_bytes(40),
        "null",
        sound.replace("6", "7"),
        sound.replace("6", "1"),
        sound.replace("3", "2"),
        sound.replace("3", "13"),
        sound.replace("master", "expert"),
        sound.replace("wing", "beak"),
        sound.replace(`,"dots_follow":false`, ""),
      ].map(damaged => (damaged, "any 3 8 novice on")) {
    tab.store(:local, "practice", text)
    tab.reload()
    tab.click("Practice")
    expect chosen(tab) == shown and not shows_warning(tab)
  }
}

test "practice leaves the kept evening as it was, whether it's ended or reloaded" {
  set_time_limit(300s)
  tab = open_second_round()
  tab.click("Mark Ash as acting")
  wait(30s)
  tab.click("Pause")
  tab.reload()
  tab.set_frame_rate(20)
  kept = tab.stored(:local, "evening")
  tab.click("Practice")
  choose(tab, level(1))
  expect chosen(tab) == "wing 3 11 novice on"
  tab.click("Start")
  wait(1s)
  expect not shows_flock(tab, Round.deal(7, 1), 1000) and tab.count(css(".marked")) == 0
  for button in ["Mark Bay as acting", "Pause", "Resume"] { tab.click(button) }
  for _ in 0..3 {
    tab.click("Rescue Cove")
    wait_for_replay(tab)
    tab.click("Next flock")
    wait(1s)
  }

  tab.click("Mark Cove as acting")
  if each(false, true) {
    tab.reload()
  } else {
    tab.click("End practice")
    tab.click("Done")
  }

  wait(1s)
  expect tab.stored(:local, "evening") == kept and tab.stored(:local, "logbook") is none
  tab.click("Carry on: round 2")
  wait(100ms)
  expect progress(tab) == ["Round 2 of 8", "11 dots", "3 stars"] and tab.is_visible("Paused")
  expect tab.texts(css(".marked h2")) == ["Ash"]
  expect tab.texts(css(".stakes")) == ["for 18 s more"]
    and shows_flock(tab, Round.deal(7, 1), 30_000)

  // The evening is saved again once practice is over.
  tab.click("Mark Bay as acting")
  expect tab.stored(:local, "evening") != kept
}

test "a second press on Back or Done doesn't begin an evening over the kept one" {
  set_time_limit(120s)
  kept = kept_after(each(1, 8))
  tab = open_page("/", kept: kept)
  tab.set_frame_rate(5)
  for (width, height) in [(1280, 800), (320, 568), (640, 320), (440, 500)] {
    tab.resize(width, height)
    for way_out in ["Back", "Done"] {
      tab.click("Practice")
      if way_out == "Done" {
        tab.double_click("Start")
        tab.double_click("End practice")
        expect tab.texts(css("h1")) == ["0 of 0 right"]
      }

      tab.double_click(way_out)
      expect tab.texts(css("h1")) == ["The Plover’s Act"]
      wait(600ms)
    }
  }

  tab.click("Practice")
  tab.press_in("Back", "enter")
  expect tab.is_focused("Practice")
  tab.press("enter")
  expect tab.stored(:local, "evening") == kept
}

test "random practice never breaks the page" {
  set_time_limit(120s)
  tab = open_choices()
  tab.click("Start")
  tab.run_random_steps(40)
}
