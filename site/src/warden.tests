// Steps that the page tests share.
import test_tabs { BrowserTab, becomes_true, css, open_blank_tab, role, wait }
import ./rules/levels { Level }
import ./rules/practice { Choices, Practice }
import ./rules/round { Round }
import ./seeds { Seeds }
import ./words { names }

// These are the hurt birds of beach 7, round by round.
pub const hurt_birds: List<Text> = ["Bay", "Cove", "Cove", "Dune", "Dune", "Cove", "Cove", "Dune"]

// These picks are all wrong there.
pub const always_ash: List<Text> = List.filled(8, "Ash")

// Opens a tab whose device and storage are set up before the page loads.
pub fn open_page(
  address: Str,
  kept: Str? = none,
  is_storage_full: Bool = false,
  has_touch_screen: Bool = false,
  window: (Int, Int)? = none,
) -> BrowserTab {
  tab = open_blank_tab()
  if kept is not none { tab.store(:local, "evening", kept) }
  if is_storage_full { tab.set_storage_full(true) }
  if has_touch_screen { tab.add_touch_screen() }
  if window is some((width, height)) { tab.resize(width, height) }
  tab.visit(address)

  // These are the fewest frames at which the birds move at their true speed.
  tab.set_frame_rate(20)
  tab
}

pub fn open_choices() -> BrowserTab {
  tab = open_page("/?beach=7")
  tab.click("Practice")
  tab
}

pub fn open_first_round(beach: Int = 7, has_touch_screen: Bool = false) -> BrowserTab {
  tab = open_page("/?beach={beach}", has_touch_screen: has_touch_screen)
  tab.click("Begin the watch")
  wait(1s)
  tab
}

pub fn wait_for_replay(tab: BrowserTab) {
  expect becomes_true(4s, () => tab.is_visible(css(".replay")))
}

pub fn go_to_next_round(tab: BrowserTab) {
  wait_for_replay(tab)
  tab.click("Next round")
}

// Rescues each of these birds a second into its round, and stops at the last one's rescue.
pub fn play_rounds(tab: BrowserTab, picks: [Text]) {
  for at, name in picks {
    if at > 0 { go_to_next_round(tab) }
    wait(1s)
    tab.click("Rescue {name}")
  }
}

// Plays the rest of an evening, and opens its log.
pub fn play_to_log(tab: BrowserTab, picks: [Text]) {
  play_rounds(tab, picks)
  wait_for_replay(tab)

  // The second press mustn't skip past the log.
  tab.press_in("See your log", "enter")
  tab.press("enter")
}

// Bay is rescued at 2 seconds, for 3 stars.
pub fn open_second_round() -> BrowserTab {
  tab = open_first_round()
  play_rounds(tab, ["Bay"])
  go_to_next_round(tab)
  tab
}

pub fn open_last_round(beach: Int = 7, has_touch_screen: Bool = false) -> BrowserTab {
  tab = open_first_round(beach: beach, has_touch_screen: has_touch_screen)
  play_rounds(tab, always_ash[..7])
  go_to_next_round(tab)
  tab
}

// What's kept of beach 7 once this many of its hurt birds have been rescued, each in two seconds.
// It's written out by hand, as a browser would still have it from this version of the page.
pub fn kept_after(rescues: Int) -> Text {
  made = [1, 2, 2, 3, 3, 2, 2, 3, 3][..rescues]
    .map(place => "\{\"picked\":{place},\"hurt\":{place},\"watched\":2000}")
    .join(",")
  "\{\"beach\":7,\"index\":{min(rescues, 7)},\"rescues\":[{made}],\"time\":2000,\"marked\":[]}"
}

pub const nothing_to_carry_on: List<Text> = ["Begin the watch", "Practice", "Show me how"]

// The first screen's buttons. There are none on any other screen.
pub fn title_buttons(tab: BrowserTab) -> List<Text> { tab.texts(css(".story button")) }

pub const first_round: List<Text> = ["Round 1 of 8", "12 dots", "0 stars"]

pub fn progress(tab: BrowserTab) -> List<Text> { tab.texts(css(".progress > *")) }

// What the question says of the kept evening, if it's being asked.
pub fn question(tab: BrowserTab) -> List<Text> { tab.texts(css("dialog strong")) }

// The log has a line of its own for its link's notice, which is no warning while it's empty.
pub fn shows_warning(tab: BrowserTab) -> Bool {
  tab.count(role(:alert)) > 0
    or tab.count(role(:status)) > tab.count(css(".log [role=status]:empty"))
}

pub fn choose(tab: BrowserTab, plan: Level) {
  tab.type("Joint", plan.limb?.name else "any")
  tab.type("Birds", "{plan.birds}")
  tab.type("Dots", "{plan.dots}")
  tab.click(css("fieldset label:nth-of-type({Int(plan.skill) + 1}) input"))
}

// The joint, birds, dots, actors and following, as the choices show them.
pub fn chosen(tab: BrowserTab) -> Text {
  fields = ["Joint", "Birds", "Dots"].map(label => tab.value(label))
  actors = tab.texts(css("fieldset label:has(:checked)"))[0].cut(' ').0
  following = if tab.is_checked("Dots follow my progress") { "on" } else { "off" }
  "{if fields[0] == "" { "any" } else { fields[0] }} {fields[1]} {fields[2]} {actors} {following}"
}

// Presses a button that opens a practice flock, and settles which one the page draws.
pub fn draw_flock(tab: BrowserTab, button: Str, plan: Level, seed: Int) -> Round {
  Seeds.draw.answer_next(seed)
  tab.click(button)
  Round.draw(plan, seed)
}

// Turns the grass on and starts, settling which flock and tufts the page draws.
pub fn start_in_grass(tab: BrowserTab, plan: Level, seed: Int) -> Practice {
  choose(tab, plan)
  tab.click("Tall grass")
  _ = draw_flock(tab, "Start", plan, seed)
  Practice(Choices { plan, dots_follow: true, has_grass: true }, seed)
}

// Plays a flock for each y or n, being right or wrong, and ends in the last one's replay. This
// returns the dots that each had, which have to be the same in its replay.
pub fn play_flocks(tab: BrowserTab, plan: Level, answers: Str) -> List<Int> {
  var dots = List<Int>()
  for seed, answer in answers.bytes {
    hurt = draw_flock(tab, if seed == 0 { "Start" } else { "Next flock" }, plan, seed).hurt
    wait(600ms)
    figure = progress(tab)[1]
    tab.click("Rescue {names[if answer == 'y' { hurt } else { (hurt + 1) % plan.birds }]}")
    wait_for_replay(tab)
    expect progress(tab)[1] == figure
    dots.push(figure.cut(' ').0.to_int() else panic("the figure begins with a number"))
  }

  dots
}
