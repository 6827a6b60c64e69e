// The state of the game, and everything that the warden can do to it.
import router
import ./figure/grass { Tuft }
import ./frames { Frames }
import ./rules/evening { Evening }
import ./rules/kept { Kept, is_same_second }
import ./rules/levels { Level }
import ./rules/practice { Choices, Practice }
import ./saves
import ./seeds { Seeds }

// A rescue this soon is ignored, since it's the second half of a double click on the button
// that opened the flock.
const settling_time = 500

// After a rescue, the whole flock is shown in its feathers for this long before the replay.
const reveal_time = 2600

pub type Screen = title | flock | replay | log | choices(Choices) | summary

pub var screen = Screen.title
pub var evening = new_evening()

// While there's a practice, the clock, the marks and the pause are its own, and not the evening's.
pub var practice: Practice? = none
var screen_before_practice = Screen.title

// The flock that's being watched, and its rescue once that has been made.
pub live round = @practice?.round else @evening.round
pub live verdict = if @practice is some(session) { session.verdict() } else { @evening.verdict() }

// The tuft on each bird's patch, if this flock has grass.
pub live tufts: List<Tuft> = @practice?.tufts else []

// The birds move by this clock, which is in milliseconds and starts again with each round.
pub var time = 0
pub var is_paused = false
pub var is_guide_open = false

// Whether the warden is being asked to keep or replace the kept evening.
pub var is_asking = false

// The places of the birds that the warden has noted down as acting.
pub var marked = Set<Int>()

pub live best_stars = max(saves.best_stars, @evening.stars())

// The kept evening, if the first screen is to offer it.
pub live offered = saves.evening?.offer(linked_beach())

// The kept evening, on any beach, if the warden has to be asked before it's replaced.
pub live at_stake = saves.evening?.at_stake()

fn linked_beach() -> Int? { (try router.query("beach")).to_int() }

fn random_beach() -> Int { 1 + Random.below(99_999) }

fn new_evening() -> Evening { Evening(linked_beach() else random_beach()) }

task keep_time {
  run while @screen != :replay and not @is_paused and not @is_guide_open

  var frames = Frames()
  loop {
    gap = await frames.next()
    @time += gap
    if is_undecided() and not is_same_second(@time - gap, @time) { keep_evening() }
    if @screen == :flock and is_reveal_over() { @screen = :replay }
  }
}

// A practice or a log is undisturbed when another page takes hold.
task watch_other_pages {
  run while @practice is none and @screen is :flock | :replay

  // A page that was frozen, or left in the tab's history, may have missed "storage".
  loop {
    await Window.wait_for(["storage", "visibilitychange", "pageshow"])
    _ = confirm_hold()
  }
}

// The first screen offers what's kept now, even if this page hasn't heard of it.
task read_kept {
  run while @screen == :title

  _ = saves.read_evening()
}

// Another tab may finish or replace the evening that the question is about.
task withdraw_question {
  run while @is_asking and @at_stake is none

  @is_asking = false
}

fn is_undecided() -> Bool { @screen == :flock and @verdict is none }

fn keep_evening() {
  claim if old @practice is not none { Storage.set never called }
  claim before Storage.set { last saves.holds_evening returned true }

  if @practice is none and confirm_hold() { saves.keep_evening(Kept.of(@evening, @time, @marked)) }
}

fn take_hold() {
  claim if old @practice is not none { Storage.set never called }

  if @practice is none { saves.take_hold() }
}

// If another page has taken hold, this returns false and goes to the first screen.
fn confirm_hold() -> Bool {
  if saves.holds_evening() { return true }
  @screen = :title
  @evening = new_evening()
  @is_paused = false
  @is_guide_open = false
  false
}

fn is_reveal_over() -> Bool {
  @verdict is some(made) and @time > made.watched + reveal_time
}

// Every button that begins an evening comes here.
pub fn begin() {
  if @screen is not :title | :log { return }
  if saves.read_evening()?.at_stake() is none { begin_unasked() } else { @is_asking = true }
}

fn begin_unasked() {
  proved require @at_stake is none

  start_evening()
}

pub fn decline_replacing() { @is_asking = false }

pub fn accept_replacing() {
  @is_asking = false
  start_evening()
}

fn start_evening() {
  if @screen == :log {
    // Otherwise the address would go on naming the beach that a friend's link led to.
    if linked_beach() is not none { router.replace("?") }
    @evening = Evening(random_beach())
  }

  take_hold()
  start_watching()
}

// Opens the kept evening at its log, its replay or its undecided round.
pub fn carry_on() {
  if @screen != :title { return }
  saved = saves.read_evening() else return
  @evening = saved.offer(linked_beach()) else return
  @time = saved.time
  @marked = saved.marked
  @screen = if @evening.is_over() {
    :log
  } else if @evening.verdict() is none {
    :flock
  } else {
    :replay
  }

  if @screen != :log { take_hold() }
  @is_paused = is_undecided()
  if @is_paused { settle() }
}

// A round that's carried on is paused, so its own clock can't time the stray click.
action settle() {
  restart if running

  await sleep(Duration.from_ms(settling_time))
}

pub fn open_guide() { @is_guide_open = true }

pub fn close_guide() { @is_guide_open = false }

pub fn toggle_pause() {
  settle.stop()
  @is_paused = not @is_paused
  if @is_paused { keep_evening() }
}

pub fn toggle_mark(place: Int) {
  if @marked.has(place) { @marked.swap_remove(place) } else { @marked.add(place) }
  keep_evening()
}

pub fn rescue(place: Int) {
  if settle.running or (@time < settling_time and not @is_paused) { return }
  if edit @practice is some(session) {
    if session.rescue(place, @time) { @is_paused = false }
  } else if rescue_in_evening(place) and @evening.is_over() {
    keep_best(@evening.stars())
  }
}

// Returns false if no rescue was made.
fn rescue_in_evening(place: Int) -> Bool {
  proved require @practice is none
  claim before Evening.rescue { last saves.holds_evening returned true }
  claim before Storage.set { last saves.holds_evening returned true }

  if not confirm_hold() or not @evening.rescue(place, @time) { return false }
  @is_paused = false
  saves.keep_rescue(Kept.of(@evening, @time, @marked))
  true
}

fn keep_best(stars: Int) {
  proved require @practice is none

  saves.keep_best(stars)
}

pub fn go_on() {
  if edit @practice is some(session) {
    if session.next_flock(Seeds.draw()) { start_watching() }
    return
  }

  if not confirm_hold() { return }
  if @evening.is_over() { @screen = :log } else if @evening.next_round() { start_watching() }
}

// Opens the choices that were last started with, or fills in this plan.
pub fn open_practice(plan: Level? = none) {
  last = saves.last_choices
  @screen_before_practice = @screen
  @screen = :choices(Choices { ..last, plan: plan else last.plan })
}

pub fn start_practice(choices: Choices) {
  saves.keep_choices(choices)
  @practice = Practice(choices, Seeds.draw())
  start_watching()
}

pub fn end_practice() {
  @screen = :summary
  @is_paused = false
}

pub fn practice_again() {
  if @practice is some(session) { @screen = :choices(session.choices) }
}

pub fn leave_practice() {
  @practice = none
  @screen = @screen_before_practice

  // The first screen's main button would take the focus, and a second Enter could begin an evening.
  if @screen == :title { Window.focus("practice") }
}

fn start_watching() {
  @screen = :flock
  @time = 0
  @is_paused = false
  @marked = Set<Int>()
  keep_evening()
}
