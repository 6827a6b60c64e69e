// The state of the game, and everything that the warden can do to it.
import router
import ./frames { Frames }
import ./play/screens { Screen, Session }
import ./rules/evening { Evening }
import ./rules/kept { Kept, is_same_second }
import ./rules/levels { Level, RoundIndex }
import ./rules/practice { Choices, Practice }
import ./saves
import ./seeds { Seeds }

// A rescue this soon is ignored, since it's the second half of a double click on the button
// that opened the flock.
const settling_time = 500

// After a rescue, the whole flock is shown in its feathers for this long before the replay.
const reveal_time = 2600

var screen_before_practice = Screen.title

// The round whose sky is up. A practice keeps the sky of the screen that it was opened from.
pub live dusk =
  dusk_of(if screens.current.is_practice() { @screen_before_practice } else { screens.current })

fn dusk_of(screen: Screen) -> RoundIndex {
  match screen {
    :flock(:evening(evening)) | :replay(:evening(evening)) | :log(evening) => evening.index
    else => 0
  }
}

// The birds of a flock, the first screen and the log all move by this clock, in milliseconds. It
// starts again with each flock, and otherwise runs on from one screen to the next.
pub var time = 0
pub var is_paused = false

// Whether the warden is being asked to keep or replace the kept evening.
pub var is_asking = false

// The places of the birds that the warden has noted down as acting.
pub var marked = Set<Int>()

// The kept evening, if the first screen is to offer it.
pub live offered = saves.evening?.offer(linked_beach())

// The kept evening, on any beach, if the warden has to be asked before it's replaced.
pub live at_stake = saves.evening?.at_stake()

fn linked_beach() -> Int? { (try router.query("beach")).to_int() }

fn random_beach() -> Int { 1 + Random.below(99_999) }

task keep_time {
  run while screens.current is not :replay(_) and not @is_paused and not screens.is_guide_open

  var frames = Frames()
  loop {
    gap = await frames.next()
    @time += gap
    :flock(session) = screens.current else continue
    match screens.showing?.verdict {
      none => if not is_same_second(@time - gap, @time) { keep_progress() }
      some(made) => if @time > made.watched + reveal_time { screens.show(:replay(session)) }
    }
  }
}

// A practice or a log is undisturbed when another page takes hold.
task watch_other_pages {
  run while screens.current is :flock(:evening(_)) | :replay(:evening(_))

  // A page that was frozen, or left in the tab's history, may have missed "storage".
  loop {
    await Window.wait_for(["storage", "visibilitychange", "pageshow"])
    if not saves.holds_evening() { give_way() }
  }
}

// The first screen offers what's kept now, even if this page hasn't heard of it.
task read_kept {
  run while screens.current == :title

  _ = saves.read_evening()
}

// Another tab may finish or replace the evening that the question is about.
task withdraw_question {
  run while @is_asking and @at_stake is none

  @is_asking = false
}

// Saves the evening, if one of its rounds is being watched.
fn keep_progress() {
  claim before Storage.set { last saves.holds_evening returned true }

  :flock(:evening(evening)) = screens.current else return
  if not saves.holds_evening() { return give_way() }
  saves.keep_evening(Kept.of(evening, @time, @marked))
}

// Leaves the evening to the page that holds it now.
fn give_way() {
  screens.show(:title)
  screens.close_guide()
  @is_paused = false
}

// Every button that begins an evening comes here.
pub fn begin() {
  if screens.current is not :title | :log(_) { return }
  if saves.read_evening()?.at_stake() is none { begin_unasked() } else { @is_asking = true }
}

fn begin_unasked() {
  proved require @at_stake is none

  start_evening()
}

pub fn decline_replacing() { @is_asking = false }

pub fn accept_replacing() {
  @is_asking = false
  start_evening()
}

fn start_evening() {
  if screens.current is not :title | :log(_) { return }
  saves.take_hold()
  open_round(Evening(choose_beach()))
}

// The first screen begins the link's beach, if there's a link, and the log always begins a new one.
fn choose_beach() -> Int {
  linked = linked_beach() else return random_beach()
  if screens.current == :title { return linked }

  // Otherwise the address would go on naming the beach that a friend's link led to.
  router.replace("?")
  random_beach()
}

// Opens the kept evening at its log, its replay or its undecided round.
pub fn carry_on() {
  kept = saves.read_evening() else return
  evening = kept.offer(linked_beach()) else return
  if screens.current is not :title { return }
  @time = kept.time
  @marked = kept.marked
  if evening.is_over() { return screens.show(:log(evening)) }

  saves.take_hold()
  if evening.verdict() is not none { return screens.show(:replay(:evening(evening))) }
  screens.show(:flock(:evening(evening)))
  @is_paused = true
  settle()
}

// A round that's carried on is paused, so its own clock can't time the stray click.
action settle() {
  restart if running

  await sleep(Duration.from_ms(settling_time))
}

pub fn toggle_pause() {
  settle.stop()
  @is_paused = not @is_paused
  if @is_paused { keep_progress() }
}

pub fn toggle_mark(place: Int) {
  if @marked.has(place) { @marked.swap_remove(place) } else { @marked.add(place) }
  keep_progress()
}

pub fn rescue(place: Int) {
  if settle.running or (@time < settling_time and not @is_paused) { return }
  :flock(session) = screens.current else return
  match session {
    :evening(evening) => rescue_in_evening(evening, place)
    :practice(practice) => rescue_in_practice(practice, place)
  }
}

fn rescue_in_evening(take evening: Evening, place: Int) {
  proved require not screens.current.is_practice()

  if make_rescue(edit evening, place) and evening.is_over() { saves.keep_best(evening.stars()) }
}

// Returns false if no rescue was made.
fn make_rescue(edit evening: Evening, place: Int) -> Bool {
  proved require not screens.current.is_practice()
  claim before Evening.rescue { last saves.holds_evening returned true }
  claim before Storage.set { last saves.holds_evening returned true }

  if not saves.holds_evening() {
    give_way()
    return false
  }

  if not evening.rescue(place, @time) { return false }
  reveal_flock(:evening(evening))
  saves.keep_rescue(Kept.of(evening, @time, @marked))
  true
}

fn rescue_in_practice(take practice: Practice, place: Int) {
  if practice.rescue(place, @time) { reveal_flock(:practice(practice)) }
}

pub fn go_on() {
  :replay(session) = screens.current else return
  match session {
    :evening(evening) => go_on_in_evening(evening)
    :practice(practice) => go_on_in_practice(practice)
  }
}

fn go_on_in_evening(take evening: Evening) {
  proved require not screens.current.is_practice()

  if not saves.holds_evening() { return give_way() }
  if evening.is_over() { return screens.show(:log(evening)) }
  if evening.next_round() { open_round(evening) }
}

fn open_round(take evening: Evening) {
  start_watching(:evening(evening))
  keep_progress()
}

fn go_on_in_practice(take practice: Practice) {
  if practice.next_flock(Seeds.draw()) { start_watching(:practice(practice)) }
}

// Opens the choices that were last started with, or fills in this plan.
pub fn open_practice(plan: Level? = none) {
  last = saves.last_choices
  @screen_before_practice = screens.current
  screens.show(:choices(Choices { ..last, plan: plan else last.plan }))
}

pub fn start_practice(choices: Choices) {
  saves.keep_choices(choices)
  start_watching(:practice(Practice(choices, Seeds.draw())))
}

pub fn end_practice() {
  if screens.current is :flock(:practice(practice)) | :replay(:practice(practice)) {
    screens.show(:summary(practice))
    @is_paused = false
  }
}

pub fn practice_again() {
  if screens.current is :summary(practice) { screens.show(:choices(practice.choices)) }
}

pub fn leave_practice() {
  screens.show(@screen_before_practice)

  // The first screen's main button would take the focus, and a second Enter could begin an evening.
  if screens.current == :title { Window.focus("practice") }
}

fn start_watching(take session: Session) {
  screens.show(:flock(session))
  @time = 0
  @is_paused = false
  @marked = Set<Int>()
}

// The flock has just had its rescue, and its feathers come back by the clock.
fn reveal_flock(take session: Session) {
  screens.show(:flock(session))
  @is_paused = false
}
