// The two ways into an evening: beginning one, which may take a question, and carrying on.
import router
import ../rules/evening { Evening }
import ../saves
import ./rounds
import ./screens
import ./watching

// The kept evening, if the first screen is to offer it.
pub live offered = saves.evening?.offer(linked_beach())

// The kept evening, on any beach, if the warden has to be asked before it's replaced.
pub live at_stake = saves.evening?.at_stake()

// Whether the warden is being asked to keep or replace the kept evening.
pub var is_asking = false

// The first screen offers what's kept now, even if this page hasn't heard of it.
task refresh_offer {
  run while screens.current is :title

  _ = saves.read_evening()
}

// Every button that begins an evening comes here.
pub fn begin() {
  if screens.current is not :title | :log(_) { return }
  if saves.read_evening()?.at_stake() is none { begin_unasked() } else { @is_asking = true }
}

fn begin_unasked() {
  proved require @at_stake is none

  start_evening()
}

pub fn decline_replacing() { @is_asking = false }

pub fn accept_replacing() {
  @is_asking = false
  start_evening()
}

// Another tab may finish or replace the evening that the question is about.
task withdraw_question {
  run while @is_asking and @at_stake is none

  @is_asking = false
}

fn start_evening() {
  if screens.current is not :title | :log(_) { return }
  saves.take_hold()
  rounds.open(Evening(choose_beach()))
}

// The first screen begins the link's beach, if there's a link, and the log always begins a new one.
fn choose_beach() -> Int {
  linked = linked_beach() else return random_beach()
  if screens.current is :title { return linked }

  // Otherwise the address would go on naming the beach that a friend's link led to.
  router.replace("?")
  random_beach()
}

fn linked_beach() -> Int? { (try router.query("beach")).to_int() }

fn random_beach() -> Int { 1 + Random.below(99_999) }

// Opens the kept evening at its log, its replay or its undecided round.
pub fn carry_on() {
  kept = saves.read_evening() else return
  evening = kept.offer(linked_beach()) else return
  if screens.current is not :title { return }
  watching.restore(kept.time, kept.marked)
  if evening.is_over() { return screens.show(:log(evening)) }

  saves.take_hold()
  if evening.verdict() is none {
    watching.start_paused(:evening(evening))
  } else {
    screens.show(:replay(:evening(evening)))
  }
}
