// The clock, the pause and the marks, which work alike in an evening and in a practice.
import ../frames { Gap }
import ./screens { Session }

// A rescue this soon is ignored, since it's the second half of a double click on the button
// that opened the flock.
const settling_time = 500

// The birds of a flock, the first screen and the log all move by this clock, in milliseconds. It
// starts again with each flock, and otherwise runs on from one screen to the next.
pub var time = 0
pub var is_paused = false

// The places of the birds that the warden has noted down as acting.
pub var marked = Set<Int>()

// Opens a flock that has just been dealt.
pub fn start(take session: Session) {
  screens.show(:flock(session))
  restore(0, Set<Int>())
  unpause()
}

pub fn restore(time: Int, take marked: Set<Int>) {
  @time = time
  @marked = marked
}

// Opens a flock that's being carried on.
pub fn start_paused(take session: Session) {
  screens.show(:flock(session))
  @is_paused = true
  settle()
}

// A paused flock's own clock can't time the stray click.
action settle() {
  restart if running

  await sleep(Duration.from_ms(settling_time))
}

pub fn is_settling() -> Bool { settle.running or (@time < settling_time and not @is_paused) }

// The flock has just had its rescue, and the clock has to run for its feathers to come back.
pub fn show_verdict(take session: Session) {
  screens.show(:flock(session))
  unpause()
}

pub fn advance(gap: Gap) { @time += gap }

pub fn unpause() { @is_paused = false }

pub fn toggle_pause() {
  settle.stop()
  @is_paused = not @is_paused
}

pub fn toggle_mark(place: Int) {
  if @marked.has(place) { @marked.swap_remove(place) } else { @marked.add(place) }
}
