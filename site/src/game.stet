// What an evening and a practice share: the passing of time, and what the warden can do to a flock.
// This hands each on to the one that's being played.
import ./frames { Frames }
import ./play/practicing
import ./play/rounds
import ./play/screens { Screen }
import ./play/watching
import ./rules/kept { is_same_second }
import ./rules/levels { RoundIndex }

// After a rescue, the whole flock is shown in its feathers for this long before the replay.
const reveal_time = 2600

// The round whose sky is up. A practice keeps the sky of the screen that it was opened from.
pub live dusk =
  dusk_of(if screens.current.is_practice() { practicing.opened_from } else { screens.current })

fn dusk_of(screen: Screen) -> RoundIndex {
  match screen {
    :flock(:evening(evening)) | :replay(:evening(evening)) | :log(evening) => evening.index
    else => 0
  }
}

task keep_time {
  run while screens.current is not :replay(_)
    and not watching.is_paused
    and not screens.is_guide_open

  var frames = Frames()
  loop {
    gap = await frames.next()
    watching.advance(gap)
    :flock(session) = screens.current else continue
    now = watching.time
    match screens.showing?.verdict {
      none => if not is_same_second(now - gap, now) { rounds.keep_progress() }
      some(made) => if now > made.watched + reveal_time { screens.show(:replay(session)) }
    }
  }
}

pub fn toggle_pause() {
  watching.toggle_pause()
  if watching.is_paused { rounds.keep_progress() }
}

pub fn toggle_mark(place: Int) {
  watching.toggle_mark(place)
  rounds.keep_progress()
}

pub fn rescue(place: Int) {
  if watching.is_settling() { return }
  :flock(session) = screens.current else return
  match session {
    :evening(evening) => rounds.rescue(evening, place)
    :practice(practice) => practicing.rescue(practice, place)
  }
}

pub fn go_on() {
  :replay(session) = screens.current else return
  match session {
    :evening(evening) => rounds.go_on(evening)
    :practice(practice) => practicing.go_on(practice)
  }
}
