// An evening as it's kept in the browser. The birds aren't kept, since the beach deals them again.
import json { Json }
import ./evening { Evening, Rescue, stars_on_offer }
import ./levels { RoundIndex, round_count }

// `time` and `marked` are the clock and the marks of the round at `index`. This may have been
// damaged or written by hand, so only `offer` says whether it's an evening.
pub data Kept { beach: Int, index: RoundIndex, rescues: List<Rescue>, time: Int, marked: Set<Int> }
pub Kept is Json

pub fn Kept.of(evening: Evening, time: Int, marked: Set<Int>) -> Kept {
  Kept { beach: evening.beach, index: evening.index, rescues: evening.rescues, time, marked }
}

// The evening to carry on with. There's none if it's impossible, or `link` names another beach.
pub fn Kept.offer(self, link: Int?) -> Evening? {
  claim never panics
  claim if result is some(evening) {
    (link is none or link == evening.beach)
      and @time >= 0
      and every place in @marked { 0 <= place < evening.round.birds.size }
  }

  if link is not none and link != @beach { return none }
  evening = try Evening.restore(@beach, @index, @rescues)

  // No clock gets beyond a Size, and one that did would have no room to go on.
  if Size.of(@time) is none { return none }
  if evening.verdict() is some(made) and made.watched > @time { return none }
  if @marked.any(place => not (0 <= place < evening.round.birds.size)) { return none }
  evening
}

// Whatever has been played is offered again, with the same birds, rescues and stars.
pub proof fn an_evening_comes_back(evening: Evening, time: Size, marked: Set<Int>, link: Int?) {
  require every place in marked { 0 <= place < evening.round.birds.size }
  require if evening.verdict() is some(made) { made.watched <= time }
  require link is none or link == evening.beach
  claim Kept.of(evening, time, marked).offer(link) == evening
}

// The evening that the warden would lose by beginning another, if it has anything to lose.
pub fn Kept.at_stake(self) -> Evening? {
  evening = try @offer(none)
  if 0 < evening.rescues.size < round_count { evening } else { none }
}

// Whatever has been played is at stake from its first rescue until its eighth, and at no other
// time.
pub proof fn rescues_are_at_stake(evening: Evening, time: Size, marked: Set<Int>) {
  require every place in marked { 0 <= place < evening.round.birds.size }
  require if evening.verdict() is some(made) { made.watched <= time }

  spec at_stake = Kept.of(evening, time, marked).at_stake()
  claim if 1 <= evening.rescues.size <= 7 { at_stake == evening } else { at_stake is none }
}

// A running clock is saved whenever this stops being true of its last save and the present.
pub fn is_same_second(saved: Int, now: Int) -> Bool {
  // So a reload loses less than a second, and never brings back a star that had gone.
  claim if result and 0 <= saved <= now {
    now - saved < 1000 and stars_on_offer(saved) == stars_on_offer(now)
  }

  saved / 1000 == now / 1000
}
