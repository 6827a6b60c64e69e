// Practice: one flock after another, as the warden has chosen them, with one rescue in each.
import json { Json }
import ../figure/grass { Tuft, plant }
import ./anatomy { DotCount, Limb, fewest_dots, most_dots }
import ./evening { Evening, Rescue }
import ./levels { Level, RoundIndex, level }
import ./round { Round }

// If `dots_follow` the warden's progress, the plan's dots are only those of the first flock.
pub data Choices { plan: Level, dots_follow: Bool, has_grass: Bool = false }
pub Choices is Json

pub const first_choices = Choices {
  plan: Level { birds: 3, dots: 8, skill: :novice, limb: none },
  dots_follow: true,
}

// The plan of a round that has had its rescue, with the kind of joint that the picked bird favored.
pub fn plan_to_retry(evening: Evening, index: RoundIndex) -> Level {
  require index < evening.rescues.size

  picked = Round.deal(evening.beach, index).birds[evening.rescues[index].picked]
  Level { ..level(index), limb: picked.favored.limb }
}

// A flock that has been decided. `limb` is the kind of joint that the picked bird favored.
pub data Attempt { rescue: Rescue, limb: Limb, dots: DotCount }

pub type Practice {
  pub readonly choices: Choices,
  pub readonly index: Int,
  pub readonly round: Round,
  pub readonly tufts: List<Tuft>,
  pub readonly attempts: List<Attempt>,
}
  // No flock is skipped, and none is scored twice.
  claim 0 <= @index <= @attempts.size <= @index + 1
  // Every flock is as it was chosen.
  claim @round.has_birds_of(@choices.plan)
  claim @choices.dots_follow or @round.dot_count == @choices.plan.dots
  claim @tufts.size == if @choices.has_grass { @round.birds.size } else { 0 }
  // The grass never hides a telltale stride.
  claim every place, tuft in @tufts { tuft.leaves_stride_in_view(@round.birds[place]) }
  claim if @index < @attempts.size { @attempts[@index].dots == @round.dot_count }

pub fn Practice.new(choices: Choices, seed: Int) -> Practice {
  claim result.choices == choices and result.attempts.is_empty()
  claim result.round.dot_count == choices.plan.dots

  round = Round.draw(choices.plan, seed)
  tufts = if choices.has_grass { plant(round.birds, seed, []) } else { [] }
  Practice { choices, index: 0, round, tufts, attempts: [] }
}

// This flock's rescue, once it has been made.
pub fn Practice.verdict(self) -> Rescue? { @attempts.get(@index)?.rescue }

// Returns false if this flock has had its rescue, or there's no such bird.
pub fn Practice.rescue(edit self, picked: Int, watched: Int) -> Bool {
  claim result == (old @attempts.size == @index and 0 <= picked < @round.birds.size)
  claim if not result { identical(self, old self) }
  claim if result {
    @attempts[@index].rescue.is_right() == (@round.birds[picked].role == :hurt)
      and @attempts[@index].limb == @round.birds[picked].favored.limb
  }

  // Nothing else changes, so the replay has the flock's own birds and dots.
  claim if result { @attempts == old @attempts + [@attempts[@index]] }
  claim @choices == old @choices and @index == old @index and @round == old @round
  claim @tufts == old @tufts

  if @verdict() is not none or not (0 <= picked < @round.birds.size) { return false }
  rescue = Rescue { picked, hurt: @round.hurt, watched }
  limb = @round.birds[picked].favored.limb
  @attempts.push(Attempt { rescue, limb, dots: @round.dot_count })
  true
}

// Returns false if this flock still needs its rescue.
pub fn Practice.next_flock(edit self, seed: Int) -> Bool {
  claim result == (old @index < @attempts.size)
  claim @attempts == old @attempts and @choices == old @choices
  claim if result { @index == old @index + 1 } else { identical(self, old self) }

  claim if result {
    every place, tuft in @tufts { tuft != (old @tufts)[place] }
  }

  // A miss adds a dot, and two right in a row with the same dots take one away.
  spec had = old @round.dot_count
  spec was_right = (old self).verdict() is some(last) and last.is_right()
  spec is_second = (old @attempts).get(old @index - 1) is some(earlier)
    and earlier.rescue.is_right()
    and earlier.dots == had
  spec change = if not was_right { 1 } else if is_second { -1 } else { 0 }
  claim if result and @choices.dots_follow { @round.dot_count == min(max(had + change, 3), 12) }

  made = @verdict() else return false
  var dots = @round.dot_count
  if @choices.dots_follow {
    if not made.is_right() { dots = min(dots + 1, most_dots) }
    if @ends_a_pair(@index) { dots = max(dots - 1, fewest_dots) }
  }

  @round = Round.draw(Level { ..@choices.plan, dots }, seed)
  if @choices.has_grass { @tufts = plant(@round.birds, seed, @tufts) }
  @index += 1
  true
}

// Whether this flock and the one before were both right, with the same dots. Once a pair has taken
// a dot away, the next flock can't pair with its second, so the count of two starts again.
fn Practice.ends_a_pair(self, at: Int) -> Bool {
  require 0 <= at < @attempts.size
  claim result
    == (at > 0 and every one in @attempts[at - 1..at + 1] {
      one.rescue.picked == one.rescue.hurt and one.dots == @attempts[at].dots
    })

  if at == 0 { return false }
  (first, second) = (@attempts[at - 1], @attempts[at])
  first.rescue.is_right() and second.rescue.is_right() and first.dots == second.dots
}

// The fewest dots that two right flocks in a row both had.
pub fn Practice.best_dots(self) -> DotCount? {
  claim every at in 0..@attempts.size {
    if @ends_a_pair(at) { result is some(dots) and dots <= @attempts[at].dots }
  }

  claim if result is some(dots) {
    any at in 0..@attempts.size { @ends_a_pair(at) and @attempts[at].dots == dots }
  }

  var best: DotCount? = none
  for at, attempt in @attempts {
    if @ends_a_pair(at) { best = min(attempt.dots, best else most_dots) }
  }

  best
}

pub data Tally { right: Int, decided: Int }

// Counts every decided flock, or just those whose picked bird favored this kind of joint.
pub fn Practice.tally(self, limb: Limb? = none) -> Tally {
  claim 0 <= result.right <= result.decided
  claim result.decided == @attempts.count(one => limb is none or limb == one.limb)
  claim result.right == @attempts.count(
    one => (limb is none or limb == one.limb) and one.rescue.picked == one.rescue.hurt
  )

  counted = @attempts.filter(attempt => limb is none or limb == attempt.limb)
  Tally { right: counted.count(attempt => attempt.rescue.is_right()), decided: counted.size }
}
