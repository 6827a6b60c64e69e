// A whole game: eight rounds, with one rescue in each.
import json { Json }
import ./levels { RoundIndex, level, round_count }
import ./round { Round }
import ./routine { lap_length }

// A rescue is worth one star less after this long, and again after twice this long.
pub const star_time = 2 * lap_length
pub const most_stars = 3 * round_count

pub type Stars = Int where 0 <= it <= 3

pub fn stars_on_offer(watched: Int) -> Stars {
  // Waiting until every actor has slipped costs nothing, and it's never too late to help.
  claim if watched <= lap_length { result == 3 }
  claim result >= 1

  if watched < star_time { 3 } else if watched < 2 * star_time { 2 } else { 1 }
}

// `picked` and `hurt` are places in the flock, and `watched` is in milliseconds.
pub data Rescue { picked: Int, hurt: Int, watched: Int }
pub Rescue is Json

pub fn Rescue.is_right(self) -> Bool { @picked == @hurt }

pub fn Rescue.stars(self) -> Stars {
  claim (result > 0) == (@picked == @hurt)
  claim (result == 3) == (@picked == @hurt and @watched < 24_000)
  claim (result == 1) == (@picked == @hurt and @watched >= 48_000)

  if @is_right() { stars_on_offer(@watched) } else { 0 }
}

fn Rescue.could_be_made_in(self, round: Round) -> Bool {
  0 <= @picked < round.birds.size and @hurt == round.hurt and @watched >= 0
}

pub type Evening {
  pub readonly beach: Int,
  pub readonly index: RoundIndex,
  pub readonly round: Round,
  pub readonly rescues: List<Rescue>,
}
  // No round is skipped, and none is scored twice.
  claim @index <= @rescues.size <= @index + 1
  claim @round.dot_count == level(@index).dots
  // The log and a friend's link deal each round again, and get the birds that were watched.
  claim @round == Round.deal(@beach, @index)
  // Each rescue is of a bird that was there, and is judged against the one that was hurt.
  claim every at, made in @rescues {
    0 <= made.picked < level(at).birds
      and made.hurt == Round.deal(@beach, at).hurt
      and made.watched >= 0
  }

pub fn Evening.new(beach: Int) -> Evening {
  Evening { beach, index: 0, round: Round.deal(beach, 0), rescues: [] }
}

// The evening that has got this far, or none if no evening could have.
pub fn Evening.restore(beach: Int, index: RoundIndex, rescues: [Rescue]) -> Evening? {
  claim if result is some(evening) {
    evening.beach == beach and evening.index == index and evening.rescues == rescues
  }

  if not (index <= rescues.size <= index + 1) { return none }
  for at, made in rescues {
    if not made.could_be_made_in(Round.deal(beach, at)) { return none }
  }

  Evening { beach, index, round: Round.deal(beach, index), rescues }
}

// This round's rescue, once it has been made.
pub fn Evening.verdict(self) -> Rescue? { @rescues.get(@index) }

pub fn Evening.is_over(self) -> Bool { @rescues.size == round_count }

pub fn Evening.stars(self) -> Int { @rescues.sum(rescue => Int(rescue.stars())) }

// Returns false if this round has had its rescue, or there's no such bird.
pub fn Evening.rescue(edit self, picked: Int, watched: Int) -> Bool {
  require watched >= 0
  claim result == (old @rescues.size == @index and 0 <= picked < @round.birds.size)
  claim if not result { identical(self, old self) }
  claim if result {
    (@rescues[@index].stars() > 0) == (@round.birds[picked].role == :hurt)
  }

  // The rescue is recorded as it was made, and nothing else changes.
  claim if result {
    @rescues == old @rescues + [Rescue { picked, hurt: @round.hurt, watched }]
  }

  claim @beach == old @beach and @index == old @index and @round == old @round

  if @verdict() is not none or not (0 <= picked < @round.birds.size) { return false }
  @rescues.push(Rescue { picked, hurt: @round.hurt, watched })
  true
}

// Returns false if this round still needs its rescue, or was the last.
pub fn Evening.next_round(edit self) -> Bool {
  claim result == (old @index < @rescues.size < round_count)
  claim @rescues == old @rescues and @beach == old @beach
  claim if result { @index == old @index + 1 } else { identical(self, old self) }

  if @verdict() is none or @index == round_count - 1 { return false }
  @index += 1
  @round = Round.deal(@beach, @index)
  true
}
