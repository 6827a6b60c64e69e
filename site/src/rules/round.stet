// One flock, which is dealt from the number of the beach, or drawn for practice.
import random { Rng }
import ./anatomy { Dot, DotCount, Joint, lit_dots }
import ./bird { Bird, Role }
import ./levels { Level, RoundIndex, largest_flock, level }
import ./routine { Crossing, Routine, Strain, crossing_beats, lap_length }
import ./streams { Stream }

pub type Round {
  pub readonly birds: List<Bird>,
  pub readonly hurt: Int,
  pub readonly dot_count: DotCount,
}
  claim 2 <= @birds.size <= largest_flock
  // Exactly one bird is hurt, and `hurt` is its place in the flock.
  claim 0 <= @hurt < @birds.size
  claim every place in 0..@birds.size { (@birds[place].role == :hurt) == (place == @hurt) }

pub fn Round.deal(beach: Int, index: RoundIndex) -> Round {
  claim result.birds.size == level(index).birds and result.dot_count == level(index).dots

  deal_flock(level(index), beach, :round(index))
}

pub fn Round.draw(plan: Level, seed: Int) -> Round {
  claim result.dot_count == plan.dots and result.has_birds_of(plan)

  deal_flock(plan, seed, :practice)
}

pub spec fn Round.has_birds_of(self, plan: Level) -> Bool {
  @birds.size == plan.birds and every bird in @birds {
    (bird.role == :hurt or bird.role == :actor(plan.skill))
      and (plan.limb is none or plan.limb == bird.favored.limb)
  }
}

fn deal_flock(plan: Level, seed: Int, stream: Stream) -> Round {
  var rng = stream.rng(seed)
  hurt = rng.below(plan.birds)
  var birds = List<Bird>()
  for place in 0..plan.birds {
    role: Role = if place == hurt { :hurt } else { :actor(plan.skill) }
    favored = deal_joint(edit rng, plan)
    strain: Strain = if rng.chance(0.5) { :turn } else { :dash }
    birds.push(Bird { role, favored, strain, routine: deal_routine(edit rng) })
  }

  Round { birds, hurt, dot_count: plan.dots }
}

pub fn Round.dots_of(self, bird: Bird) -> List<Dot> {
  claim every dot: Dot {
    if bird.favored.hinge().has(dot) { result.has(dot) }
  }

  claim result.size == @dot_count
  claim every dot: Dot { result.count(other => other == dot) <= 1 }

  lit_dots(bird.favored, @dot_count)
}

// Which dots are lit says nothing about whether a bird is hurt.
pub proof fn lit_dots_give_nothing_away(round: Round, bird: Bird) {
  claim round.dots_of(bird) == round.dots_of(Bird { ..bird, role: :hurt })
}

fn deal_joint(edit rng: Rng, plan: Level) -> Joint {
  joints = Joint.all.filter(joint => plan.limb is none or plan.limb == joint.limb)
  rng.choice(joints) else panic("every limb has a joint")
}

fn deal_routine(edit rng: Rng) -> Routine {
  out = deal_crossing(edit rng)
  back = deal_crossing(edit rng)
  Routine { out, back, head_start: rng.below(lap_length) }
}

fn deal_crossing(edit rng: Rng) -> Crossing {
  dash_at = rng.below(crossing_beats)
  Crossing { dash_at, peck_at: (dash_at + 1 + rng.below(crossing_beats - 1)) % crossing_beats }
}
