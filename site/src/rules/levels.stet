// The rounds of an evening, from sunset to full dark.
import json { Json }
import ./anatomy { DotCount, Limb }
import ./bird { Skill }

pub const round_count = 8
pub const largest_flock = 6

pub type RoundIndex = Int where 0 <= it < round_count
pub type FlockSize = Int where 2 <= it <= largest_flock

// Every bird favors the same kind of `limb`. If that's none, each has its own.
pub data Level { birds: FlockSize, dots: DotCount, skill: Skill, limb: Limb? }
pub Level is Json

pub table level(index: RoundIndex) -> Level {
  0    => Level { birds: 2, dots: 12, skill: :novice, limb: some(:neck) }
  1    => Level { birds: 3, dots: 11, skill: :novice, limb: some(:wing) }
  2    => Level { birds: 3, dots: 10, skill: :novice, limb: some(:leg) }
  3    => Level { birds: 4, dots: 9, skill: :practiced, limb: none }
  4    => Level { birds: 4, dots: 7, skill: :practiced, limb: some(:leg) }
  5    => Level { birds: 5, dots: 6, skill: :master, limb: some(:wing) }
  6    => Level { birds: 5, dots: 5, skill: :master, limb: none }
  else => Level { birds: 6, dots: 3, skill: :master, limb: none }
}

pub proof fn later_rounds_have_fewer_dots(earlier: RoundIndex, later: RoundIndex) {
  claim if earlier < later { level(later).dots < level(earlier).dots }
}
