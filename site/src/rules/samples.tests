// Birds for tests to share.
import ./anatomy { Joint }
import ./bird { Bird, Role }
import ./routine { Crossing, Routine, Strain }

// Its beats are walk, dash, walk, peck, turn, and then peck, walk, dash, walk, turn.
pub fn sample_bird(role: Role, favored: Joint, strain: Strain = :dash) -> Bird {
  out = Crossing { dash_at: 1, peck_at: 3 }
  back = Crossing { dash_at: 2, peck_at: 0 }
  Bird { role, favored, strain, routine: Routine { out, back } }
}

// Every order of moves.
pub const crossings =
  List.filled_by(12, at => Crossing { dash_at: at % 4, peck_at: (at + 1 + at / 4) % 4 })
