// Birds for tests to share.
import ./anatomy { Joint }
import ./bird { Bird, Role }
import ./routine { Crossing, Routine, Strain }

// Its beats are walk, dash, walk, peck, turn, and then peck, walk, dash, walk, turn.
pub fn sample_bird(role: Role, favored: Joint, strain: Strain = :dash) -> Bird {
  out = Crossing { dash_at: 1, peck_at: 3 }
  back = Crossing { dash_at: 2, peck_at: 0 }
  Bird { role, favored, strain, routine: Routine { out, back } }
}
