// How much each move asks of each joint. This is in whole numbers, so that claims about it are
// exact.
import ./anatomy { Joint }
import ./routine { Move, Phase, beat_length }

pub const whole = 1000

pub type Share = Int where 0 <= it <= whole

// Rises smoothly from nothing at `from` to the whole at `to`.
fn ramp(at: Int, from: Int, to: Int) -> Share {
  if at <= from { return 0 }
  if at >= to { return whole }
  part = (at - from) * whole / (to - from)
  part * part * (3 * whole - 2 * part) / (whole * whole)
}

// The shape of the hardest part of a turn or a dash. It peaks only once a pivot is over.
pub fn surge(phase: Phase) -> Share {
  min(ramp(phase, 300, 600), whole - ramp(phase, 950, beat_length))
}

// When, in a turn or a dash, this joint is asked for everything.
pub table peak_phase(joint: Joint) -> Phase {
  :right_leg => 700
  :left_leg  => 900
  _          => 800
}

// It's asked for nearly as much for this many milliseconds on each side.
pub const peak_reach = 25

// The share of its range that a joint is asked for.
pub fn effort(joint: Joint, move: Move, phase: Phase) -> Share {
  claim if (move == :turn or move == :dash) and phase == peak_phase(joint) { result == whole }
  claim if (move == :turn or move == :dash) and (phase - peak_phase(joint)).abs() <= peak_reach {
    surge(phase) == whole and result >= if joint.limb == :leg { 875 } else { whole }
  }

  match joint.limb {
    :leg => leg_effort(joint, move, phase)
    :wing => wing_effort(move, phase)
    :neck => neck_effort(move, phase)
  }
}

pub fn swinging_leg(move: Move, phase: Phase) -> Joint {
  if phase / move.step_length % 2 == 0 { :left_leg } else { :right_leg }
}

const standing_leg = 230
const folded_wing = 610
const easy_neck = 620

fn leg_effort(leg: Joint, move: Move, phase: Phase) -> Share {
  if leg != swinging_leg(move, phase) { return standing_leg }

  // A pecking bird takes one step to stop, and one to set off again.
  is_standing = move.step_length <= phase < beat_length - move.step_length
  highest = match move {
    :walk => 780
    :peck => if is_standing { standing_leg } else { 560 }
    :dash | :turn => whole
  }

  blend(standing_leg, highest, step_arc(move, phase))
}

fn wing_effort(move: Move, phase: Phase) -> Share {
  match move {
    :walk => blend(folded_wing, folded_wing + 20, step_arc(move, phase))
    :peck => folded_wing
    :dash | :turn => blend(folded_wing, whole, surge(phase))
  }
}

fn neck_effort(move: Move, phase: Phase) -> Share {
  match move {
    :walk => blend(easy_neck, easy_neck + 70, step_arc(move, phase))
    :peck => blend(easy_neck, 0, surge(phase))
    :dash | :turn => blend(easy_neck, whole, surge(phase))
  }
}

// Rises and falls once in each step.
fn step_arc(move: Move, phase: Phase) -> Share {
  at = phase % move.step_length
  ramp(min(at, move.step_length - at), 0, move.step_length / 2)
}

fn blend(from: Share, to: Share, share: Share) -> Share { from + (to - from) * share / whole }
