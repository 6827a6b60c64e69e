// Where a routine puts a bird's body and feet along its track. None of this knows whether the bird
// is hurt, so its speed and its footfalls give nothing away.
import math { pi }
import ../rules/anatomy { Joint }
import ../rules/effort { swinging_leg }
import ../rules/routine { Move, Routine, beat_length, heading_after, pivot_length }
import ./point { mix, smooth }

// A crossing is a dash and two walks. The track is centered on zero.
pub const track_length = Move.dash.distance + 2.0 * Move.walk.distance

pub fn body_x(routine: Routine, time: Int) -> F64 {
  var x = -track_length / 2.0
  for beat in 0..=routine.beat(time) {
    share = if beat < routine.beat(time) {
      1.0
    } else {
      F64(routine.phase(time)) / F64(beat_length)
    }

    move = routine.move_in(beat)
    covered = move.distance * if move == :dash { mix(share, smooth(share), 0.6) } else { share }
    x += if heading_after(beat) == :rightward { covered } else { -covered }
  }

  x
}

// This is 0 facing right and pi facing left. A pivot always passes through facing the warden.
pub fn yaw(routine: Routine, time: Int) -> F64 {
  goal = if heading_after(routine.beat(time)) == :rightward { 0.0 } else { pi }
  if routine.heading(time) is not none { return goal }
  mix(pi - goal, goal, smooth(F64(routine.phase(time)) / F64(pivot_length)))
}

// A foot stays where it was planted for one step, and swings to its next footfall in the other.
pub fn foot_x(routine: Routine, leg: Joint, time: Int) -> F64 {
  if leg != swinging_leg(routine.move(time), routine.phase(time)) { return footfall(routine, time) }
  (start, end) = step_around(routine, time)
  mix(footfall(routine, start - 1), footfall(routine, end), smooth(step_share(routine, time)))
}

// How far through its step the bird is, from 0 to 1.
pub fn step_share(routine: Routine, time: Int) -> F64 {
  length = routine.move(time).step_length
  F64(routine.phase(time) % length) / F64(length)
}

// Where the foot that bears the weight is planted.
fn footfall(routine: Routine, time: Int) -> F64 {
  (start, end) = step_around(routine, time)
  (body_x(routine, start) + body_x(routine, end)) / 2.0
}

fn step_around(routine: Routine, time: Int) -> (Int, Int) {
  length = routine.move(time).step_length
  start = time - routine.phase(time) % length
  (start, start + length)
}
