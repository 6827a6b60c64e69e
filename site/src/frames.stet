import ./rules/bird { Bird, a_slip_lasts, degree }
import ./rules/routine { lap_length }

// A longer gap between frames counts as only this many milliseconds. So the birds wait in a hidden
// tab, and on a slow device they slow down and don't skip.
const longest_gap = 50

pub type Gap = Int where 0 <= it <= longest_gap

// No slip falls between two frames. Whenever the clock steps over an actor's telltale stride, which
// is `due` once in each lap, the frame before or the frame after shows it slipping.
pub proof fn a_frame_shows_each_slip(bird: Bird, time: Size, gap: Gap, due: Size) {
  require not bird.is_hurt() and due % lap_length == bird.telltale()
  require time <= due <= time + gap
  claim bird.slips_in_view(time) or bird.slips_in_view(time + gap)
  claim max(bird.bend(bird.favored, time), bird.bend(bird.favored, time + gap)) >= 60 * degree

  a_slip_lasts(bird, due, if 2 * (due - time) <= gap { time } else { time + gap })
}

// Measures the time between one frame and the next.
pub type Frames { last: Int? = none }

pub fn Frames.new() -> Frames { Frames {} }

// Waits for a frame, and returns the milliseconds since the one before.
pub fn Frames.next(edit self) -> Gap {
  now = (await Window.next_frame()).to_int_clamped()
  gap = now - (@last else now)
  @last = now
  gap.clamp(0, longest_gap)
}
