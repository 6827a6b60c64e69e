// A hidden tab gets no frames, so a longer gap than this counts as only this many milliseconds.
const longest_gap = 250

// Measures the time between one frame and the next.
pub type Frames { last: Int? = none }

pub fn Frames.new() -> Frames { Frames {} }

// Waits for a frame, and returns the milliseconds since the one before.
pub fn Frames.next(edit self) -> Int {
  now = (await Window.next_frame()).to_int_clamped()
  gap = now - (@last else now)
  @last = now
  gap.clamp(0, longest_gap)
}
