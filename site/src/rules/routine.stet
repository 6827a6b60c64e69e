// What a bird does, and when. It crosses its patch of sand to the right, turns, crosses back and
// turns again. That's a lap, and it repeats for as long as anyone watches.
//
// Times are milliseconds since the round began.

pub const beat_length = 1200
pub const crossing_beats = 4
pub const lap_beats = 2 * (crossing_beats + 1)
pub const lap_length = lap_beats * beat_length

// A turn begins with a pivot. For the rest of the beat, the bird is side-on and finds its balance.
pub const pivot_length = 500

pub type Beat = Int where 0 <= it < lap_beats
pub type Phase = Int where 0 <= it < beat_length
pub type LapTime = Int where 0 <= it < lap_length
pub type CrossingBeat = Int where 0 <= it < crossing_beats

// Each move lasts one beat. The feet take turns to step, starting with the left.
pub table Move | step_length: Int | distance: F64 {
  walk         | 300              | 72.0
  peck         | 200              | 0.0
  dash         | 200              | 186.0
  turn         | 200              | 0.0
}

pub type Heading = rightward | leftward

// A crossing has one dash and one peck, and the bird walks the rest of it.
pub data Crossing { dash_at: CrossingBeat, peck_at: CrossingBeat } where dash_at != peck_at

pub fn Crossing.move_at(self, beat: Int) -> Move {
  if beat == crossing_beats { return :turn }
  if beat == @dash_at { return :dash }
  if beat == @peck_at { :peck } else { :walk }
}

// `head_start` is how far into its lap the bird is when the round begins.
pub data Routine { out: Crossing, back: Crossing, head_start: LapTime = 0 }

// This is for birds that are on show, outside any round.
pub const demonstration = Routine {
  out: Crossing { dash_at: 1, peck_at: 3 },
  back: Crossing { dash_at: 1, peck_at: 3 },
}

pub fn Routine.lap_time(self, time: Int) -> LapTime {
  (time.floor_mod(lap_length) + @head_start) % lap_length
}

pub fn Routine.beat(self, time: Int) -> Beat { @lap_time(time) / beat_length }

pub fn Routine.phase(self, time: Int) -> Phase { @lap_time(time) % beat_length }

pub fn Routine.move_in(self, beat: Beat) -> Move {
  if beat <= crossing_beats { @out.move_at(beat) } else { @back.move_at(beat - crossing_beats - 1) }
}

pub fn Routine.move(self, time: Int) -> Move { @move_in(@beat(time)) }

// The way that the bird faces. It's none during a pivot, when its joints are foreshortened.
pub fn Routine.heading(self, time: Int) -> Heading? {
  if @move(time) == :turn and @phase(time) < pivot_length { return none }
  heading_after(@beat(time))
}

pub fn heading_after(beat: Beat) -> Heading {
  if crossing_beats <= beat < lap_beats - 1 { :leftward } else { :rightward }
}

// The two moves that ask everything of every joint.
pub table Strain | move: Move {
  turn           | :turn
  dash           | :dash
}

// The beat of the turn or the dash that leaves the bird facing this way.
pub fn Routine.beat_of(self, strain: Strain, heading: Heading) -> Beat {
  claim @move_in(result) == strain.move and heading_after(result) == heading

  match (strain, heading) {
    (:dash, :rightward) => @out.dash_at
    (:turn, :leftward) => crossing_beats
    (:dash, :leftward) => crossing_beats + 1 + @back.dash_at
    (:turn, :rightward) => lap_beats - 1
  }
}

// The first time at which the bird reaches this point of its lap.
pub fn Routine.time_of(self, beat: Beat, phase: Phase) -> LapTime {
  claim @beat(result) == beat and @phase(result) == phase

  (beat * beat_length + phase - @head_start).floor_mod(lap_length)
}
