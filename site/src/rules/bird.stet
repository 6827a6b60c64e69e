// A bird, hurt or acting, and how far each of its joints is bent at any time.
import ./anatomy { Joint, Limb }
import ./effort { Share, effort, peak_phase, peak_reach, surge, whole }
import ./routine { Heading, LapTime, Routine, Strain, lap_length }

// Bends are in thousandths of a degree, so that they stay smooth in slow motion.
pub const degree = 1000

// A slip counts as plain to see if it goes at least this many degrees past the limit.
pub const plain_margin = 40

// `slip_percent` is how much of the way from its limit to its range an actor's wing or neck slips.
// A leg has to go further, since its foot hardly leaves the sand until it's well bent.
pub table Skill | slip_percent: Int | leg_slip_percent: Int {
  novice        | 100               | 100  // It slips in every turn and every dash.
  practiced     | 75                | 95   // It slips in every turn, or in every dash.
  master        | 55                | 90   // It slips once in a lap.
}

pub type Role = hurt | actor(Skill)

// `strain` is the kind of move that gives an actor away, or that shows a hurt bird to be honest.
pub data Bird { role: Role, favored: Joint, strain: Strain, routine: Routine }

pub fn Bird.is_hurt(self) -> Bool { @role == :hurt }

pub fn Bird.bend(self, joint: Joint, time: Int) -> Int {
  claim never panics

  // A hurt joint never exceeds its limit.
  claim if @role == :hurt and joint == @favored { 0 <= result <= joint.limb.limit * degree }

  // A bird favors the same joint throughout, and moves all its others freely.
  claim if joint != @favored {
    result == effort(joint, @routine.move(time), @routine.phase(time)) * joint.limb.range
  }

  asked = effort(joint, @routine.move(time), @routine.phase(time))
  if joint != @favored { return asked * joint.limb.range }
  asked * joint.limb.limit + asked * @slack(time) / whole
}

// How completely the bird has forgotten to favor its joint.
pub fn Bird.lapse(self, time: Int) -> Share {
  claim if result > 0 { @role != :hurt and @routine.move(time) is :turn | :dash }

  :actor(skill) = @role else return 0
  move = @routine.move(time)
  forgets = match skill {
    :novice => move == :turn or move == :dash
    :practiced => move == @strain.move
    :master => @routine.beat(time) == @routine.beat_of(@strain, best_heading(@favored))
  }

  if forgets { surge(@routine.phase(time)) } else { 0 }
}

// How far past its limit the favored joint is free to go.
fn Bird.slack(self, time: Int) -> Int {
  :actor(skill) = @role else return 0
  @lapse(time) * overreach(@favored.limb, skill)
}

fn overreach(limb: Limb, skill: Skill) -> Int {
  percent = if limb == :leg { skill.leg_slip_percent } else { skill.slip_percent }
  (limb.range - limb.limit) * percent / 100
}

// The heading that puts this joint on the warden's side of the bird.
table best_heading(joint: Joint) -> Heading {
  :left_leg or :left_wing => :leftward
  _                       => :rightward
}

// The time in the first lap that best tells the truth about this bird.
pub fn Bird.telltale(self) -> LapTime {
  claim never panics

  @routine.time_of(@routine.beat_of(@strain, best_heading(@favored)), peak_phase(@favored))
}

// The bird is turning or dashing, it's side-on to the warden, and its joint is far past the limit.
pub spec fn Bird.slips_in_view(self, time: Int) -> Bool {
  (@routine.move(time) == :turn or @routine.move(time) == :dash)
    and @routine.heading(time) is not none
    and @bend(@favored, time) >= (@favored.limb.limit + plain_margin) * degree
}

// An actor slips at its telltale time, and again in every lap after that.
pub proof fn every_actor_slips(bird: Bird, time: Int) {
  require 0 <= time <= Int.max_value()
  claim if bird.role != :hurt and time % lap_length == bird.telltale() { bird.slips_in_view(time) }
}

// The slip is just as plain for a moment before and after it's `due`.
pub proof fn a_slip_lasts(bird: Bird, due: Int, time: Int) {
  require 0 <= due <= Int.max_value() and 0 <= time <= Int.max_value()
  require bird.role != :hurt and due % lap_length == bird.telltale()
  require (time - due).abs() <= peak_reach
  claim bird.slips_in_view(time)

  prove bird.routine.phase(due) == peak_phase(bird.favored)
  prove bird.routine.beat(due) == bird.routine.beat_of(bird.strain, best_heading(bird.favored))
  prove bird.routine.lap_time(time) == bird.routine.lap_time(due) + time - due
  prove bird.routine.move(time) == bird.strain.move
}

// A warden who rules out every bird that slips never rules out the one that needs help.
pub proof fn hurt_bird_never_slips(bird: Bird, time: Int) {
  require 0 <= time <= Int.max_value()
  claim if bird.role == :hurt { not bird.slips_in_view(time) }
}

// This says the same in plain figures, so that a change to a constant or a table can't weaken it.
// In the first 12 seconds an actor reaches 60 degrees, and a hurt bird never passes 20.
pub proof fn one_lap_tells_them_apart(bird: Bird, time: Int) {
  require Int.min_value() <= time <= Int.max_value()
  claim if bird.is_hurt() { bird.bend(bird.favored, time) <= 20 * degree }
  claim if not bird.is_hurt() {
    bird.telltale() < 12_000 and bird.bend(bird.favored, bird.telltale()) >= 60 * degree
  }
}

// This is the bend that lifts a foot far enough to be seen on a small phone.
pub proof fn a_leg_slips_a_long_way(bird: Bird) {
  claim if not bird.is_hurt() and bird.favored.limb == :leg {
    bird.bend(bird.favored, bird.telltale()) >= 100 * degree
  }
}

pub proof fn a_better_actor_never_slips_further(bird: Bird, time: Int) {
  require 0 <= time <= Int.max_value()

  spec novice = Bird { ..bird, role: :actor(:novice) }.bend(bird.favored, time)
  spec practiced = Bird { ..bird, role: :actor(:practiced) }.bend(bird.favored, time)
  spec master = Bird { ..bird, role: :actor(:master) }.bend(bird.favored, time)
  claim master <= practiced <= novice
}

// While it walks or pecks, an actor bends each joint just as it would if it were hurt.
pub proof fn act_is_otherwise_perfect(bird: Bird, joint: Joint, time: Int) {
  require 0 <= time <= Int.max_value()
  claim if bird.routine.move(time) == :walk or bird.routine.move(time) == :peck {
    bird.bend(joint, time) == Bird { ..bird, role: :hurt }.bend(joint, time)
  }
}
