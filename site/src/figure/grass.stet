// Where a tuft of tall grass stands on a bird's patch, and what it hides.
import ../rules/anatomy { Dot }
import ../rules/bird { Bird, Role }
import ../rules/streams { Stream }
import ./point { Point }
import ./pose { Pose, halo_radius, patch_width }

pub const tuft_width = patch_width / 10.0

// This is where a standing bird's crown comes to.
pub const tuft_height = 100.0

// Even at the last spot, a tuft is wholly on the track, so the bird passes behind it both ways.
const last_spot = 15
const spot_gap = 9.0

// A stride is kept in view for this many milliseconds on each side, and is checked at each glance.
const stride_reach = 200
const glance_gap = 25

pub type Spot = Int where -last_spot <= it <= last_spot

pub data Tuft { spot: Spot }

// Its middle, measured from the middle of the patch.
pub fn Tuft.x(self) -> F64 { F64(@spot) * spot_gap }

pub fn Tuft.hides(self, place: Point) -> Bool {
  @distance_to(place) <= tuft_width / 2.0 and place.y >= -tuft_height
}

// Every dot on this path keeps all of its halo.
fn Tuft.is_clear_of(self, path: [Point]) -> Bool {
  claim if result {
    every place in path { not @hides(place) }
  }

  path.all(place => @distance_to(place) > tuft_width / 2.0 + halo_radius)
}

fn Tuft.distance_to(self, place: Point) -> F64 { (place.x - @x()).abs() }

// No dot of the bird's hinge is hidden at its telltale stride, or at any glance in the 200
// milliseconds before and after.
pub spec fn Tuft.leaves_stride_in_view(self, bird: Bird) -> Bool {
  hinge = bird.favored.hinge()
  @leaves_in_view(bird, hinge.anchor)
    and @leaves_in_view(bird, hinge.pivot)
    and @leaves_in_view(bird, hinge.tip)
}

spec fn Tuft.leaves_in_view(self, bird: Bird, dot: Dot) -> Bool {
  every glance in 0..=16 {
    not @hides(Pose(bird, bird.telltale() - 200 + 25 * glance).dot(dot))
  }
}

// Those of `tufts` that stand clear of one dot, all through the telltale stride.
fn clear_of_dot(tufts: [Tuft], bird: Bird, dot: Dot) -> List<Tuft> {
  claim every tuft in result { tufts.has(tuft) and tuft.leaves_in_view(bird, dot) }

  start = bird.telltale() - stride_reach
  glances = 2 * stride_reach / glance_gap + 1
  path = List.filled_by(glances, glance => Pose(bird, start + glance_gap * glance).dot(dot))
  tufts.filter(tuft => tuft.is_clear_of(path))
}

const roles: List<Role> = [:hurt, :actor(:novice), :actor(:practiced), :actor(:master)]

// The tufts that would leave this bird's telltale stride in view. This tries the bird in every
// role, so the grass can't give its own away.
fn fair_tufts(bird: Bird) -> List<Tuft> {
  claim every tuft in result { tuft.leaves_stride_in_view(bird) }

  hinge = bird.favored.hinge()
  var tufts = List.filled_by(2 * last_spot + 1, at => Tuft { spot: at - last_spot })
  for at, role in roles {
    invariant if roles[..at].has(bird.role) {
      every tuft in tufts { tuft.leaves_stride_in_view(bird) }
    }

    cast = Bird { ..bird, role }
    tufts = clear_of_dot(tufts, cast, hinge.anchor)
    tufts = clear_of_dot(tufts, cast, hinge.pivot)
    tufts = clear_of_dot(tufts, cast, hinge.tip)
  }

  tufts
}

// A tuft can stand in just the same places whether its bird is hurt or acting.
pub proof fn grass_gives_nothing_away(bird: Bird) {
  claim fair_tufts(bird) == fair_tufts(Bird { ..bird, role: :hurt })
}

// One tuft for each bird. `earlier` has those of the flock before, if there was one.
pub fn plant(birds: [Bird], seed: Int, earlier: [Tuft]) -> List<Tuft> {
  claim result.size == birds.size
  claim every place, tuft in result { tuft.leaves_stride_in_view(birds[place]) }
  claim every place, tuft in result { tuft != result.get(place - 1) and tuft != earlier.get(place) }

  var rng = Stream.grass.rng(seed)
  var tufts = List<Tuft>()
  for place, bird in birds {
    fresh = fair_tufts(bird).filter(tuft => tuft != tufts.last() and tuft != earlier.get(place))
    tufts.push(rng.choice(fresh) else panic("every bird has at least three fair tufts"))
  }

  tufts
}
