// Where a tuft of tall grass stands on a bird's patch, and what it hides.
import random
import ../rules/bird { Bird, Role }
import ../rules/levels { round_count }
import ./point { Point }
import ./pose { Pose, patch_width }

pub const tuft_width = patch_width / 10.0

// This is where a standing bird's crown comes to.
pub const tuft_height = 100.0

// Even at the last spot, a tuft is wholly on the track, so the bird passes behind it both ways.
const last_spot = 15
const spot_gap = 9.0

// A dot that's this far from a tuft keeps all of its halo.
const clearance = 14.0

// A stride is kept in view for this many glances on each side, which are 25 milliseconds apart.
const glances = 8
const glance_gap = 25

pub type Spot = Int where -last_spot <= it <= last_spot

pub data Tuft { spot: Spot }

// Its middle, measured from the middle of the patch.
pub fn Tuft.x(self) -> F64 { F64(@spot) * spot_gap }

pub fn Tuft.hides(self, place: Point) -> Bool {
  @distance_to(place) <= tuft_width / 2.0 and place.y >= -tuft_height
}

fn Tuft.is_clear_of(self, place: Point) -> Bool {
  @distance_to(place) > tuft_width / 2.0 + clearance
}

fn Tuft.distance_to(self, place: Point) -> F64 { (place.x - @x()).abs() }

const roles: List<Role> = [:hurt, :actor(:novice), :actor(:practiced), :actor(:master)]

// Where the three dots that show a slip go during the telltale stride. This takes in every role
// that the bird might have, so the grass can't give its own away.
fn stride_places(bird: Bird) -> List<Point> {
  (hinge, due) = (bird.favored.hinge(), bird.telltale())
  var places = List<Point>()
  for role in roles {
    for glance in -glances..=glances {
      pose = Pose(Bird { ..bird, role }, due + glance * glance_gap)
      places.extend([pose.dot(hinge.anchor), pose.dot(hinge.pivot), pose.dot(hinge.tip)])
    }
  }

  places
}

// The tufts that would leave this bird's telltale stride in view.
fn fair_tufts(bird: Bird) -> List<Tuft> {
  places = stride_places(bird)
  List
    .filled_by(2 * last_spot + 1, at => Tuft { spot: at - last_spot })
    .filter(tuft => places.all(place => tuft.is_clear_of(place)))
}

// One tuft for each bird. `earlier` has those of the flock before, if there was one.
pub fn plant(birds: [Bird], seed: Int, earlier: [Tuft]) -> List<Tuft> {
  // No flock is dealt from this stream, so a tuft owes nothing to the draw of the hurt bird.
  var rng = random.stream(seed, round_count + 1)
  var tufts = List<Tuft>()
  for place, bird in birds {
    fresh = fair_tufts(bird).filter(tuft => tuft != tufts.last() and tuft != earlier.get(place))
    tufts.push(rng.choice(fresh) else panic("every bird has at least three fair tufts"))
  }

  tufts
}
