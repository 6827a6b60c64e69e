// The parts of a plover: the dots that it's drawn with, and the joints that it might favor.

pub type Dot =
  | beak
  | head
  | breast
  | shoulder
  | tail
  | hip
  | left_wingtip
  | right_wingtip
  | left_hock
  | right_hock
  | left_foot
  | right_foot

// Three dots are the fewest that can show an angle.
pub const fewest_dots = 3
pub const most_dots = 12

pub type DotCount = Int where fewest_dots <= it <= most_dots

// A sound joint opens as far as `range`, and a hurt one only as far as `limit`, in degrees.
pub table Limb | limit: Int | range: Int {
  leg          | 20         | 110
  wing         | 20         | 110
  neck         | 20         | 100
}

pub table Joint | limb: Limb | label: Str {
  left_leg      | :leg       | "left leg"
  right_leg     | :leg       | "right leg"
  left_wing     | :wing      | "left wing"
  right_wing    | :wing      | "right wing"
  neck          | :neck      | "neck"
}

// A joint's angle is the one at `pivot`, between the lines to `anchor` and to `tip`.
pub data Hinge { anchor: Dot, pivot: Dot, tip: Dot }

pub fn Joint.hinge(self) -> Hinge {
  claim result.anchor != result.pivot and result.pivot != result.tip and result.tip != result.anchor

  match self {
    :left_leg => Hinge { anchor: :hip, pivot: :left_hock, tip: :left_foot }
    :right_leg => Hinge { anchor: :hip, pivot: :right_hock, tip: :right_foot }
    :left_wing => Hinge { anchor: :tail, pivot: :shoulder, tip: :left_wingtip }
    :right_wing => Hinge { anchor: :tail, pivot: :shoulder, tip: :right_wingtip }
    :neck => Hinge { anchor: :tail, pivot: :breast, tip: :head }
  }
}

pub fn Hinge.has(self, dot: Dot) -> Bool { dot == @anchor or dot == @pivot or dot == @tip }

// The dots that do most to make a figure look like a bird come first, and go out last.
const by_importance: List<Dot> = [
  :head, :left_foot, :right_foot, :tail, :left_wingtip, :right_wingtip,
  :hip, :left_hock, :right_hock, :breast, :beak, :shoulder,
]

// The dots that stay lit on a bird that favors `joint`. This isn't told whether the bird is hurt,
// so the choice of dots can't give the answer away.
pub fn lit_dots(joint: Joint, count: DotCount) -> List<Dot> {
  claim every dot: Dot {
    if joint.hinge().has(dot) { result.has(dot) }
  }

  claim result.size == count
  claim every dot: Dot { result.count(other => other == dot) <= 1 }
  claim never panics

  hinge = joint.hinge()
  var lit: List<Dot> = [hinge.anchor, hinge.pivot, hinge.tip]
  spare = by_importance.filter(dot => not hinge.has(dot))
  prove spare.size == 9
  prove every dot: Dot { by_importance.count(other => other == dot) <= 1 }
  prove every dot: Dot {
    spare.count(other => other == dot) <= if hinge.has(dot) { 0 } else { 1 }
  }

  prove every dot: Dot {
    spare[..count - 3].count(other => other == dot) <= spare.count(other => other == dot)
  }

  prove every dot: Dot {
    lit.count(other => other == dot) == if hinge.has(dot) { 1 } else { 0 }
  }

  lit.extend(spare[..count - 3])
  lit
}
