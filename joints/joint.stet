// The kinds of joint, and the poses that each allows.
import ../motion/geometry { Line, Pose, Rotation, Vector, rotation_about }
import ../motion/heading { Heading, heading_near, is_exact, is_within_a_degree }
import ../motion/input { normalized }
import ../motion/screw_form { Screw }
import ../motion/valid { is_rotation }

// The kinds of joint, from the simplest to the least simple.
pub type Kind = fixed | sliding | hinged | screw | ball

// How the moving body is attached, in the base's frame. `home` is its pose at position zero.
pub data Joint { home: Pose, geometry: Geometry }

pub type Geometry =
  | fixed
  // The direction of travel, which has a length of 1.
  | sliding(Vector)
  | hinged(Line)
  // The axis, and the slide along it for each radian of turn. That's negative for a left-hand
  // thread.
  | screw(Line, F64)
  // The center.
  | ball(Vector)

// Where the moving body is within its joint, measured from the joint's home.
pub type Position =
  // For a fixed joint.
  | still
  // For a sliding joint.
  | distance(F64)
  // For a hinged or screw joint. It counts whole turns too.
  | angle(F64)
  // For a ball joint. The rotation is about the center, in the base's frame.
  | rotation(Rotation)

// Returns a position's distance or angle, or zero if it has neither.
pub fn amount_in(position: Position) -> F64 {
  :distance(amount) | :angle(amount) = position else return 0.0
  amount
}

pub fn Joint.kind(self) -> Kind {
  match @geometry {
    :fixed => :fixed
    :sliding(_) => :sliding
    :hinged(_) => :hinged
    :screw(_, _) => :screw
    :ball(_) => :ball
  }
}

// Returns a slide's direction, or that of a hinge's or a screw's axis.
fn direction_of(joint: Joint) -> Vector? {
  match joint.geometry {
    :fixed | :ball(_) => none
    :sliding(direction) => direction
    :hinged(axis) | :screw(axis, _) => axis.direction
  }
}

// Returns the heading that's at most a degree from the joint's direction.
pub fn heading_of(joint: Joint) -> Heading? { heading_near(try direction_of(joint)) }

// Whether the joint's direction, if it has one, is the heading's to the last bit.
pub spec fn keeps_to(joint: Joint, heading: Heading) -> Bool {
  if direction_of(joint) is some(direction) {
    identical(direction, heading.direction)
  } else {
    true
  }
}

// Whether two joints are of one kind, and the second has an exact direction that's at most a degree
// from the first's.
pub spec fn is_straightened(before: Joint, after: Joint) -> Bool {
  before.kind() == after.kind()
    and direction_of(before) is some(leaning)
    and direction_of(after) is some(straight)
    and is_exact(straight)
    and is_within_a_degree(leaning, straight)
}

// Whether the position is for this kind of joint, every number in both is finite, and no quaternion
// is zero.
pub spec fn makes_sense(joint: Joint, position: Position) -> Bool {
  is_rotation(joint.home.turn) and joint.home.at.is_finite() and match (joint.geometry, position) {
    (:fixed, :still) => true
    (:sliding(direction), :distance(distance)) => direction.is_finite() and distance.is_finite()
    (:hinged(axis), :angle(turn)) =>
      axis.point.is_finite() and axis.direction.is_finite() and turn.is_finite()
    (:screw(axis, pitch), :angle(turn)) => axis.point.is_finite()
      and axis.direction.is_finite()
      and pitch.is_finite()
      and turn.is_finite()
    (:ball(center), :rotation(rotation)) => center.is_finite() and is_rotation(rotation)
    else => false
  }
}

// Returns the moving body's pose in the base's frame, or none if the position is for another kind
// of joint, a number isn't finite, a quaternion is zero, or the numbers are too large for the pose
// to be finite. Quaternions may have any other length, but directions are taken as given.
pub fn Joint.pose_at(self, position: Position) -> Pose? {
  claim if result is some(pose) { makes_sense(self, position) and is_finite_pose(pose) }
  claim if result is none and makes_sense(self, position) {
    @unchecked_pose_at(position) is some(pose) and not is_finite_pose(pose)
  }

  pose = try @unchecked_pose_at(position)
  if pose.at.is_finite() and pose.turn.parts.all(part => part.is_finite()) { pose } else { none }
}

pub spec fn is_finite_pose(pose: Pose) -> Bool {
  pose.at.is_finite() and every part in pose.turn.parts { part.is_finite() }
}

// Like `pose_at`, but the pose may have overflowed.
fn Joint.unchecked_pose_at(self, position: Position) -> Pose? {
  claim (result is not none) == makes_sense(self, position)

  if not (@home.at.is_finite() and @geometry.is_finite()) { return none }
  if position is :distance(amount) | :angle(amount) and not amount.is_finite() { return none }

  motion = match (@geometry, position) {
    (:fixed, :still) => Pose.identity()
    (:sliding(direction), :distance(distance)) => Pose {
      turn: Rotation.identity(),
      at: direction * distance,
    }
    (:hinged(axis), :angle(turn)) => Screw { axis, turn, slide: 0.0 }.motion()
    (:screw(axis, pitch), :angle(turn)) => Screw { axis, turn, slide: pitch * turn }.motion()
    (:ball(center), :rotation(rotation)) => rotation_about(center, try normalized(rotation))
    else => return none
  }

  motion.times(Pose { ..@home, turn: try normalized(@home.turn) })
}

fn Geometry.is_finite(self) -> Bool {
  match self {
    :fixed => true
    :sliding(vector) | :ball(vector) => vector.is_finite()
    :hinged(axis) => axis.point.is_finite() and axis.direction.is_finite()
    :screw(axis, pitch) =>
      axis.point.is_finite() and axis.direction.is_finite() and pitch.is_finite()
  }
}
