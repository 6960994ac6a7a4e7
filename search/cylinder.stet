// The model for the cylinder that a hinge or a screw keeps the body's origin on. It shows the axis
// without the rotations, and without knowing how many whole turns lie between the samples.
import ../motion/geometry { Line, Pose, Vector, square_directions, tipped }
import ../motion/input { Tolerance, allowance }
import ./bowl { trial_directions }
import ./linear { narrowest_direction, round_center, scatter, widest_direction }
import ./solver { Model, Slopes, first_to_fit }
import ./turning { nearest_equivalent }
import ./twist { Twist }

// Axes that are nearer to parallel than this, in radians, lead to the same joint.
const same_direction = 0.01

// Any of the many cylinders through a few places may be a screw's. More places only leave a choice
// if they hardly spread one way, and it then matters little.
const few_places = 8
const enough_cylinders = 2

// How many places the search looks at.
const apart_count = 64

// The nearest place on a cylinder is known outright, so the samples need no coordinates.
pub type Cylinder {
  pub readonly axis: Line,
  pub readonly radius: F64,
  // How far one unit of the solver's step moves the surface.
  step_length: F64,
}

// Returns the cylinder along this direction that's about the nearest to the origins.
pub fn Cylinder.new(direction: Vector, poses: [Pose], tolerance: Tolerance) -> Cylinder {
  point = round_center(poses.map(pose => pose.at), square_directions(direction), tolerance.distance)
  axis = Line { point, direction }
  radius = poses.sum(pose => axis.distance_to(pose.at)) / F64(poses.size)
  Cylinder { axis, radius, step_length: tolerance.distance }
}

// Returns cylinders along the different directions that the origins were found to go round.
pub fn cylinders_through(poses: [Pose], tolerance: Tolerance) -> List<Cylinder> {
  apart = far_apart(poses)

  // A short screw's axis is about the first of these, and a long one's is about the second.
  spread = scatter(apart.map(pose => pose.at))
  var found = List<Vector>()
  for direction in [narrowest_direction(spread), widest_direction(spread)] + trial_directions {
    guess = Cylinder(direction, apart, tolerance)
    estimate = first_to_fit([guess], apart, tolerance, (_, _) => Vector.zero()) else continue
    along = estimate.model.axis.direction
    if found.all(other => other.cross(along).length() > same_direction) { found.push(along) }
    if poses.size > few_places and found.size == enough_cylinders { break }
  }

  found.map(direction => Cylinder(direction, poses, tolerance))
}

// Returns some of the poses, each as far as can be from those before it. A long rest would
// otherwise outweigh the movement.
fn far_apart(poses: [Pose]) -> List<Pose> {
  if poses.size <= apart_count { return copy poses }

  var gaps = poses.map(pose => (pose.at - poses[0].at).length())
  List.filled_by(apart_count, _ => {
    // Among those that tie, the order chooses and rounding doesn't.
    widest = gaps.max() else panic("there is a pose")
    next = poses[gaps.find_where(gap => gap * allowance >= widest) else panic("a gap is NaN")]
    for index, pose in poses { gaps[index] = min(gaps[index], (pose.at - next.at).length()) }
    next
  })
}

// Returns how far each origin is round the axis from the first, the shorter way.
pub fn Cylinder.angles_of(self, poses: [Pose]) -> List<F64> {
  first = @outward(poses[0].at)
  ahead = @axis.direction.cross(first)
  poses.map(pose => {
    outward = @outward(pose.at)
    nearest_equivalent(outward.dot(ahead).atan2(outward.dot(first)), 0.0)
  })
}

// Returns the direction from the axis to a place.
fn Cylinder.outward(self, place: Vector) -> Vector {
  across = @axis.direction.cross(place - @axis.point).cross(@axis.direction)
  across.normalize() else square_directions(@axis.direction)[0]
}

Cylinder is Model {
  fn freedom_count(self) -> Int { 0 }

  // Two parameters tip the axis, two shift it, and one widens the cylinder.
  fn parameter_count(self) -> Int { 5 }

  fn error(self, pose: Pose, _coordinates: Vector) -> Twist {
    Twist { shift: @outward(pose.at) * (@radius - @axis.distance_to(pose.at)) }
  }

  fn coordinate_slopes(self, _pose: Pose, _coordinates: Vector, edit _slopes: Slopes) {}

  // These leave out what only changes an error's direction, which costs nothing.
  fn parameter_slopes(self, pose: Pose, _coordinates: Vector, edit slopes: Slopes) {
    outward = @outward(pose.at)
    height = (pose.at - @axis.point).dot(@axis.direction)
    for index, way in square_directions(@axis.direction) {
      slopes[index] = Twist { shift: outward * (outward.dot(way) * height) }
      slopes[2 + index] = Twist { shift: outward * (outward.dot(way) * @step_length) }
    }

    slopes[4] = Twist { shift: outward * @step_length }
  }

  fn stepped(self, steps: [F64]) -> Cylinder {
    [first, second] = square_directions(@axis.direction)
    axis = Line {
      point: @axis.point + (first * steps[2] + second * steps[3]) * @step_length,
      direction: tipped(@axis.direction, steps[0], steps[1]),
    }

    Cylinder { ..self, axis, radius: @radius + steps[4] * @step_length }
  }
}
