// The model for a ball joint. A sample's coordinates are a rotation vector that corrects its
// measured rotation, since on a long arm, a small error in the angle is a large one in distance.
import ../motion/geometry { Pose, Rotation, Vector, turn_between, unit_axes, vector }
import ../motion/input { Tolerance, allowance }
import ./linear { LeastSquares, max_unknowns }
import ./solver { Estimate, Model, Slopes }
import ./turning { least_tilt }
import ./twist { Sweep, Twist, difference }

// How many tolerances of tilt the errors can fake: one for each of the two poses that are compared,
// and one for the direction that they're compared along.
const false_tilt = 3.0

pub type Ball {
  // The center in the base's frame, and the same point in the moving body's.
  pub readonly center: Vector,
  pub readonly pivot: Vector,
  // Without corrections, the measured rotations are taken as exact.
  has_corrections: Bool,
  // How far one unit of the solver's step moves the center or the pivot.
  step_length: F64,
}

// Returns a ball with corrections. Its steps are long enough to show in the distances even if the
// body tilts by no more than the angle tolerance.
pub fn Ball.new(center: Vector, pivot: Vector, tolerance: Tolerance) -> Ball {
  step_length = tolerance.distance / min(tolerance.angle, 1.0)
  Ball { center, pivot, has_corrections: true, step_length }
}

// Returns the ball that best explains the origins, if the measured rotations are taken as exact.
//
// With corrections, any motion in a plane is within tolerance of a ball that's far enough away. So
// this guess only has them if the body is seen to tilt by more than errors could explain.
pub fn guess_ball(poses: [Pose], tolerance: Tolerance) -> Estimate<Ball> {
  // The unknowns are the center and then the pivot, and the pose should take one to the other.
  var problem = LeastSquares(6)
  for pose in poses {
    for axis, unit in unit_axes {
      var row = [0.0; max_unknowns]
      row[axis] = 1.0
      in_body = pose.turn.inverse().rotate(unit)
      for part in 0..3 { row[3 + part] = -in_body.component(part) }
      problem.add(row, pose.at.component(axis))
    }
  }

  // Along a direction that the body never tilts, the pivot is left at zero and not to rounding.
  for unknown in 3..6 {
    problem.damp(unknown, 1e-6 * min(tolerance.angle, 1.0).powi(2))
  }

  solution = problem.solve()
  model = Ball {
    center: vector(solution[0], solution[1], solution[2]),
    pivot: vector(solution[3], solution[4], solution[5]),
    has_corrections: is_seen_to_tilt(poses, tolerance),
    step_length: tolerance.distance,
  }

  Estimate { model, coordinates: poses.map(_ => Vector.zero()) }
}

pub fn is_seen_to_tilt(poses: [Pose], tolerance: Tolerance) -> Bool {
  least_tilt(poses) > false_tilt * tolerance.angle * allowance
}

// Returns the joint's pose for a measured pose and its correction.
pub fn Ball.corrected(self, pose: Pose, correction: Vector) -> Pose {
  turn = Rotation.from_rotation_vector(correction).times(pose.turn)
  Pose { turn, at: @center - turn.rotate(@pivot) }
}

// Returns the correction, of at most the angle tolerance, that brings a pose's origin nearest.
pub fn Ball.nearest_correction(self, pose: Pose, tolerance: Tolerance) -> Vector {
  along_arm = pose.turn.rotate(@pivot).normalize() else return Vector.zero()
  to_center = (@center - pose.at).normalize() else return Vector.zero()
  turn = turn_between(along_arm, to_center)
  turn * (tolerance.angle / max(turn.length(), tolerance.angle))
}

pub Ball is Model {
  fn freedom_count(self) -> Int {
    if @has_corrections { 3 } else { 0 }
  }

  fn parameter_count(self) -> Int { 6 }

  fn error(self, pose: Pose, coordinates: Vector) -> Twist {
    difference(pose, @corrected(pose, coordinates))
  }

  fn coordinate_slopes(self, pose: Pose, coordinates: Vector, edit slopes: Slopes) {
    if not @has_corrections { return }
    arm = @corrected(pose, coordinates).turn.rotate(@pivot)
    sweep = Sweep(coordinates)
    for axis, unit in unit_axes {
      slopes[axis] = Twist { turn: unit, shift: arm.cross(sweep.carry(unit)) }
    }
  }

  fn parameter_slopes(self, pose: Pose, coordinates: Vector, edit slopes: Slopes) {
    turn = @corrected(pose, coordinates).turn
    for axis, unit in unit_axes {
      slopes[@freedom_count() + axis] = Twist { shift: unit * @step_length }
      slopes[@freedom_count() + 3 + axis] = Twist { shift: turn.rotate(unit) * -@step_length }
    }
  }

  fn stepped(self, steps: [F64]) -> Ball {
    Ball {
      ..self,
      center: @center + vector(steps[0], steps[1], steps[2]) * @step_length,
      pivot: @pivot + vector(steps[3], steps[4], steps[5]) * @step_length,
    }
  }
}
