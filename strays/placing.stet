// Finds where one pose belongs within a joint that's already known.
import ../joints/fit { residual_between }
import ../joints/joint { Joint, Position }
import ../motion/geometry { Line, Pose, Rotation, Vector, square_directions }
import ../motion/input { Tolerance }
import ../search/turning { nearest_equivalent }
import ./passing { Passing, Window }

// A position, and the larger of a pose's two errors there, in tolerances.
pub data Placing { position: Position, error: F64 }

// Returns a position that explains the pose, if there is one, and otherwise one that's roughly the
// best. A hinge's or a screw's is within the window.
pub fn nearest_placing(joint: Joint, pose: Pose, window: Window, tolerance: Tolerance) -> Placing {
  match joint.geometry {
    :fixed => Placing { position: :still, error: error_between(joint.home, pose, tolerance) }
    :sliding(direction) => {
      distance = (pose.at - joint.home.at).dot(direction)
      reached = Pose { ..joint.home, at: joint.home.at + direction * distance }
      Placing { position: :distance(distance), error: error_between(reached, pose, tolerance) }
    }
    :hinged(axis) | :screw(axis, _) => {
      (angle, error) = Passing(joint.home, axis, pitch_of(joint), pose, tolerance).nearest(window)
      Placing { position: :angle(angle), error }
    }
    :ball(center) => {
      lean = Lean(joint.home, center, pose, tolerance)
      (angle, error) = lean.passing.nearest(Window.around(0.0))
      Placing { position: lean.position(angle), error }
    }
  }
}

// Returns the least-squares position, with errors measured in tolerances. A hinge's or a screw's is
// within half a turn of `near`.
pub fn least_squares_position(
  joint: Joint,
  pose: Pose,
  near: F64,
  tolerance: Tolerance,
) -> Position {
  window = Window.around(near)
  match joint.geometry {
    :fixed => :still
    :sliding(direction) => :distance((pose.at - joint.home.at).dot(direction))
    :hinged(axis) => {
      angle = Passing(joint.home, axis, 0.0, pose, tolerance).least_squares(window)
      :angle(nearest_equivalent(angle, near))
    }
    :screw(axis, pitch) =>
      :angle(Passing(joint.home, axis, pitch, pose, tolerance).least_squares(window))
    :ball(center) => {
      lean = Lean(joint.home, center, pose, tolerance)
      lean.position(lean.passing.least_squares(Window.around(0.0)))
    }
  }
}

pub fn pitch_of(joint: Joint) -> F64 {
  if joint.geometry is :screw(_, pitch) { pitch } else { 0.0 }
}

fn error_between(a: Pose, b: Pose, tolerance: Tolerance) -> F64 {
  residual = residual_between(a, b)
  max(residual.distance / tolerance.distance, residual.angle / tolerance.angle)
}

// A ball can match a pose's rotation exactly. From there, only leaning the arm straight toward the
// pose's place does any good, and that's a hinge about `direction`.
type Lean { matched: Rotation, direction: Vector, passing: Passing }

fn Lean.new(home: Pose, center: Vector, pose: Pose, tolerance: Tolerance) -> Lean {
  matched = pose.turn.times(home.turn.inverse())
  arm = matched.rotate(home.at - center)
  start = Pose { turn: pose.turn, at: center + arm }

  // A cross product of the arm and the miss could be all rounding, and not square to the arm.
  along = arm.normalize() else Vector { x: 1.0, y: 0.0, z: 0.0 }
  [first, second] = square_directions(along)
  miss = pose.at - start.at
  direction = (second * miss.dot(first) - first * miss.dot(second)).normalize() else first
  axis = Line { point: center, direction }
  Lean { matched, direction, passing: Passing(start, axis, 0.0, pose, tolerance) }
}

fn Lean.position(self, angle: F64) -> Position {
  :rotation(Rotation.from_rotation_vector(@direction * angle).times(@matched))
}
