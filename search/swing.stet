// The model for a ball on a long arm, as the bowl that the body's origin swings in.
//
// On such an arm, a step of the center or the pivot alone throws every sample off. The bowl can be
// tipped and bent freely, even through flat to where the center is on the other side.
import ../motion/geometry { Pose, Vector, square_directions, tipped }
import ../motion/input { Tolerance }
import ./ball { Ball }
import ./bowl { Bowl }
import ./solver { Model, Slopes }
import ./twist { Twist }

// A bowl is always bent by enough to change an error by about this fraction of its tolerance. A
// flatter one would gain next to nothing, and its center would be far enough off to drown the
// distances in rounding.
const slightest_bend = 0.001

pub type Swing {
  // A point on the bowl, its normal there, and the same direction in the moving body's frame.
  point: Vector,
  normal: Vector,
  upright: Vector,
  // How far the center is along the normal, which may be negative.
  arm: F64,
  longest_arm: F64,
  tolerance: Tolerance,
}

// Returns none if the center would be at the first pose's origin, which gives no normal.
pub fn swing_in(bowl: Bowl, poses: [Pose], tolerance: Tolerance) -> Swing? {
  reach = tolerance.distance
    + (poses.map(pose => (pose.at - bowl.middle).length()).max() else panic("there is a pose"))
  longest_arm = reach * max(reach / tolerance.distance, 1.0 / tolerance.angle) / slightest_bend
  signed_arm = (1.0 / bowl.curvature).clamp(-longest_arm, longest_arm)
  center = bowl.middle + bowl.normal * signed_arm
  normal = try (center - poses[0].at).normalize()
  arm = poses.sum(pose => (center - pose.at).length()) / F64(poses.size)
  Swing {
    point: center - normal * arm,
    normal,
    upright: bowl.upright * signed_arm.sign(),
    arm,
    longest_arm: max(longest_arm, arm),
    tolerance,
  }
}

// Returns none unless the arm is longer than the origins spread, with room to spare for errors.
pub fn as_swing(ball: Ball, poses: [Pose], tolerance: Tolerance) -> Swing? {
  (middle, arm) = (poses[0].at, ball.pivot.length())
  room = 10.0 * tolerance.distance
  if poses.any(pose => (pose.at - middle).length() + room >= arm) { return none }

  normal = try (ball.center - middle).normalize()
  curvature = 1.0 / (ball.center - middle).length()
  swing_in(Bowl { middle, normal, curvature, upright: ball.pivot / arm }, poses, tolerance)
}

pub fn Swing.ball(self) -> Ball { Ball(@point + @normal * @arm, @upright * @arm, @tolerance) }

pub Swing is Model {
  fn freedom_count(self) -> Int { 3 }

  // Two parameters tip the normal, two tip the upright, one raises the bowl, and one flattens it by
  // a fraction of its curvature.
  fn parameter_count(self) -> Int { 6 }

  fn error(self, pose: Pose, coordinates: Vector) -> Twist { @ball().error(pose, coordinates) }

  fn coordinate_slopes(self, pose: Pose, coordinates: Vector, edit slopes: Slopes) {
    @ball().coordinate_slopes(pose, coordinates, edit slopes)
  }

  fn parameter_slopes(self, pose: Pose, coordinates: Vector, edit slopes: Slopes) {
    turn = @ball().corrected(pose, coordinates).turn
    for index, tip in square_directions(@normal) { slopes[3 + index] = Twist { shift: tip * @arm } }
    for index, tip in square_directions(@upright) {
      slopes[5 + index] = Twist { shift: turn.rotate(tip) * -@arm }
    }

    slopes[7] = Twist { shift: @normal * @tolerance.distance }
    slopes[8] = Twist { shift: (@normal - turn.rotate(@upright)) * @arm }
  }

  fn stepped(self, steps: [F64]) -> Swing {
    Swing {
      ..self,
      point: @point + @normal * (steps[4] * @tolerance.distance),
      normal: tipped(@normal, steps[0], steps[1]),
      upright: tipped(@upright, steps[2], steps[3]),
      arm: (@arm / (1.0 - steps[5])).clamp(-@longest_arm, @longest_arm),
    }
  }
}
