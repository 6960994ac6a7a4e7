// The model for a body that only slides in one plane and turns about that plane's normal. It isn't
// a joint, but a distant enough ball would imitate it.
import ../motion/geometry { Pose, Vector, square_directions, tipped, turn_between }
import ../motion/input { Tolerance }
import ./bowl { guess_bowls }
import ./solver { Model, Slopes, first_to_fit }
import ./twist { Twist }

// Rounded measurements put many of a table's errors exactly on a tolerance, and the solver can then
// stall a few millionths short. Without this much room, that table would be taken for a ball.
const leeway = 1.00001

// The nearest pose in a plane is known outright, so the samples need no coordinates.
type Plane {
  point: Vector,
  // The normal in the base's frame, and the same direction in the moving body's.
  normal: Vector,
  upright: Vector,
  // How far one unit of the solver's step moves the plane.
  step_length: F64,
}

// Whether every pose is within both tolerances of motion in one plane.
pub fn fits_plane(poses: [Pose], tolerance: Tolerance) -> Bool {
  planes = guess_bowls(:flat, poses, tolerance).map(bowl => Plane {
    point: bowl.middle,
    normal: bowl.normal.normalize() else bowl.upright,
    upright: bowl.upright,
    step_length: tolerance.distance,
  })

  limits = Tolerance { distance: tolerance.distance * leeway, angle: tolerance.angle * leeway }
  first_to_fit(planes, poses, limits, (_, _) => Vector.zero()) is not none
}

Plane is Model {
  fn freedom_count(self) -> Int { 0 }

  // Two parameters tip the normal, two tip the upright, and one raises the plane.
  fn parameter_count(self) -> Int { 5 }

  fn error(self, pose: Pose, _coordinates: Vector) -> Twist {
    Twist {
      turn: turn_between(pose.turn.rotate(@upright), @normal),
      shift: @normal * (@point - pose.at).dot(@normal),
    }
  }

  fn coordinate_slopes(self, _pose: Pose, _coordinates: Vector, edit _slopes: Slopes) {}

  // These leave out what only changes an error's direction, which costs nothing.
  fn parameter_slopes(self, pose: Pose, _coordinates: Vector, edit slopes: Slopes) {
    for index, tip in square_directions(@normal) {
      slopes[index] = Twist {
        turn: @normal.cross(tip),
        shift: @normal * (@point - pose.at).dot(tip),
      }
    }

    for index, tip in square_directions(@upright) {
      slopes[2 + index] = Twist { turn: pose.turn.rotate(tip.cross(@upright)) }
    }

    slopes[4] = Twist { shift: @normal * @step_length }
  }

  fn stepped(self, steps: [F64]) -> Plane {
    Plane {
      ..self,
      point: @point + @normal * (steps[4] * @step_length),
      normal: tipped(@normal, steps[0], steps[1]),
      upright: tipped(@upright, steps[2], steps[3]),
    }
  }
}
