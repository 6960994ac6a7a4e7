// Works out again how well a joint explains its samples, for the tests.
import hinges { Fit, Joint, Pose, Position, Tolerance }
import ./helpers { screwed, shifted, turned }

pub fn plain_pose_at(joint: Joint, position: Position) -> Pose {
  motion = match (joint.geometry, position) {
    (:fixed, :still) => Pose.identity()
    (:sliding(direction), :distance(distance)) => shifted(direction * distance)
    (:hinged(axis), :angle(angle)) => turned(axis.point, axis.direction, angle)
    (:screw(axis, pitch), :angle(angle)) =>
      screwed(axis.point, axis.direction, angle, pitch * angle)
    (:ball(center), :rotation(turn)) => Pose { turn, at: center - turn.rotate(center) }
    else => panic("the position is for another joint")
  }

  motion.times(joint.home)
}

// The chord between two unit quaternions is twice the sine of a quarter of the angle.
pub fn plain_angle(a: Pose, b: Pose) -> F64 {
  var apart = 0.0, opposite = 0.0
  for index, part in a.turn.parts {
    apart += (part - b.turn.parts[index]).powi(2)
    opposite += (part + b.turn.parts[index]).powi(2)
  }

  4.0 * (min(apart, opposite).sqrt() / 2.0).asin()
}

// Returns how far a pose is from the joint at a position, as the larger error in tolerances.
pub fn error_at(fit: Fit, position: Position, pose: Pose, tolerance: Tolerance) -> F64 {
  reached = fit.joint.pose_at(position) else panic("the position suits the joint")
  angle = reached.turn.times(pose.turn.inverse()).to_rotation_vector().length()
  max((reached.at - pose.at).length() / tolerance.distance, angle / tolerance.angle)
}
