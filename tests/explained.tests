// Works out again how well a joint explains its samples, for the tests.
import hinges { Finding, Fit, Joint, Pose, Position, Sample, Tolerance }
import math { pi }
import ./findings { fit_of }
import ./helpers { screwed, shifted, turned }

pub fn plain_pose_at(joint: Joint, position: Position) -> Pose {
  motion = match (joint.geometry, position) {
    (:fixed, :still) => Pose.identity()
    (:sliding(direction), :distance(distance)) => shifted(direction * distance)
    (:hinged(axis), :angle(angle)) => turned(axis.point, axis.direction, angle)
    (:screw(axis, pitch), :angle(angle)) =>
      screwed(axis.point, axis.direction, angle, pitch * angle)
    (:ball(center), :rotation(turn)) => Pose { turn, at: center - turn.rotate(center) }
    else => panic("the position is for another joint")
  }

  motion.times(joint.home)
}

// The chord between two unit quaternions is twice the sine of a quarter of the angle.
pub fn plain_angle(a: Pose, b: Pose) -> F64 {
  var apart = 0.0, opposite = 0.0
  for index, part in a.turn.parts {
    apart += (part - b.turn.parts[index]).powi(2)
    opposite += (part + b.turn.parts[index]).powi(2)
  }

  4.0 * (min(apart, opposite).sqrt() / 2.0).asin()
}

// Returns how far a pose is from the joint at a position, as the larger error in tolerances.
fn error_at(fit: Fit, position: Position, pose: Pose, tolerance: Tolerance) -> F64 {
  reached = fit.joint.pose_at(position) else panic("the position suits the joint")
  angle = reached.turn.times(pose.turn.inverse()).to_rotation_vector().length()
  max((reached.at - pose.at).length() / tolerance.distance, angle / tolerance.angle)
}

// Expects true residuals, the first kept sample at zero, and just the strays out of tolerance.
pub fn expect_explained(finding: Finding, strays: [Int], samples: [Sample], tolerance: Tolerance) {
  fit = fit_of(finding)
  var last_kept: F64? = none
  for index, sample in samples {
    placement = fit.placements[index]
    predicted = plain_pose_at(fit.joint, placement.position)
    expect placement.residual.distance.is_near((predicted.at - sample.moving.at).length(), 1e-9)
    expect placement.residual.angle.is_near(plain_angle(predicted, sample.moving), 1e-9)
    expect (error_at(fit, placement.position, sample.moving, tolerance) > 1.000001)
      == strays.has(index)

    :distance(amount) | :angle(amount) = placement.position else continue
    if not strays.has(index) {
      if last_kept is none { expect amount == 0.0 }
      last_kept = amount
    } else if placement.position is :angle(angle) {
      expect (angle - (last_kept else 0.0)).abs() <= pi * 1.000001

      // The position is the least-squares one, so any that fits would be next to it.
      for step in -100..=100 {
        nearby = angle + 0.02 * F64(step) * tolerance.angle
        expect error_at(fit, :angle(nearby), sample.moving, tolerance) > 1.0
      }
    }
  }
}
