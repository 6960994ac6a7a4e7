// Measures how well a joint explains the poses. Every answer is judged here, whatever the search
// that proposed it believed.
import ../motion/geometry { Pose }
import ../motion/input { Tolerance, allowance }
import ./joint { Joint, Position, amount_in }

// How far a sample is from the joint's pose at that sample's position. `distance` is between the
// two places of the moving body's origin, and `angle` is that of the rotation between the poses.
pub data Residual { distance: F64, angle: F64 }

// Where a sample is within a joint, and what that leaves unexplained.
pub data Placement { position: Position, residual: Residual }

// A joint, with one placement for each sample, in the samples' order.
pub data Fit { joint: Joint, placements: List<Placement> }

// Returns the positions' distances or angles.
pub fn amounts_in(fit: Fit) -> List<F64> {
  fit.placements.map(placement => amount_in(placement.position))
}

// A residual that's over by less than a millionth of the tolerance counts as rounding.
pub fn Residual.is_within(self, tolerance: Tolerance) -> Bool {
  @distance <= tolerance.distance * allowance and @angle <= tolerance.angle * allowance
}

pub fn Fit.is_within(self, tolerance: Tolerance) -> Bool {
  @placements.all(placement => placement.residual.is_within(tolerance))
}

// A fit that's within one angle tolerance is within any that's wider.
pub proof fn wider_angle_fits(fit: Fit, narrow: Tolerance, wide: Tolerance) {
  require identical(narrow.distance, wide.distance) and narrow.angle <= wide.angle

  claim if fit.is_within(narrow) {
    every placement in fit.placements {
      placement.residual.distance <= wide.distance * 1.000001
        and placement.residual.angle <= wide.angle * 1.000001
    }
  }
}

// Each pose has one placement, in order, whose residual is the gap between that pose and where the
// joint puts the body at the placement's position.
pub spec fn is_measured(fit: Fit, poses: [Pose]) -> Bool {
  fit.placements.size == poses.size and every index, placement in fit.placements {
    fit.joint.pose_at(placement.position) is some(expected)
      and identical(placement.residual, residual_between(expected, poses[index]))
  }
}

// Takes a finite joint, and one finite position for each pose, of the sort that the joint has.
pub fn measure(joint: Joint, positions: [Position], poses: [Pose]) -> Fit {
  require positions.size == poses.size

  claim is_measured(result, poses) and identical(result.joint, joint)

  var placements = List<Placement>()
  for index, position in positions {
    expected = joint.pose_at(position) else panic("a search gave a position with no pose")
    placements.push(Placement { position, residual: residual_between(expected, poses[index]) })
  }

  Fit { joint, placements }
}

pub fn residual_between(a: Pose, b: Pose) -> Residual {
  Residual {
    distance: (a.at - b.at).length(),
    angle: a.turn.times(b.turn.inverse()).to_rotation_vector().length(),
  }
}

// Whether `miss` is the first of the fits whose worst residual is at most twice the best of them,
// give or take a millionth.
pub spec fn is_nearest_miss(miss: Fit, fits: [Fit], tolerance: Tolerance) -> Bool {
  worst = fits.map(fit => worst_residual(fit, tolerance))
  worst.min() is some(best) and any index in 0..fits.size {
    identical(miss, fits[index])
      and worst[index] <= 2.000002 * best
      and every earlier in 0..index { worst[earlier] > 2.000002 * best }
  }
}

// Returns the first fit whose worst residual is at most twice the best of them. A more elaborate
// joint nearly always gains a little, which says nothing about how the bodies are attached.
pub fn closest(fits: [Fit], tolerance: Tolerance) -> Fit {
  require not fits.is_empty()

  claim is_nearest_miss(result, fits, tolerance)

  worst = fits.map(fit => worst_residual(fit, tolerance))
  least = worst.min() else panic("there is a fit")
  fits[worst.find_where(miss => miss <= 2.0 * allowance * least) else panic("a residual is NaN")]
}

// Returns the largest residual, in tolerances.
pub fn worst_residual(fit: Fit, tolerance: Tolerance) -> F64 {
  claim every placement in fit.placements {
    not (placement.residual.distance / tolerance.distance > result)
      and not (placement.residual.angle / tolerance.angle > result)
  }

  claim result.is_nan() or result == 0.0 or any placement in fit.placements {
    result == placement.residual.distance / tolerance.distance
      or result == placement.residual.angle / tolerance.angle
  }

  var worst = 0.0
  for placement in fit.placements {
    Residual { distance, angle } = placement.residual
    worst = max(worst, max(distance / tolerance.distance, angle / tolerance.angle))
  }

  worst
}
