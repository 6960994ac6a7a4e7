// Chooses among the kinds of joint, and says how far the choice can be trusted.
import math { pi }
import ./joints/fit { Fit, closest, is_measured }
import ./joints/joint { Kind }
import ./motion/geometry { Pose }
import ./motion/input { Tolerance }
import ./motion/screw_form { fixes_axis }
import ./search/search { best_fit }
import ./search/turning { least_tilt }

pub type Finding =
  // The simplest joint that's within the tolerances for every sample.
  | found(Fit)
  // The same, but the motion was too slight to fix the joint's axis, or a ball's center. More
  // motion may show that it's somewhere else, or that the joint is of another kind.
  | too_slight(Fit)
  // No joint is within the tolerances. This is the nearest miss, whose residuals show which
  // samples are to blame.
  | no_joint(Fit)

pub spec fn Finding.fit(self) -> Fit {
  match self {
    :found(fit) | :too_slight(fit) | :no_joint(fit) => fit
  }
}

// Takes at least one pose. The targets are the same poses, snapped for the searches to aim at.
pub fn choose(targets: [Pose], poses: [Pose], tolerance: Tolerance) -> Finding {
  claim is_measured(result.fit(), poses)
  claim (result is :no_joint(_)) == not result.fit().is_within(tolerance)

  // Every kind that was passed over had been searched for, and hadn't fit.
  claim every kind: Kind {
    if result is :no_joint(_) or Int(kind) < Int(result.fit().joint.kind()) {
      not best_fit(kind, targets, poses, tolerance).is_within(tolerance)
    }
  }

  var misses = List<Fit>()
  for kind in Kind.all {
    fit = best_fit(kind, targets, poses, tolerance)
    if fit.is_within(tolerance) {
      return if is_clear(fit, poses, tolerance) { :found(fit) } else { :too_slight(fit) }
    }

    misses.push(fit)
  }

  :no_joint(closest(misses, tolerance))
}

// Whether there was enough motion to fix the joint's geometry.
fn is_clear(fit: Fit, poses: [Pose], tolerance: Tolerance) -> Bool {
  match fit.joint.kind() {
    :fixed => true
    :sliding => fixes_axis(travel(fit), tolerance.distance)
    // No two rotations are more than half a turn apart, so further turns add nothing.
    :hinged | :screw => fixes_axis(min(travel(fit), pi), tolerance.angle)
    // Turns about one axis would leave the center free to be anywhere along it.
    :ball => fixes_axis(least_tilt(poses), tolerance.angle)
  }
}

// Returns the range of the positions' distances or angles, which includes home.
fn travel(fit: Fit) -> F64 {
  var lowest = 0.0, highest = 0.0
  for placement in fit.placements {
    :distance(amount) | :angle(amount) = placement.position else continue
    lowest = min(lowest, amount)
    highest = max(highest, amount)
  }

  highest - lowest
}
