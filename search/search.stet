// Searches for the joint of one kind that explains the poses.
import /joints/fit { Fit, closest, measure }
import /joints/joint { Kind }
import /motion/geometry { Pose }
import /motion/input { Tolerance }
import ./ball { guess_ball }
import ./describe { describe_ball, describe_track }
import ./guesses { blind_guesses, guesses }
import ./snapping { snapped }
import ./solver { refine, refine_stiffly }
import ./track { TrackKind }

// Returns a joint of this kind that's within the tolerances if it finds one, and otherwise the
// closest that it came. Takes at least one pose.
pub fn best_fit(kind: Kind, poses: [Pose], tolerance: Tolerance) -> Fit {
  match kind {
    :fixed => best_track(:fixed, poses, tolerance)
    :sliding => best_track(:sliding, poses, tolerance)
    :hinged => best_track(:hinged, poses, tolerance)
    :screw => best_track(:screw, poses, tolerance)
    :ball => best_ball(poses, tolerance)
  }
}

fn best_track(kind: TrackKind, poses: [Pose], tolerance: Tolerance) -> Fit {
  targets = snapped(poses, tolerance)
  var misses = List<Fit>()
  for guess in guesses(kind, targets, tolerance) {
    proposal = describe_track(refine(guess, targets, tolerance)) else continue
    fit = measure(proposal.joint, proposal.positions, poses)
    if fit.is_within(tolerance) { return fit }
    misses.push(fit)
  }

  for guess in blind_guesses(kind, targets, tolerance) {
    estimate = refine_stiffly(guess, targets, tolerance) else continue
    proposal = describe_track(estimate) else continue
    fit = measure(proposal.joint, proposal.positions, poses)
    if fit.is_within(tolerance) { return fit }
  }

  closest(misses, tolerance)
}

fn best_ball(poses: [Pose], tolerance: Tolerance) -> Fit {
  targets = snapped(poses, tolerance)
  proposal = describe_ball(refine(guess_ball(targets, tolerance), targets, tolerance), targets)
  measure(proposal.joint, proposal.positions, poses)
}
