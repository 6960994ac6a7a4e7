// Searches for the joint of one kind that explains the poses.
import ../joints/fit { Fit, is_measured, measure, worst_residual }
import ../joints/joint { Kind, keeps_to }
import ../motion/geometry { Pose }
import ../motion/heading { Heading }
import ../motion/input { Tolerance }
import ./ball { Ball, guess_ball }
import ./describe { Proposal, as_track, describe_ball, describe_track }
import ./faint { is_faint, outermost }
import ./gentle { find_gentle_ball }
import ./guesses { usual_guesses }
import ./plane { fits_plane }
import ./solver { Estimate, refine }
import ./stages { Stage }
import ./steps { skips_turns }
import ./track { Track, TrackKind }

const screening_count = 150

// Returns a joint of this kind that's within the tolerances if it finds one, and otherwise the
// closest that it came. Takes at least one pose.
//
// It aims at the targets, which are the snapped poses, and measures against the poses themselves.
pub fn best_fit(kind: Kind, targets: [Pose], poses: [Pose], tolerance: Tolerance) -> Fit {
  claim is_measured(result, poses) and result.joint.kind() == kind

  match kind {
    :fixed => best_track(:fixed, targets, poses, tolerance)
    :sliding => best_track(:sliding, targets, poses, tolerance)
    :hinged => best_track(:hinged, targets, poses, tolerance)
    :screw => best_track(:screw, targets, poses, tolerance)
    :ball => best_ball(targets, poses, tolerance)
  }
}

// Like `best_fit`, but starts from a slide, a hinge or a screw whose direction is near the heading,
// and gives one that's exactly along it. Returns none if that has no axis, or skips turns.
pub fn fit_along(
  heading: Heading,
  start: Proposal,
  targets: [Pose],
  poses: [Pose],
  tolerance: Tolerance,
) -> Fit? {
  claim if result is some(fit) {
    is_measured(fit, poses)
      and fit.joint.kind() == start.joint.kind()
      and keeps_to(fit.joint, heading)
  }

  guess = try as_track(start, tolerance, heading)
  estimate = refine(guess, targets, tolerance)
  if estimate.model.heading != some(heading) { panic("the solver left its heading") }
  measure_solved(guess.model.kind, estimate, poses, tolerance)
}

fn best_track(kind: TrackKind, targets: [Pose], poses: [Pose], tolerance: Tolerance) -> Fit {
  claim is_measured(result, poses) and result.joint.kind() == kind.joint

  // The solver is slow to converge on errors. If the outermost poses don't fit, nor do all of
  // them, and an unrefined guess is as good a miss as any.
  if kind != :fixed and poses.size > 4 * screening_count and is_faint(targets, tolerance) {
    outer = outermost(targets, screening_count)
    if not search_tracks(kind, outer, outer, tolerance).is_within(tolerance) {
      return unrefined(kind, targets, poses, tolerance)
    }
  }

  search_tracks(kind, targets, poses, tolerance)
}

fn search_tracks(kind: TrackKind, targets: [Pose], poses: [Pose], tolerance: Tolerance) -> Fit {
  claim is_measured(result, poses) and result.joint.kind() == kind.joint

  var misses = List<Fit>()
  for stage in Stage.all {
    for guess in stage.guesses(kind, targets, tolerance) {
      estimate = stage.solve(guess, targets, tolerance) else continue
      fit = measure_solved(kind, estimate, poses, tolerance) else continue
      if fit.is_within(tolerance) { return fit }
      if stage == :usual { misses.push(fit) }
    }
  }

  // There's no miss if the solver took every guess out of its kind, such as to a slide with no
  // axis.
  misses.min_by(miss => worst_residual(miss, tolerance))
    else unrefined(kind, targets, poses, tolerance)
}

fn unrefined(kind: TrackKind, targets: [Pose], poses: [Pose], tolerance: Tolerance) -> Fit {
  measure_track(kind, usual_guesses(kind, targets, tolerance)[0], poses)
    else panic("the first guess has an axis")
}

// Like `measure_track`, but returns none for a screw that only fits by turns that no sample shows.
fn measure_solved(
  kind: TrackKind,
  estimate: Estimate<Track>,
  poses: [Pose],
  tolerance: Tolerance,
) -> Fit? {
  require estimate.model.kind == kind

  claim if result is some(fit) { is_measured(fit, poses) and fit.joint.kind() == kind.joint }
  claim if result is some(fit) and estimate.model.heading is some(heading) {
    keeps_to(fit.joint, heading)
  }

  fit = try measure_track(kind, estimate, poses)
  if kind == :screw and fit.is_within(tolerance) and skips_turns(fit, tolerance) { return none }
  fit
}

fn measure_track(kind: TrackKind, estimate: Estimate<Track>, poses: [Pose]) -> Fit? {
  require estimate.model.kind == kind

  claim if result is some(fit) { is_measured(fit, poses) and fit.joint.kind() == kind.joint }
  claim if result is some(fit) and estimate.model.heading is some(heading) {
    keeps_to(fit.joint, heading)
  }

  proposal = try describe_track(estimate)
  measure(proposal.joint, proposal.positions, poses)
}

fn best_ball(targets: [Pose], poses: [Pose], tolerance: Tolerance) -> Fit {
  first = refine(guess_ball(targets, tolerance), targets, tolerance)
  fit = measure_ball(first, targets, poses)

  // The wider search would take a table for a distant ball.
  if fit.is_within(tolerance) or fits_plane(targets, tolerance) { return fit }
  gentle = find_gentle_ball(first.model, targets, tolerance) else return fit
  measure_ball(gentle, targets, poses)
}

fn measure_ball(estimate: Estimate<Ball>, targets: [Pose], poses: [Pose]) -> Fit {
  proposal = describe_ball(estimate, targets)
  measure(proposal.joint, proposal.positions, poses)
}
