// Chooses among the kinds of joint, and says how far the choice can be trusted.
import math { pi }
import ./joints/fit { Fit, amounts_in, closest, is_measured, is_nearest_miss }
import ./joints/joint { Joint, Kind, Position, heading_of, is_straightened }
import ./motion/geometry { Pose }
import ./motion/input { Tolerance, allowance }
import ./motion/screw_form { fixes_axis, fixes_turning_axis, has_turned_enough, is_ten_tolerances }
import ./search/describe { proposal_of }
import ./search/search { best_fit, fit_along }
import ./search/turning { least_tilt }

pub type Finding =
  // The simplest joint that's within the tolerances for every sample.
  | found(Fit)
  // The same, but the motion was too slight to fix the joint's axis, a ball's center or a screw's
  // hand of thread. More motion may show that those differ, or that the joint is of another kind.
  | too_slight(Fit)
  // No joint is within the tolerances. This is the nearest miss, whose residuals show which
  // samples are to blame.
  | no_joint(Fit)

pub spec fn Finding.fit(self) -> Fit {
  match self {
    :found(fit) | :too_slight(fit) | :no_joint(fit) => fit
  }
}

// The only change that asking for a straightened answer may make to a finding.
pub spec fn is_straightening(before: Finding, after: Finding) -> Bool {
  before is :found(leaning)
    and after is :found(straight)
    and is_straightened(leaning.joint, straight.joint)
}

// README.md's table of flags. The numbers are written out, and aren't shared with the code.
pub spec fn has_moved_enough(fit: Fit, poses: [Pose], tolerance: Tolerance) -> Bool {
  home = fit.joint.home.at
  range = range_of(fit)
  match fit.joint.geometry {
    :fixed => true
    :sliding(_) => is_ten_tolerances(range, tolerance.distance)
    :hinged(axis) => has_turned_enough(range, axis.distance_to(home), 0.0, tolerance)
    :screw(axis, pitch) => has_turned_enough(range, axis.distance_to(home), pitch, tolerance)
      and not is_all_half_turns(fit, tolerance)
    :ball(center) => has_turned_enough(least_tilt(poses), (home - center).length(), 0.0, tolerance)
  }
}

// Whether every position is within four angle tolerances of a whole number of half turns. A
// millionth over counts as rounding.
pub spec fn is_all_half_turns(fit: Fit, tolerance: Tolerance) -> Bool {
  every placement in fit.placements {
    angle = amount_of(placement.position)
    nearest = (angle / 3.141592653589793).round() * 3.141592653589793
    (angle - nearest).abs() <= 4.0 * tolerance.angle * 1.000001
  }
}

// The highest of the positions' distances or angles, less the lowest.
pub spec fn range_of(fit: Fit) -> F64 {
  amounts = fit.placements.map(placement => amount_of(placement.position))
  (amounts.max() else 0.0) - (amounts.min() else 0.0)
}

pub spec fn amount_of(position: Position) -> F64 {
  if position is :distance(amount) | :angle(amount) { amount } else { 0.0 }
}

// An axis is never trusted unless two of the samples are ten tolerances apart along the joint.
pub proof fn two_samples_fix_the_axis(fit: Fit, poses: [Pose], tolerance: Tolerance) {
  require fit.joint.kind() is :sliding | :hinged | :screw
  require fit.placements.size > 0 and has_moved_enough(fit, poses, tolerance)

  spec limit = if fit.joint.kind() == :sliding { tolerance.distance } else { tolerance.angle }
  claim any a in fit.placements, b in fit.placements {
    is_ten_tolerances(amount_of(a.position) - amount_of(b.position), limit)
  }

  counting_half_a_turn(range_of(fit), tolerance.angle)
  prove any a in fit.placements, b in fit.placements {
    identical(range_of(fit), amount_of(a.position) - amount_of(b.position))
  }
}

// With an angle tolerance of half a turn or more, every joint that turns is flagged.
pub proof fn no_turn_is_enough(fit: Fit, poses: [Pose], tolerance: Tolerance) {
  claim if tolerance.angle >= 3.141592653589793 and fit.joint.kind() is :hinged | :screw | :ball {
    not has_moved_enough(fit, poses, tolerance)
  }

  counting_half_a_turn(range_of(fit), tolerance.angle)
}

// What follows if a turn is ten tolerances even when it's counted as at most half a turn.
proof fn counting_half_a_turn(turn: F64, tolerance: F64) {
  claim if is_ten_tolerances(min(turn, 3.141592653589793), tolerance) {
    is_ten_tolerances(turn, tolerance) and tolerance < 3.141592653589793
  }
}

// Takes at least one pose. The targets are the same poses, snapped for the searches to aim at.
pub fn choose(targets: [Pose], poses: [Pose], tolerance: Tolerance) -> Finding {
  claim is_measured(result.fit(), poses)
  claim (result is :no_joint(_)) == not result.fit().is_within(tolerance)

  // Every kind that was passed over had been searched for, and hadn't fit.
  claim every kind: Kind {
    if result is :no_joint(_) or Int(kind) < Int(result.fit().joint.kind()) {
      not best_fit(kind, targets, poses, tolerance).is_within(tolerance)
    }
  }

  claim if result is :no_joint(miss) {
    is_nearest_miss(
      miss,
      Kind.all.map(kind => best_fit(kind, targets, poses, tolerance)),
      tolerance,
    )
  }

  claim if result is :found(fit) { has_moved_enough(fit, poses, tolerance) }
  claim if result is :too_slight(fit) { not has_moved_enough(fit, poses, tolerance) }

  var misses = List<Fit>()
  for kind in Kind.all {
    fit = best_fit(kind, targets, poses, tolerance)
    if fit.is_within(tolerance) {
      return if is_clear(fit, poses, tolerance) { :found(fit) } else { :too_slight(fit) }
    }

    misses.push(fit)
  }

  :no_joint(closest(misses, tolerance))
}

// Swaps an unflagged joint for one that's exactly along a nearby axis of the base, if that one fits
// and isn't flagged either.
pub fn straighten(
  finding: Finding,
  targets: [Pose],
  poses: [Pose],
  tolerance: Tolerance,
) -> Finding {
  claim identical(result, finding) or is_straightening(finding, result)
  claim identical(result, finding)
    or (result is :found(straight)
      and is_measured(straight, poses)
      and straight.is_within(tolerance)
      and has_moved_enough(straight, poses, tolerance))

  :found(fit) = finding else return finding
  heading = heading_of(fit.joint) else return finding
  straight = fit_along(heading, proposal_of(fit), targets, poses, tolerance) else return finding
  if straight.is_within(tolerance) and is_clear(straight, poses, tolerance) {
    :found(straight)
  } else {
    finding
  }
}

// Whether there was enough motion to fix the joint's geometry.
fn is_clear(fit: Fit, poses: [Pose], tolerance: Tolerance) -> Bool {
  claim result == has_moved_enough(fit, poses, tolerance)

  kind = fit.joint.kind()
  motion = match kind {
    :fixed => 0.0
    :sliding | :hinged | :screw => full_range(fit)
    // Turns about one axis would leave the center free to be anywhere along it.
    :ball => least_tilt(poses)
  }

  is_enough(motion, fit.joint, tolerance)
    and not (kind == :screw and fits_either_hand(fit, tolerance))
}

// The table of flags, for both calls. Takes a slide, a turn or a tilt, whichever the joint has.
pub fn is_enough(motion: F64, joint: Joint, tolerance: Tolerance) -> Bool {
  home = joint.home.at
  match joint.geometry {
    :fixed => true
    :sliding(_) => fixes_axis(motion, tolerance.distance)
    :hinged(axis) => fixes_turning_axis(motion, axis.distance_to(home), 0.0, tolerance)
    :screw(axis, pitch) => fixes_turning_axis(motion, axis.distance_to(home), pitch, tolerance)
    :ball(center) => fixes_turning_axis(motion, (home - center).length(), 0.0, tolerance)
  }
}

// Half a turn reaches the same rotation either way, so samples that are all half turns apart fit
// both hands of thread. Each position may be a tolerance from its sample, and each sample a
// tolerance from the truth, and so may the first, which the others are measured from.
pub fn fits_either_hand(screw: Fit, tolerance: Tolerance) -> Bool {
  claim result == is_all_half_turns(screw, tolerance)

  amounts_in(screw).all(angle => is_half_turns(angle, tolerance))
}

pub fn is_half_turns(angle: F64, tolerance: Tolerance) -> Bool {
  (angle - (angle / pi).round() * pi).abs() <= 4.0 * tolerance.angle * allowance
}

// Returns the range of the positions' distances or angles, however briefly they were reached.
pub fn full_range(fit: Fit) -> F64 {
  claim identical(result, range_of(fit))

  amounts = amounts_in(fit)
  (amounts.max() else panic("there is a sample")) - (amounts.min() else panic("there is a sample"))
}
