// Works out how one rigid body is attached to another, from a series of their poses.
//
// Angles are in radians, and lengths are in whatever unit the poses use. Results are in the base
// body's frame, so it makes no difference if the two bodies move around together.

pub module

import math { pi }
import ./choice
import ./joints/fit
import ./joints/joint
import ./motion/geometry
import ./motion/input
import ./motion/screw_form
import ./motion/valid { has_fault, is_valid_input, is_valid_pose, is_valid_tolerance }
import ./search/snapping { snapped }
import ./strays/limits as stray_limits
import ./strays/subsets { unmarked }
import ./strays/verdict

pub type Vector = geometry.Vector
pub type Rotation = geometry.Rotation
pub type Pose = geometry.Pose
pub type Line = geometry.Line
pub type Sample = input.Sample
pub type Tolerance = input.Tolerance
pub type InputError = input.InputError
pub type Screw = screw_form.Screw
pub type ScrewForm = screw_form.ScrewForm
pub type Kind = joint.Kind
pub type Joint = joint.Joint
pub type Geometry = joint.Geometry
pub type Position = joint.Position
pub type Residual = fit.Residual
pub type Placement = fit.Placement
pub type Fit = fit.Fit
pub type Finding = choice.Finding
pub type StrayLimits = stray_limits.StrayLimits
pub type LimitError = stray_limits.LimitError

// `strays` has the indexes of the samples that the finding's joint doesn't explain, in order. If
// there's no joint, they're the nearest miss's, and break a limit.
pub data FindingWithStrays { finding: Finding, strays: List<Int> }

// Finds the first joint that explains every sample within the tolerances, in the order fixed,
// sliding, hinged, screw, ball. The first sample is at position zero.
//
// If `straightened` is true, an unflagged joint's direction that's at most a degree from the base's
// x, y or z axis is made exactly that, as long as the joint then still fits and isn't flagged.
pub fn identify(samples: [Sample], tolerance: Tolerance, straightened: Bool = false) -> Finding
    fails InputError {
  claim succeeds == is_valid_input(samples, tolerance)
  claim if fails error { has_fault(samples, tolerance, error) }
  claim if succeeds { result.fit().placements.size == samples.size }
  claim if succeeds {
    fit.is_measured(result.fit(), input.relative_poses(samples, tolerance))
  }

  // No sample of a joint that's given is out of tolerance by more than a millionth.
  claim if succeeds and result is not :no_joint(_) {
    every placement in result.fit().placements {
      placement.residual.distance <= tolerance.distance * 1.000001
        and placement.residual.angle <= tolerance.angle * 1.000001
    }
  }

  // A joint is flagged just if its motion was too slight.
  claim if succeeds and result is not :no_joint(_) {
    (result is :found(_))
      == choice.has_moved_enough(result.fit(), input.relative_poses(samples, tolerance), tolerance)
  }

  poses = input.relative_poses(samples, tolerance)
  (targets, capped) = for_searches(poses, samples, tolerance)
  var finding = choice.choose(targets, poses, capped)
  if straightened { finding = choice.straighten(finding, targets, poses, capped) }

  proof fit.wider_angle_fits(finding.fit(), capped, tolerance)
  proof choice.no_turn_is_enough(finding.fit(), poses, tolerance)
  proof choice.no_turn_is_enough(finding.fit(), poses, capped)
  finding
}

// Returns the targets that the searches aim at, and the tolerance that they work to. The targets
// are the samples' relative poses, snapped so that rounding doesn't steer a search.
fn for_searches(poses: [Pose], samples: [Sample], tolerance: Tolerance) -> (List<Pose>, Tolerance) {
  // No two rotations are over half a turn apart, so a wider tolerance would let nothing more fit.
  // It would only change how the searches weigh the angles, and can lead them astray.
  capped = Tolerance { ..tolerance, angle: min(tolerance.angle, pi) }
  (snapped(poses, input.place_rounding(samples), capped), capped)
}

// Every angle tolerance of half a turn or more gives the same answer, to the last bit.
pub proof fn half_a_turn_is_enough(samples: [Sample], distance: F64, angle: F64) {
  require angle >= 3.141592653589793

  claim if identify(samples, Tolerance { distance, angle }) returns wide
      and identify(samples, Tolerance { distance, angle: 3.141592653589793 }) returns half {
    identical(wide, half)
  }

  // That goes for a straightened answer too.
  claim if identify(samples, Tolerance { distance, angle }, true) returns wide
      and identify(samples, Tolerance { distance, angle: 3.141592653589793 }, true) returns half {
    identical(wide, half)
  }
}

// Like `identify`, but the joint may leave some samples unexplained, up to both of the limits. The
// first of the others is at position zero. A straightened joint has its own strays, within the same
// limits.
pub fn identify_with_strays(
  samples: [Sample],
  tolerance: Tolerance,
  limits: StrayLimits,
  straightened: Bool = false,
) -> FindingWithStrays fails InputError | LimitError {
  claim succeeds
    == (is_valid_input(samples, tolerance) and stray_limits.are_valid_limits(limits, samples.size))
  claim if fails InputError(error) { has_fault(samples, tolerance, error) }
  claim if not is_valid_input(samples, tolerance) { fails InputError }
  claim if succeeds {
    fit.is_measured(result.finding.fit(), input.relative_poses(samples, tolerance))
  }

  // The strays are samples, each listed once and in order.
  claim if succeeds {
    (every index in result.strays { 0 <= index < samples.size })
      and every rank in 1..result.strays.size { result.strays[rank - 1] < result.strays[rank] }
  }

  // No other sample is out of tolerance by more than a millionth.
  claim if succeeds {
    every index, placement in result.finding.fit().placements {
      result.strays.has(index)
        or (placement.residual.distance <= tolerance.distance * 1.000001
          and placement.residual.angle <= tolerance.angle * 1.000001)
    }
  }

  // A joint that's given never has too many strays, in all or in a row.
  claim if succeeds and result.finding is not :no_joint(_) {
    result.strays.size <= limits.in_all and every first in result.strays {
      any index in first..=first + limits.in_a_row { not result.strays.has(index) }
    }
  }

  poses = input.relative_poses(samples, tolerance)
  counted = stray_limits.checked_limits(limits, samples.size)
  (targets, capped) = for_searches(poses, samples, tolerance)
  var answer = verdict.choose(targets, poses, capped, counted)
  if straightened {
    answer = verdict.straighten(answer, targets, poses, capped, counted)
  }

  spec is_kept = answer.split().is_kept
  strays = unmarked(answer.split().is_kept)
  finding = answer.finding()

  // Without this step, the claim on the kept samples takes a long search.
  prove capped.angle * 1.000001 <= tolerance.angle * 1.000001

  prove if finding is not :no_joint(_) {
    every first in strays {
      any index in first..=first + counted.in_a_row { not strays.has(index) }
    }
  } by {
    prove every first in strays {
      any index in first..=first + counted.in_a_row { not strays.has(index) }
    } by {
      stray_limits.runs_are_short(is_kept, strays, counted.in_a_row, first)
    }
  }

  FindingWithStrays { finding, strays }
}

// Asking for a straightened answer changes nothing, or else gives an unflagged joint of the same
// kind an exact direction that's at most a degree from its own.
pub proof fn straightening_is_slight(samples: [Sample], tolerance: Tolerance) {
  claim if identify(samples, tolerance) returns plain
      and identify(samples, tolerance, straightened: true) returns asked {
    identical(plain, asked) or choice.is_straightening(plain, asked)
  }
}

// The same with strays, which only change if the joint is straightened.
pub proof fn straightening_with_strays_is_slight(
  samples: [Sample],
  tolerance: Tolerance,
  limits: StrayLimits,
) {
  claim if identify_with_strays(samples, tolerance, limits) returns plain
      and identify_with_strays(samples, tolerance, limits, straightened: true) returns asked {
    (identical(plain.finding, asked.finding) and plain.strays == asked.strays)
      or choice.is_straightening(plain.finding, asked.finding)
  }
}

// Returns the screw form of one rigid motion. It's flagged as if the body's origin started at the
// origin of the motion's frame, and it fails as a single sample would.
pub fn to_screw(motion: Pose, tolerance: Tolerance) -> ScrewForm fails InputError {
  claim succeeds == (is_valid_tolerance(tolerance) and is_valid_pose(motion, tolerance))
  claim if succeeds {
    screw_form.is_rightly_flagged(result, Vector.zero(), tolerance)
  }

  // The prover can't follow the sines and arctangents that lie between a motion and its screw.
  tested claim if succeeds {
    screw = result.even_if_slight()
    checked = input.relative_poses([Sample { base: Pose.identity(), moving: motion }], tolerance)
    screw_form.is_standard(screw) and screw_form.takes(screw, Pose.identity(), checked[0])
  }

  checked = input.relative_poses([Sample { base: Pose.identity(), moving: motion }], tolerance)
  screw_form.screw_form(checked[0], Vector.zero(), tolerance)
}

// Returns a screw for each sample, which takes the moving body there from where it was in the
// first sample. The first screw is therefore no motion at all.
pub fn to_screws(samples: [Sample], tolerance: Tolerance) -> List<ScrewForm> fails InputError {
  claim succeeds == is_valid_input(samples, tolerance)
  claim if fails error { has_fault(samples, tolerance, error) }
  claim if succeeds { result.size == samples.size }
  claim if succeeds {
    start = input.relative_poses(samples, tolerance)[0].at
    every form in result { screw_form.is_rightly_flagged(form, start, tolerance) }
  }

  tested claim if succeeds {
    poses = input.relative_poses(samples, tolerance)
    every index, form in result {
      screw = form.even_if_slight()
      screw_form.is_standard(screw) and screw_form.takes(screw, poses[0], poses[index])
    }
  }

  poses = input.relative_poses(samples, tolerance)
  from_start = poses[0].inverse()
  poses.map(pose => screw_form.screw_form(pose.times(from_start), poses[0].at, tolerance))
}
