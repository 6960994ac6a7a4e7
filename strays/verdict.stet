// Chooses among the kinds of joint when some of the samples may be strays.
import ../choice { Finding, is_straightening }
import ../joints/fit { is_measured }
import ../joints/joint { Kind, heading_of, keeps_to }
import ../motion/geometry { Pose }
import ../motion/heading { Heading }
import ../motion/input { Tolerance }
import ../search/search { best_fit }
import ./consensus { best_survey, survey_along }
import ./draft { fitted, split_after_refit, split_without_refit, straighten_keeping_all }
import ./flags { is_clear }
import ./giving_up { is_worth_refitting }
import ./limits { StrayLimits, are_within, stray_count }
import ./screening { must_have_strays }
import ./split { Split, explains_kept }

// A `Finding` whose joint comes with its kept samples.
pub type Verdict = found(Split) | too_slight(Split) | no_joint(Split)

pub fn Verdict.split(self) -> read Split {
  match self {
    :found(split) | :too_slight(split) | :no_joint(split) => split
  }
}

pub fn Verdict.finding(take self) -> Finding {
  claim identical(result.fit(), @split().fit)
  claim (result is :found(_)) == (self is :found(_))
  claim (result is :no_joint(_)) == (self is :no_joint(_))

  match take self {
    :found(split) => :found(split.fit)
    :too_slight(split) => :too_slight(split.fit)
    :no_joint(split) => :no_joint(split.fit)
  }
}

// Takes limits that were checked. The targets are the same poses, snapped for the searches to aim
// at.
pub fn choose(
  targets: [Pose],
  poses: [Pose],
  tolerance: Tolerance,
  limits: StrayLimits,
) -> Verdict {
  spec chosen = result.split()

  claim is_measured(chosen.fit, poses) and explains_kept(chosen, tolerance)
  claim (result is :no_joint(_)) == not are_within(chosen.is_kept, limits)
  claim if result is not :no_joint(_) {
    (result is :found(_)) == is_clear(chosen, targets, tolerance, limits)
  }

  // Every kind that was passed over had been searched for, and had too many strays.
  claim every other: Kind {
    if result is :no_joint(_) or Int(other) < Int(chosen.fit.joint.kind()) {
      not (best_split(other, targets, poses, tolerance, limits) is some(split)
        and are_within(split.is_kept, limits))
    }
  }

  var misses = List<Split>()
  for kind in Kind.all {
    first = best_split(kind, targets, poses, tolerance, limits) else continue
    if are_within(first.is_kept, limits) {
      split = simplified(first, targets, poses, tolerance, limits)

      // A ball's lasting tilt comes from a search, which rounding mustn't steer either.
      if is_clear(split, targets, tolerance, limits) { return :found(split) }
      return :too_slight(split)
    }

    misses.push(first)
  }

  :no_joint(nearest_miss(misses))
}

// Swaps an unflagged joint for one that's exactly along a nearby axis of the base, if that one's
// strays are within the limits and it isn't flagged either.
pub fn straighten(
  verdict: Verdict,
  targets: [Pose],
  poses: [Pose],
  tolerance: Tolerance,
  limits: StrayLimits,
) -> Verdict {
  claim identical(result, verdict) or is_straightening(verdict.finding(), result.finding())
  claim identical(result, verdict)
    or (result is :found(straight)
      and is_measured(straight.fit, poses)
      and explains_kept(straight, tolerance)
      and are_within(straight.is_kept, limits)
      and is_clear(straight, targets, tolerance, limits))

  :found(leaning) = verdict else return verdict
  heading = heading_of(leaning.fit.joint) else return verdict
  along = split_along(heading, leaning, targets, poses, tolerance, limits) else return verdict
  straight = of_kind(leaning.fit.joint.kind(), along)
  if are_within(straight.is_kept, limits) and is_clear(straight, targets, tolerance, limits) {
    :found(straight)
  } else {
    verdict
  }
}

// A kept sample only becomes a stray if no joint along the heading is found that explains them all.
fn split_along(
  heading: Heading,
  split: Split,
  targets: [Pose],
  poses: [Pose],
  tolerance: Tolerance,
  limits: StrayLimits,
) -> Split? {
  claim if result is some(straight) {
    is_measured(straight.fit, poses)
      and explains_kept(straight, tolerance)
      and keeps_to(straight.fit.joint, heading)
  }

  if straighten_keeping_all(heading, split, targets, poses, tolerance) is some(straight) {
    return straight
  }

  survey = try survey_along(heading, split, targets, tolerance, limits)
  split_after_refit(survey.draft(), targets, poses, tolerance)
}

// Returns a joint of this kind whose strays are within the limits if it finds one, and otherwise
// the one with the fewest.
fn best_split(
  kind: Kind,
  targets: [Pose],
  poses: [Pose],
  tolerance: Tolerance,
  limits: StrayLimits,
) -> Split? {
  claim if result is some(split) {
    is_measured(split.fit, poses)
      and explains_kept(split, tolerance)
      and split.fit.joint.kind() == kind
  }

  // The plain search's joint is given whenever it fits, unless screening ruled that out.
  spec plain = best_fit(kind, targets, poses, tolerance)
  claim if targets.size <= 600 and plain.is_within(tolerance) {
    result is some(split) and identical(split.fit, plain) and every kept in split.is_kept { kept }
  }

  survey = best_survey(kind, targets, tolerance, limits)
  if not (survey is some(known) and must_have_strays(known, targets, tolerance, limits)) {
    whole = best_fit(kind, targets, poses, tolerance)
    if whole.is_within(tolerance) {
      return Split { fit: whole, is_kept: List.filled(poses.size, true) }
    }
  }

  rough = try survey
  split = if is_worth_refitting(rough, limits) {
    split_after_refit(rough.draft(), targets, poses, tolerance)
  } else {
    split_without_refit(rough.draft(), targets, poses, tolerance)
  }

  of_kind(kind, try split)
}

fn of_kind(kind: Kind, take split: Split) -> Split {
  if split.fit.joint.kind() != kind { panic("a search left its kind") }
  split
}

// The search for a simpler kind may have missed just for not knowing which samples to keep.
fn simplified(
  split: Split,
  targets: [Pose],
  poses: [Pose],
  tolerance: Tolerance,
  limits: StrayLimits,
) -> Split {
  claim identical(result, split)
    or (is_measured(result.fit, poses)
      and explains_kept(result, tolerance)
      and are_within(result.is_kept, limits)
      and Int(result.fit.joint.kind()) < Int(split.fit.joint.kind()))

  if stray_count(split.is_kept) == 0 { return split }

  for kind in Kind.all {
    if Int(kind) >= Int(split.fit.joint.kind()) { break }
    draft = fitted(kind, split.is_kept, targets, poses, tolerance) else continue
    simpler = of_kind(kind, split_after_refit(draft, targets, poses, tolerance) else continue)
    if are_within(simpler.is_kept, limits) { return simpler }
  }

  split
}

// Returns the first miss that has at most twice as many strays as the fewest.
fn nearest_miss(misses: [Split]) -> Split {
  claim any index, miss in misses {
    identical(result, miss)
      and (every other in misses { stray_count(miss.is_kept) <= 2 * stray_count(other.is_kept) })
      and every earlier in misses[..index] {
        any other in misses {
          stray_count(earlier.is_kept) > 2 * stray_count(other.is_kept)
        }
      }
  }

  counts = misses.map(miss => stray_count(miss.is_kept))
  fewest = counts.min() else panic("a fixed joint explains any one sample")
  misses[counts.find_where(count => count <= 2 * fewest) else panic("the fewest is among them")]
}
