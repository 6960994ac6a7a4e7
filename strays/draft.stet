// Turns a joint that explains some of the samples into an answer. The joint is fitted to the kept
// samples alone, it keeps every sample that it can explain, and the others are given positions.
//
// A `Survey` says how near a trial joint passes to every sample. A `Draft` has positions for just
// the kept ones, and can still change. A `Split` is the measured answer.
import ../joints/fit { Fit, is_measured, measure }
import ../joints/joint { Joint, Kind, Position, amount_in, keeps_to }
import ../motion/geometry { Pose }
import ../motion/heading { Heading }
import ../motion/input { Tolerance, allowance }
import ../search/ball { is_seen_to_tilt }
import ../search/describe { Proposal, proposal_of, restated }
import ../search/plane { fits_plane }
import ../search/search { best_fit, fit_along }
import ../search/steps { has_short_steps, longest_step, step_orders }
import ./passing { Window }
import ./placing { least_squares_position, nearest_placing }
import ./split { Split, explains_kept }
import ./subsets { marked, only }

// Each new fit may explain a few more samples, which would call for another.
const max_fits = 2

// A joint, and the position of each sample that's kept so far. At least one is. If there's a
// heading, every new fit is held to it.
pub data Draft { joint: Joint, positions: List<Position?>, heading: Heading? }

// Takes a proposal that has a position for each kept sample.
fn Draft.new(kept: Proposal, is_kept: [Bool], heading: Heading?) -> Draft {
  var positions = List<Position?>.filled(is_kept.size, none)
  for rank, index in marked(is_kept) { positions[index] = kept.positions[rank] }
  Draft { joint: kept.joint, positions, heading }
}

// Returns the plain search's joint of this kind for the kept samples, if it finds one that fits.
pub fn fitted(
  kind: Kind,
  is_kept: [Bool],
  targets: [Pose],
  poses: [Pose],
  tolerance: Tolerance,
) -> Draft? {
  fit = best_fit(kind, only(targets, is_kept), only(poses, is_kept), tolerance)
  draft_if_within(fit, is_kept, none, tolerance)
}

// Like `fitted`, for the draft's own kind, kept samples and heading.
fn Draft.refitted(self, targets: [Pose], poses: [Pose], tolerance: Tolerance) -> Draft? {
  claim if result is some(draft) and @heading is some(way) {
    draft.heading == @heading and keeps_to(draft.joint, way)
  }

  is_kept = @is_kept()
  heading = @heading else return fitted(@joint.kind(), is_kept, targets, poses, tolerance)
  fit = try fit_along(heading, @kept(), only(targets, is_kept), only(poses, is_kept), tolerance)
  draft_if_within(fit, is_kept, heading, tolerance)
}

// Takes a fit to the kept samples alone.
fn draft_if_within(fit: Fit, is_kept: [Bool], heading: Heading?, tolerance: Tolerance) -> Draft? {
  if fit.is_within(tolerance) { Draft(proposal_of(fit), is_kept, heading) } else { none }
}

// Returns none unless a joint along the heading explains every sample that the split keeps. It may
// keep others too.
pub fn straighten_keeping_all(
  heading: Heading,
  split: Split,
  targets: [Pose],
  poses: [Pose],
  tolerance: Tolerance,
) -> Split? {
  claim if result is some(straight) {
    is_measured(straight.fit, poses)
      and explains_kept(straight, tolerance)
      and keeps_to(straight.fit.joint, heading)
  }

  leaning = Draft(proposal_of(split.kept()), split.is_kept, heading)
  var draft = try leaning.refitted(targets, poses, tolerance)
  if draft.keep_more(poses, tolerance) {
    return split_after_refit(draft, targets, poses, tolerance)
  }

  draft.split(targets, poses, tolerance)
}

// Fits the joint again to the kept samples, and keeps any others that it then explains. Returns
// none if the rules on steps or planes don't allow this joint for the kept samples. As in
// `best_fit`, it aims at the targets and measures against the poses.
pub fn split_after_refit(
  take rough: Draft,
  targets: [Pose],
  poses: [Pose],
  tolerance: Tolerance,
) -> Split? {
  claim if result is some(split) {
    is_measured(split.fit, poses) and explains_kept(split, tolerance)
  }

  claim if result is some(split) and rough.heading is some(heading) {
    keeps_to(split.fit.joint, heading)
  }

  var draft = rough
  for _ in 0..max_fits {
    draft = draft.refitted(targets, poses, tolerance) else break
    if not draft.keep_more(poses, tolerance) { return draft.split(targets, poses, tolerance) }
  }

  // The joint explains the kept samples, although a search from scratch didn't end with it.
  split_without_refit(draft, targets, poses, tolerance)
}

// Like `split_after_refit`, but leaves the joint where it is, and only moves its home.
pub fn split_without_refit(
  take rough: Draft,
  targets: [Pose],
  poses: [Pose],
  tolerance: Tolerance,
) -> Split? {
  claim if result is some(split) {
    is_measured(split.fit, poses) and explains_kept(split, tolerance)
  }

  claim if result is some(split) and rough.heading is some(heading) {
    keeps_to(split.fit.joint, heading)
  }

  var draft = rough
  _ = draft.keep_more(poses, tolerance)
  if not draft.is_allowed(targets, tolerance) { return none }
  proposal = try restated(draft.kept(), tolerance, draft.heading)
  Draft(proposal, draft.is_kept(), draft.heading).split(targets, poses, tolerance)
}

fn Draft.is_kept(self) -> List<Bool> { @positions.map(position => position is not none) }

fn Draft.kept(self) -> Proposal {
  Proposal { joint: @joint, positions: @positions.filter_map(position => position) }
}

fn Draft.is_allowed(self, targets: [Pose], tolerance: Tolerance) -> Bool {
  match @joint.geometry {
    :fixed | :sliding(_) | :hinged(_) => true
    :screw(axis, _) => step_orders(axis.direction, targets)
      .any(order => has_short_steps(@angles_in(order), tolerance))
    :ball(_) => {
      kept = only(targets, @is_kept())
      is_seen_to_tilt(kept, tolerance) or not fits_plane(kept, tolerance)
    }
  }
}

fn Draft.angles_in(self, order: [Int]) -> List<F64> {
  order.filter_map(index => @positions[index].map(position => amount_in(position)))
}

// Keeps each stray that the joint can explain, and returns whether there were any.
fn Draft.keep_more(edit self, poses: [Pose], tolerance: Tolerance) -> Bool {
  before = @is_kept()
  if @joint.geometry is :screw(axis, _) {
    // A sample that's kept can bring another within a step.
    orders = step_orders(axis.direction, poses)
    loop {
      earlier = @is_kept()
      for order in orders {
        if not has_short_steps(@angles_in(order), tolerance) { continue }
        @keep_between(order, poses, tolerance)
        @keep_between(order.reversed(), poses, tolerance)
      }

      if @is_kept() == earlier { break }
    }
  } else {
    for index, pose in poses {
      if not before[index] { @try_keeping(index, pose, Window.around(0.0), tolerance) }
    }
  }

  @is_kept() != before
}

// Keeps each stray that a screw can explain within a step of the kept samples on either side of it.
fn Draft.keep_between(edit self, order: [Int], poses: [Pose], tolerance: Tolerance) {
  step = longest_step(tolerance)
  var ahead = @angles_in(order).reversed(), last: F64? = none
  for index in order {
    if @positions[index] is not none {
      last = ahead.pop()
    } else if last is some(behind) {
      next = ahead.last() else behind
      window = Window { low: max(behind, next) - step, high: min(behind, next) + step }
      @try_keeping(index, poses[index], window, tolerance)
      if @positions[index] is some(position) { last = amount_in(position) }
    }
  }
}

fn Draft.try_keeping(edit self, index: Int, pose: Pose, window: Window, tolerance: Tolerance) {
  placing = nearest_placing(@joint, pose, window, tolerance)
  if placing.error <= allowance { @positions[index] = placing.position }
}

fn Draft.split(self, targets: [Pose], poses: [Pose], tolerance: Tolerance) -> Split {
  claim is_measured(result.fit, poses) and explains_kept(result, tolerance)
  claim identical(result.fit.joint, @joint)

  var positions = List<Position>(), near = 0.0
  for index, known in @positions {
    if known is some(position) { near = amount_in(position) }
    positions.push(known else least_squares_position(@joint, targets[index], near, tolerance))
  }

  // The residuals have the last word, whatever the search believed.
  fit = measure(@joint, positions, poses)
  is_kept = List.filled_by(poses.size, index => {
    @positions[index] is not none and fit.placements[index].residual.is_within(tolerance)
  })

  Split { fit, is_kept }
}
