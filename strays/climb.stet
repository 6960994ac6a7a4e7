// Improves a trial joint, by fitting it to the samples that it nearly explains.
import ../motion/geometry { Pose }
import ../motion/heading { Heading }
import ../motion/input { Tolerance }
import ./giving_up { is_worth_improving, is_worth_moving }
import ./limits { StrayLimits, are_within, excess, stray_count }
import ./subsets { unmarked }
import ./survey { Survey, Trial, few_samples, hopeful_error, near_error }

// A climb that's going anywhere needs fewer steps than these.
const max_spreads = 30
const max_moves = 16

// A joint is still spreading if it comes near over one more sample for every this many.
const near_per_spread = 20

// How many of the nearest strays are each tried alone.
const single_count = 3

// Where a search's climbs have ended, by the sets of samples that they began their moves with.
pub type Trails = Map<List<List<Bool>>, Survey>

spec fn all_have_heading(trails: Trails, heading: Heading?) -> Bool {
  every _, end in trails { end.heading == heading }
}

// Returns none if it ends with a joint that explains nothing.
pub fn climbed(
  trial: Trial,
  edit trails: Trails,
  poses: [Pose],
  tolerance: Tolerance,
  limits: StrayLimits,
) -> Survey? {
  claim if all_have_heading(old trails, trial.heading) {
    all_have_heading(trails, trial.heading)
      and if result is some(end) { end.heading == trial.heading }
  }

  start = Survey(trial, poses, tolerance)
  var best = spread(start, poses, tolerance)

  // Samples that are barely out can spoil a joint that was good already.
  if is_better(start, best, limits) { best = start }
  if best.kept_count() == 0 { return none }
  if not is_worth_improving(best, limits) { return best }

  // Many trials spread to the same joint, and would make the same moves from there.
  trail = member_sets(best, limits)
  if poses.size > few_samples and trails.get(trail) is some(end) { return copy end }

  var tried = Set<List<Bool>>()
  for _ in 0..max_moves {
    invariant best.heading == trial.heading

    best = next_move(best, edit tried, poses, tolerance, limits) else break
  }

  trails[trail] = best
  best
}

// Whether a survey is within the limits while the other isn't, or else has fewer strays.
pub fn is_better(survey: Survey, other: Survey, limits: StrayLimits) -> Bool {
  rank(survey, limits) < rank(other, limits)
}

fn rank(survey: Survey, limits: StrayLimits) -> (Bool, Int) {
  is_kept = survey.is_kept()
  (not are_within(is_kept, limits), stray_count(is_kept))
}

// A joint holds for some way past the samples that it was fitted to, so each fit reaches further.
fn spread(take start: Survey, poses: [Pose], tolerance: Tolerance) -> Survey {
  claim result.heading == start.heading

  var survey = start
  for _ in 0..max_spreads {
    before = survey.count_within(near_error)
    if before == 0 { break }
    var next = survey.refitted(survey.within(near_error), poses, tolerance)

    // The nearest samples that are left may be too far off for that, if they're sparse.
    if not has_spread(next, before)
        and next.count_within(hopeful_error) > next.count_within(near_error) {
      wider = next.refitted(next.within(hopeful_error), poses, tolerance)
      if wider.count_within(near_error) > next.count_within(near_error) { next = wider }
    }

    if next.kept_count() == 0 { break }
    survey = next
    if not has_spread(survey, before) { break }
  }

  survey
}

fn has_spread(survey: Survey, before: Int) -> Bool {
  survey.count_within(near_error) > before + before / near_per_spread
}

// Returns the first better survey that one of the sets of samples leads to.
fn next_move(
  survey: Survey,
  edit tried: Set<List<Bool>>,
  poses: [Pose],
  tolerance: Tolerance,
  limits: StrayLimits,
) -> Survey? {
  claim if result is some(next) { next.heading == survey.heading }

  for is_member in member_sets(survey, limits) {
    if tried.has(is_member) or not is_member.has(true) { continue }
    tried.add(is_member)
    next = survey.refitted(is_member, poses, tolerance)
    if is_better(next, survey, limits) and is_worth_moving(survey, next, limits) { return next }
  }

  none
}

// Returns sets of samples that a nearby joint might explain, with the boldest first.
fn member_sets(survey: Survey, limits: StrayLimits) -> List<List<Bool>> {
  is_kept = survey.is_kept()
  if not is_kept.has(false) { return [] }

  var sets = [near_error, 2.0, 1.5, 1.2, 1.0].map(limit => survey.within(limit))
  if not are_within(is_kept, limits) { sets.push(fewest_needed(survey, limits)) }

  // A single sample a move wouldn't get there.
  if excess(is_kept, limits) > max_moves { return sets }

  for index in survey.nearest_first(unmarked(is_kept)).first_items(single_count) {
    var is_member = copy is_kept
    is_member[index] = true
    sets.push(is_member)
  }

  sets
}

// Leaves out as many samples as the limits allow, starting with the furthest.
pub fn fewest_needed(survey: Survey, limits: StrayLimits) -> List<Bool> {
  count = survey.placings.size
  var is_member = List.filled(count, true), left_out = 0

  // Each run of samples that are left out has its length at both of its ends. Sample 0 is at 1.
  var runs = List.filled(count + 2, 0)
  for index in reverse survey.nearest_first(List.filled_by(count, index => index)) {
    if left_out == limits.in_all { break }
    (before, after) = (runs[index], runs[index + 2])
    length = before + 1 + after
    if length > limits.in_a_row { continue }
    runs[index + 1 - before] = length
    runs[index + 1 + after] = length
    is_member[index] = false
    left_out += 1
  }

  is_member
}
