// Searches for the joint of one kind that explains the most poses.
//
// Some handfuls of samples have no glitch among them, and their joints pass near the other true
// samples. So this draws handfuls, and climbs from the most promising of their joints. The draws
// are the same on every call.
import random
import ../joints/joint { Kind }
import ../motion/geometry { Pose }
import ../motion/heading { Heading }
import ../motion/input { Tolerance, allowance }
import ../search/describe { Proposal, restated }
import ../search/search { best_fit }
import ../search/steps { step_orders }
import ./climb { Trails, climbed, fewest_needed, is_better }
import ./giving_up { is_worth_drawing_on, is_worth_improving }
import ./limits { StrayLimits, are_within }
import ./split { Split }
import ./subsets { marked, thinned, unmarked }
import ./survey { Survey, Trial, core_size, far_error, hopeful_error, long_recording, near_error }

// Each round compares its trial joints on samples from all over, and on some that are still
// unexplained. If the body mostly rests, only those show how it moves.
data Round { spread_size: Size, focus_size: Size }

const rounds = [
  Round { spread_size: 96, focus_size: 0 },
  Round { spread_size: 96, focus_size: 32 },
  Round { spread_size: 8, focus_size: 96 },
]

const climbs_per_round = 3

// How many of its kept samples a joint is turned about, to get trials along a heading. A long
// recording gets just one, since each climb can take seconds.
const pivot_count = 8

// The fewest samples that fix a joint, and how many handfuls a round draws. Most of a screw's are
// spoiled by its whole turns.
table drawing(kind: Kind) -> (Size, Size) {
  :fixed              => (1, 20)
  :sliding or :hinged => (2, 20)
  :screw              => (2, 40)
  :ball               => (3, 20)
}

// `loss` is low if the trial is near many of a round's samples, and `hopes` marks those.
data Rating { trial: Trial, loss: F64, hopes: List<Bool> }

// Returns a survey that's within the limits if it finds one, and otherwise the one with the fewest
// strays. Either explains at least one pose.
pub fn best_survey(
  kind: Kind,
  poses: [Pose],
  tolerance: Tolerance,
  limits: StrayLimits,
) -> Survey? {
  var trails = Trails()
  best = try from_draws(kind, edit trails, poses, tolerance, limits)
  if best.meets(limits) { return best }
  from_scratch(best, edit trails, poses, tolerance, limits) else best
}

fn from_draws(
  kind: Kind,
  edit trails: Trails,
  poses: [Pose],
  tolerance: Tolerance,
  limits: StrayLimits,
) -> Survey? {
  indexes = List.filled_by(poses.size, index => index)
  var rng = random.new(1), best: Survey? = none
  for round in rounds {
    focus: List<Int> = if best is some(survey) { to_blame(survey, limits) } else { [] }
    probe = thinned(indexes, round.spread_size) + thinned(focus, round.focus_size)
    ratings = drawn_trials(kind, focus, poses, tolerance, edit rng)
      .map(trial => rated(trial, probe, poses, tolerance))

    for trial in most_promising(ratings) {
      survey = climbed(trial, edit trails, poses, tolerance, limits) else continue
      if survey.meets(limits) { return survey }
      if best is some(other) and not is_worth_drawing_on(survey, other, limits) {
        return if is_better(survey, other, limits) { survey } else { other }
      }

      if best is some(other) and not is_better(survey, other, limits) { continue }
      best = survey
    }
  }

  best
}

// Looks for a joint along the heading whose strays are within the limits. The split's joint has to
// be near the heading, so it takes the place of the draws.
pub fn survey_along(
  heading: Heading,
  split: Split,
  poses: [Pose],
  tolerance: Tolerance,
  limits: StrayLimits,
) -> Survey? {
  claim if result is some(survey) { survey.heading == some(heading) }

  count = if poses.size > long_recording { 1 } else { pivot_count }
  var trails = Trails()
  for pivot in thinned(marked(split.is_kept), count) {
    start = Survey(trial_along(heading, split, pivot, tolerance) else continue, poses, tolerance)

    // A fit to all of the nearby samples would draw every pivot to the same miss.
    is_member = fewest_needed(start, limits)
    joint = start.refitted(is_member, poses, tolerance).joint
    trial = Trial { joint, first: marked(is_member)[0], heading }
    survey = climbed(trial, edit trails, poses, tolerance, limits) else continue
    if survey.meets(limits) { return survey }
  }

  none
}

// Turns the split's joint to the heading, and leaves its pose for one sample as it was.
fn trial_along(heading: Heading, split: Split, first: Int, tolerance: Tolerance) -> Trial? {
  pivot = Proposal { joint: split.fit.joint, positions: [split.fit.placements[first].position] }
  straight = try restated(try restated(pivot, tolerance), tolerance, heading)
  Trial { joint: straight.joint, first, heading }
}

// Glitches that agree can lend one wrong joint all of the best ratings, so these have to differ.
fn most_promising(ratings: [Rating]) -> List<Trial> {
  var chosen = List<Rating>()
  for rating in ratings.sorted_by(rating => rating.loss) {
    if chosen.all(other => other.hopes != rating.hopes) { chosen.push(rating) }
  }

  chosen.first_items(climbs_per_round).map(rating => rating.trial)
}

// A climb only moves downhill. If the motion is faint, the plain search may still find a joint for
// the samples that a miss came near.
fn from_scratch(
  miss: Survey,
  edit trails: Trails,
  poses: [Pose],
  tolerance: Tolerance,
  limits: StrayLimits,
) -> Survey? {
  if not is_worth_improving(miss, limits) { return none }

  var sets: List<List<Bool>> = [miss.within(near_error)]
  sets.push_unique(fewest_needed(miss, limits))
  for is_member in sets {
    if not are_within(is_member, limits) { continue }
    trial = trial_for(miss.joint.kind(), thinned(marked(is_member), core_size), poses, tolerance)
      else continue
    survey = climbed(trial, edit trails, poses, tolerance, limits) else continue
    if survey.meets(limits) { return survey }
  }

  none
}

// Returns the strays that are in runs over the limit, or all of them if there are no such runs.
fn to_blame(survey: Survey, limits: StrayLimits) -> List<Int> {
  strays = unmarked(survey.is_kept())
  var in_long_runs = List<Int>()
  for rank in limits.in_a_row..strays.size {
    if strays[rank] - strays[rank - limits.in_a_row] == limits.in_a_row {
      in_long_runs.push(strays[rank - limits.in_a_row / 2])
    }
  }

  if in_long_runs.is_empty() { strays } else { in_long_runs }
}

fn drawn_trials(
  kind: Kind,
  focus: [Int],
  poses: [Pose],
  tolerance: Tolerance,
  edit rng: random.Rng,
) -> List<Trial> {
  given = List.filled_by(poses.size, index => index)
  var trials = List<Trial>(), drawn = Set<List<Int>>()
  (least_size, draws) = drawing(kind)
  for draw in 0..draws {
    // One or two more samples even out the errors.
    size = min(least_size + draw % 3, poses.size)

    // A screw's samples may be shuffled. Any true ones show its axis, if not its whole turns.
    handful = if draw % 2 == 1 and trials.last()?.joint.geometry is some(:screw(axis, _)) {
      draw_handful(kind, size, step_orders(axis.direction, poses)[1], focus, edit rng)
    } else {
      draw_handful(kind, size, given, focus, edit rng)
    }

    if drawn.has(handful) { continue }
    drawn.add(handful)
    trials.push(trial_for(kind, handful, poses, tolerance) else continue)
  }

  trials
}

// Returns a few indexes, in order. In most draws, one or two of them are from the focus.
fn draw_handful(
  kind: Kind,
  size: Size,
  order: [Int],
  focus: [Int],
  edit rng: random.Rng,
) -> List<Int> {
  var handful = rng.sample(focus, min(rng.below(3), min(size, focus.size))), pool = order

  // A screw's samples have to be within half a turn of each other, and it isn't known how far apart
  // in the order those are. So every scale gets some of the draws, and the smallest get the most.
  if kind == :screw {
    handful.truncate(1)
    middle = order.find_where(index => handful.has(index)) else rng.below(order.size)
    scale = (F64(order.size) / F64(size)).pow(rng.float().powi(2))
    width = (F64(size) * scale).to_int_clamped(size, order.size)
    start = (middle - width / 2).clamp(0, order.size - width)
    pool = order[start..start + width]
  }

  while handful.size < size { handful.push_unique(pool[rng.below(pool.size)]) }
  handful.sorted()
}

// Returns none if no joint is found for these samples. A few samples of a gentle ball may get none
// just because they fit a plane, so a ball's miss is worth a try too.
fn trial_for(kind: Kind, indexes: [Int], poses: [Pose], tolerance: Tolerance) -> Trial? {
  few = indexes.map(index => poses[index])
  fit = best_fit(kind, few, few, tolerance)
  if kind != :ball and not fit.is_within(tolerance) { return none }
  Trial { joint: fit.joint, first: indexes[0] }
}

fn rated(trial: Trial, probe: [Int], poses: [Pose], tolerance: Tolerance) -> Rating {
  // A screw's whole turns can only be followed through all of the samples.
  placings = if trial.joint.kind() == :screw {
    survey = Survey(trial, poses, tolerance)
    probe.map(index => survey.placings[index])
  } else {
    Survey(trial, probe.map(index => poses[index]), tolerance).placings
  }

  // The loss is rounded, so that ties stay ties.
  loss = placings.sum(placing => placing.error.clamp(1.0, far_error).ln())
  hopes = placings.map(placing => placing.error <= hopeful_error * allowance)
  Rating { trial, loss: (loss * 100.0).round(), hopes }
}
