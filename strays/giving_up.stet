// Decides when the search with strays gives up on a joint that misses the limits. That saves time,
// at the risk of missing a joint or leaving a rougher nearest miss.
//
// The search for one kind asks these, in this order:
// 1. `is_worth_improving`, before a climb starts its moves.
// 2. `is_worth_moving`, of each move that has fewer strays.
// 3. `is_worth_drawing_on`, after each climb that misses, but for the first.
// 4. `is_worth_improving` again, before the best miss is searched for from scratch.
// 5. `is_worth_refitting`, before the survey that it ended with is made an answer.
//
// They rest on the three facts about a survey that are at the end of this file.
import ./limits { StrayLimits, are_within, excess }
import ./survey { Survey, few_samples, hopeful_error, long_recording, near_error }

// Small shifts of a joint may explain this many more samples, and one more for every
// `limit_per_extra_reach` of the limit in all.
const reach = 8
const limit_per_extra_reach = 8

// Out of reach of the limits, a move has to explain one in this many of the strays.
const strays_per_gain = 20

// Two misses are alike if their strays differ by at most one in this many.
const strays_per_difference = 8

// No limits allow a joint that's far from half of the samples. In a long recording, the kinds that
// are passed over would otherwise take most of the time, as when a lid is mostly shut.
pub fn is_worth_improving(survey: Survey, limits: StrayLimits) -> Bool {
  count = survey.placings.size
  is_half_far = count > few_samples and 2 * survey.count_within(near_error) <= count
  not is_half_far and (not is_long(survey) or has_hope(survey, limits))
}

// A climb that's out of reach of the limits would otherwise creep on by a few samples a move.
pub fn is_worth_moving(from: Survey, to: Survey, limits: StrayLimits) -> Bool {
  is_in_reach(to, limits)
    or strays_per_gain * (from.stray_count() - to.stray_count()) >= from.stray_count()
}

// If two climbs passed near enough of the samples and missed about alike, the errors are to blame,
// and further climbs would only meet the same ones. A short recording that nearly fits still gets
// those.
pub fn is_worth_drawing_on(latest: Survey, best: Survey, limits: StrayLimits) -> Bool {
  difference = (latest.stray_count() - best.stray_count()).abs()
  strays_per_difference * difference > latest.stray_count() or [latest, best].any(miss => {
    not has_hope(miss, limits) or (not is_long(miss) and is_in_reach(miss, limits))
  })
}

// A fit to all of a long recording's kept samples is slow, and is wasted if it will still miss.
pub fn is_worth_refitting(survey: Survey, limits: StrayLimits) -> Bool {
  not is_long(survey) or (has_hope(survey, limits) and is_in_reach(survey, limits))
}

fn is_long(survey: Survey) -> Bool { survey.placings.size > long_recording }

// Whether the samples that are too far off to hope for are within the limits.
fn has_hope(survey: Survey, limits: StrayLimits) -> Bool {
  are_within(survey.within(hopeful_error), limits)
}

// Whether the strays are so few that small shifts of the joint may bring them within the limits.
fn is_in_reach(survey: Survey, limits: StrayLimits) -> Bool {
  in_all = limits.in_all + limits.in_all / limit_per_extra_reach
  excess(survey.is_kept(), StrayLimits { ..limits, in_all }) <= reach
}
