import ../joints/joint { Joint }
import ../motion/geometry { Pose }
import ./placing { Placing }

const allowed = StrayLimits { in_all: 16, in_a_row: 16 }

// The strays are every other sample from the first, and are off by `error` tolerances.
fn survey_of(count: Int, strays: Int, error: F64) -> Survey {
  placings = List.filled_by(count, index => Placing {
    position: :still,
    error: if index % 2 == 0 and index / 2 < strays { error } else { 0.0 },
  })

  Survey { joint: Joint { home: Pose.identity(), geometry: :fixed }, placings, heading: none }
}

test "a joint that's far from half of the samples isn't improved, unless they're few" {
  expect not is_worth_improving(survey_of(34, 17, 4.0), allowed)
  expect is_worth_improving(each(survey_of(34, 16, 4.0), survey_of(32, 16, 4.0)), allowed)
}

test "a long recording's miss is only improved if its far strays are within the limits" {
  expect not is_worth_improving(survey_of(601, 17, 16.0), allowed)
  expect is_worth_improving(each(survey_of(600, 17, 16.0), survey_of(601, 17, 15.0)), allowed)
}

// With a limit of 16, up to 16 + 2 + 8 strays are in reach.
test "a move that's out of reach of the limits has to explain one stray in twenty" {
  for (from, to, is_taken) in [(100, 95, true), (100, 96, false), (27, 26, true), (28, 27, false)] {
    expect is_worth_moving(survey_of(600, from, 2.0), survey_of(600, to, 2.0), allowed) == is_taken
  }
}

test "the draws stop at two misses that are alike, unless they're far off or nearly fit" {
  expect not is_worth_drawing_on(survey_of(600, 80, 2.0), survey_of(600, 70, 2.0), allowed)
  expect is_worth_drawing_on(survey_of(600, 80, 2.0), survey_of(600, 69, 2.0), allowed)
  expect is_worth_drawing_on(survey_of(600, 80, 2.0), survey_of(600, 80, 16.0), allowed)
  expect is_worth_drawing_on(survey_of(600, 26, 2.0), survey_of(600, 26, 2.0), allowed)
  expect not is_worth_drawing_on(survey_of(601, 26, 2.0), survey_of(601, 26, 2.0), allowed)
}

test "a long recording's miss is only refitted if it has hope and is in reach" {
  expect is_worth_refitting(each(survey_of(600, 80, 16.0), survey_of(601, 26, 2.0)), allowed)
  expect not is_worth_refitting(each(survey_of(601, 17, 16.0), survey_of(601, 27, 2.0)), allowed)
}
