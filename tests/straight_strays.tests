// Plain cases of a straightened answer with strays.
import hinges { Fit, Pose, StrayLimits, identify, identify_with_strays }
import ./findings { is_at }
import ./helpers { on_still_base, usual, with_lifted, x_axis, xyz }
import ./straight_helpers { bolt, door, expect_upright_door, is_along, slide }

fn straight_fit(poses: [Pose], in_all: Int, in_a_row: Int) -> (Fit, List<Int>) {
  limits = StrayLimits { in_all, in_a_row }
  answer = identify_with_strays(on_still_base(poses), usual, limits, straightened: true)
  :found(fit) = answer.finding else panic("it isn't found")
  (fit, answer.strays)
}

// Expects asking to make no difference.
fn unchanged(poses: [Pose], in_all: Int, in_a_row: Int) -> Text {
  (samples, limits) = (on_still_base(poses), StrayLimits { in_all, in_a_row })
  answer = identify_with_strays(samples, usual, limits)
  expect identify_with_strays(samples, usual, limits, straightened: true) == answer
  "{answer.finding.name} {answer.strays}"
}

test "a door with a stray is straightened" {
  (fit, strays) = straight_fit(with_lifted(door(), [4]), 1, 1)
  expect_upright_door(fit)
  expect strays == [4] and is_at(fit, 4, 0.4, 0.001)
  expect fit.placements[4].residual.distance.is_near(0.3, 0.001)
}

test "a nearest miss with strays isn't straightened" {
  expect unchanged(with_lifted(door(), [4]), 0, 0) == "no_joint [4]"
}

test "a stray doesn't pull a straightened joint, even if it's the first sample" {
  poses = each(slide(xyz(-0.02, 0.00004, 0.0)), door(), bolt())
  (fit, strays) = straight_fit(with_lifted(poses, [0]), 1, 1)
  :found(plain) =
    identify(on_still_base(poses[1..]), usual, straightened: true) else panic("it isn't found")
  expect strays == [0] and fit.joint == plain.joint and fit.placements[1..] == plain.placements
}

test "a joint is left as it is if a straight one would have too many strays" {
  expect unchanged(with_lifted(slide(xyz(0.1, 0.0009, 0.0)), [4]), 2, 2) == "found [4]"
}

test "a joint is left as it is if its motion doesn't last, or wouldn't once it was straight" {
  expect unchanged(slide(xyz(0.0012, 0.00001, 0.0)), 1, 1) == "too_slight []"
  expect unchanged(slide(xyz(0.00124985, 0.00002, 0.0)), 1, 1) == "found []"
}

// The drawer drifts by 0.0021 from end to end, and a straight line can take up 0.002.
test "a kept sample becomes a stray for a straight joint, but only within the limits" {
  poses = slide(xyz(0.02, 0.00021, 0.0))
  expect unchanged(poses, 0, 0) == "found []" and unchanged(poses, 1, 0) == "found []"

  (fit, strays) = straight_fit(poses, each(1, 3), 1)
  expect is_along(fit.joint, x_axis) and strays is [0 | 10]
  expect fit.placements[strays[0]].residual.distance.is_near(0.001155, 1e-9)
}

test "a straight joint's strays keep to the limit in a row" {
  poses = slide(xyz(0.02, 0.00024, 0.0))
  expect straight_fit(poses, 2, 1).1 == [0, 10]
  expect unchanged(with_lifted(poses, [1, 9]), 4, 1) == "found [1, 9]"
}
