// Plain cases of a straightened answer.
import hinges { Finding, Fit, Pose, Sample, Tolerance, Vector, identify }
import math { pi }
import ./findings { is_at }
import ./helpers {
  is_near, on_still_base, origin, shifted, turned, usual, x_axis, xyz, y_axis, z_axis,
}
import ./straight_helpers { bolt, direction_of, door, expect_upright_door, is_along, slide }

fn leaning(degrees: F64) -> Vector {
  xyz(degrees.to_radians().cos(), degrees.to_radians().sin(), 0.0)
}

fn straight_fit(poses: [Pose]) -> Fit {
  :found(fit) =
    identify(on_still_base(poses), usual, straightened: true) else panic("it isn't found")
  fit
}

// Expects asking to make no difference.
fn unchanged(poses: [Pose], tolerance: Tolerance = usual) -> Text {
  finding = identify(on_still_base(poses), tolerance)
  expect identify(on_still_base(poses), tolerance, straightened: true) == finding
  :found(fit) | :too_slight(fit) = finding else return finding.name
  "{finding.name} {fit.joint.kind()}"
}

test "a drawer is straightened in either sense, and its home is fitted to suit" {
  sense = each(1.0, -1.0)
  fit = straight_fit(slide(xyz(0.02 * sense, 0.00004, 0.0)))
  expect fit.joint.kind() == :sliding and is_along(fit.joint, xyz(sense, 0.0, 0.0))
  expect is_near(fit.joint.home.at, y_axis * 0.0002) and is_at(fit, 10, 0.2)
  for (index, distance) in [(0, 0.0002), (5, 0.0), (10, 0.0002)] {
    expect fit.placements[index].residual.distance.is_near(distance, 1e-9)
  }
}

test "nothing is straightened unless that's asked for" {
  samples = on_still_base(slide(xyz(0.02, 0.00004, 0.0)))
  expect identify(samples, usual) is :found(fit)
    and fit.joint.geometry is :sliding(direction)
    and is_near(direction, xyz(0.999998, 0.002, 0.0), 1e-8)
  expect identify(samples, usual, straightened: false) == identify(samples, usual)
}

test "a door is straightened" { expect_upright_door(straight_fit(door())) }

test "a bolt of either hand is straightened, and keeps its whole turns" {
  wanted = each(0.001, -0.001)
  fit = straight_fit(bolt(wanted))
  expect fit.joint.geometry is :screw(_, pitch) and pitch.is_near(wanted, 0.00001)
  expect is_along(fit.joint, y_axis) and is_at(fit, 24, 12.0, 0.01)
}

test "a direction is straightened up to one degree from the axis" {
  expect is_along(straight_fit(slide(leaning(each(0.9, 1.0)) * 0.003)).joint, x_axis)
}

test "a direction that's over one degree from the axis is left as it is" {
  direction = each(leaning(1.0001), leaning(1.1), xyz(1.0, 0.014, 0.014))
  expect unchanged(slide(direction * 0.003)) == "found sliding"
}

test "a flagged joint, a fixed one, a ball and a nearest miss aren't straightened" {
  expect unchanged(slide(leaning(0.5) * 0.0008)) == "too_slight sliding"
  expect unchanged(slide(leaning(0.5) * 0.0001)) == "found fixed"

  tipped = turned(xyz(1.0, 2.0, 0.0), y_axis, 0.5).times(door()[0])
  expect unchanged(door() + [tipped]) == "found ball"

  var poses = door()
  poses[4].at.z += 0.3
  expect unchanged(poses) == "no_joint"
}

test "a joint is straightened to the base's own axes, and not the tracker's" {
  carry = shifted(xyz(3.0, 4.0, 5.0)).times(turned(origin, z_axis, pi / 2.0))
  samples =
    slide(xyz(0.02, 0.00004, 0.0)).map(pose => Sample { base: carry, moving: carry.times(pose) })
  expect identify(samples, usual, straightened: true) is :found(fit) and is_along(fit.joint, x_axis)
}

test "a joint is left as it is if no straight one fits" {
  expect unchanged(slide(leaning(0.5) * 0.1)) == "found sliding"
  expect unchanged(door(0.015)) == "found hinged"
  expect unchanged(bolt(), Tolerance { distance: 0.001, angle: 0.0001 }) == "found screw"
}

// The samples are just ten tolerances apart, and a little less than that along x.
test "a joint is left as it is if the straight one would be flagged" {
  expect unchanged(slide(leaning(0.9) * 0.001)) == "found sliding"
}

// Least squares would put the line so near to the long rest that the last sample was out.
test "a straight joint is shifted until the outlying samples fit too" {
  fit = straight_fit(List.filled(20, Pose.identity()) + [shifted(xyz(0.2, 0.0019, 0.0))])
  expect is_along(fit.joint, x_axis)
  expect fit.placements.all(placement => placement.residual.distance <= 0.001 * 1.000001)
}

// A movement is sizable once it's 1/e of the largest. The step back is just under that along the
// leaning direction, and just over it along x.
test "a straightened direction points the way that it did before" {
  poses = [origin, xyz(-0.01104, 0.0005, 0.0), xyz(0.03, 0.0009, 0.0)].map(at => shifted(at))
  expect identify(on_still_base(poses), usual) is :found(fit)
    and direction_of(fit.joint) is some(before)
    and before.x > 0.0
  straight = straight_fit(poses)
  expect is_along(straight.joint, x_axis) and is_at(straight, 1, -0.01104)
}

fn ask(call: fn([Sample], Tolerance) -> Finding fails hinges.InputError) -> Finding {
  call(on_still_base(door()), usual)
}

test "a program can pass identify as a function of two arguments" {
  expect ask(identify) == identify(on_still_base(door()), usual)
}
