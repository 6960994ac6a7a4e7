import ../motion/geometry { Rotation }
import ../tests/helpers { origin, shifted, turned, usual, x_axis, xyz, z_axis }

test "each pose is compared with the joint at its own position" {
  joint = Joint { home: Pose.identity(), geometry: :sliding(x_axis) }
  poses = [shifted(xyz(1.0, 3.0, 4.0)), turned(origin, z_axis, -0.25)]
  [first, second] =
    measure(joint, [:distance(1.0), :distance(0.0)], poses).placements else panic("wrong count")
  expect first.residual == Residual { distance: 5.0, angle: 0.0 }
  expect second.residual.distance == 0.0 and second.residual.angle.is_near(0.25, 1e-15)
}

test "a quaternion and its negative are no angle apart" {
  negated = Pose { turn: Rotation { parts: [0.0, 0.0, 0.0, -1.0] }, at: origin }
  expect residual_between(Pose.identity(), negated).angle == 0.0
}

test "a residual has to be within both tolerances" {
  expect Residual { distance: 0.001, angle: 0.01 }.is_within(usual)
  expect not Residual { distance: each(0.00100001, F64.nan()), angle: 0.0 }.is_within(usual)
  expect not Residual { distance: 0.0, angle: each(0.0100001, F64.nan()) }.is_within(usual)
}

// Returns a fixed joint that misses a pose by this many tolerances in distance and in angle.
fn missing_by(distance: F64, angle: F64) -> Fit {
  pose = Pose {
    ..turned(origin, z_axis, angle * usual.angle),
    at: x_axis * (distance * usual.distance),
  }

  measure(
    Joint { home: Pose.identity(), geometry: :fixed },
    [:still, :still],
    [pose, Pose.identity()],
  )
}

test "the nearest miss is the first that's at most twice as bad as the best" {
  (too_far, twice) = each(
    (missing_by(20.01, 1.0), missing_by(20.0, 1.0)),
    (missing_by(1.0, 20.01), missing_by(1.0, 20.0)),
  )

  expect closest([too_far, twice, missing_by(10.0, 10.0), missing_by(15.0, 0.0)], usual) == twice
}
