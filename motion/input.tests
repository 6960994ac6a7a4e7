import random
import ../tests/helpers {
  carried_around, is_near, is_same_pose, on_still_base, random_pose, shifted, usual, xyz,
}

const at_rest = Sample { base: Pose.identity(), moving: Pose.identity() }

// Returns two samples, of which the second has this pose for one body or the other.
fn ending_with(pose: Pose, is_base: Bool) -> List<Sample> {
  [
    at_rest,
    if is_base { Sample { ..at_rest, base: pose } } else { Sample { ..at_rest, moving: pose } },
  ]
}

test "a relative pose doesn't depend on where the pair is" (seed: u32) {
  var rng = random.new(seed)
  pose = random_pose(edit rng)
  samples = carried_around(on_still_base([pose]), edit rng)
  expect is_same_pose(relative_poses(samples, usual)[0], pose, 1e-13)
}

test "map coordinates lose none of a relative pose's digits" (seed: u32) {
  var rng = random.new(seed)
  base = Pose { turn: random_pose(edit rng).turn, at: xyz(500_000.0, 5_400_000.0, 300.0) }
  moving = Pose { turn: random_pose(edit rng).turn, at: base.at + xyz(0.5, -0.25, 1.0) }
  pose = relative_poses([Sample { base, moving }], usual)[0]
  expect is_near(base.turn.rotate(pose.at), xyz(0.5, -0.25, 1.0), 1e-14)
}

test "a quaternion may have any length and either sign" {
  length = each(-3.0, 0.2, 1e-160, -3e-162, 5e-324, 1e200, F64.max_value())
  pose = Pose { turn: Rotation { parts: [0.0, 0.0, length, 0.0] }, at: xyz(1.0, 0.0, 0.0) }
  half_turn = Pose { ..pose, turn: Rotation { parts: [0.0, 0.0, 1.0, 0.0] } }
  expect is_same_pose(relative_poses(ending_with(pose, each(true, false)), usual)[1], half_turn)
}

expect relative_poses([], usual) fails :no_samples

test "a tolerance has to be a positive number" {
  bad = each(0.0, -1.0, 1e-70, 1e70, F64.nan(), F64.infinity())
  expect relative_poses([at_rest], Tolerance { ..usual, distance: bad }) fails :bad_tolerance
  expect relative_poses([at_rest], Tolerance { ..usual, angle: bad }) fails :bad_tolerance
}

test "a tolerance is accepted up to its limits, and no further" {
  tolerance = Tolerance { distance: each(1e-60, 1e60), angle: each(1e-14, 1e60) }
  expect relative_poses([at_rest], tolerance) succeeds
  expect relative_poses([at_rest], Tolerance {
    ..tolerance,
    distance: each(0.99e-60, 1.01e60),
  }) fails :bad_tolerance

  expect relative_poses([at_rest], Tolerance {
    ..tolerance,
    angle: each(0.99e-14, 1.01e60),
  }) fails :bad_tolerance
}

test "a bad position is refused, with its sample's index" {
  pose = shifted(xyz(0.0, each(F64.nan(), F64.infinity(), -1e61), 0.0))
  expect relative_poses(ending_with(pose, each(true, false)), usual) fails :bad_position(1)
}

test "a bad rotation is refused, with its sample's index" {
  turn = Rotation { parts: [0.0, each(0.0, F64.nan(), F64.infinity()), 0.0, 0.0] }
  pose = Pose { turn, at: xyz(0.0, 0.0, 0.0) }
  expect relative_poses(ending_with(pose, each(true, false)), usual) fails :bad_rotation(1)
}

test "a position whose rounding exceeds the tolerance is refused" {
  expect relative_poses(ending_with(shifted(xyz(1e10, 0.0, 0.0)), true), usual).size == 2
  samples = ending_with(shifted(xyz(1e12, 0.0, 0.0)), true)
  expect relative_poses(samples, usual) fails :too_far_for_tolerance(1)
}
