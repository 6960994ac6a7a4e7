import ../tests/helpers { is_near, origin, turned, xyz }

fn are_near(a: [F64], b: [F64]) -> Bool {
  a.size == b.size
    and List.filled_by(a.size, index => a[index] - b[index]).all(gap => gap.abs() < 1e-9)
}

test "the axis and the angles of turns about one direction" {
  direction = xyz(0.0, 0.6, 0.8)
  poses = [1.0, 1.5, 0.0, 5.0].map(angle => turned(origin, direction, angle))
  expect is_near(steadiest_direction(poses), direction)
  expect are_near(angles_about(direction, poses), [0.0, 0.5, -1.0, 4.0 - tau])
}

expect are_near(unwrapped([0.0, 3.0, 6.0 - tau, 8.0 - tau, 5.5 - tau]), [0.0, 3.0, 6.0, 8.0, 5.5])
expect are_near(unwrapped_by_height([0.0, 6.0 - tau, 3.0], [0.0, 2.0, 1.0]), [0.0, 6.0, 3.0])

test "only a step that's within the errors of half a turn is counted both ways" {
  expect windings([0.0, 3.1], [0.0, 1.0], 0.01) == [[0.0, 3.1]]
  expect windings([0.0, 3.13], [0.0, 1.0], 0.01) == [[0.0, 3.13], [0.0, 3.13 - tau]]
}

test "half a turn counts as forward, however it's rounded" {
  expect are_near(unwrapped([0.0, each(pi, -pi) + each(-1e-12, 0.0, 1e-12)]), [0.0, pi])
}

test "only a turn about a second direction is a tilt" {
  poses = [0.0, 1.0, 2.0, 3.0].map(angle => turned(origin, xyz(0.0, 0.0, 1.0), angle))
  expect tilt(poses) < 1e-12
  expect 0.2 < tilt(poses + [turned(origin, xyz(1.0, 0.0, 0.0), 0.3)]) <= 0.3
}

test "the least tilt is off the largest turn's axis, if wobbles outweigh that turn" {
  wobbles = List.filled_by(1000, step => turned(origin, xyz(1.0, 0.0, 0.0), 0.02 * F64(step % 2)))
  poses = wobbles + [turned(origin, xyz(0.0, 0.0, 1.0), 0.2)]
  expect tilt(poses).is_near(0.2, 1e-3) and least_tilt(poses).is_near(0.02, 1e-12)
}

expect least_tilt([Pose.identity()]) == 0.0
