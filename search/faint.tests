import ../tests/helpers { origin, shifted, turned, usual, x_axis, z_axis }

expect is_faint([Pose.identity(), shifted(x_axis * 0.005), turned(origin, z_axis, 0.05)], usual)
expect not is_faint([Pose.identity(), shifted(x_axis * 0.006)], usual)
expect not is_faint([Pose.identity(), turned(origin, z_axis, 0.06)], usual)

test "the outermost poses are found by angle and by distance" {
  far = shifted(x_axis)
  twisted = turned(origin, z_axis, 0.1)
  expect outermost([far, Pose.identity(), twisted, Pose.identity()], 1) == [twisted, far]
}
