// Checks that a ball is found however little it tilts, and that motion in a plane isn't taken for
// one.
import hinges { Pose, Tolerance, identify }
import random
import ./flatness { has_plane }
import ./helpers {
  coarse, is_near, on_still_base, origin, shifted, turned, usual, x_axis, xyz, y_axis, z_axis,
}
import ./scenes { pendulum, random_puck }

fn expect_flagged_ball(poses: [Pose], tolerance: Tolerance, off_center: F64) {
  finding = identify(on_still_base(poses), tolerance)
  expect finding is :too_slight(fit)
    and fit.joint.geometry is :ball(center)
    and is_near(center, origin, off_center)
    and fit.placements.size == poses.size
    and fit.placements.all(placement => {
      placement.residual.distance <= tolerance.distance
        and placement.residual.angle <= tolerance.angle
    })
}

test "a pendulum whose angles are coarse is a flagged ball" {
  expect_flagged_ball(pendulum(1.0, 0.1, 0.02), coarse, 0.01)
}

test "a pendulum whose places are flat, but which tilts too much for a plane, is a flagged ball" {
  expect_flagged_ball(pendulum(2.0, 0.02, 0.004), usual, 0.01)
}

test "a pendulum with no errors has its exact center" {
  expect_flagged_ball(pendulum(1.0, 0.1, 0.0), coarse, 1e-6)
}

test "a pendulum whose arm stretches has no joint" {
  poses = pendulum(1.0, 0.1, 0.02) + [shifted(z_axis * -1.01)]
  expect identify(on_still_base(poses), coarse) is :no_joint(_)
}

test "a table whose angles are coarse has no joint" {
  poses = [
    Pose.identity(),
    shifted(xyz(0.1, 0.0, 0.0)).times(turned(origin, x_axis, 0.02)),
    shifted(xyz(0.0, 0.1, 0.0)).times(turned(origin, y_axis, 0.02)),
    shifted(xyz(0.1, 0.1, 0.0)).times(turned(origin, z_axis, 0.02)),
  ]

  expect identify(on_still_base(poses), coarse) is :no_joint(_)
}

test "the slow search finds a puck's plane" (seed: u32) {
  var rng = random.new(seed)
  (samples, tolerance) = random_puck(3 + rng.below(12), 0.99, edit rng)
  expect has_plane(samples.map(sample => sample.moving), tolerance)
}

// One pendulum rises too far for a plane, and the other tilts too far.
expect not has_plane(pendulum(1.0, 0.1, 0.02), coarse)
expect not has_plane(pendulum(2.0, 0.02, 0.004), usual)
