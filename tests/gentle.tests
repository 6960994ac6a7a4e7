// Checks that a ball is found however little it tilts, and that motion in a plane isn't taken for
// one.
import hinges { Pose, Tolerance, identify }
import math { tau }
import random
import ./flatness { has_plane }
import ./helpers {
  is_near, on_still_base, origin, rough, shifted, turned, usual, x_axis, xyz, y_axis, z_axis,
}
import ./scenes { pendulum, random_puck, seen, with_rest }

fn expect_flagged_ball(poses: [Pose], tolerance: Tolerance, off_center: F64) {
  finding = identify(on_still_base(poses), tolerance)
  expect finding is :too_slight(fit)
    and fit.joint.geometry is :ball(center)
    and is_near(center, origin, off_center)
    and fit.placements.size == poses.size
    and fit.placements.all(placement => {
      placement.residual.distance <= tolerance.distance
        and placement.residual.angle <= tolerance.angle
    })
}

test "a pendulum whose angles are rough is a flagged ball" {
  expect_flagged_ball(pendulum(1.0, 0.1, 0.02), rough, 0.01)
}

test "a pendulum whose places are flat, but which tilts too much for a plane, is a flagged ball" {
  expect_flagged_ball(pendulum(2.0, 0.02, 0.004), usual, 0.01)
}

test "a pendulum with no errors has its exact center" {
  expect_flagged_ball(pendulum(1.0, 0.1, 0.0), rough, 1e-6)
}

test "a pendulum of any size has a joint, unless it fits a plane" {
  error = each(0.1, 0.5, 0.99, -0.99) * rough.angle
  poses = pendulum(each(0.001, 0.05, 1.0, 30.0, 1000.0), each(0.003, 0.02, 0.06, 0.1, 0.3), error)
  expect identify(on_still_base(poses), rough) is not :no_joint(_) or has_plane(poses, rough)
}

test "a pendulum whose arm stretches has no joint" {
  poses = pendulum(1.0, 0.1, 0.02) + [shifted(z_axis * -1.01)]
  expect identify(on_still_base(poses), rough) is :no_joint(_)
}

test "a table whose angles are rough has no joint" {
  poses = [
    Pose.identity(),
    shifted(xyz(0.1, 0.0, 0.0)).times(turned(origin, x_axis, 0.02)),
    shifted(xyz(0.0, 0.1, 0.0)).times(turned(origin, y_axis, 0.02)),
    shifted(xyz(0.1, 0.1, 0.0)).times(turned(origin, z_axis, 0.02)),
  ]

  expect identify(on_still_base(poses), rough) is :no_joint(_)
}

test "a weight that swings up to 7 degrees is a flagged ball, in a short recording or a long one" {
  set_time_limit(120s)
  (count, recordings) = each((30, 40), (2000, 1))
  var rng = random.new(1)
  for _ in 0..recordings {
    poses = List.filled_by(count, _ => {
      axis = turned(origin, z_axis, tau * rng.float()).turn.rotate(x_axis)
      turned(origin, axis, 7.0.to_radians() * rng.float()).times(shifted(-z_axis))
    })

    expect identify(seen(poses, 0.5, rough, edit rng), rough) is :too_slight(fit)
      and fit.joint.kind() == :ball
  }
}

// The wider search starts on a few of the samples, and their order decides which.
test "a gentle ball's center is fitted to all of its samples" {
  var rng = random.new(1)
  poses = List.filled_by(60, _ => {
    axis = turned(origin, z_axis, tau * rng.float()).turn.rotate(x_axis)
    turned(origin, axis, 5.0.to_radians() * rng.float()).times(shifted(-z_axis))
  })

  samples = seen(poses, 0.3, rough, edit rng)
  expect identify(samples, rough) is :too_slight(forward)
    and identify(samples.reversed(), rough) is :too_slight(backward)
    and (forward.joint.geometry, backward.joint.geometry) is (:ball(one), :ball(other))
    and is_near(one, other, 1e-5)
}

test "a puck has no joint, even if its errors are nearly the tolerances" {
  set_time_limit(120s)
  spin = each(0.0, 1.0)
  var rng = random.new(1)
  for _ in 0..50 {
    poses = List.filled_by(20, _ => {
      place = xyz(rng.normal(), rng.normal(), 0.0) * 0.1
      shifted(place).times(turned(origin, z_axis, spin * rng.normal()))
    })

    expect identify(seen(poses, 0.99, rough, edit rng), rough) is :no_joint(_)
  }
}

test "a table with one bump is a ball just if the bump is too high for a plane" {
  corners = [x_axis, y_axis, -x_axis, -y_axis].map(corner => shifted(corner * 0.1))
  expect identify(on_still_base(corners + [shifted(z_axis * 0.002)]), rough) is :no_joint(_)
  expect identify(on_still_base(corners + [shifted(z_axis * 0.00201)]), rough) is :too_slight(fit)
    and fit.joint.kind() == :ball
}

test "the slow search finds a puck's plane" (seed: u32) {
  var rng = random.new(seed)
  (samples, tolerance) = random_puck(3 + rng.below(12), 0.99, edit rng)
  expect has_plane(samples.map(sample => sample.moving), tolerance)
}

// One pendulum rises too far for a plane, and the other tilts too far.
expect not has_plane(pendulum(1.0, 0.1, 0.02), rough)
expect not has_plane(pendulum(2.0, 0.02, 0.004), usual)

test "a puck that wobbles for a long time before it moves has no joint" {
  wobble = List.filled_by(1000, step => turned(origin, x_axis, [0.005, -0.005][step % 2]))
  moves = [(x_axis, 0.05), (y_axis, -0.05), (-x_axis, 0.0), (x_axis + y_axis, 0.03)].map(
    ((place, angle)) => shifted(place * 0.1).times(turned(origin, z_axis, angle))
  )

  expect identify(on_still_base(wobble + moves), usual) is :no_joint(_)
}

// These errors can't add up to the three tolerances of tilt at which NOTES.md allows a ball.
test "a puck has no joint however long it rests, and however little it spins" {
  set_time_limit(120s)
  spin = each(0.04, 0.1, 1.0)
  var rng = random.new(1)
  for _ in 0..10 {
    exact = List.filled_by(8, _ => {
      place = xyz(rng.normal(), rng.normal(), 0.0) * 0.1
      shifted(place).times(turned(origin, z_axis, spin * rng.normal()))
    })

    samples = seen(with_rest(exact, 400, 0.7, usual, edit rng), 0.0, usual, edit rng)
    expect identify(samples, usual) is :no_joint(_)
  }
}
