// Checks answers against the samples and the true joint, without the package's own geometry.
import hinges { Kind, identify }
import math { pi, tau }
import random
import ./explained { plain_angle, plain_pose_at }
import ./helpers {
  carried_around, on_still_base, origin, rough, screwed, shifted, usual, x_axis, z_axis,
}
import ./scenes { random_scene }

test "a joint puts the body where each sample saw it, give or take its residual" (
  kind: Kind,
  seed: u32,
) {
  var rng = random.new(seed)
  count = 1 + rng.below(12)
  noise = [0.0, 0.9, 1.3][rng.below(3)]
  scene = random_scene(kind, count, noise, edit rng)
  samples = carried_around(scene.samples, edit rng)
  finding = identify(samples, scene.tolerance)
  :found(fit) | :too_slight(fit) | :no_joint(fit) = finding
  expect fit.placements.size == count

  var worst = 0.0
  for index, sample in samples {
    placement = fit.placements[index]
    predicted = sample.base.times(plain_pose_at(fit.joint, placement.position))
    distance = (predicted.at - sample.moving.at).length()
    angle = plain_angle(predicted, sample.moving)
    expect placement.residual.distance.is_near(distance, 1e-9)
      and placement.residual.angle.is_near(angle, 1e-9)
    worst = max(worst, max(distance / scene.tolerance.distance, angle / scene.tolerance.angle))
  }

  expect (worst > 1.000001) == (finding is :no_joint(_))
}

// Errors of a tolerance at each end of a motion of ten tip the samples by 12 degrees from the
// truth, and the answer can be as far again from the samples.
test "an axis that isn't flagged is never far from the true one" (seed: u32) {
  var rng = random.new(seed)
  kind = each(Kind.sliding, Kind.hinged, Kind.screw)
  count = 2 + rng.below(8)
  scene = random_scene(kind, count, 0.99, edit rng)
  :found(fit) = identify(scene.samples, scene.tolerance) else return
  direction = match fit.joint.geometry {
    :sliding(along) if kind == :sliding => along
    :hinged(axis) | :screw(axis, _) => axis.direction
    else => return
  }

  expect direction.dot(scene.direction).abs() > 24.0.to_radians().cos()
}

// Each position may be a tolerance from its sample, and each sample a tolerance from the truth.
test "a screw that's given never has much over half a turn between neighbors along its axis" {
  set_time_limit(120s)
  tolerance = each(usual, rough)
  var rng = random.new(1)
  for _ in 0..300 {
    arm = shifted(x_axis * [0.0, 0.1][rng.below(2)])
    poses = List.filled_by(3 + rng.below(2), _ => {
      (slide, angle) = (0.03 * rng.float(), tau * rng.float())
      screwed(origin, z_axis, angle, slide).times(arm)
    })

    :found(fit) | :too_slight(fit) = identify(on_still_base(poses), tolerance) else continue
    if fit.joint.kind() != :screw { continue }
    angles = fit.placements
      .map(placement => {
        :angle(angle) = placement.position else panic("it's another joint's position")
        angle
      })
      .sorted()

    for index in 1..angles.size {
      expect angles[index] - angles[index - 1] <= pi + 4.001 * tolerance.angle
    }
  }
}
