import random
import ../search/turning { least_tilt }
import ../tests/helpers { origin, random_direction, random_pose, turned, x_axis, z_axis }

test "with no strays in a row, the tilt is the plain one" (seed: u32) {
  var rng = random.new(seed)
  poses = List.filled_by(3 + rng.below(9), _ => random_pose(edit rng))
  expect lasting_tilt(poses, StrayLimits { in_all: 1, in_a_row: 0 }) == least_tilt(poses)
}

// A spin about z, during which the samples from `start` on are tilted by 0.3 for a while.
fn spin_with_tilt(start: Int, length: Int) -> List<Pose> {
  List.filled_by(40, step => {
    tilt = if start <= step < start + length { 0.3 } else { 0.0 }
    turned(origin, z_axis, 0.15 * F64(step)).times(turned(origin, x_axis, tilt))
  })
}

test "a tilt counts only if it outlasts a burst, wherever it comes" {
  start = each(0, 1, 20, 36)
  limits = StrayLimits { in_all: 5, in_a_row: 3 }
  expect lasting_tilt(spin_with_tilt(start, 3), limits) < 1e-9

  // The tilted samples tip the main axis, so even the plain tilt is somewhat under 0.3.
  poses = spin_with_tilt(start, 4)
  expect 0.9 * least_tilt(poses) <= lasting_tilt(poses, limits) <= least_tilt(poses)
}

// Returns the lasting tilt with glitches, as a multiple of the plain tilt without them.
fn gain_from_glitches(seed: Int) -> F64 {
  var rng = random.new(seed)
  (spin, wobble) = ([0.0, 0.3, 1.0, 6.0][rng.below(4)], [0.0, 0.01, 0.04][rng.below(3)])
  burst = 1 + rng.below(4)
  var poses = List<Pose>(), true_poses = List<Pose>()
  for step in 0..30 {
    if step % 10 == 0 {
      glitch = turned(origin, random_direction(edit rng), [0.1, 3.0][rng.below(2)] * rng.float())
      poses.append(List.filled(rng.below(burst + 1), glitch))
    }

    pose = turned(origin, random_direction(edit rng), wobble * rng.float())
      .times(turned(origin, z_axis, spin * rng.float()))
    poses.push(pose)
    true_poses.push(pose)
  }

  limits = StrayLimits { in_all: 3 * burst, in_a_row: burst }
  lasting_tilt(poses, limits) / (least_tilt(true_poses) + 1e-9)
}

// With little spin, the plain tilt depends by up to twice on which axis happens to be the main one.
test "glitches seldom add anything to the tilt of the true samples, and never double it" {
  set_time_limit(120s)
  gains = List.filled_by(500, seed => gain_from_glitches(seed))
  expect gains.all(gain => gain < 2.0) and gains.count(gain => gain > 1.0) <= 3
}
