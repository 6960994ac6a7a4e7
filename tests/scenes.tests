// Makes up the samples of a known joint, without calling any of the package's functions.
import hinges { Kind, Pose, Rotation, Sample, Tolerance, Vector }
import math { pi, tau }
import random
import ./helpers {
  on_still_base, origin, random_direction, random_pose, screwed, shifted, turned, usual, x_axis,
  xyz, y_axis, z_axis,
}

// The motion that a joint is put through, and how well it's measured.
pub data Scene { kind: Kind, direction: Vector, samples: List<Sample>, tolerance: Tolerance }

// Returns a number whose logarithm is evenly spread.
fn between(edit rng: random.Rng, low: F64, high: F64) -> F64 { low * (high / low).pow(rng.float()) }

// Sizes, tolerances and the amount of motion each range over several powers of ten. Every error is
// at most `noise` tolerances, and in half of the scenes, exactly that.
pub fn random_scene(kind: Kind, count: Int, noise: F64, edit rng: random.Rng) -> Scene {
  tolerance = Tolerance {
    distance: between(edit rng, 1e-5, 1e-2),
    angle: between(edit rng, 1e-4, 0.1),
  }

  home = random_pose(edit rng)
  point = home.at + random_direction(edit rng) * between(edit rng, 1e-3, 3.0)
  direction = random_direction(edit rng)
  range = between(edit rng, 0.005, 3.0)
  pitch = between(edit rng, 1e-4, 1.0) * rng.normal().sign()
  is_extreme = rng.chance(0.5)

  var poses = List<Pose>(), amount = 0.0
  for _ in 0..count {
    // A screw wanders over many turns, and the others stay within a range.
    amount = range * (rng.float() - 0.3) + if kind == :screw and range > 1.0 { amount } else { 0.0 }
    motion = match kind {
      :fixed => Pose.identity()
      :sliding => shifted(direction * amount)
      :hinged => turned(point, direction, 2.0 * amount)
      :screw => screwed(point, direction, amount, pitch * amount)
      :ball => turned(point, random_direction(edit rng), amount)
    }

    poses.push(with_errors(motion.times(home), noise, is_extreme, tolerance, edit rng))
  }

  Scene { kind, direction, samples: on_still_base(poses), tolerance }
}

// Returns a ball whose arm swings by something like the angle tolerance, and may spin as well. The
// arm is from a tenth of the distance tolerance to a million of them, and in some scenes sticks out
// from the axis of the spin.
pub fn gentle_ball(count: Int, noise: F64, edit rng: random.Rng) -> Scene {
  tolerance = random_tolerance(edit rng)
  arm = tolerance.distance * between(edit rng, 0.1, 1e6)
  swing = tolerance.angle * between(edit rng, 0.1, 10.0)
  narrowness = between(edit rng, 0.1, 1.0)
  spin = random_spin(tolerance, edit rng)
  hang = if rng.chance(0.3) { random_direction(edit rng) } else { -z_axis }

  // In some scenes, the errors in the angles aren't random, and all go against the swing.
  bias = if rng.chance(0.3) { noise * tolerance.angle } else { 0.0 }
  poses = List.filled_by(count, _ => {
    lean = xyz(rng.float() - 0.5, narrowness * (rng.float() - 0.5), 0.0) * (2.0 * swing)
    axis = lean / lean.length()
    exact = turned(origin, axis, lean.length())
      .times(turned(origin, z_axis, spin * rng.normal()))
      .times(shifted(hang * arm))
    Pose { ..exact, turn: turned(origin, axis, -bias).turn.times(exact.turn) }
  })

  random_errors = if bias > 0.0 { Tolerance { ..tolerance, angle: 0.0 } } else { tolerance }
  samples = seen(poses, noise, random_errors, edit rng)
  Scene { kind: :ball, direction: z_axis, samples, tolerance }
}

// Returns a body that slides on a plane, by a few tolerances or by many, and may spin as well.
pub fn random_puck(count: Int, noise: F64, edit rng: random.Rng) -> (List<Sample>, Tolerance) {
  tolerance = random_tolerance(edit rng)
  reach = tolerance.distance * between(edit rng, 0.5, 1e4)
  narrowness = between(edit rng, 0.01, 1.0)
  spin = random_spin(tolerance, edit rng)
  poses = List.filled_by(count, _ => {
    place = xyz(rng.normal(), narrowness * rng.normal(), 0.0) * reach
    shifted(place).times(turned(origin, z_axis, spin * rng.normal()))
  })

  (seen(poses, noise, tolerance, edit rng), tolerance)
}

// A body that turns about `point`, which is `arm` from its origin, and slides by `pitch` for each
// radian.
pub data Turning {
  point: Vector,
  arm: F64,
  pitch: F64,
  samples: List<Sample>,
  tolerance: Tolerance,
}

// Returns a hinge, a screw or a ball. The turn, the arm, the pitch and the distance from the base
// each range from where the errors hide them to far beyond, and either tolerance may be the finer.
pub fn random_turning(kind: Kind, count: Int, noise: F64, edit rng: random.Rng) -> Turning {
  tolerance = Tolerance {
    distance: between(edit rng, 1e-5, 1e-2),
    angle: between(edit rng, 1e-5, 0.03),
  }

  home = random_pose(edit rng, tolerance.distance * between(edit rng, 1.0, 1e6))
  direction = random_direction(edit rng)
  across = direction.cross(random_direction(edit rng))
  arm = tolerance.distance * between(edit rng, 0.1, 1e5)
  point = home.at + across * (arm / across.length())
  range = between(edit rng, 5.0 * tolerance.angle, 3.0)
  steepness = if kind == :screw {
    between(edit rng, 0.01, 100.0) * rng.normal().sign()
  } else {
    0.0
  }

  pitch = steepness * tolerance.distance / tolerance.angle
  is_extreme = rng.chance(0.5)
  poses = List.filled_by(count, _ => {
    angle = range * rng.float()
    axis = if kind == :ball { random_direction(edit rng) } else { direction }
    exact = screwed(point, axis, angle, pitch * angle).times(home)
    with_errors(exact, noise, is_extreme, tolerance, edit rng)
  })

  Turning { point, arm, pitch, samples: on_still_base(poses), tolerance }
}

fn random_tolerance(edit rng: random.Rng) -> Tolerance {
  Tolerance { distance: between(edit rng, 1e-5, 1e-2), angle: between(edit rng, 1e-4, 0.3) }
}

fn random_spin(tolerance: Tolerance, edit rng: random.Rng) -> F64 {
  [0.0, tolerance.angle * between(edit rng, 0.3, 10.0), 1.0][rng.below(3)]
}

// Gives the base and the body frames that are askew, and adds errors as `random_scene` does.
pub fn seen(poses: [Pose], noise: F64, tolerance: Tolerance, edit rng: random.Rng) -> List<Sample> {
  frame = random_pose(edit rng)
  mounting = random_pose(edit rng, 0.0)
  is_extreme = rng.chance(0.5)
  on_still_base(poses.map(pose => {
    with_errors(frame.times(pose).times(mounting), noise, is_extreme, tolerance, edit rng)
  }))
}

fn with_errors(
  exact: Pose,
  noise: F64,
  is_extreme: Bool,
  tolerance: Tolerance,
  edit rng: random.Rng,
) -> Pose {
  turn_error = random_direction(edit rng) * (noise * if is_extreme { 1.0 } else { rng.float() })
  shift_error = random_direction(edit rng) * (noise * if is_extreme { 1.0 } else { rng.float() })
  Pose {
    turn: Rotation.from_rotation_vector(turn_error * tolerance.angle).times(exact.turn),
    at: exact.at + shift_error * tolerance.distance,
  }
}

// Returns a few poses made of round numbers, as in a drawing. They're full of the ties, half turns
// and exact limits that rounding could tip either way. They needn't belong to any joint.
pub fn round_samples(edit rng: random.Rng) -> List<Sample> {
  step = [0.001, 0.002, 0.01, 1.0][rng.below(4)]
  angle = [0.0, 0.01, 0.1, tau / 8.0, tau / 4.0, tau / 2.0][rng.below(6)]
  shift_axes = rng.sample([x_axis, y_axis, z_axis], rng.below(4))
  turn_axes = rng.sample([x_axis, y_axis, z_axis], 1 + rng.below(2))
  home = shifted(x_axis * F64(rng.below(2)))
  on_still_base(List.filled_by(2 + rng.below(4), _ => {
    var pose = home
    for axis in turn_axes {
      pose = turned(origin, axis, angle * F64(rng.between(-1, 1))).times(pose)
    }

    for axis in shift_axes { pose.at += axis * (step * F64(rng.between(-1, 1))) }
    pose
  }))
}

// A weight that hangs under the origin, and swings both ways about x and then about y. Its places
// are exact, and each swing's rotation is off by `error` about the other axis.
pub fn pendulum(arm: F64, swing: F64, error: F64) -> List<Pose> {
  rest = shifted(z_axis * -arm)
  var poses: List<Pose> = [rest]
  for (axis, other) in [(x_axis, y_axis), (y_axis, x_axis)] {
    for angle in [swing, -swing] {
      exact = turned(origin, axis, angle).times(rest)
      poses.push(Pose { ..exact, turn: turned(origin, other, error).turn.times(exact.turn) })
    }
  }

  poses
}

// Stretches one of the poses into a rest of `count` samples, during which the errors go back and
// forth along one line, as a rattle's do. They're `noise` tolerances in size.
pub fn with_rest(
  poses: [Pose],
  count: Int,
  noise: F64,
  tolerance: Tolerance,
  edit rng: random.Rng,
) -> List<Pose> {
  lines = [origin, x_axis, y_axis, z_axis, random_direction(edit rng)]
  wobble = lines[rng.below(5)] * tolerance.angle
  shake = lines[rng.below(5)] * tolerance.distance
  at = rng.below(poses.size)
  rest = List.filled_by(count, step => {
    size = [noise, -noise][step % 2]
    Pose {
      turn: Rotation.from_rotation_vector(wobble * size).times(poses[at].turn),
      at: poses[at].at + shake * size,
    }
  })

  poses[..at] + rest + poses[at + 1..]
}

// Turns the base's frame, so that the scene's direction is this many degrees from one of its axes.
pub fn nearly_square(scene: Scene, degrees: F64, edit rng: random.Rng) -> Scene {
  axis = [x_axis, y_axis, z_axis][rng.below(3)] * rng.normal().sign()
  across = axis.cross(random_direction(edit rng))
  direction = turned(origin, across / across.length(), degrees.to_radians()).turn.rotate(axis)

  // Half a turn about the bisector swaps two directions.
  bisector = scene.direction + direction
  frame = turned(origin, bisector / bisector.length(), tau / 2.0)
  samples = on_still_base(scene.samples.map(sample => frame.times(sample.moving)))
  Scene { ..scene, direction, samples }
}

// Returns a joint that goes through one to five turns, or slides as far, in even steps or uneven
// ones. Its errors are up to 90% of the tolerances. At pi, the rotations are left out.
pub fn wide_scene(kind: Kind, angle: F64, edit rng: random.Rng) -> Scene {
  tolerance = Tolerance { ..usual, angle }
  arm = 0.02 * 50.0.pow(rng.float())
  pitch = if kind == :screw { 0.001 * 100.0.pow(rng.float()) * rng.normal().sign() } else { 0.0 }
  (turns, steps_per_turn) = ([1, 2, 5][rng.below(3)], 4 + rng.below(9))
  unevenness = [0.0, 0.9][rng.below(2)]
  poses = List.filled_by(turns * steps_per_turn + rng.below(2), step => {
    amount = tau * (F64(step) + unevenness * rng.float()) / F64(steps_per_turn)
    motion = match kind {
      :fixed => shifted(origin)
      :sliding => shifted(z_axis * (arm * amount))
      :hinged | :screw => screwed(origin, z_axis, amount, pitch * amount)
      :ball => turned(origin, random_direction(edit rng), amount)
    }

    motion.times(shifted(x_axis * arm))
  })

  var samples = seen(poses, 0.9, tolerance, edit rng)
  if angle == pi {
    for edit sample in samples { sample.moving.turn = Rotation.identity() }
  }

  Scene { kind, direction: z_axis, samples, tolerance }
}

// The lean is often about what the tolerances can take up, and sometimes over a degree.
pub fn leaning_scene(kind: Kind, count: Int, edit rng: random.Rng) -> Scene {
  scene = random_scene(kind, count, [0.0, 0.5, 0.9][rng.below(3)], edit rng)
  nearly_square(scene, 1.5 * rng.float().powi(3), edit rng)
}
