// Builds poses for the tests and compares them, without calling any of the package's functions.
import random
import ../motion/geometry { Pose, Rotation, Vector }
import ../motion/input { Sample, Tolerance }

// A millimeter and about half a degree.
pub const usual = Tolerance { distance: 0.001, angle: 0.01 }

// A millimeter and about three degrees, which is well short of what the searches call coarse.
pub const rough = Tolerance { distance: 0.001, angle: 0.05 }

pub const origin = xyz(0.0, 0.0, 0.0)
pub const x_axis = xyz(1.0, 0.0, 0.0)
pub const y_axis = xyz(0.0, 1.0, 0.0)
pub const z_axis = xyz(0.0, 0.0, 1.0)

pub fn xyz(x: F64, y: F64, z: F64) -> Vector { Vector { x, y, z } }

pub fn shifted(by: Vector) -> Pose { Pose { turn: Rotation.identity(), at: by } }

pub fn turned(point: Vector, direction: Vector, angle: F64) -> Pose {
  turn = Rotation.from_rotation_vector(direction * angle)
  Pose { turn, at: point - turn.rotate(point) }
}

// Turns about a line, and slides along it.
pub fn screwed(point: Vector, direction: Vector, angle: F64, slide: F64) -> Pose {
  shifted(direction * slide).times(turned(point, direction, angle))
}

// A body that starts `arm` along x, and slides by `pitch` for each radian that it turns about z.
pub fn bolt_at(angle: F64, arm: F64, pitch: F64) -> Pose {
  screwed(origin, z_axis, angle, pitch * angle).times(shifted(x_axis * arm))
}

// A far glitch.
pub fn lifted(pose: Pose) -> Pose { shifted(z_axis * 0.3).times(pose) }

pub fn with_lifted(poses: [Pose], indexes: [Int]) -> List<Pose> {
  List.filled_by(poses.size, index => {
    if indexes.has(index) { lifted(poses[index]) } else { poses[index] }
  })
}

pub fn random_direction(edit rng: random.Rng) -> Vector {
  direction = xyz(rng.normal(), rng.normal(), rng.normal())
  direction / direction.length()
}

pub fn random_pose(edit rng: random.Rng, reach: F64 = 1.0) -> Pose {
  turn = Rotation.from_rotation_vector(random_direction(edit rng) * (rng.float() * 6.28))
  Pose { turn, at: random_direction(edit rng) * (rng.float() * reach) }
}

// Returns samples of a body that takes these poses while the base rests at the origin.
pub fn on_still_base(poses: [Pose]) -> List<Sample> {
  poses.map(pose => Sample { base: Pose.identity(), moving: pose })
}

// Moves both bodies together, to a different place for each sample.
pub fn carried_around(samples: [Sample], edit rng: random.Rng) -> List<Sample> {
  samples.map(sample => {
    motion = random_pose(edit rng, 10.0)
    Sample { base: motion.times(sample.base), moving: motion.times(sample.moving) }
  })
}

// Like `carried_around`, but to places that are 5 million units away, as map coordinates are. An
// F64 holds those to about 1e-9.
pub fn carried_far(samples: [Sample], edit rng: random.Rng) -> List<Sample> {
  samples.map(sample => {
    motion = Pose { turn: random_pose(edit rng).turn, at: random_direction(edit rng) * 5e6 }
    Sample { base: motion.times(sample.base), moving: motion.times(sample.moving) }
  })
}

pub fn is_near(a: Vector, b: Vector, limit: F64 = 1e-9) -> Bool { (a - b).length() <= limit }

pub fn is_same_pose(a: Pose, b: Pose, limit: F64 = 1e-9) -> Bool {
  is_near(a.at, b.at, limit)
    and [x_axis, y_axis, z_axis].all(
      axis => is_near(a.turn.rotate(axis), b.turn.rotate(axis), limit)
    )
}
