import random
import ../tests/helpers { is_near, is_same_pose, random_direction, random_pose }

// These are on both sides of the angle at which the series takes over.
const angles = [0.0, 1e-9, 0.05, 0.0999, 0.1001, 1.0, 20.0]

test "a difference undoes a nudge" (seed: u32) {
  var rng = random.new(seed)
  from = random_pose(edit rng)
  to = random_pose(edit rng)
  expect is_same_pose(nudged(from, difference(from, to)), to, 1e-14)
}

test "carrying a vector gives its mean over the turn" {
  var rng = random.new(1), sum = Vector.zero()
  turn = random_direction(edit rng) * each(angles)
  vector = random_direction(edit rng)
  for step in 0..4000 {
    sum += Rotation.from_rotation_vector(turn * ((F64(step) + 0.5) / 4000.0)).rotate(vector)
      - vector
  }

  expect is_near(Sweep(turn).carry(vector), vector + sum / 4000.0, 1e-14 + 1e-8 * turn.length())
}

test "the slope of a carried vector matches a finite difference" (seed: u32) {
  var rng = random.new(seed)
  for angle in angles {
    turn = random_direction(edit rng) * angle
    vector = random_direction(edit rng)
    change = random_direction(edit rng)
    rise = Sweep(turn + change * 1e-5).carry(vector) - Sweep(turn - change * 1e-5).carry(vector)
    expect is_near(Sweep(turn).carry_slope(vector, change), rise / 2e-5, 1e-8)
  }
}
