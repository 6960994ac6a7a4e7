// Gives long recordings of a screw that only have places. A few evenly spaced samples don't show
// its thread if it mostly rests, or if they're whole turns apart.
import hinges { Pose, Rotation, Sample, Tolerance, Vector }
import math { pi, tau }
import random
import ./helpers { normal_error, time_limit, tolerance }

fn is_found(count: Int, rest: Int, turns: F64, seed: Int) -> Bool {
  var rng = random.new(seed)
  frame = Rotation.from_rotation_vector(normal_error(edit rng, 2.0))
  samples = List.filled_by(count, step => {
    angle = turns * tau * F64(max(step - rest, 0)) / F64(count - rest)
    exact = Vector { x: 0.05 * angle.cos(), y: 0.05 * angle.sin(), z: 0.004 * angle }
    error = normal_error(edit rng, 1.0)
    at = frame.rotate(exact) + error * (0.9 * tolerance.distance / error.length())
    Sample { base: Pose.identity(), moving: Pose { turn: Rotation.identity(), at } }
  })

  start = Clock.monotonic()
  finding = hinges.identify(samples, Tolerance { ..tolerance, angle: pi })
  time = Clock.monotonic() - start
  Console.print("{turns} turns in {count} samples: {finding.name} in {time}")
  finding is :too_slight(fit) and fit.joint.kind() == :screw and time <= time_limit
}

fn main() -> u8 {
  for seed in 40..55 {
    if not (is_found(3000, 2700, 3.0, seed) and is_found(4096, 0, 16.0, seed)) { return 1 }
  }

  if is_found(100_000, 90_000, 3.0, 1) { 0 } else { 1 }
}
