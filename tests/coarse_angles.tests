// Checks that a joint which fits is never passed over, however coarse the rotations are.
import hinges { Kind, Rotation, Tolerance, identify }
import math { pi, tau }
import random
import ./helpers { origin, random_direction, shifted, turned, usual, x_axis, z_axis }
import ./scenes { Scene, seen }

// Returns a joint that goes through one to five turns, or slides as far, in even steps or uneven
// ones. Its errors are up to 90% of the tolerances. At pi, the rotations are left out.
pub fn wide_scene(kind: Kind, angle: F64, edit rng: random.Rng) -> Scene {
  tolerance = Tolerance { ..usual, angle }
  arm = 0.02 * 50.0.pow(rng.float())
  pitch = if kind == :screw { 0.001 * 100.0.pow(rng.float()) * rng.normal().sign() } else { 0.0 }
  (turns, steps_per_turn) = ([1, 2, 5][rng.below(3)], 4 + rng.below(9))
  unevenness = [0.0, 0.9][rng.below(2)]
  poses = List.filled_by(turns * steps_per_turn + rng.below(2), step => {
    amount = tau * (F64(step) + unevenness * rng.float()) / F64(steps_per_turn)
    motion = match kind {
      :fixed => shifted(origin)
      :sliding => shifted(z_axis * (arm * amount))
      :hinged | :screw => shifted(z_axis * (pitch * amount)).times(turned(origin, z_axis, amount))
      :ball => turned(origin, random_direction(edit rng), amount)
    }

    motion.times(shifted(x_axis * arm))
  })

  var samples = seen(poses, 0.9, tolerance, edit rng)
  if angle == pi {
    for edit sample in samples { sample.moving.turn = Rotation.identity() }
  }

  Scene { kind, direction: z_axis, samples, tolerance }
}

test "at any angle tolerance, a joint that fits is found, or else a simpler one is" {
  set_time_limit(300s)
  kind = each(Kind.all)
  angle = each(0.3, 1.0, 2.0, 2.5, 3.0, pi)
  var rng = random.new(each(0..6))
  scene = wide_scene(kind, angle, edit rng)
  expect identify(scene.samples, scene.tolerance) is :found(fit) | :too_slight(fit)
    and Int(fit.joint.kind()) <= Int(kind)
}
