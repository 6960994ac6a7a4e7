// Checks that a joint which fits is never passed over, however coarse the rotations are.
import hinges { Kind, identify }
import math { pi }
import random
import ./scenes { wide_scene }

test "at any angle tolerance, a joint that fits is found, or else a simpler one is" {
  set_time_limit(300s)
  kind = each(Kind.all)
  angle = each(0.3, 1.0, 2.0, 2.5, 3.0, pi)
  var rng = random.new(each(0..6))
  scene = wide_scene(kind, angle, edit rng)
  expect identify(scene.samples, scene.tolerance) is :found(fit) | :too_slight(fit)
    and Int(fit.joint.kind()) <= Int(kind)
}
