// Checks that slight motion is flagged, on both sides of each joint's limit.
import hinges { Kind, Pose, Tolerance, identify }
import random
import ./helpers { on_still_base, origin, shifted, turned, usual, x_axis, xyz, y_axis, z_axis }
import ./scenes { seen }

// Expects a joint of this kind, in frames that are askew.
fn is_flagged(kind: Kind, poses: [Pose], tolerance: Tolerance, seed: u32) -> Bool {
  var rng = random.new(seed)
  finding = identify(seen(poses, 0.0, tolerance, edit rng), tolerance)
  expect finding is :found(fit) | :too_slight(fit) and fit.joint.kind() == kind
  finding is :too_slight(_)
}

// The body starts partway along its range, so that motion both ways has to count.
fn moved(kind: Kind, range: F64) -> List<Pose> {
  [0.0, 0.7, 0.2, -0.3].map(fraction => {
    amount = range * fraction
    match kind {
      :sliding => shifted(z_axis * amount)
      :screw => shifted(z_axis * amount).times(turned(x_axis, z_axis, amount))
      else => turned(x_axis, z_axis, amount)
    }
  })
}

test "a slide, a hinge or a screw is flagged just if it moves less than ten tolerances" (
  seed: u32,
) {
  (kind, limit) = each((Kind.sliding, 0.01), (Kind.hinged, 0.1), (Kind.screw, 0.1))
  expect is_flagged(kind, moved(kind, 0.9999 * limit), usual, seed)
  expect not is_flagged(kind, moved(kind, limit), usual, seed)
}

test "whole turns don't fix an axis that half a turn wouldn't" {
  (kind, pitch) = each((Kind.hinged, 0.0), (Kind.screw, 0.1))
  poses = List.filled_by(20, step => {
    angle = 1.5 * F64(step)
    shifted(z_axis * (pitch * angle)).times(turned(x_axis, z_axis, angle))
  })

  expect not is_flagged(kind, poses, Tolerance { ..usual, angle: 18.0.to_radians() }, 1)
  expect is_flagged(kind, poses, Tolerance { ..usual, angle: 18.01.to_radians() }, 1)
}

// A body on a long arm, which turns about z and leans both ways about x.
fn leaning(turn: F64, leans: [F64]) -> List<Pose> {
  motions = [0.0, turn, -turn].map(angle => turned(origin, z_axis, angle))
    + leans.flat_map(lean => [turned(origin, x_axis, lean), turned(origin, x_axis, -lean)])
  motions.map(motion => motion.times(shifted(xyz(0.3, 1.0, -1.0))))
}

test "a ball is flagged just if it tilts less than ten tolerances" (seed: u32) {
  turn = each(0.2, 2.0)
  expect is_flagged(:ball, leaning(turn, [0.0999]), usual, seed)
  expect not is_flagged(:ball, leaning(turn, [0.1]), usual, seed)
}
