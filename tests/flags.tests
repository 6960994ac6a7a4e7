// Checks that slight motion is flagged, on both sides of each joint's limit.
import hinges { Kind, Pose, Tolerance, identify }
import random
import ./helpers { origin, screwed, shifted, turned, usual, x_axis, xyz, z_axis }
import ./scenes { seen }

// Expects a joint of this kind, in frames that are askew.
fn is_flagged(kind: Kind, poses: [Pose], tolerance: Tolerance, seed: u32) -> Bool {
  var rng = random.new(seed)
  finding = identify(seen(poses, 0.0, tolerance, edit rng), tolerance)
  expect finding is :found(fit) | :too_slight(fit) and fit.joint.kind() == kind
  finding is :too_slight(_)
}

// The body starts partway along its range, so that motion both ways has to count.
fn moved(kind: Kind, range: F64) -> List<Pose> {
  [0.0, 0.7, 0.2, -0.3].map(fraction => {
    amount = range * fraction
    match kind {
      :sliding => shifted(z_axis * amount)
      :screw => screwed(x_axis, z_axis, amount, amount)
      else => turned(x_axis, z_axis, amount)
    }
  })
}

test "a slide, a hinge or a screw is flagged just if it moves less than ten tolerances" (
  seed: u32,
) {
  (kind, limit) = each((Kind.sliding, 0.01), (Kind.hinged, 0.1), (Kind.screw, 0.1))
  expect is_flagged(kind, moved(kind, 0.9999 * limit), usual, seed)
  expect not is_flagged(kind, moved(kind, limit), usual, seed)
}

test "whole turns don't fix an axis that half a turn wouldn't" {
  (kind, pitch) = each((Kind.hinged, 0.0), (Kind.screw, 0.1))
  poses = List.filled_by(20, step => {
    angle = 1.5 * F64(step)
    screwed(x_axis, z_axis, angle, pitch * angle)
  })

  expect not is_flagged(kind, poses, Tolerance { ..usual, angle: 18.0.to_radians() }, 1)
  expect is_flagged(kind, poses, Tolerance { ..usual, angle: 18.01.to_radians() }, 1)
}

// A body on a long arm, which turns about z and leans both ways about x.
fn leaning(turn: F64, leans: [F64]) -> List<Pose> {
  motions = [0.0, turn, -turn].map(angle => turned(origin, z_axis, angle))
    + leans.flat_map(lean => [turned(origin, x_axis, lean), turned(origin, x_axis, -lean)])
  motions.map(motion => motion.times(shifted(xyz(0.3, 1.0, -1.0))))
}

test "a ball is flagged just if it tilts less than ten tolerances" (seed: u32) {
  turn = each(0.2, 2.0)
  expect is_flagged(:ball, leaning(turn, [0.0999]), usual, seed)
  expect not is_flagged(:ball, leaning(turn, [0.1]), usual, seed)
}

// Most of these samples only wobble, so on average the body turns about the wobble's axis.
test "a ball that hardly tilts is flagged, however long it wobbles before it turns" {
  poses = leaning(0.15, List.filled(each(1, 100, 1000), each(0.005, 0.04)))
  expect is_flagged(:ball, poses, usual, 1)
}

test "a ball that stays within five tolerances of turning about one axis is flagged" {
  set_time_limit(120s)
  var rng = random.new(1)
  for _ in 0..100 {
    turn = 0.1 + 3.0 * rng.float().powi(3)
    var poses = List.filled_by(3 + rng.below(200), _ => {
      spin = if rng.chance(0.03) { turn * rng.normal() } else { 0.0 }
      lean = xyz(rng.float() - 0.5, 0.2 * (rng.float() - 0.5), 0.0) * 0.048
      turned(origin, z_axis, spin)
        .times(turned(origin, lean / lean.length(), lean.length()))
        .times(shifted(xyz(0.3, 1.0, -1.0)))
    })

    finding = identify(seen(poses, 0.0, usual, edit rng), usual)
    expect finding is not :no_joint(_)
    expect not (finding is :found(fit) and fit.joint.kind() == :ball)
  }
}
