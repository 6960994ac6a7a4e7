// Checks that an axis or a center is flagged if the motion leaves its place a guess.
import hinges { Kind, Line, Pose, Tolerance, identify, to_screw, to_screws }
import random
import ./helpers {
  carried_around, carried_far, on_still_base, origin, screwed, shifted, turned, x_axis, z_axis,
}
import ./scenes { Turning, pendulum, random_turning }

// A tracker whose angles are much better than its places.
const keen = Tolerance { distance: 0.01, angle: 0.0001 }

fn door(arm: F64, turn: F64, rise: F64 = 0.0) -> List<Pose> {
  [0.0, 0.5, 1.0].map(part => {
    screwed(origin, z_axis, part * turn, part * rise).times(shifted(x_axis * arm))
  })
}

// Expects a joint of this kind.
fn is_flagged(kind: Kind, poses: [Pose]) -> Bool {
  finding = identify(on_still_base(poses), keen)
  expect finding is :found(fit) | :too_slight(fit) and fit.joint.kind() == kind
  finding is :too_slight(_)
}

test "a door that turns under 0.1 is flagged just if its edge moves under ten tolerances" {
  expect is_flagged(:hinged, door(1.0, 0.0012))
  expect is_flagged(:hinged, door(2.0, 0.049))
  expect not is_flagged(:hinged, door(2.0, 0.051))
  expect is_flagged(:hinged, door(0.0, 0.099))
  expect not is_flagged(:hinged, door(0.0, 0.1))
}

test "a knob has no arm, however far it is from the base" {
  place = x_axis * 50.0
  poses = [0.0, 0.025, 0.05].map(angle => turned(place, z_axis, angle).times(shifted(place)))
  expect is_flagged(:hinged, poses)
  expect to_screws(on_still_base(poses), keen) is [:too_slight(_), :too_slight(_), :too_slight(_)]
}

test "a steep thread of either hand blurs a screw's axis" {
  hand = each(1.0, -1.0)
  expect not is_flagged(:screw, door(3.0, 0.05, hand * 0.5))
  expect is_flagged(:screw, door(3.0, 0.05, hand * 5.0))
}

test "a pendulum that swings a little needs a long arm" {
  expect is_flagged(:ball, pendulum(1.0, 0.02, 0.0))
  expect not is_flagged(:ball, pendulum(10.0, 0.02, 0.0))
}

test "a screw form's arm reaches to the first sample" {
  expect to_screws(on_still_base(door(2.0, 0.051)), keen)
    is [:too_slight(_), :too_slight(_), :clear(_)]
}

test "a lone motion's arm reaches to the origin, and its slide blurs its axis" {
  turn = turned(x_axis * 2.0, z_axis, 0.051)
  expect to_screw(turn, keen) is :clear(_)
  expect to_screw(shifted(z_axis * each(5.0, -5.0)).times(turn), keen) is :too_slight(_)
  expect to_screw(turned(x_axis, z_axis, 0.051), keen) is :too_slight(_)
}

// In the first two, the turn times the arm is exactly ten blurs.
test "a place that's exactly on its limit isn't flagged, wherever the pair is carried" (seed: u32) {
  (arm, turn, rise) = each((2.0, 0.05, 0.0), (4.0, 0.05, 5.0), (0.0, 0.1, 0.0))
  var rng = random.new(seed)
  for (part, is_clear) in [(1.0, true), (0.99999, false)] {
    still = on_still_base(door(arm, part * turn, part * rise))
    for samples in [still, carried_around(still, edit rng), carried_far(still, edit rng)] {
      expect (identify(samples, keen) is :found(_)) == is_clear
      expect (to_screws(samples, keen)[2] is :clear(_)) == is_clear
    }
  }
}

// Near is within half of the true arm, or within 50 true blurs if that's more.
fn is_near_truth(miss: F64, truth: Turning) -> Bool {
  blur = truth.tolerance.distance + truth.pitch.abs() * truth.tolerance.angle
  miss <= max(truth.arm / 2.0, 50.0 * blur)
}

fn passes_near_truth(axis: Line, truth: Turning) -> Bool {
  offset = truth.point - axis.point
  is_near_truth((offset - axis.direction * offset.dot(axis.direction)).length(), truth)
}

test "an axis or a center that isn't flagged is near the true one" {
  set_time_limit(120s)
  kind = each(Kind.hinged, Kind.screw, Kind.ball)
  var rng = random.new(1), unflagged = 0
  for _ in 0..500 {
    truth = random_turning(kind, 2 + rng.below(8), 0.99, edit rng)
    :found(fit) = identify(truth.samples, truth.tolerance) else continue
    match fit.joint.geometry {
      :fixed | :sliding(_) => continue
      :hinged(axis) | :screw(axis, _) => expect passes_near_truth(axis, truth)
      :ball(center) => expect is_near_truth((center - truth.point).length(), truth)
    }

    unflagged += 1
  }

  // Flagging everything would pass otherwise.
  expect unflagged > 200
}

test "a screw form that isn't flagged has its axis near the true one" {
  kind = each(Kind.hinged, Kind.screw)
  var rng = random.new(1), unflagged = 0
  for _ in 0..2000 {
    truth = random_turning(kind, 2, 0.99, edit rng)
    :clear(screw) = to_screws(truth.samples, truth.tolerance)[1] else continue
    expect passes_near_truth(screw.axis, truth)
    unflagged += 1
  }

  expect unflagged > 600
}
