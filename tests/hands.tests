// Checks that a screw is flagged if its samples can't show its hand of thread.
import hinges { Finding, Pose, Tolerance, identify, to_screws }
import math { pi }
import random
import ./helpers { bolt_at, carried_around, on_still_base }
import ./scenes { seen }

const fine = Tolerance { distance: 0.0001, angle: 0.01 }
const eight_half_turns: List<F64> = List.filled_by(9, step => F64(step))

fn thread(pitch: F64, half_turns: [F64]) -> List<Pose> {
  half_turns.map(count => bolt_at(count * pi, 0.01, pitch))
}

fn left_hand_after(half_turns: [F64]) -> Finding {
  identify(on_still_base(thread(-0.001 / pi, half_turns)), fine)
}

test "a thread that's sampled at every half turn is flagged" {
  expect left_hand_after(eight_half_turns) is :too_slight(fit)
    and fit.joint.geometry is :screw(_, pitch)
    and pitch.abs().is_near(0.001 / pi, 1e-9)
}

test "a sample in between settles a thread's hand" {
  expect left_hand_after(eight_half_turns + [8.5]) is :found(fit)
    and fit.joint.geometry is :screw(_, pitch)
    and pitch.is_near(-0.001 / pi, 1e-9)
}

test "a screw is flagged up to exactly four tolerances from its half turns" (seed: u32) {
  var rng = random.new(seed)
  side = each(1.0, -1.0)
  for (offset, is_flagged) in [(0.04, true), (0.040001, false)] {
    poses = thread(0.01, [0.0, 1.0, 1.0 + side * offset / pi, 2.0, 1.0, 0.0, -1.0])
    finding = identify(carried_around(on_still_base(poses), edit rng), fine)
    expect finding is :found(fit) | :too_slight(fit) and fit.joint.kind() == :screw
    expect (finding is :too_slight(_)) == is_flagged
  }
}

test "half turns don't flag a hinge or a screw form" {
  expect identify(on_still_base(thread(0.0, eight_half_turns)), fine) is :found(fit)
    and fit.joint.kind() == :hinged
  expect to_screws(on_still_base(thread(-0.001 / pi, [0.0, 1.0])), fine)[1] is :clear(_)
}

// These threads go back and forth by half turns, and advance at least ten tolerances in each.
test "a thread that's turned by half turns is given with its true hand, or else is flagged" {
  set_time_limit(120s)
  hand = each(-1.0, 1.0)
  has_sample_between = each(false, true)
  var rng = random.new(1)
  for _ in 0..60 {
    tolerance = Tolerance { ..fine, angle: [0.0001, 0.01, 0.1][rng.below(3)] }
    pitch = hand * 0.001 / pi * 100.0.pow(rng.float())
    var half_turns: List<F64> = [0.0, 1.0, 2.0], count = 2.0
    for _ in 0..rng.below(8) {
      count += if rng.chance(0.3) { -1.0 } else { 1.0 }
      half_turns.push(count)
    }

    if has_sample_between { half_turns.insert(rng.below(2), 0.5) }
    way = rng.normal().sign()
    poses = thread(pitch, half_turns.map(amount => amount * way))
    finding = identify(seen(poses, 0.99, tolerance, edit rng), tolerance)
    :found(fit) | :too_slight(fit) = finding else panic("there's no joint")
    :screw(_, found) = fit.joint.geometry else panic("it's another joint")
    if finding is :found(_) { expect found.sign() == hand }
    expect (finding is :found(_)) == has_sample_between
  }
}
