// Checks that turning which glitches added or hid never clears a flag.
import hinges {
  FindingWithStrays, Pose, StrayLimits, Tolerance, Vector, identify, identify_with_strays,
}
import math { pi, tau }
import random
import ./findings { fit_of, summary, with_limits }
import ./glitches { without }
import ./helpers {
  bolt_at, is_near, on_still_base, origin, random_pose, shifted, turned, usual, x_axis, xyz, z_axis,
}
import ./scenes { seen }

fn ends_at(answer: FindingWithStrays, wanted: F64) -> Bool {
  fit_of(answer.finding).placements.last()?.position is some(:angle(angle))
    and angle.is_near(wanted, 1e-6)
}

fn flipped(pose: Pose) -> Pose { pose.times(turned(origin, z_axis, pi)) }

test "a flipped marker doesn't clear the flag of a knob that hardly turned" {
  direction = xyz(0.3, 0.0, 1.0) / 1.09.sqrt()
  var poses = List.filled_by(11, step => turned(origin, direction, 0.005 * F64(step)))
  poses[5] = flipped(poses[5])
  expect summary(with_limits(poses, 1, 1)) == "too_slight hinged []"
}

test "a burst that goes all the way round doesn't clear the flag of a knob that hardly turned" {
  var poses = List.filled_by(11, step => turned(origin, z_axis, 0.005 * F64(step)))
  poses[5] = turned(origin, z_axis, 2.0)
  poses[6] = turned(origin, z_axis, 4.0)
  expect summary(with_limits(poses, 2, 2)) == "too_slight hinged []"
}

test "a wheel that spins isn't flagged" {
  poses = List.filled_by(40, step => {
    turned(origin, z_axis, 1.7 * F64(step)).times(shifted(x_axis * 0.5))
  })

  answer = with_limits(poses, 10, 2)
  expect summary(answer) == "found hinged []" and ends_at(answer, 66.3)
}

test "a knob that turned enough isn't flagged for a flipped marker" {
  var poses = List.filled_by(11, step => turned(origin, z_axis, 0.1 * F64(step)))
  poses[5] = flipped(poses[5])
  expect summary(with_limits(poses, 1, 1)) == "found hinged []"
}

// Returns the poses of a burst that leaves `from` and turns about a line through the origin. Most
// bursts go all the way round in even steps, and a burst of one is then a flipped marker.
fn burst_from(from: Pose, size: Int, direction: Vector, edit rng: random.Rng) -> List<Pose> {
  step = if rng.chance(0.7) { tau / F64(size + 1) } else { tau * rng.float() }
  List.filled_by(size, rank => turned(origin, direction, step * F64(rank + 1)).times(from))
}

// The glitches turn about the true axis or one that's near it, so that a hinge tends to keep them.
test "however far glitches turn the body, a turn that's too slight stays flagged" {
  set_time_limit(300s)
  var rng = random.new(each(0..60))
  tolerance = Tolerance { ..usual, angle: [0.01, 0.01, 0.1, 0.25][rng.below(4)] }
  (arm, noise) = ([0.0, 0.0, 0.02, 0.5][rng.below(4)], [0.0, 0.5][rng.below(2)])
  direction = turned(origin, x_axis, [0.0, 0.2][rng.below(2)]).turn.rotate(z_axis)
  range = (5.0 + 2.0 * rng.float()) * tolerance.angle
  (size, burst_count) = (1 + rng.below(3), 1 + rng.below(3))
  starts = rng.sample(List.filled_by(24, step => step), burst_count)

  var poses = List<Pose>(), glitches = List<Int>()
  for step in 0..24 {
    pose = bolt_at(range * F64(step) / 23.0, arm, 0.0)
    if starts.has(step) {
      glitches.append(List.filled_by(size, rank => poses.size + rank))
      poses.append(burst_from(pose, size, direction, edit rng))
    }

    poses.push(pose)
  }

  samples = seen(poses, noise, tolerance, edit rng)
  expect identify(without(samples, glitches), tolerance) is :too_slight(_)
  limits = StrayLimits { in_all: glitches.size, in_a_row: size }
  expect identify_with_strays(samples, tolerance, limits).finding is :too_slight(_)
}

// A thread that advances as far in a whole turn and a bit would explain every sample.
test "glitches don't lend a slight screw a whole turn" {
  set_time_limit(300s)
  var rng = random.new(each(0..8))
  (size, turn) = (1 + rng.below(3), 0.05 + 0.04 * rng.float())
  pitch = 0.01 / (tau + turn) * rng.normal().sign()
  (before, after) = (bolt_at(0.0, 0.0, pitch), bolt_at(tau + turn, 0.0, pitch))
  burst = List.filled_by(size, rank => {
    bolt_at((tau + turn) * F64(rank + 1) / F64(size + 1), 0.0, pitch)
  })

  (first, last) = (List.filled(6, before), List.filled(6, after))
  expect identify(on_still_base(first + last), usual) is :too_slight(_)
  expect summary(with_limits(first + burst + last, size, size)) == "too_slight screw []"
}

// Some of these are back where they started after every few samples, and some mostly rest.
test "a wheel that spins for longer than glitches could is never flagged" {
  set_time_limit(300s)
  step = each(0.4, 1.7, tau / 4.0, tau / 3.0, 3.0)
  var rng = random.new(each(0..4))
  rest = [0, 60][rng.below(2)]
  var poses =
    List.filled_by(rest + 30, index => bolt_at(step * F64(max(index - rest, 0)), 0.5, 0.0))
  poses[rng.below(poses.size)].at.z += 0.3
  limits = StrayLimits { in_all: 14, in_a_row: 1 + rng.below(3) }
  expect identify_with_strays(seen(poses, 0.5, usual, edit rng), usual, limits).finding
      is :found(fit)
    and fit.joint.kind() == :hinged
}

fn has_pitch(answer: FindingWithStrays, wanted: F64) -> Bool {
  fit_of(answer.finding).joint.geometry is :screw(_, pitch) and pitch.is_near(wanted, 1e-9)
}

test "a bolt is flagged if its marker was hidden just while it turned" {
  angles = List.filled(5, 0.0) + [2.0] + List.filled(5, 4.0)
  var poses = angles.map(angle => bolt_at(angle, 0.02, 0.002))
  plain = with_limits(poses, 1, 1)
  expect summary(plain) == "found screw []" and has_pitch(plain, 0.002)

  poses[5].at.x += 0.3
  hidden = with_limits(poses, 1, 1)
  expect summary(hidden) == "too_slight screw [5]" and ends_at(hidden, tau - 4.0)
}

test "a bolt that's seen to turn isn't flagged for a stray" {
  var poses = List.filled_by(20, step => bolt_at(0.5 * F64(step), 0.02, 0.002))
  poses[10].at.x += 0.3
  answer = with_limits(poses, 1, 1)
  expect summary(answer) == "found screw [10]" and has_pitch(answer, 0.002)
}

// The bolt rests and is hidden by turns. It turns by up to a whole turn each time that it's hidden,
// and then by `seen_turn` in plain sight.
fn hidden_bolt(seen_turn: F64, edit rng: random.Rng) -> FindingWithStrays {
  pitch = [0.002, 0.02][rng.below(2)] * rng.normal().sign()
  (size, burst_count, hidden_turn) = (1 + rng.below(3), 1 + rng.below(3), 1.5 + 3.5 * rng.float())
  var poses = List<Pose>(), angle = 0.0
  for _ in 0..burst_count {
    poses.append(List.filled(6, bolt_at(angle, 0.02, pitch)))
    poses.append(List.filled_by(size, _ => random_pose(edit rng)))
    angle += hidden_turn
  }

  // It goes on the way that the hidden steps seem to, so that the thread fits either way.
  seeming_turn = if hidden_turn > pi { hidden_turn - tau } else { hidden_turn }
  last = bolt_at(angle, 0.02, pitch)
  further = bolt_at(seen_turn * seeming_turn.sign(), 0.0, pitch * hidden_turn / seeming_turn)
  poses.append(List.filled(6, last) + List.filled(6, further.times(last)))
  limits = StrayLimits { in_all: size * burst_count, in_a_row: size }
  identify_with_strays(seen(poses, 0.3, usual, edit rng), usual, limits)
}

test "a screw is unflagged just if it's seen to turn enough, whatever it does while it's hidden" {
  set_time_limit(300s)
  (seen_turn, verdict) = each((0.0, "too_slight"), (0.07, "too_slight"), (0.13, "found"))
  var rng = random.new(each(0..12))
  finding = hidden_bolt(seen_turn, edit rng).finding
  expect finding.name == verdict and fit_of(finding).joint.kind() == :screw
}

test "a hidden turn flags a screw, but not a hinge" {
  (pitch, wanted) = each((0.0, "found hinged [5]"), (0.002, "too_slight screw [5]"))
  angles = List.filled(5, 0.0) + [1.0] + List.filled(5, 2.0)
  var poses = angles.map(angle => bolt_at(angle, 0.02, pitch))
  poses[5].at.x += 0.3
  answer = with_limits(poses, 1, 1)
  expect summary(answer) == wanted and ends_at(answer, 2.0)
  expect pitch == 0.0 or has_pitch(answer, pitch)
}

test "a flipped marker reverses a knob's axis, and shifts its later positions by a whole turn" {
  var poses = List.filled_by(11, step => turned(origin, z_axis, 0.1 * F64(step)))
  poses[5] = flipped(poses[5])
  answer = with_limits(poses, 1, 1)
  expect summary(answer) == "found hinged []" and ends_at(answer, tau - 1.0)
  expect fit_of(answer.finding).joint.geometry is :hinged(axis) and is_near(axis.direction, -z_axis)
}
