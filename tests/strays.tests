// Plain cases of `identify_with_strays`.
import hinges { FindingWithStrays, Pose, Rotation, StrayLimits, identify, identify_with_strays }
import math { tau }
import random
import ./findings { fit_of, summary, with_limits }
import ./helpers {
  bolt_at, is_near, lifted, on_still_base, origin, random_direction, shifted, turned, usual,
  with_lifted, x_axis, xyz, z_axis,
}

fn door_at(angle: F64) -> Pose { turned(origin, z_axis, angle).times(shifted(x_axis * 0.5)) }

fn opening(count: Int, step: F64) -> List<Pose> {
  List.filled_by(count, index => door_at(step * F64(index)))
}

// Expects a hinge or a screw to have the z axis as its axis, and a ball the origin as its center.
fn centered_summary(answer: FindingWithStrays) -> Text {
  geometry = fit_of(answer.finding).joint.geometry
  if geometry is :hinged(axis) | :screw(axis, _) {
    expect is_near(axis.point, origin) and is_near(axis.direction, z_axis)
  }

  if geometry is :ball(center) { expect is_near(center, origin) }
  summary(answer)
}

fn has_angle(answer: FindingWithStrays, index: Int, wanted: F64) -> Bool {
  fit_of(answer.finding).placements[index].position is :angle(angle) and angle.is_near(wanted, 1e-9)
}

fn three_lifted() -> List<Pose> { with_lifted(opening(20, 0.05), [0, 7, 8]) }

test "a door with three lifted samples is a hinge, from its first kept sample" {
  expect identify(on_still_base(three_lifted()), usual) is :no_joint(_)
  answer = with_limits(three_lifted(), 3, 2)
  expect centered_summary(answer) == "found hinged [0, 7, 8]"
  expect [(0, -0.05), (1, 0.0), (7, 0.3), (19, 0.9)].all(
    ((index, at)) => has_angle(answer, index, at)
  )
  for index, placement in fit_of(answer.finding).placements {
    expect placement.residual.distance.is_near(if index is 0 | 7 | 8 { 0.3 } else { 0.0 }, 1e-9)
    expect placement.residual.angle < 1e-9
  }
}

test "the nearest miss lists the strays that break a limit" {
  (in_all, in_a_row) = each((2, 2), (3, 1), (0, 0))
  expect centered_summary(with_limits(three_lifted(), in_all, in_a_row))
    == "no_joint hinged [0, 7, 8]"
}

test "a brief opening is a hinge, unless it could be one burst of glitches" {
  var poses = List.filled(100, door_at(0.0))
  for rank, angle in [0.2, 0.4, 0.6, 0.8, 0.6, 0.4, 0.2] { poses[50 + rank] = door_at(angle) }
  expect centered_summary(with_limits(poses, 10, 2)) == "found hinged []"
  expect centered_summary(with_limits(poses, 10, 7)) == "found fixed [50, 51, 52, 53, 54, 55, 56]"
}

test "a hinge with a stray beats a ball with none" {
  var poses = opening(20, 0.05)
  poses[10] = turned(origin, x_axis, 0.1).times(poses[10])
  expect centered_summary(with_limits(poses, 1, 1)) == "found hinged [10]"
  expect centered_summary(with_limits(poses, 0, 0)) == "too_slight ball []"
  expect with_limits(poses, 0, 0).finding == identify(on_still_base(poses), usual)
}

test "a glitch that fits a slide doesn't clear its flag" {
  var poses = List.filled_by(11, index => shifted(x_axis * (0.0005 * F64(index))))
  poses[5] = shifted(x_axis * 0.3)
  :found(plain) = identify(on_still_base(poses), usual) else panic("it's flagged")
  expect centered_summary(with_limits(poses, 1, 1)) == "too_slight sliding []"
  expect fit_of(with_limits(poses, 1, 1).finding) == plain

  poses[6] = poses[5]
  expect centered_summary(with_limits(poses, 2, 1)) == "found sliding []"
  expect centered_summary(with_limits(poses, 2, 2)) == "too_slight sliding []"
}

test "a stray doesn't change the count of whole turns" {
  var poses = opening(40, 0.5)
  poses[20] = lifted(door_at(13.0))
  hinge = with_limits(poses, 1, 1)
  expect centered_summary(hinge) == "found hinged [20]"
  expect has_angle(hinge, 39, 19.5) and has_angle(hinge, 20, 13.0 - tau)

  for index in 0..40 { poses[index].at.z += 0.002 * F64(index) }
  screw = with_limits(poses, 1, 1)
  expect centered_summary(screw) == "found screw [20]" and has_angle(screw, 39, 19.5)
  expect fit_of(screw.finding).joint.geometry is :screw(_, pitch) and pitch.is_near(0.004, 1e-9)
}

test "a ball is found in spite of strays that agree" {
  poses = List.filled_by(30, index => {
    if index % 10 == 3 { return shifted(xyz(1.0, 1.0, 1.0)) }
    phase = 0.4 * F64(index)
    turned(origin, xyz(phase.cos(), phase.sin(), 0.0), 0.5).times(shifted(z_axis * -0.5))
  })

  expect centered_summary(with_limits(poses, 3, 1)) == "found ball [3, 13, 23]"
}

test "a lid is a hinge with tolerances at three sigma, and twelve glitches" {
  set_time_limit(120s)
  var rng = random.new(each(1, 2, 3))
  var poses = List.filled_by(600, index => {
    exact = door_at(1.7 * (1.0 - (F64(index) / 299.5 - 1.0).abs()))
    wobble = xyz(rng.normal(), rng.normal(), rng.normal()) * (usual.angle / 3.0)
    shake = xyz(rng.normal(), rng.normal(), rng.normal()) * (usual.distance / 3.0)
    Pose { turn: Rotation.from_rotation_vector(wobble).times(exact.turn), at: exact.at + shake }
  })

  glitches = rng.sample(List.filled_by(600, index => index), 12)
  for index in glitches { poses[index].at += random_direction(edit rng) * 0.3 }
  answer = with_limits(poses, 60, 5)
  expect answer.finding is :found(fit)
    and fit.joint.geometry is :hinged(axis)
    and axis.point.length() <= 0.001
    and is_near(axis.direction, z_axis, 0.01)
  expect glitches.all(index => answer.strays.has(index))
}

test "limits are refused if they're negative, or allow half of the samples" {
  expect with_limits(three_lifted(), 10, 2) fails :half_or_more
  expect with_limits(three_lifted(), -1, 0) fails :negative_limit
  expect with_limits(three_lifted(), 3, -1) fails :negative_limit
}

test "a limit in a row counts as at most the limit in all" {
  expect centered_summary(with_limits(three_lifted(), 9, 2)) == "found hinged [0, 7, 8]"
  expect centered_summary(with_limits(three_lifted(), 3, 50)) == "found hinged [0, 7, 8]"
  expect centered_summary(with_limits(three_lifted(), 9, 9)) == "too_slight hinged [0, 7, 8]"
}

test "a sample that makes no sense is refused, and isn't taken for a stray" {
  var poses = three_lifted()
  poses[7].at.y = F64.nan()
  expect with_limits(poses, 3, 2) fails :bad_position(7)
  expect with_limits([], 0, 0) fails :no_samples
}

expect centered_summary(with_limits([door_at(1.0)], 0, 0)) == "found fixed []"

// No hinge can reach both a sample and its neighbors if they're over two tolerances apart.
test "strays that are barely out don't pull the joint" {
  var poses = opening(40, 0.02)
  for index in [5, 12, 13, 20, 27, 28, 34] { poses[index].at.z += 0.0021 }
  expect centered_summary(with_limits(poses, 7, 2)) == "found hinged [5, 12, 13, 20, 27, 28, 34]"
}

test "strays that agree don't pull the joint, at either end or however far off" {
  lift = each(0.005, 1e3, 1e10)
  var poses = opening(20, 0.05)
  for index in [0, 1, 2, 9, 10, 17, 18, 19] { poses[index].at.z += lift }
  answer = with_limits(poses, 8, 3)
  expect centered_summary(answer) == "found hinged [0, 1, 2, 9, 10, 17, 18, 19]"
  expect has_angle(answer, 3, 0.0) and has_angle(answer, 19, 0.8)
}

// The swapped samples and the resting ones fit a slide, which would have fewer strays.
test "a brief motion that lasts beats many more glitches that agree" {
  set_time_limit(120s)
  poses = List.filled_by(1000, index => {
    if index % 10 == 3 { return lifted(door_at(0.0)) }
    door_at(if 504 <= index < 510 { 0.2 * F64(index - 503) } else { 0.0 })
  })

  expect centered_summary(with_limits(poses, 200, 2))
    == "found hinged {List.filled_by(100, k => 10 * k + 3)}"
}

test "a puck with a glitch isn't taken for a distant ball" {
  set_time_limit(120s)
  var poses = List.filled_by(12, index => {
    shifted(xyz(0.1 * F64(index % 4), 0.1 * F64(index / 4), 0.0))
      .times(turned(origin, z_axis, 0.3 * F64(index * index)))
  })

  poses[5] = turned(origin, x_axis, 1.0).times(lifted(poses[5]))
  expect with_limits(poses, 1, 1).finding is :no_joint(_)
}

fn cap_at(angle: F64) -> Pose { bolt_at(angle, 0.5, 0.004) }

test "a sample on a screw's thread is a stray only if it's over a step from the others" {
  var poses = List.filled_by(30, index => cap_at(0.5 * F64(index)))
  poses[3] = cap_at(17.0)
  poses[9] = cap_at(21.0)
  answer = with_limits(poses, 2, 1)
  expect centered_summary(answer) == "found screw [9]" and has_angle(answer, 3, 17.0)
}

test "a burst that hides over half a turn rules a screw out" {
  set_time_limit(120s)
  var poses = List.filled_by(20, index => cap_at(F64(index)))
  for index in 9..11 { poses[index].at.x += 0.3 }
  expect centered_summary(with_limits(poses, 3, 3)) == "found screw [9, 10]"
  poses[11].at.x += 0.3
  expect with_limits(poses, 3, 3).finding is :no_joint(_)
}

test "a shuffled screw is found in spite of strays" {
  set_time_limit(120s)
  var rng = random.new(1), poses = List.filled_by(30, index => cap_at(F64(index)))
  rng.shuffle(edit poses)
  for index in [0, 14] { poses.insert(index, shifted(xyz(1.0, 1.0, 1.0))) }
  answer = with_limits(poses, 2, 1)
  expect answer.finding is :found(fit) and fit.joint.kind() == :screw and answer.strays == [0, 14]
}

test "a long recording whose samples all fit gets the plain call's joint" {
  set_time_limit(120s)
  var poses = opening(700, 0.002)
  poses[350].at.z += 0.0019
  expect with_limits(poses, 5, 1).finding == identify(on_still_base(poses), usual)
}

test "the nearest miss is the simplest with at most twice the fewest strays" {
  var poses = List.filled(20, door_at(0.0))
  for index in [2, 4] { poses[index] = door_at(0.1 * F64(index)) }
  poses[10] = turned(xyz(1.0, 1.0, 1.0), x_axis, 1.0)
  poses[12] = turned(xyz(-1.0, 2.0, 0.5), x_axis, 2.0)
  expect centered_summary(with_limits(poses, 1, 1)) == "no_joint fixed [2, 4, 10, 12]"
  poses[6] = door_at(0.6)
  expect centered_summary(with_limits(poses, 1, 1)) == "no_joint hinged [10, 12]"
}

test "a long recording's nearest miss blames just its glitches" {
  set_time_limit(120s)
  var rng = random.new(1), poses = opening(700, 0.002)
  for edit pose in poses { pose.at += random_direction(edit rng) * 0.0009 }
  for index in [0, 300, 301] { poses[index] = lifted(poses[index]) }
  answer = with_limits(poses, 3, 1)
  expect answer.finding is :no_joint(miss) and miss.joint.kind() == :hinged
  expect answer.strays == [0, 300, 301] and has_angle(answer, 1, 0.0)
}

// A screw runs through the rest and the glitches, and its strays are the two true samples that
// move.
test "glitches on either side of a true sample don't add up to motion that lasts" {
  set_time_limit(120s)
  rest = List.filled(12, door_at(0.0))
  glitch = shifted(z_axis * 0.3).times(turned(origin, xyz(0.0, 0.6, 0.8), 2.0))
  (one, other) = (door_at(0.5), turned(origin, x_axis, 0.06).times(door_at(1.0)))
  expect identify(on_still_base(rest + [one, other]), usual) is :too_slight(_)
  answer = with_limits(rest + [glitch, one, glitch, other], 2, 1)
  expect answer.finding is :too_slight(_)
}

test "true samples on either side of a glitch add up to motion that lasts" {
  set_time_limit(120s)
  rest = List.filled(12, door_at(0.0))
  answer = with_limits(rest + [door_at(0.8), lifted(door_at(0.0)), door_at(0.7)] + rest, 1, 1)
  expect centered_summary(answer) == "found hinged [13]"
}

// The cost has a peak at 5, where the rotation is out by half a turn, and a dip on each side of it.
test "a screw's flipped stray gets the better of two positions that are close together" {
  var poses = List.filled_by(20, index => bolt_at(0.5 * F64(index), 0.5, 0.005))
  flip = turned(origin, xyz(1.0, 0.0, 0.1) / 1.01.sqrt(), tau / 2.0).turn
  poses[10] = Pose { ..lifted(poses[10]), turn: flip.times(poses[10].turn) }
  answer = with_limits(poses, 1, 1)
  expect centered_summary(answer) == "found screw [10]"
  expect fit_of(answer.finding).placements[10].position is :angle(angle)
    and angle.is_near(5.0185, 0.001)
}

test "a refusal's text says what's wrong, and names a bad sample before a bad limit" {
  var poses = List.filled_by(4, index => shifted(x_axis * (0.1 * F64(index))))
  expect refusal(poses, 2, 1) == "the limit on strays in all must be under half of the samples"
  expect refusal(poses, -1, 0) == "a limit on strays is negative"

  poses[2].turn = Rotation { parts: [0.0; 4] }
  expect refusal(poses, -1, 0) == "sample 2 has a quaternion that's zero or isn't finite"
  expect refusal(poses, 2, 1) == "sample 2 has a quaternion that's zero or isn't finite"
  expect (identify([], usual).name catch error { "{error}" }) == "there are no samples"
}

fn refusal(poses: [Pose], in_all: Int, in_a_row: Int) -> Text {
  _ = with_limits(poses, in_all, in_a_row) catch error { return "{error}" }
  panic("it isn't refused")
}

test "a glitch in the base's marker is a stray too" {
  var samples = on_still_base(opening(20, 0.05))
  samples[7].base = shifted(z_axis * 0.3)
  answer = identify_with_strays(samples, usual, StrayLimits { in_all: 1, in_a_row: 1 })
  expect centered_summary(answer) == "found hinged [7]"
    and has_angle(answer, 7, 0.35)
    and has_angle(answer, 19, 0.95)
  expect fit_of(answer.finding).placements[7].residual.distance.is_near(0.3, 1e-6)
}

test "a screw with strays is found on both sides of 600 samples" {
  set_time_limit(120s)
  (count, last) = each((600, 29.9), (601, 29.95))
  var poses = List.filled_by(count, index => bolt_at(0.05 * F64(index), 0.02, 0.002))
  for index in [0, 300, 301] { poses[index].at.x += 0.3 }
  answer = with_limits(poses, 3, 2)
  expect centered_summary(answer) == "found screw [0, 300, 301]"
    and has_angle(answer, count - 1, last)
  expect fit_of(answer.finding).joint.geometry is :screw(_, pitch) and pitch.is_near(0.002, 1e-9)
}
