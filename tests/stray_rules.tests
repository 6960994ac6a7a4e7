// Checks the rules on strays for drawn recordings, against the true samples and the plain call.
import hinges {
  Finding, Kind, Pose, Sample, StrayLimits, Tolerance, identify, identify_with_strays,
}
import random
import ./explained { expect_explained }
import ./findings { fit_of }
import ./glitches { keep_to, with_glitches, without }
import ./helpers {
  on_still_base, origin, random_direction, shifted, turned, usual, x_axis, xyz, z_axis,
}
import ./scenes { Scene, random_scene }

// No joint at all comes after every kind.
fn rank_of(finding: Finding) -> Int {
  if finding is :no_joint(_) { Kind.all.size } else { Int(fit_of(finding).joint.kind()) }
}

test "far glitches never hide a drawn joint, and don't pull it" {
  set_time_limit(300s)
  kind = each(Kind.all)
  var rng = random.new(each(0..12))
  Scene { samples, tolerance, .. } = random_scene(kind, 4 + rng.below(20), 0.9, edit rng)
  recording = with_glitches(samples, tolerance, edit rng)
  answer = identify_with_strays(recording.samples, tolerance, recording.limits)
  truth = identify(samples, tolerance)
  expect rank_of(answer.finding) <= rank_of(truth)
  if answer.strays == recording.glitches and rank_of(answer.finding) == rank_of(truth) {
    expect fit_of(answer.finding).joint == fit_of(truth).joint
  }
}

test "the plain call's joint is given with no strays, unless a simpler kind has some" {
  set_time_limit(300s)
  kind = each(Kind.all)
  var rng = random.new(each(0..8))
  count = 1 + rng.below(12)
  Scene { samples, tolerance, .. } = random_scene(kind, count, 0.9, edit rng)
  plain = identify(samples, tolerance)
  strict = identify_with_strays(samples, tolerance, StrayLimits { in_all: 0, in_a_row: 0 })
  expect if plain is :no_joint(_) {
    strict.finding is :no_joint(_)
  } else {
    strict.finding == plain
  }

  limits = StrayLimits { in_all: (count - 1) / 2, in_a_row: 2 }
  answer = identify_with_strays(samples, tolerance, limits)
  expect rank_of(answer.finding) <= rank_of(plain)
  if rank_of(answer.finding) == rank_of(plain) and plain is not :no_joint(_) {
    expect fit_of(answer.finding) == fit_of(plain) and answer.strays.is_empty()
  }
}

// The errors are up to 1.5 tolerances, so many samples are barely in or barely out.
test "a joint explains all but its strays, and can explain none of those" {
  set_time_limit(300s)
  kind = each(Kind.all)
  var rng = random.new(each(0..8))
  Scene { samples, tolerance, .. } = random_scene(kind, 7 + rng.below(10), 1.5, edit rng)
  limits = StrayLimits { in_all: 3, in_a_row: 1 + rng.below(2) }
  answer = identify_with_strays(samples, tolerance, limits)
  expect keep_to(answer.strays, limits) == (answer.finding is not :no_joint(_))
  expect_explained(answer.finding, answer.strays, samples, tolerance)

  // No kept sample is much over half a turn from the one before it.
  var last_kept = 0.0
  for index, placement in fit_of(answer.finding).placements {
    if placement.position is :angle(angle) and not answer.strays.has(index) {
      expect (angle - last_kept).abs() <= 4.0
      last_kept = angle
    }
  }
}

// The slow model: tries the plain call without every set of strays that the limits allow.
fn simplest_rank(samples: [Sample], tolerance: Tolerance, limits: StrayLimits) -> Int {
  var simplest = Kind.all.size
  for choice in 0..1 << samples.size {
    strays =
      List.filled_by(samples.size, index => index).filter(index => ((choice >> index) & 1) == 1)
    if not keep_to(strays, limits) { continue }
    simplest = min(simplest, rank_of(identify(without(samples, strays), tolerance)))
  }

  simplest
}

test "no simpler kind fits without some other strays, even if they're barely out" {
  set_time_limit(300s)
  seed = each(0..36)
  var rng = random.new(seed)
  scene = random_scene(Kind.all[seed % 4], 5 + rng.below(3), [0.9, 1.5][rng.below(2)], edit rng)
  var samples = copy scene.samples
  for _ in 0..rng.below(3) {
    size = scene.tolerance.distance * [2.5, 4.0, 100.0][rng.below(3)]
    samples[rng.below(samples.size)].moving.at += random_direction(edit rng) * size
  }

  limits = StrayLimits { in_all: 1 + rng.below(2), in_a_row: 1 + rng.below(2) }
  expect rank_of(identify_with_strays(samples, scene.tolerance, limits).finding)
    <= simplest_rank(samples, scene.tolerance, limits)
}

// Returns the pose that a motion of this kind reaches, after so many tolerances.
fn moved(kind: Kind, amount: F64, spin: F64) -> Pose {
  slide = shifted(z_axis * (amount * usual.distance))
  turn = turned(origin, z_axis, amount * usual.angle)
  motion = match kind {
    :fixed => Pose.identity()
    :sliding => slide
    :hinged => turn
    :screw => slide.times(turn)
    :ball => turned(origin, z_axis, spin).times(turned(origin, x_axis, amount * usual.angle))
  }

  motion.times(shifted(xyz(0.5, 0.0, 0.2)))
}

test "glitches never clear the flag of slight motion, even if they fit its joint" {
  set_time_limit(300s)
  kind = each(Kind.sliding, Kind.hinged, Kind.screw, Kind.ball)
  var rng = random.new(each(0..10))
  burst = 1 + rng.below(3)
  var poses = List<Pose>(), true_poses = List<Pose>()
  for step in 0..=20 {
    if step % 10 == 0 {
      glitch = moved(kind, 100.0 * rng.normal(), 3.0 * rng.float())
      poses.append(List.filled(rng.below(burst + 1), glitch))
    }

    if step == 20 { break }
    pose = moved(kind, 7.0 * rng.float(), 3.0 * rng.float())
    poses.push(pose)
    true_poses.push(pose)
  }

  expect identify(on_still_base(true_poses), usual) is :too_slight(_)
  limits = StrayLimits { in_all: min(3 * burst, poses.size - 20), in_a_row: burst }
  expect identify_with_strays(on_still_base(poses), usual, limits).finding is :too_slight(_)
}
