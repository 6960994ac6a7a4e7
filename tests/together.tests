// Checks that moving both bodies together changes nothing.
import hinges {
  Kind, Sample, StrayLimits, Tolerance, Vector, identify, identify_with_strays, to_screws,
}
import math { pi }
import random
import ./findings { verdict }
import ./glitches { Recording, with_glitches }
import ./helpers {
  carried_around, carried_far, is_near, is_same_pose, on_still_base, rough, screwed, usual, x_axis,
  z_axis,
}
import ./sameness { expect_same_finding, is_same_line }
import ./scenes {
  Scene, gentle_ball, pendulum, random_scene, random_turning, round_samples, wide_scene,
}

// How much two answers may differ by rounding.
const near_limit = 1e-7

// Map coordinates are rounded a million times as coarsely, and slight motion magnifies that.
const far_limit = 1e-4

// Trackers also flip the signs of quaternions as they please.
fn expect_unchanged_when_carried(samples: [Sample], tolerance: Tolerance, edit rng: random.Rng) {
  var carried = carried_around(samples, edit rng)
  for edit sample in carried {
    if rng.chance(0.5) {
      for edit part in sample.moving.turn.parts { part = -part }
    }
  }

  expect_same_finding(identify(samples, tolerance), identify(carried, tolerance), near_limit)
}

test "a measured joint is the same wherever the pair is carried" (kind: Kind, seed: u32) {
  var rng = random.new(seed)
  count = 2 + rng.below(12)
  noise = [0.0, 0.5, 0.99, 1.5][rng.below(4)]
  scene = random_scene(kind, count, noise, edit rng)
  expect_unchanged_when_carried(scene.samples, scene.tolerance, edit rng)
}

test "a pendulum is the same flagged ball wherever the pair is carried" (seed: u32) {
  var rng = random.new(seed)
  samples = on_still_base(pendulum(1.0, 0.1, 0.02))
  expect identify(samples, rough) is :too_slight(_)
  expect_unchanged_when_carried(samples, rough, edit rng)
}

test "a gentle ball is the same wherever the pair is carried" {
  set_time_limit(120s)
  var rng = random.new(1)
  for _ in 0..300 {
    count = 3 + rng.below(12)
    scene = gentle_ball(count, [0.5, 0.99][rng.below(2)], edit rng)
    expect_unchanged_when_carried(scene.samples, scene.tolerance, edit rng)
  }
}

test "a joint with coarse rotations is the same wherever the pair is carried" {
  set_time_limit(300s)
  kind = each(Kind.all)
  angle = each(1.0, 2.5, pi)
  var rng = random.new(each(0..2))
  scene = wide_scene(kind, angle, edit rng)
  expect_unchanged_when_carried(scene.samples, scene.tolerance, edit rng)
}

test "rounding doesn't break ties, or tip a value that's on a limit" {
  set_time_limit(120s)
  var rng = random.new(1)
  for _ in 0..1000 {
    expect_unchanged_when_carried(round_samples(edit rng), usual, edit rng)
  }
}

test "a measured joint is the same in map coordinates" {
  set_time_limit(120s)
  kind = each(Kind.all)
  noise = each(0.0, 0.5, 0.99)
  var rng = random.new(1)
  for _ in 0..30 {
    Scene { samples, tolerance, .. } = random_scene(kind, 2 + rng.below(12), noise, edit rng)
    far = carried_far(samples, edit rng)
    expect_same_finding(identify(samples, tolerance), identify(far, tolerance), far_limit)
  }
}

test "a turn of any proportions keeps its kind and its flag wherever the pair is carried" {
  set_time_limit(120s)
  kind = each(Kind.hinged, Kind.screw, Kind.ball)
  var rng = random.new(1)
  for _ in 0..100 {
    truth = random_turning(kind, 2 + rng.below(8), 0.9, edit rng)
    still = verdict(identify(truth.samples, truth.tolerance))
    expect verdict(identify(carried_around(truth.samples, edit rng), truth.tolerance)) == still
    expect verdict(identify(carried_far(truth.samples, edit rng), truth.tolerance)) == still
  }
}

test "a thread that fits either hand gets the same one wherever the pair is carried" (seed: u32) {
  var rng = random.new(seed)
  poses = List.filled_by(3 + rng.below(7), step => {
    screwed(x_axis, z_axis, pi * F64(step), -0.01 * F64(step))
  })

  expect verdict(identify(on_still_base(poses), usual)) == some((Kind.screw, true))
  expect_unchanged_when_carried(on_still_base(poses), usual, edit rng)
}

fn is_in_whole_millimeters(place: Vector) -> Bool {
  is_near(place, place.map(coordinate => coordinate.round_to(3)), 1e-15)
}

// Ties among other places can still tip the geometry this far out (NOTES.md).
test "map coordinates don't change a drawing's kind or flag, or break ties among round places" {
  set_time_limit(120s)
  var rng = random.new(1)
  for _ in 0..1000 {
    samples = round_samples(edit rng)
    (near, far) = (identify(samples, usual), identify(carried_far(samples, edit rng), usual))
    expect verdict(near) == verdict(far)
    if samples.all(sample => is_in_whole_millimeters(sample.moving.at)) {
      expect_same_finding(near, far, near_limit)
    }
  }
}

test "a drawing's screws are the same in map coordinates" (seed: u32) {
  var rng = random.new(seed)
  samples = round_samples(edit rng)
  far = to_screws(carried_far(samples, edit rng), usual)
  for index, form in to_screws(samples, usual) {
    (one, other) = (form.even_if_slight(), far[index].even_if_slight())
    expect is_same_pose(one.motion(), other.motion(), near_limit)
    expect (form is :clear(_)) == (far[index] is :clear(_))
    if form is :clear(_) { expect is_same_line(one.axis, other.axis, far_limit) }
  }
}

fn expect_same_strays(
  a: [Sample],
  b: [Sample],
  tolerance: Tolerance,
  limits: StrayLimits,
  limit: F64,
) {
  one = identify_with_strays(a, tolerance, limits)
  other = identify_with_strays(b, tolerance, limits)
  expect_same_finding(one.finding, other.finding, limit)
  expect one.finding is :no_joint(_) or one.strays == other.strays
}

test "a joint and its strays are the same wherever the pair is carried" {
  set_time_limit(300s)
  kind = each(Kind.all)
  noise = each(0.0, 0.9, 1.2)
  var rng = random.new(each(1, 2))
  scene = random_scene(kind, 4 + rng.below(10), noise, edit rng)
  Recording { samples, limits, .. } = with_glitches(scene.samples, scene.tolerance, edit rng)
  expect_same_strays(
    samples,
    carried_around(samples, edit rng),
    scene.tolerance,
    limits,
    near_limit,
  )
  if noise < 1.0 {
    expect_same_strays(samples, carried_far(samples, edit rng), scene.tolerance, limits, far_limit)
  }
}

test "rounding doesn't choose among strays that tie" {
  set_time_limit(300s)
  var rng = random.new(each(0..100))
  samples = round_samples(edit rng)
  limits = StrayLimits { in_all: (samples.size - 1) / 2, in_a_row: 1 + rng.below(2) }
  expect_same_strays(samples, carried_around(samples, edit rng), usual, limits, near_limit)
}
