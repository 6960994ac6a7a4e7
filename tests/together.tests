// Checks that moving both bodies together changes nothing.
import hinges {
  Finding, Fit, Geometry, Kind, Line, Pose, Position, Sample, Tolerance, Vector, identify,
}
import random
import ./helpers { carried_around, coarse, is_near, is_same_pose, on_still_base, origin, usual }
import ./scenes { gentle_ball, pendulum, random_scene, round_samples }

const limit = 1e-7

// Rounding is relative, and the axis of a slight turn can be far away.
fn is_same_point(a: Vector, b: Vector) -> Bool { is_near(a, b, limit * (1.0 + a.length())) }

fn is_same_line(a: Line, b: Line) -> Bool {
  is_same_point(a.point, b.point) and is_near(a.direction, b.direction, limit)
}

fn is_same_geometry(a: Geometry, b: Geometry) -> Bool {
  match (a, b) {
    (:fixed, :fixed) => true
    (:sliding(one), :sliding(other)) | (:ball(one), :ball(other)) => is_same_point(one, other)
    (:hinged(one), :hinged(other)) => is_same_line(one, other)
    (:screw(one, pitch), :screw(other, other_pitch)) =>
      is_same_line(one, other) and pitch.is_near(other_pitch, limit * (1.0 + pitch.abs()))
    else => false
  }
}

fn is_same_position(a: Position, b: Position) -> Bool {
  match (a, b) {
    (:still, :still) => true
    (:distance(one), :distance(other)) | (:angle(one), :angle(other)) => one.is_near(other, limit)
    (:rotation(one), :rotation(other)) =>
      is_same_pose(Pose { turn: one, at: origin }, Pose { turn: other, at: origin }, limit)
    else => false
  }
}

fn expect_same_fit(a: Fit, b: Fit) {
  expect is_same_geometry(a.joint.geometry, b.joint.geometry)
  expect is_same_pose(a.joint.home, b.joint.home, limit)
  expect a.placements.size == b.placements.size
  for index, placement in a.placements {
    other = b.placements[index]
    expect is_same_position(placement.position, other.position)
    expect placement.residual.distance.is_near(other.residual.distance, limit)
    expect placement.residual.angle.is_near(other.residual.angle, limit)
  }
}

fn expect_same_finding(a: Finding, b: Finding) {
  match (a, b) {
    (:found(one), :found(other)) | (:too_slight(one), :too_slight(other)) =>
      expect_same_fit(one, other)
    else => expect a is :no_joint(_) and b is :no_joint(_)
  }
}

// Trackers also flip the signs of quaternions as they please.
fn expect_unchanged_when_carried(samples: [Sample], tolerance: Tolerance, edit rng: random.Rng) {
  var carried = carried_around(samples, edit rng)
  for edit sample in carried {
    if rng.chance(0.5) {
      for edit part in sample.moving.turn.parts { part = -part }
    }
  }

  expect_same_finding(identify(samples, tolerance), identify(carried, tolerance))
}

test "a measured joint is the same wherever the pair is carried" (kind: Kind, seed: u32) {
  var rng = random.new(seed)
  count = 2 + rng.below(12)
  noise = [0.0, 0.5, 0.99, 1.5][rng.below(4)]
  scene = random_scene(kind, count, noise, edit rng)
  expect_unchanged_when_carried(scene.samples, scene.tolerance, edit rng)
}

test "a pendulum is the same flagged ball wherever the pair is carried" (seed: u32) {
  var rng = random.new(seed)
  samples = on_still_base(pendulum(1.0, 0.1, 0.02))
  expect identify(samples, coarse) is :too_slight(_)
  expect_unchanged_when_carried(samples, coarse, edit rng)
}

test "a gentle ball is the same wherever the pair is carried" {
  set_time_limit(120s)
  var rng = random.new(1)
  for _ in 0..300 {
    count = 3 + rng.below(12)
    scene = gentle_ball(count, [0.5, 0.99][rng.below(2)], edit rng)
    expect_unchanged_when_carried(scene.samples, scene.tolerance, edit rng)
  }
}

test "rounding doesn't break ties, or tip a value that's on a limit" {
  set_time_limit(120s)
  var rng = random.new(1)
  for _ in 0..1000 {
    expect_unchanged_when_carried(round_samples(edit rng), usual, edit rng)
  }
}
