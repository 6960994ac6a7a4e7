// Tries long recordings, and sizes at the ends of what's allowed.
import hinges {
  Kind, Pose, Rotation, Sample, StrayLimits, Tolerance, identify, identify_with_strays, to_screws,
}
import random
import ./findings { fit_of }
import ./helpers {
  on_still_base, origin, random_direction, random_pose, screwed, shifted, turned, usual, x_axis,
  y_axis, z_axis,
}
import ./scenes { random_scene }

test "a screw is followed through 300 turns" {
  var rng = random.new(1)
  poses = List.filled_by(4000, step => {
    angle = 0.5 * F64(step)
    jitter = shifted(random_direction(edit rng) * 0.0009)
    jitter.times(screwed(x_axis, z_axis, angle, 0.0002 * angle))
  })

  :found(fit) = identify(on_still_base(poses), usual) else panic("there's no joint")
  expect fit.joint.geometry is :screw(_, pitch) and pitch.is_near(0.0002, 1e-7)
  expect fit.placements[3999].position is :angle(angle) and angle.is_near(1999.5, 0.01)
}

test "a long recording that jitters just beyond the tolerances has no joint" {
  set_time_limit(120s)
  var rng = random.new(1)
  scene = random_scene(:fixed, 1000, 1.3, edit rng)
  expect identify(scene.samples, scene.tolerance) is :no_joint(fit) and fit.placements.size == 1000
}

fn expect_same_in_other_unit(kind: Kind, seed: u32, scale: F64) {
  var rng = random.new(seed)
  scene = random_scene(kind, 6, 0.5, edit rng)
  scaled = on_still_base(scene.samples.map(sample => Pose {
    ..sample.moving,
    at: sample.moving.at * scale,
  }))

  tolerance = Tolerance { ..scene.tolerance, distance: scene.tolerance.distance * scale }
  expect fit_of(identify(scaled, tolerance)).joint.kind()
    == fit_of(identify(scene.samples, scene.tolerance)).joint.kind()
}

test "the unit of length makes no difference" (kind: Kind, seed: u32) {
  expect_same_in_other_unit(kind, seed, each(1e-50, 25.4, 1e50))
}

test "a slide's direction is refined even in a huge unit" {
  expect_same_in_other_unit(:hinged, 1_488_005_587, 1e-50)
}

fn expect_finite_or_refused(samples: [Sample], tolerance: Tolerance) {
  fit = fit_of(identify(samples, tolerance) catch _ { return })
  expect fit.placements.size == samples.size and fit.joint.home.at.is_finite()
  expect fit.placements.all(
    placement => (placement.residual.distance + placement.residual.angle).is_finite()
  )
  expect to_screws(samples, tolerance).all(form => form.even_if_slight().motion().at.is_finite())
}

test "any numbers at all are answered or refused" (samples: List<Sample>, tolerance: Tolerance) {
  expect_finite_or_refused(samples.first_items(6), tolerance)
  expect_finite_or_refused(samples.first_items(6), usual)
}

fn of_any_proportions(edit rng: random.Rng) -> (List<Sample>, Tolerance) {
  tolerance = Tolerance {
    distance: 10.0.powi([-59, -9, 0, 45][rng.below(4)]),
    angle: 10.0.powi([-13, -7, -2, 0, 1, 59][rng.below(6)]),
  }

  reach = tolerance.distance * [0.0, 1e-200, 1.0, 10.0, 1e6, 1e13][rng.below(6)]
  swing = [0.0, 1e-200, 1e-12, 1e-6, 1.0][rng.below(5)]
  samples = on_still_base(List.filled_by(1 + rng.below(6), _ => Pose {
    turn: Rotation.from_rotation_vector(random_direction(edit rng) * swing),
    at: random_pose(edit rng, reach).at,
  }))

  (samples, tolerance)
}

test "valid input of any proportions is answered" (seed: u32) {
  set_time_limit(120s)
  var rng = random.new(seed)
  (samples, tolerance) = of_any_proportions(edit rng)
  expect identify(samples, tolerance) succeeds
  expect_finite_or_refused(samples, tolerance)
}

test "valid input of any proportions is answered with strays too" {
  set_time_limit(300s)
  var rng = random.new(each(0..100))
  (samples, tolerance) = of_any_proportions(edit rng)
  limits = StrayLimits { in_all: (samples.size - 1) / 2, in_a_row: rng.below(3) }
  fit = fit_of(identify_with_strays(samples, tolerance, limits).finding)
  expect fit.placements.size == samples.size
    and fit.placements.all(one => (one.residual.distance + one.residual.angle).is_finite())
}

test "a long rail with a trace of a twist is answered" {
  poses = [0.0, 5e-5, -5e-5].map(twist => {
    screwed(origin, y_axis, twist, if twist == 0.0 { 0.0 } else { 1e4 })
  })

  expect identify(on_still_base(poses), Tolerance { distance: 1e-6, angle: 1e-6 }) succeeds
}

// Exact symmetry can cancel a search's turn or its slide altogether, which random poses never do.
test "a symmetric drawing of any proportions is answered" {
  set_time_limit(120s)
  tolerance = Tolerance { distance: 1e-6, angle: each(1e-14, 1e-12, 1e-10, 1e-8, 1e-4, 1.0) }
  slide = tolerance.distance * each(10.0, 1e10, 1e12, 1e13)
  var rng = random.new(1)
  for _ in 0..20 {
    turn_axis = if rng.chance(0.8) { y_axis } else { z_axis }
    var poses: List<Pose> = [Pose.identity()]
    for _ in 0..1 + rng.below(2) {
      place = shifted(y_axis * (slide * F64(rng.between(-1, 1))))
      turn = tolerance.angle * F64(rng.between(0, 50))
      for angle in [turn, -turn] { poses.push(place.times(turned(origin, turn_axis, angle))) }
    }

    expect identify(on_still_base(poses), tolerance) succeeds
    expect_finite_or_refused(on_still_base(poses), tolerance)
  }
}

// Returns a slide, a hinge or a screw that's at most about a degree from upright.
fn upright_of_any_proportions(edit rng: random.Rng) -> (List<Sample>, Tolerance) {
  tolerance = Tolerance {
    distance: 10.0.powi([-59, -9, 0, 45][rng.below(4)]),
    angle: 10.0.powi([-13, -7, -2, 59][rng.below(4)]),
  }

  lengths = [0.0, 1.0, 30.0, 1e6, 1e12].map(length => length * tolerance.distance)
  (arm, slide) = (lengths[rng.below(5)], lengths[rng.below(5)])
  turn = [0.0, 1e-11, 1e-5, 0.3, 3.0][rng.below(5)]
  direction = turned(origin, y_axis, [0.0, 1e-12, 1e-6, 0.017][rng.below(4)]).turn.rotate(z_axis)
  samples = on_still_base(List.filled_by(2 + rng.below(6), step => {
    screwed(origin, direction, turn * F64(step), slide * F64(step)).times(shifted(x_axis * arm))
  }))

  (samples, tolerance)
}

test "a joint of any proportions keeps its verdict when it's straightened" {
  set_time_limit(300s)
  var rng = random.new(1)
  for _ in 0..100 {
    (samples, tolerance) = upright_of_any_proportions(edit rng)
    expect identify(samples, tolerance, straightened: true).name
      == identify(samples, tolerance).name

    limits = StrayLimits { in_all: (samples.size - 1) / 2, in_a_row: 1 }
    expect identify_with_strays(samples, tolerance, limits, straightened: true).finding.name
      == identify_with_strays(samples, tolerance, limits).finding.name
  }
}
