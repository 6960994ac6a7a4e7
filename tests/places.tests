// Checks recordings that only have places, whose angle tolerance is set to let any rotation pass.
import hinges {
  Finding, Kind, Pose, Rotation, StrayLimits, Tolerance, identify, identify_with_strays,
}
import math { pi, tau }
import random
import ./findings { is_at, verdict }
import ./helpers { is_near, on_still_base, origin, random_pose, shifted, usual, xyz, z_axis }
import ./scenes { random_scene }
import ./straight_helpers { is_along, slide }

test "places on a sphere are a flagged ball, however large the angle tolerance is" {
  places = [
    xyz(0.400009, 0.0, -0.3),
    xyz(-0.299991, 0.0, 0.4),
    xyz(-0.4, 0.000009, 0.3),
    xyz(0.4, -0.300009, 0.0),
    xyz(0.0, -0.399991, -0.3),
    xyz(-0.3, -0.400009, 0.0),
    xyz(0.3, 0.4, -0.000009),
    xyz(0.3, 0.0, 0.399991),
  ]

  tolerance = Tolerance { distance: 0.00001, angle: each(pi, 4.0, 1000.0, 1e60) }
  expect identify(on_still_base(places.map(place => shifted(place))), tolerance) is :too_slight(fit)
    and fit.joint.geometry is :ball(center)
    and is_near(center, origin, 0.001)
}

// The rotations are as they were measured, or left out, or nonsense.
test "every angle tolerance of half a turn or more gives the same verdict and kind" {
  set_time_limit(120s)
  kind = each(Kind.all)
  var rng = random.new(1)
  for _ in 0..12 {
    scene = random_scene(kind, 4 + rng.below(5), 0.9, edit rng)
    source = rng.below(3)
    samples = on_still_base(scene.samples.map(sample => Pose {
      ..sample.moving,
      turn: [sample.moving.turn, Rotation.identity(), random_pose(edit rng).turn][source],
    }))

    at_half_turn = verdict(identify(samples, Tolerance { ..scene.tolerance, angle: pi }))
    for angle in [4.0, 1000.0, 1e60] {
      expect verdict(identify(samples, Tolerance { ..scene.tolerance, angle })) == at_half_turn
    }
  }
}

// Returns what's found for unturned samples that go round the z axis in even steps.
fn going_round(count: Int, steps_per_turn: Int, radius: F64, rise_per_turn: F64) -> Finding {
  poses = List.filled_by(count, step => {
    turns = F64(step) / F64(steps_per_turn)
    shifted(xyz(radius * (tau * turns).cos(), radius * (tau * turns).sin(), rise_per_turn * turns))
  })

  identify(on_still_base(poses), Tolerance { ..usual, angle: pi })
}

test "places all the way round a circle are a flagged hinge" {
  (count, radius) = each((4, 1.0), (12, 0.5))
  expect going_round(count, count, radius, 0.0) is :too_slight(fit)
    and fit.joint.geometry is :hinged(axis)
    and is_near(axis.direction, z_axis, 0.001)
    and is_near(axis.point, origin, 0.001)
}

test "places along one or two turns of a thread are a flagged screw" {
  expect going_round(each(13, 25), 12, 0.05, 0.02) is :too_slight(fit)
    and fit.joint.geometry is :screw(axis, pitch)
    and is_near(axis.direction, z_axis, 0.001)
    and pitch.is_near(0.00318, 0.0003)
}

const only_places = Tolerance { ..usual, angle: pi }
const one_stray = StrayLimits { in_all: 1, in_a_row: 1 }

test "places round a circle, with one lifted, are a flagged hinge with a stray or else a ball" {
  var poses = List.filled_by(12, step => {
    angle = tau * F64(step) / 12.0
    shifted(xyz(0.5 * angle.cos(), 0.5 * angle.sin(), 0.0))
  })

  poses[4].at.z += 0.3
  expect verdict(identify(on_still_base(poses), only_places)) == some((Kind.ball, true))
  answer = identify_with_strays(on_still_base(poses), only_places, one_stray)
  :too_slight(fit) = answer.finding else panic("it isn't flagged")
  expect fit.joint.geometry is :hinged(axis) and is_near(axis.direction, z_axis, 1e-6)
  expect answer.strays == [4] and fit.placements[4].residual.distance.is_near(0.3, 1e-6)
}

test "places along a leaning line are straightened by both calls" {
  samples = on_still_base(slide(xyz(0.02, 0.00004, 0.0)))
  answer = identify_with_strays(samples, only_places, one_stray, straightened: true)
  expect answer.strays.is_empty()
  for finding in [identify(samples, only_places, straightened: true), answer.finding] {
    :found(fit) = finding else panic("it isn't found")
    expect fit.joint.kind() == :sliding and is_along(fit.joint, xyz(1.0, 0.0, 0.0))
    expect is_near(fit.joint.home.at, xyz(0.0, 0.0002, 0.0), 1e-6) and is_at(fit, 10, 0.2, 1e-6)
  }
}
