import math { pi }
import random
import ../tests/helpers {
  is_same_pose, random_direction, random_pose, shifted, turned, usual, x_axis, y_axis, z_axis,
}
import ./linear { max_unknowns }
import ./solver { Estimate, refine }

fn random_track(kind: TrackKind, edit rng: random.Rng) -> Track {
  rate = Twist { turn: random_direction(edit rng), shift: random_direction(edit rng) }
  Track(kind, random_pose(edit rng), rate, usual)
}

test "a hinged track circles its axis" {
  track = Track(:hinged, shifted(x_axis), Twist { turn: z_axis, shift: y_axis }, usual)
  expect is_same_pose(
    track.pose_at(pi / 3.0),
    turned(Vector.zero(), z_axis, pi / 3.0).times(shifted(x_axis)),
  )
}

test "each kind has as many parameters as its geometry does" {
  var rng = random.new(1)
  expect TrackKind.all.map(kind => random_track(kind, edit rng).parameter_count()) == [6, 7, 9, 10]
}

test "a track's slopes match finite differences" (kind: TrackKind, seed: u32) {
  var rng = random.new(seed), slopes = [Twist {}; max_unknowns]
  track = random_track(kind, edit rng)
  at = rng.normal()
  pose = track.pose_at(at)
  track.coordinate_slopes(pose, x_axis * at, edit slopes)
  track.parameter_slopes(pose, x_axis * at, edit slopes)
  if kind != :fixed {
    expect (difference(pose, track.pose_at(at + 1e-7)) / 1e-7 - slopes[0]).length() < 1e-6
  }

  for parameter in 0..track.parameter_count() {
    steps =
      List.filled_by(track.parameter_count(), index => if index == parameter { 1e-6 } else { 0.0 })
    ahead = track.stepped(steps).error(pose, x_axis * at)
    behind = track.stepped(steps.map(step => -step)).error(pose, x_axis * at)
    slope = (ahead - behind) / 2e-6
    expect (slope - slopes[track.freedom_count() + parameter]).length() < 1e-7
  }
}

test "the solver finds a track again from a rough guess" (kind: TrackKind, seed: u32) {
  var rng = random.new(seed)
  track = random_track(kind, edit rng)
  places = [-1.0, -0.4, 0.0, 0.3, 1.2]
  poses = places.map(place => track.pose_at(place))
  guess = Estimate {
    model: track.stepped(
      List.filled_by(
        track.parameter_count(),
        index => rng.normal() * if index < track.start_changes.size { 5.0 } else { 0.005 },
      )
    ),
    coordinates: places.map(place => x_axis * (place + 0.05 * rng.normal())),
  }

  refined = refine(guess, poses, usual)
  for index, pose in poses {
    expect is_same_pose(refined.model.pose_at(refined.coordinates[index].x), pose)
  }
}

test "a heading takes two parameters away, and no step turns the track off it" (
  heading: Heading,
  seed: u32,
) {
  var rng = random.new(seed)
  (kind, count) = each((TrackKind.sliding, 5), (TrackKind.hinged, 7), (TrackKind.screw, 8))
  free = random_track(kind, edit rng)
  held = Track(kind, free.start, free.rate, usual, heading)
  expect held.parameter_count() == count

  rate = held.stepped(List.filled_by(count, _ => rng.normal())).rate
  along = if kind == :sliding { rate.shift } else { rate.turn }
  expect along.cross(heading.direction).length() == 0.0 and along.length() > 0.0
  expect (rate.shift.dot(heading.direction) == 0.0) == (kind == :hinged)
}
