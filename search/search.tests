import random
import ../joints/joint { Geometry, Joint, Position }
import ../motion/geometry { Line, tipped }
import ../tests/helpers { random_pose, usual }
import ../tests/scenes { random_scene }

// Otherwise the factor of two between kinds would come on top of another within each.
test "a search's miss is the best of those that its guesses led to" {
  var rng = random.new(each(3216, 1, 2, 3))
  scene =
    random_scene(Kind.all[rng.below(5)], 3 + rng.below(6), [3.0, 30.0][rng.below(2)], edit rng)
  (poses, tolerance) = (scene.samples.map(sample => sample.moving), scene.tolerance)
  kind = each(TrackKind.hinged, TrackKind.screw)
  miss = search_tracks(kind, poses, poses, tolerance)
  for guess in usual_guesses(kind, poses, tolerance) {
    other = measure_track(kind, refine(guess, poses, tolerance), poses) else continue
    expect worst_residual(miss, tolerance) <= worst_residual(other, tolerance)
  }
}

fn joint_along(kind: Kind, home: Pose, axis: Line) -> Joint {
  geometry: Geometry = match kind {
    :sliding => :sliding(axis.direction)
    :hinged => :hinged(axis)
    else => :screw(axis, 0.02)
  }

  Joint { home, geometry }
}

test "a joint along a heading is found again from one that leans" (heading: Heading, seed: u32) {
  var rng = random.new(seed)
  kind = each(Kind.sliding, Kind.hinged, Kind.screw)
  (home, point) = (random_pose(edit rng), random_pose(edit rng).at)
  truth = joint_along(kind, home, Line { point, direction: heading.direction })
  positions = [0.0, -0.4, 1.5, 3.0, 5.0].map(amount => {
    if kind == :sliding { Position.distance(amount) } else { Position.angle(amount) }
  })

  poses = positions.map(position => truth.pose_at(position) else panic("it suits the joint"))
  leaning = Line { point, direction: tipped(heading.direction, 0.01, -0.01) }
  start = Proposal { joint: joint_along(kind, home, leaning), positions: copy positions[..] }
  fit = fit_along(heading, start, poses, poses, usual) else panic("it has an axis")
  expect fit.joint.kind() == kind and worst_residual(fit, usual) < 1e-6
}
