// First guesses at a track, for the solver to improve. Each is exact if the poses are.
import ../motion/geometry { Pose, Vector, square_directions, vector }
import ../motion/input { Tolerance }
import ./cylinder { Cylinder, cylinders_through }
import ./linear {
  LeastSquares, longest, max_unknowns, mean, narrowest_direction, scatter, widest_direction,
}
import ./solver { Estimate }
import ./track { Track, TrackKind }
import ./turning {
  angles_about, largest_turn_axis, steadiest_direction, unwrapped, unwrapped_by_height, windings,
}
import ./twist { Sweep, Twist, difference }

// Returns at least one guess, with the likeliest first.
pub fn usual_guesses(
  kind: TrackKind,
  poses: [Pose],
  tolerance: Tolerance,
) -> List<Estimate<Track>> {
  line = widest_direction(scatter(poses.map(pose => pose.at)))
  match kind {
    :fixed | :sliding => [from_travel(kind, line, poses, tolerance)]
    :hinged => {
      direction = steadiest_direction(poses)
      angles = angles_about(direction, poses)
      [
        from_angles(kind, direction, angles, poses, tolerance),
        from_travel(kind, line, poses, tolerance),
      ]
    }
    :screw => {
      // A pose doesn't show how many whole turns led to it, so the samples' order has to. If
      // they were shuffled, their heights along the axis put them back in order.
      direction = steadiest_direction(poses)
      angles = angles_about(direction, poses)
      heights = poses.map(pose => pose.at.dot(direction))
      [
        from_angles(kind, direction, unwrapped(angles), poses, tolerance),
        from_angles(kind, direction, unwrapped_by_height(angles, heights), poses, tolerance),
        from_travel(kind, line, poses, tolerance),
      ]
    }
  }
}

// The usual guesses take their directions from all of the poses, so the errors of a long rest can
// outweigh a brief movement. These take them from the largest turn and the longest shift alone.
// They also allow for errors in a screw's steps.
pub fn largest_move_guesses(
  kind: TrackKind,
  poses: [Pose],
  tolerance: Tolerance,
) -> List<Estimate<Track>> {
  var found = List<Estimate<Track>>()
  if kind is :hinged | :screw and largest_turn_axis(poses) is some(direction) {
    angles = angles_about(direction, poses)
    heights = poses.map(pose => pose.at.dot(direction))
    ways: List<List<F64>> = if kind == :screw {
      windings(angles, heights, tolerance.angle)
    } else {
      [angles]
    }

    for way in ways {
      found.push(from_angles(kind, direction, way, poses, tolerance))
    }
  }

  shifts = poses.map(pose => pose.at - poses[0].at)
  if kind != :fixed and longest(shifts).normalize() is some(line) {
    found.push(from_travel(kind, line, poses, tolerance))
  }

  found
}

// These take the axis and the angles from the places, for when the rotations can't show them.
pub fn place_guesses(
  kind: TrackKind,
  poses: [Pose],
  tolerance: Tolerance,
) -> List<Estimate<Track>> {
  cylinders: List<Cylinder> = match kind {
    :fixed | :sliding => []
    :hinged => [
      Cylinder(narrowest_direction(scatter(poses.map(pose => pose.at))), poses, tolerance),
    ]
    :screw => cylinders_through(poses, tolerance)
  }

  cylinders.flat_map(cylinder => {
    (direction, angles) = (cylinder.axis.direction, cylinder.angles_of(poses))
    var ways: List<List<F64>> = [unwrapped(angles)]
    if kind == :screw {
      heights = poses.map(pose => pose.at.dot(direction))
      error = tolerance.distance / max(cylinder.radius, tolerance.distance)
      for way in windings(angles, heights, error) { ways.push_unique(way) }
    }

    ways.map(way => from_angles(kind, direction, way, poses, tolerance))
  })
}

// Follows a straight line through the body's origins. That suits a hinge or a screw too, when
// its turn is so slight that it's lost in the errors of the angles.
fn from_travel(
  kind: TrackKind,
  direction: Vector,
  poses: [Pose],
  tolerance: Tolerance,
) -> Estimate<Track> {
  places = poses.map(pose => pose.at)
  center = mean(places)
  distances = places.map(place => (place - center).dot(direction))

  var moment = Vector.zero(), inertia = tolerance.distance * tolerance.distance
  for index, distance in distances {
    moment += difference(poses[0], poses[index]).turn * distance
    inertia += distance * distance
  }

  rate = Twist { turn: moment / inertia, shift: direction }
  Estimate {
    model: Track(kind, Pose { turn: poses[0].turn, at: center }, rate, tolerance),
    coordinates: distances.map(distance => vector(distance, 0.0, 0.0)),
  }
}

// Takes the axis's direction and the angles as given, which makes the rest a linear problem. The
// first angle has to be a whole number of turns.
fn from_angles(
  kind: TrackKind,
  direction: Vector,
  angles: [F64],
  poses: [Pose],
  tolerance: Tolerance,
) -> Estimate<Track> {
  var shifts: List<Vector> = copy square_directions(direction)[..]
  if kind == :screw { shifts.push(direction) }

  // The unknowns are the start's three coordinates, and then how much there is of each shift.
  var problem = LeastSquares(3 + shifts.size)
  for index, angle in angles {
    sweep = Sweep(direction * angle)
    for axis in 0..3 {
      var row = [0.0; max_unknowns]
      row[axis] = 1.0
      for which, shift in shifts { row[3 + which] = sweep.carry(shift * angle).component(axis) }
      problem.add(row, poses[index].at.component(axis))
    }
  }

  // If the body never turns, the shift is left at zero and isn't decided by rounding.
  for unknown in 3..3 + shifts.size {
    problem.damp(unknown, 1e-12 * min(tolerance.angle, 1.0).powi(2))
  }

  solution = problem.solve()
  var rate = Twist { turn: direction }
  for which, shift in shifts { rate.shift += shift * solution[3 + which] }

  start = Pose { turn: poses[0].turn, at: vector(solution[0], solution[1], solution[2]) }
  Estimate {
    model: Track(kind, start, rate, tolerance),
    coordinates: angles.map(angle => vector(angle, 0.0, 0.0)),
  }
}
