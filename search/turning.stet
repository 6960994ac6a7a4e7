// What the rotations say about an axis, before any distances are considered.
import math { pi, tau }
import extra/space
import ../motion/geometry { Pose, Vector, real_part, unit_axes, vector_part }
import ../motion/input { allowance }
import ./linear { Matrix, longest, narrowest_direction, scatter }

// Returns the direction in the base's frame that the body comes closest to turning about. The
// tips of the body's own three axes move least in that direction.
pub fn steadiest_direction(poses: [Pose]) -> Vector {
  var spread = Matrix.from_scale(Vector.zero())
  for axis in unit_axes { spread += scatter(poses.map(pose => pose.turn.rotate(axis))) }

  narrowest_direction(spread)
}

// Returns how far each pose has turned about `direction` since the first, the shorter way around.
pub fn angles_about(direction: Vector, poses: [Pose]) -> List<F64> {
  from_start = poses[0].turn.inverse()
  poses.map(pose => {
    turn = pose.turn.times(from_start)
    nearest_equivalent(2.0 * vector_part(turn).dot(direction).atan2(real_part(turn)), 0.0)
  })
}

// Adds whole turns to the angles, so that each is within half a turn of the one before it.
pub fn unwrapped(angles: [F64]) -> List<F64> { unwrapped_leaning(angles, _ => 0.0) }

// Like `unwrapped`, but the step to each index is kept within half a turn of its lean, and not of
// zero.
fn unwrapped_leaning(angles: [F64], lean: fn(Int) -> F64) -> List<F64> {
  var continuous = List<F64>()
  for index, angle in angles {
    near = if continuous.last() is some(last) { last + lean(index) } else { angle }
    continuous.push(nearest_equivalent(angle, near))
  }

  continuous
}

// Like `unwrapped`, but goes through the angles in order of their heights.
pub fn unwrapped_by_height(angles: [F64], heights: [F64], lean: F64 = 0.0) -> List<F64> {
  order = List.filled_by(angles.size, index => index).sorted_by(index => heights[index])
  var continuous = copy angles
  for rank, angle in unwrapped_leaning(order.map(index => angles[index]), _ => lean) {
    continuous[order[rank]] = angle
  }

  continuous
}

// Returns the different ways to count a screw's whole turns, if each angle may be off by `error`.
// A step of about half a turn may then have gone either way.
pub fn windings(angles: [F64], heights: [F64], error: F64) -> List<List<F64>> {
  // Any more than a quarter turn would reverse too many of the steps that were plain to see.
  doubt = min(2.0 * error, pi / 2.0)
  var found = List<List<F64>>()
  for lean in [doubt, -doubt] {
    // A thread of either hand turns one way as it rises, and the other way as it falls.
    found.push_unique(
      unwrapped_leaning(angles, index => lean * (heights[index] - heights[index - 1]).sign())
    )
    found.push_unique(unwrapped_by_height(angles, heights, lean))

    // A fine thread's rise can be lost in the errors, so this takes it to have kept on one way.
    found.push_unique(unwrapped_leaning(angles, _ => lean))
  }

  found
}

// An angle that's half a turn from `near` ends up above it, however it was rounded.
pub fn nearest_equivalent(angle: F64, near: F64) -> F64 {
  angle + tau * ((near - angle + pi * allowance) / tau).floor()
}

// Returns how far the steadiest direction swings from where it was in the first pose. That's zero
// if the body only turns about one direction.
fn tilt(poses: [Pose]) -> F64 { swing_of(steadiest_direction(poses), poses) }

// Like `tilt`, but tries the axis of the largest turn too, since many small wobbles outweigh a few
// large turns in the steadiest direction. No direction at all swings by much under half of this.
pub fn least_tilt(poses: [Pose]) -> F64 {
  axis = largest_turn_axis(poses) else return 0.0
  min(tilt(poses), swing_of(axis, poses))
}

// Returns the axis of the largest turn from the first pose, or none if the body never turns.
pub fn largest_turn_axis(poses: [Pose]) -> Vector? {
  from_start = poses[0].turn.inverse()
  longest(poses.map(pose => vector_part(pose.turn.times(from_start)))).normalize()
}

fn swing_of(direction: Vector, poses: [Pose]) -> F64 {
  in_body = poses.map(pose => pose.turn.inverse().rotate(direction))
  in_body.map(seen => space.angle_between(seen, in_body[0])).max() else panic("there is a pose")
}
