// What the rotations say about an axis, before any distances are considered.
import math { pi, tau }
import extra/space
import ../motion/geometry { Pose, Vector, real_part, unit_axes, vector_part }
import ../motion/input { allowance }
import ./linear { Matrix, longest, narrowest_direction, scatter }

// Returns the direction in the base's frame that the body comes closest to turning about. The
// tips of the body's own three axes move least in that direction.
pub fn steadiest_direction(poses: [Pose]) -> Vector {
  var spread = Matrix.from_scale(Vector.zero())
  for axis in unit_axes { spread += scatter(poses.map(pose => pose.turn.rotate(axis))) }

  narrowest_direction(spread)
}

// Returns how far each pose has turned about `direction` since the first, the shorter way around.
pub fn angles_about(direction: Vector, poses: [Pose]) -> List<F64> {
  from_start = poses[0].turn.inverse()
  poses.map(pose => {
    turn = pose.turn.times(from_start)
    nearest_equivalent(2.0 * vector_part(turn).dot(direction).atan2(real_part(turn)), 0.0)
  })
}

// Adds whole turns to the angles, so that each is within half a turn of the one before it.
pub fn unwrapped(angles: [F64]) -> List<F64> {
  var continuous = List<F64>()
  for angle in angles {
    continuous.push(nearest_equivalent(angle, continuous.last() else angle))
  }

  continuous
}

// Like `unwrapped`, but goes through the angles in order of their heights.
pub fn unwrapped_by_height(angles: [F64], heights: [F64]) -> List<F64> {
  order = List.filled_by(angles.size, index => index).sorted_by(index => heights[index])
  var continuous = copy angles
  for rank, angle in unwrapped(order.map(index => angles[index])) {
    continuous[order[rank]] = angle
  }

  continuous
}

// An angle that's half a turn from `near` ends up above it, however it was rounded.
fn nearest_equivalent(angle: F64, near: F64) -> F64 {
  angle + tau * ((near - angle + pi * allowance) / tau).floor()
}

// Returns how far the steadiest direction swings from where it was in the first pose. That's zero
// if the body only turns about one direction.
pub fn tilt(poses: [Pose]) -> F64 { swing_of(steadiest_direction(poses), poses) }

// Like `tilt`, but tries the axis of the largest turn too, since many small wobbles outweigh a few
// large turns in the steadiest direction. No direction at all swings by much under half of this.
pub fn least_tilt(poses: [Pose]) -> F64 {
  axis = largest_turn_axis(poses) else return 0.0
  min(tilt(poses), swing_of(axis, poses))
}

// Returns the axis of the largest turn from the first pose, or none if the body never turns.
pub fn largest_turn_axis(poses: [Pose]) -> Vector? {
  from_start = poses[0].turn.inverse()
  longest(poses.map(pose => vector_part(pose.turn.times(from_start)))).normalize()
}

fn swing_of(direction: Vector, poses: [Pose]) -> F64 {
  in_body = poses.map(pose => pose.turn.inverse().rotate(direction))
  in_body.map(seen => space.angle_between(seen, in_body[0])).max() else panic("there is a pose")
}
