// The rule on a screw's steps. A pose doesn't show whole turns, so neighboring samples are taken to
// be at most half a turn apart. A fine enough thread would otherwise explain every mix of turning
// and sliding.
import math { pi }
import ../joints/fit { Fit, amounts_in }
import ../motion/geometry { Pose, Vector }
import ../motion/input { Tolerance, allowance }

// How far apart a screw's neighboring positions may be. That's half a turn, but each position may
// be a tolerance from its sample, and each sample a tolerance from the truth.
pub fn longest_step(tolerance: Tolerance) -> F64 {
  pi * allowance + min(4.0 * tolerance.angle, pi / 2.0)
}

// Whether each angle is within a step of the one before it.
pub fn has_short_steps(angles: [F64], tolerance: Tolerance) -> Bool {
  for rank in 1..angles.size {
    if (angles[rank] - angles[rank - 1]).abs() > longest_step(tolerance) { return false }
  }

  true
}

// Returns the orders in which a screw's steps may be counted: as given, and along its axis. The
// search with strays follows a thread in each of these, and needs short steps in one.
pub fn step_orders(direction: Vector, poses: [Pose]) -> [List<Int>; 2] {
  given = List.filled_by(poses.size, index => index)
  heights = poses.map(pose => pose.at.dot(direction))
  [given, given.sorted_by(index => heights[index])]
}

// Whether the positions have a gap, so that some step is too long in any order. The plain search
// only checks this, since its guesses count their turns in the two orders above.
pub fn skips_turns(screw: Fit, tolerance: Tolerance) -> Bool {
  not has_short_steps(amounts_in(screw).sorted(), tolerance)
}
