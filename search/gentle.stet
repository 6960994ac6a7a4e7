// A wider search for a gentle ball, which tilts too little for its measured rotations to point to
// its center.
import ../motion/geometry { Pose, Vector }
import ../motion/input { Tolerance }
import ./ball { Ball }
import ./bowl { guess_bowls }
import ./coarse { ball_by_places, is_coarse }
import ./linear { mean }
import ./solver { Estimate, first_to_fit, improve }
import ./swing { swing_in }

// Returns a ball that's within the tolerances, if it finds one. `miss` is where the usual search
// ended.
pub fn find_gentle_ball(miss: Ball, poses: [Pose], tolerance: Tolerance) -> Estimate<Ball>? {
  swings =
    guess_bowls(:curved, poses, tolerance).filter_map(bowl => swing_in(bowl, poses, tolerance))
  swinging = first_to_fit(swings, poses, tolerance, (swing, index) => {
    swing.ball().nearest_correction(poses[index], tolerance)
  })

  if swinging is some(found) {
    best = improve(found, poses, tolerance)
    return Estimate { model: best.model.ball(), coordinates: best.coordinates }
  }

  // A bowl is an awkward way to shrink the arm to nothing, or to slide the center along an axis
  // that the body spins about. Those take steps of the center and the pivot themselves.
  var balls = swings.first_items(1).map(swing => swing.ball())
  balls.push(Ball(miss.center, miss.pivot, tolerance))
  balls.push(Ball(mean(poses.map(pose => pose.at)), Vector.zero(), tolerance))
  if is_coarse(tolerance) { balls.push(ball_by_places(poses, tolerance)) }
  found = try first_to_fit(balls, poses, tolerance, (ball, index) => {
    ball.nearest_correction(poses[index], tolerance)
  })

  improve(found, poses, tolerance)
}
