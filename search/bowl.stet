// First guesses at a plane or a ball, for a body that hardly tilts.
//
// Either way, the body's origin stays on a bowl, and one direction in the body stays square to it.
// A plane is a bowl with no curvature. Given roughly which direction that is, the rest is a linear
// problem, in which the places and the rotations each count for as much as their tolerances allow.
import ../motion/geometry { Pose, Rotation, Vector, tie_breaker, unit_axes, vector }
import ../motion/input { Tolerance }
import ./linear { LeastSquares, max_unknowns, mean }

// At a place on the bowl, its unit normal is `normal - (place - middle) * curvature`. `upright` is
// that direction in the body's frame.
pub data Bowl { middle: Vector, normal: Vector, curvature: F64, upright: Vector }

pub type Shape = flat | curved

// Every line is within 28 degrees of one of these. They're askew, so that symmetric samples don't
// leave a guess balanced between two answers.
pub const trial_directions: List<Vector> = [
  vector(0.0, 0.0, 1.0),
  vector(0.0, 1.0, 0.0),
  vector(1.0, 0.0, 0.0),
  vector(0.0, 1.0, 1.0),
  vector(1.0, 0.0, 1.0),
  vector(1.0, 1.0, 0.0),
  vector(0.0, 1.0, -1.0),
  vector(1.0, 0.0, -1.0),
  vector(1.0, -1.0, 0.0),
  vector(1.0, 1.0, 1.0),
  vector(1.0, 1.0, -1.0),
  vector(1.0, -1.0, 1.0),
  vector(1.0, -1.0, -1.0),
].map(line => Rotation.from_rotation_vector(tie_breaker).rotate(line / line.length()))

// The mean square error, in tolerances, above which a guess isn't worth refining. A fit has at most
// 2, and the rest is room for the trial direction and the equations to be off.
const affordable = 8.0

// Guesses whose uprights are nearer than this, in radians, lead to the same place.
const same_guess = 0.1

// Returns the different bowls that come near to fitting. Usually there's one or none.
pub fn guess_bowls(shape: Shape, poses: [Pose], tolerance: Tolerance) -> List<Bowl> {
  middle = mean(poses.map(pose => pose.at))
  equations = bowl_equations(shape, middle, poses, tolerance)
  budget = affordable * F64(poses.size)
  var bowls = List<Bowl>()
  for direction in trial_directions {
    // This asks for an upright that reaches 1 along the direction. It gets at least halfway just if
    // going all the way would keep the other equations within the budget.
    var problem = copy equations, row = [0.0; max_unknowns]
    for axis in 0..3 { row[5 + axis] = direction.component(axis) }
    problem.add(row, 1.0, budget)
    solution = problem.solve()
    upright = vector(solution[5], solution[6], solution[7])
    if upright.dot(direction) < 0.5 { continue }

    size = upright.length()
    bowl = Bowl {
      middle,
      normal: vector(solution[2], solution[3], solution[4]) / size,
      curvature: solution[1] / tolerance.distance / size,
      upright: upright / size,
    }

    if bowls.all(other => other.upright.cross(bowl.upright).length() > same_guess) {
      bowls.push(bowl)
    }
  }

  bowls
}

// The unknowns are the middle's height and the curvature, with lengths in tolerances, and then the
// normal and the upright.
fn bowl_equations(
  shape: Shape,
  middle: Vector,
  poses: [Pose],
  tolerance: Tolerance,
) -> LeastSquares {
  var problem = LeastSquares(8)
  for pose in poses {
    offset = (pose.at - middle) / tolerance.distance
    bend = if shape == :curved { offset } else { Vector.zero() }
    var on_bowl = [0.0; max_unknowns]
    on_bowl[0] = 1.0
    on_bowl[1] = -bend.length_squared() / 2.0
    for axis, unit in unit_axes {
      on_bowl[2 + axis] = offset.component(axis)

      var is_square = [0.0; max_unknowns]
      is_square[1] = -bend.component(axis)
      is_square[2 + axis] = 1.0
      in_body = pose.turn.inverse().rotate(unit)
      for part in 0..3 { is_square[5 + part] = -in_body.component(part) }

      // No two unit vectors are more than 2 apart.
      problem.add(is_square, 0.0, 1.0 / min(tolerance.angle, 2.0).powi(2))
    }

    problem.add(on_bowl, 0.0)
  }

  // If the origin never moves, the curvature is left at zero and not to rounding.
  problem.damp(1, 1.0)
  problem
}
