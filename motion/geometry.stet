// The vectors, rotations and poses that the rest of the package works with.
import vectors
import extra/space

pub type Vector = vectors.Vec3<F64>

// A quaternion, whose parts are x, y, z and then the real part.
pub type Rotation = space.Quat<F64>

// A rotation by `turn`, followed by a move of the origin to `at`.
pub type Pose = space.Pose<F64>

// The line through `point` along `direction`, which has a length of 1.
pub data Line { point: Vector, direction: Vector }

pub fn Line.distance_to(self, place: Vector) -> F64 { (place - @point).cross(@direction).length() }

// Settles choices that would otherwise be left to rounding, such as which way the axis of a half
// turn points. Its parts are irrational, so that no axis that people choose is square to it.
pub const tie_breaker = vector(1.0, 2.0.sqrt(), 7.0.sqrt()) / 10.0.sqrt()

pub const unit_axes = [vector(1.0, 0.0, 0.0), vector(0.0, 1.0, 0.0), vector(0.0, 0.0, 1.0)]

pub fn vector(x: F64, y: F64, z: F64) -> Vector { Vector { x, y, z } }

// Returns whichever of `direction` and its opposite is nearer to the tie breaker.
pub fn preferred_sense(direction: Vector) -> Vector {
  if direction.dot(tie_breaker) < 0.0 { -direction } else { direction }
}

// Returns the rotation's axis times the sine of half of its angle.
pub fn vector_part(rotation: Rotation) -> Vector {
  vector(rotation.parts[0], rotation.parts[1], rotation.parts[2])
}

// Returns the cosine of half of the rotation's angle.
pub fn real_part(rotation: Rotation) -> F64 { rotation.parts[3] }

// Returns the motion that rotates about `center`.
pub fn rotation_about(center: Vector, rotation: Rotation) -> Pose {
  // This is `center - rotation.rotate(center)`, without the subtraction, which would lose most of
  // its digits for a slight turn about a distant center.
  across = vector_part(rotation).cross(center) * 2.0
  Pose { turn: rotation, at: -(across * real_part(rotation) + vector_part(rotation).cross(across)) }
}

// Returns two directions that are square to this one and to each other. All have a length of 1.
pub fn square_directions(direction: Vector) -> [Vector; 2] {
  across = direction.unit_perpendicular() else panic("the direction has a length of 1")
  [across, direction.cross(across)]
}

// Leans a direction toward each of its square directions, by about these angles.
pub fn tipped(direction: Vector, first: F64, second: F64) -> Vector {
  toward = square_directions(direction)
  leaning = direction + toward[0] * first + toward[1] * second
  leaning / leaning.length()
}

// Returns the rotation vector of the least turn that takes one direction to another. Both have a
// length of 1.
pub fn turn_between(from: Vector, to: Vector) -> Vector {
  axis = from.cross(to).normalize() else square_directions(from)[0]
  axis * space.angle_between(from, to)
}
