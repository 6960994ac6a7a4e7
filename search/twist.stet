// Steady turning and sliding, and its derivatives.
import ../motion/geometry { Pose, Rotation, Vector }
import ../motion/input { Tolerance }

// A rotation vector and a shift of the moving body's origin, both in the base's frame. It serves as
// a velocity, as a small change to a pose, and as the error between two poses.
pub data Twist { turn: Vector = Vector.zero(), shift: Vector = Vector.zero() }

pub Twist is vector

pub fn Twist.dot(self, other: Twist) -> F64 { @turn.dot(other.turn) + @shift.dot(other.shift) }

pub fn Twist.length(self) -> F64 { @dot(self).sqrt() }

// Measures the twist in tolerances, so that its angle and its distance can be compared.
pub fn Twist.in_tolerances(self, tolerance: Tolerance) -> Twist {
  Twist { turn: @turn / tolerance.angle, shift: @shift / tolerance.distance }
}

pub fn Twist.from_tolerances(self, tolerance: Tolerance) -> Twist {
  Twist { turn: @turn * tolerance.angle, shift: @shift * tolerance.distance }
}

// Turns a pose about its own origin, and shifts it.
pub fn nudged(pose: Pose, by: Twist) -> Pose {
  Pose { turn: Rotation.from_rotation_vector(by.turn).times(pose.turn), at: pose.at + by.shift }
}

// Returns the nudge that takes `from` to `to`.
pub fn difference(from: Pose, to: Pose) -> Twist {
  Twist { turn: to.turn.times(from.turn.inverse()).to_rotation_vector(), shift: to.at - from.at }
}

// A steady turn by a rotation vector, with the coefficients that depend only on its angle.
pub type Sweep { turn: Vector, first: F64, second: F64, first_slope: F64, second_slope: F64 }

pub fn Sweep.new(turn: Vector) -> Sweep {
  square = turn.length_squared()
  if square < 0.01 {
    // The closed forms below lose their digits near zero, so these are their Taylor series.
    return Sweep {
      turn,
      first: series(
        [1.0 / 2.0, 1.0 / 24.0, 1.0 / 720.0, 1.0 / 40_320.0, 1.0 / 3_628_800.0],
        square,
      ),
      second: series([1.0 / 6.0, 1.0 / 120.0, 1.0 / 5040.0, 1.0 / 362_880.0], square),
      first_slope: -series([1.0 / 12.0, 1.0 / 180.0, 1.0 / 6720.0], square),
      second_slope: -series([1.0 / 60.0, 1.0 / 1260.0, 1.0 / 60_480.0], square),
    }
  }

  angle = square.sqrt()
  sine_ratio = angle.sin() / angle
  first = (1.0 - angle.cos()) / square
  second = (1.0 - sine_ratio) / square
  Sweep {
    turn,
    first,
    second,
    first_slope: (sine_ratio - 2.0 * first) / square,
    second_slope: (first - 3.0 * second) / square,
  }
}

// Sums a power series whose signs alternate.
fn series(coefficients: [F64], x: F64) -> F64 {
  var sum = 0.0
  for coefficient in reverse coefficients { sum = coefficient - x * sum }
  sum
}

// Returns the mean of a vector as it's carried through the turn (the left Jacobian of the
// rotation). For a starting velocity, that's how far the body gets.
pub fn Sweep.carry(self, vector: Vector) -> Vector {
  across = @turn.cross(vector)
  vector + across * @first + @turn.cross(across) * @second
}

// Returns the derivative of `carry(vector)` as the turn changes by `change`.
pub fn Sweep.carry_slope(self, vector: Vector, change: Vector) -> Vector {
  across = @turn.cross(vector)
  across_slope = change.cross(vector)
  across_slope * @first
    + (change.cross(across) + @turn.cross(across_slope)) * @second
    + (across * @first_slope + @turn.cross(across) * @second_slope) * @turn.dot(change)
}
