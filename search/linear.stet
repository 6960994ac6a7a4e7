// The linear algebra that the searches need.
import extra/space
import ../motion/geometry { Vector, tie_breaker }
import ../motion/input { allowance }

pub type Matrix = space.Mat3<F64>

pub const max_unknowns = 12

// One equation's coefficients, or a solution. A problem with fewer unknowns leaves zeros at the
// end.
pub type Row = [F64; max_unknowns]

// A weighted least-squares problem, which is reduced to a triangle as its equations arrive. This
// is Gentleman's form of Givens rotations. Unlike the normal equations, it doesn't square the
// condition number, which is large when one tolerance is much tighter than the other.
pub type LeastSquares {
  unknowns: Int where 0 <= it <= max_unknowns,
  // The triangle has ones on its diagonal, and each of its rows has a weight and a target.
  triangle: [Row; max_unknowns] = [[0.0; max_unknowns]; max_unknowns],
  weights: Row = [0.0; max_unknowns],
  targets: Row = [0.0; max_unknowns],
}

pub fn LeastSquares.new(unknowns: Int) -> LeastSquares {
  require 0 <= unknowns <= max_unknowns

  LeastSquares { unknowns }
}

// Asks for the sum of the coefficients times the unknowns to be near `target`.
pub fn LeastSquares.add(edit self, coefficients: Row, target: F64, weight: F64 = 1.0) {
  var row = coefficients, target_left = target, weight_left = weight
  for pivot in 0..@unknowns {
    lead = row[pivot]
    added = weight_left * lead * lead
    if added == 0.0 { continue }

    total = @weights[pivot] + added
    kept = @weights[pivot] / total
    taken = weight_left * lead / total
    for column in pivot + 1..@unknowns {
      above = @triangle[pivot][column]
      @triangle[pivot][column] = kept * above + taken * row[column]
      row[column] -= lead * above
    }

    target_above = @targets[pivot]
    @targets[pivot] = kept * target_above + taken * target_left
    target_left -= lead * target_above
    @weights[pivot] = total
    weight_left *= kept
  }
}

// Asks for one unknown to be near zero, which keeps it small if the equations say little about it.
pub fn LeastSquares.damp(edit self, unknown: Int, weight: F64) {
  var row = [0.0; max_unknowns]
  row[unknown] = 1.0
  @add(row, 0.0, weight)
}

// Lets the first `count` unknowns take whatever values suit the equations so far, and frees their
// places for new ones. That's how each sample gets unknowns of its own, in constant space.
pub fn LeastSquares.eliminate_first(edit self, count: Int) {
  for pivot in 0..count {
    @triangle[pivot] = [0.0; max_unknowns]
    @weights[pivot] = 0.0
    @targets[pivot] = 0.0
  }
}

// An unknown that no equation mentions is zero.
pub fn LeastSquares.solve(self) -> Row {
  var solution = @targets
  for pivot in reverse 0..@unknowns {
    for column in pivot + 1..@unknowns {
      solution[pivot] -= @triangle[pivot][column] * solution[column]
    }
  }

  solution
}

// Returns how much lower the weighted sum of squares is at the solution than at zero.
pub fn LeastSquares.gain(self) -> F64 {
  var sum = 0.0
  for pivot in 0..@unknowns { sum += @weights[pivot] * @targets[pivot] * @targets[pivot] }
  sum
}

// Takes at least one vector.
pub fn mean(vectors: [Vector]) -> Vector {
  var sum = Vector.zero()
  for each_vector in vectors { sum += each_vector }
  sum / F64(vectors.size)
}

// Returns the center of about the best circle or sphere through the points. It's their mean, moved
// along two or three directions that are square to each other. `blur` is the size of their errors.
pub fn round_center(points: [Vector], directions: [Vector], blur: F64) -> Vector {
  // The unknowns are the center's coordinates, and then a term that holds the radius.
  var center = mean(points), problem = LeastSquares(directions.size + 1)
  for point in points {
    var row = [0.0; max_unknowns]
    for index, direction in directions { row[index] = (point - center).dot(direction) / blur }
    square = row.sum(part => part * part)
    row[directions.size] = 1.0
    problem.add(row, square / 2.0)
  }

  // Along a direction that the points don't spread in, the center isn't left to rounding.
  for unknown in 0..directions.size { problem.damp(unknown, 1e-6) }
  solution = problem.solve()
  for index, direction in directions { center += direction * (solution[index] * blur) }
  center
}

// Takes at least one vector. Among those that tie, the order chooses and rounding doesn't.
pub fn longest(vectors: [Vector]) -> Vector {
  most = vectors.map(one => one.length()).max() else panic("there is a vector")
  vectors.first_where(one => one.length() * allowance >= most) else panic("a vector is NaN")
}

// Returns the sum of the outer products of the points' offsets from their mean.
pub fn scatter(points: [Vector]) -> Matrix {
  center = mean(points)
  var sum = Matrix.from_scale(Vector.zero())
  for point in points {
    offset = point - center
    sum += Matrix { x: offset * offset.x, y: offset * offset.y, z: offset * offset.z }
  }

  sum
}

// Returns the unit direction in which a scatter is widest. This raises the matrix to the power of
// about a million, so that among directions that tie, the tie breaker chooses and rounding doesn't.
pub fn widest_direction(spread: Matrix) -> Vector {
  if trace_of(spread) < F64.smallest_normal() { return tie_breaker }

  var power = spread
  for _ in 0..20 {
    scaled = power / trace_of(power)
    power = scaled.times(scaled)
  }

  // The longest column lies in the widest direction too, should the tie breaker be square to that.
  column = longest([power.x, power.y, power.z])
  along = power.apply(tie_breaker)
  if along.length() > 1e-6 { along / along.length() } else { column / column.length() }
}

pub fn narrowest_direction(spread: Matrix) -> Vector {
  widest_direction(Matrix.identity() * trace_of(spread) - spread)
}

fn trace_of(matrix: Matrix) -> F64 { matrix.x.x + matrix.y.y + matrix.z.z }
