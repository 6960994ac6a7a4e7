import random
import ../tests/helpers { is_near, origin, x_axis, xyz, y_axis, z_axis }

fn row_of(values: [F64]) -> Row {
  var row = [0.0; max_unknowns]
  for index, value in values { row[index] = value }
  row
}

test "equations that agree are solved exactly, whatever their weights" (seed: u32) {
  var rng = random.new(seed), problem = LeastSquares(max_unknowns)
  answer = List.filled_by(max_unknowns, _ => rng.normal())
  for _ in 0..40 {
    row = row_of(List.filled_by(max_unknowns, _ => rng.normal()))
    var target = 0.0
    for index, value in answer { target += row[index] * value }
    problem.add(row, target, 10.0.powi(rng.below(12)))
  }

  for index, value in problem.solve() { expect value.is_near(answer[index], 1e-9) }
}

test "equations that disagree give the weighted mean, and an unused unknown is zero" {
  var problem = LeastSquares(2)
  problem.add(row_of([0.0, 1.0]), 1.0, 3.0)
  problem.add(row_of([0.0, 1.0]), 5.0)
  expect problem.solve() == row_of([0.0, 2.0])
  expect problem.gain() == 16.0
  problem.damp(1, 4.0)
  expect problem.solve() == row_of([0.0, 1.0])
}

test "parallel lines each get an intercept of their own" {
  var problem = LeastSquares(2)
  for intercept in [10.0, -7.0] {
    for x in [1.0, 2.0, 4.0] { problem.add(row_of([1.0, x]), intercept + 3.0 * x) }
    problem.eliminate_first(1)
  }

  expect problem.solve()[1].is_near(3.0, 1e-12)
}

test "the widest and narrowest directions of a box" {
  spread = scatter([x_axis * 2.0, x_axis * -2.0, y_axis * 3.0, y_axis * -3.0, z_axis, -z_axis])
  expect is_near(widest_direction(spread), y_axis)
  expect is_near(narrowest_direction(spread), z_axis)
}

test "rounding doesn't choose between directions that tie" {
  points = [x_axis * each(1.0 - 1e-15, 1.0 + 1e-15), -x_axis, y_axis, -y_axis]
  expect is_near(widest_direction(scatter(points)), xyz(1.0, 2.0.sqrt(), 0.0) / 3.0.sqrt(), 1e-8)
}

test "a direction that's square to the tie breaker is still found" {
  direction = tie_breaker.unit_perpendicular() else panic("it has a length")
  expect widest_direction(scatter([origin, direction])).dot(direction).abs().is_near(1.0, 1e-12)
}

expect widest_direction(scatter([x_axis, x_axis])) == tie_breaker
