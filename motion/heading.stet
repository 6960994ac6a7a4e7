// The base's own axes, in either sense.
import ./geometry { Vector, vector }
import ./input { allowance }

// The directions are written out, since negating one would give it parts of -0.
pub table Heading | direction: Vector {
  plus_x          | vector(1.0, 0.0, 0.0)
  minus_x         | vector(-1.0, 0.0, 0.0)
  plus_y          | vector(0.0, 1.0, 0.0)
  minus_y         | vector(0.0, -1.0, 0.0)
  plus_z          | vector(0.0, 0.0, 1.0)
  minus_z         | vector(0.0, 0.0, -1.0)
}

// Whether one part is 1 or -1, and the other two are 0 with no minus sign.
pub spec fn is_exact(direction: Vector) -> Bool {
  Vector { x, y, z } = direction
  (x.abs() == 1.0 and identical(y, 0.0) and identical(z, 0.0))
    or (identical(x, 0.0) and y.abs() == 1.0 and identical(z, 0.0))
    or (identical(x, 0.0) and identical(y, 0.0) and z.abs() == 1.0)
}

// For directions with a length of 1. This is the cosine of 1.000001 degrees, which is written out
// and isn't shared with the code.
pub spec fn is_within_a_degree(a: Vector, b: Vector) -> Bool { a.dot(b) >= 0.99984769485 }

const least_cosine = (1.0.to_radians() * allowance).cos()

// Returns the heading that's at most a degree from a direction, which has a length of 1.
pub fn heading_near(direction: Vector) -> Heading? {
  claim if result is some(heading) {
    is_exact(heading.direction) and is_within_a_degree(direction, heading.direction)
  }

  // This is the cosine of one degree, rounded down.
  claim if result is none {
    every heading: Heading { not (direction.dot(heading.direction) >= 0.9998476951) }
  }

  Heading.all.first_where(heading => direction.dot(heading.direction) >= least_cosine)
}
