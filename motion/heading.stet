// The base's own axes, in either sense.
import ./geometry { Vector, vector }
import ./input { allowance }

// The directions are written out, since negating one would give it parts of -0.
pub table Heading | direction: Vector {
  plus_x          | vector(1.0, 0.0, 0.0)
  minus_x         | vector(-1.0, 0.0, 0.0)
  plus_y          | vector(0.0, 1.0, 0.0)
  minus_y         | vector(0.0, -1.0, 0.0)
  plus_z          | vector(0.0, 0.0, 1.0)
  minus_z         | vector(0.0, 0.0, -1.0)
}

const least_cosine = (1.0.to_radians() * allowance).cos()

// Returns the heading that's at most a degree from a direction, which has a length of 1.
pub fn heading_near(direction: Vector) -> Heading? {
  Heading.all.first_where(heading => direction.dot(heading.direction) >= least_cosine)
}
