import math { tau }
import ./geometry { tipped }

test "a direction is near a heading up to a degree from it, on every side" {
  heading = each(Heading.all)
  around = tau * F64(each(0..16)) / 16.0
  for (degrees, is_near) in [(0.0, true), (1.0, true), (1.00001, false), (45.0, false)] {
    lean = degrees.to_radians().tan()
    direction = tipped(heading.direction, lean * around.cos(), lean * around.sin())
    expect heading_near(direction) == if is_near { some(heading) } else { none }
  }
}
