import random
import ../tests/helpers { is_near, random_pose, rough, usual, z_axis }
import ../tests/scenes { pendulum }

test "a pendulum's bowl curves around its hook" {
  [bowl] = guess_bowls(:curved, pendulum(2.0, 0.1, 0.0), rough) else panic("there isn't just one")
  expect is_near(bowl.middle + bowl.normal / bowl.curvature, Vector.zero(), 1e-4)
  expect is_near(bowl.upright / bowl.curvature, z_axis * 2.0, 1e-4)
}

test "scattered poses have no bowl to refine" {
  var rng = random.new(1)
  poses = List.filled_by(10, _ => random_pose(edit rng))
  expect guess_bowls(each(Shape.all), poses, usual).is_empty()
}
