import random
import ../tests/helpers { bolt_at, random_pose, usual, z_axis }

test "the cylinder of a screw is found, whether it's short or long" (seed: u32) {
  var rng = random.new(seed)
  (frame, pitch) = (random_pose(edit rng), each(0.003, 0.03, 0.3))
  poses = List.filled_by(20, _ => frame.times(bolt_at(12.0 * rng.float(), 0.1, pitch)))
  expect cylinders_through(poses, usual).any(cylinder => {
    cylinder.axis.direction.cross(frame.turn.rotate(z_axis)).length() < 0.1
      and cylinder.radius.is_near(0.1, 0.002)
  })
}

test "no cylinder passes through scattered places" (seed: u32) {
  var rng = random.new(seed)
  expect cylinders_through(List.filled_by(20, _ => random_pose(edit rng)), usual).is_empty()
}
