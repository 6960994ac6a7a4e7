import random
import ../tests/helpers { origin, random_pose, shifted, turned, usual, x_axis, z_axis }

test "the cylinder of a screw is found, whether it's short or long" (seed: u32) {
  var rng = random.new(seed)
  (frame, pitch) = (random_pose(edit rng), each(0.003, 0.03, 0.3))
  poses = List.filled_by(20, _ => {
    angle = 12.0 * rng.float()
    frame
      .times(turned(origin, z_axis, angle))
      .times(shifted(x_axis * 0.1 + z_axis * (pitch * angle)))
  })

  expect cylinders_through(poses, usual).any(cylinder => {
    cylinder.axis.direction.cross(frame.turn.rotate(z_axis)).length() < 0.1
      and cylinder.radius.is_near(0.1, 0.002)
  })
}

test "no cylinder passes through scattered places" (seed: u32) {
  var rng = random.new(seed)
  expect cylinders_through(List.filled_by(20, _ => random_pose(edit rng)), usual).is_empty()
}
