import random
import ../tests/helpers {
  is_near, is_same_pose, random_direction, random_pose, shifted, turned, usual, x_axis, xyz, y_axis,
}
import ./describe { describe_ball }
import ./solver { refine }

const center = xyz(1.0, -2.0, 0.5)

fn swinging(edit rng: random.Rng) -> List<Pose> {
  home = random_pose(edit rng)
  List.filled_by(8, _ => turned(center, random_direction(edit rng), 0.5 + rng.float()).times(home))
}

test "exact poses give an exact guess at a ball, which describes them" (seed: u32) {
  var rng = random.new(seed)
  poses = swinging(edit rng)
  proposal = describe_ball(guess_ball(poses, usual), poses)
  expect proposal.joint.geometry is :ball(found) and is_near(found, center)
  for index, position in proposal.positions {
    expect proposal.joint.pose_at(position) is some(pose) and is_same_pose(pose, poses[index])
  }
}

test "the solver finds a ball again from a rough guess" (seed: u32) {
  var rng = random.new(seed)
  poses = swinging(edit rng)
  guess = guess_ball(poses, usual)
  rough = Estimate {
    ..guess,
    model: guess.model.stepped(List.filled_by(6, _ => 50.0 * rng.normal())),
  }

  expect is_near(refine(rough, poses, usual).model.center, center)
}

test "motion in a plane doesn't send the center far away" {
  poses = [Pose.identity(), shifted(x_axis), shifted(y_axis), shifted(x_axis + y_axis)]
  expect is_near(refine(guess_ball(poses, usual), poses, usual).model.center, xyz(0.5, 0.5, 0.0))
}
