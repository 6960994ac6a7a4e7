import math { pi }
import ../tests/helpers { is_same_pose, origin, shifted, x_axis, xyz, y_axis, z_axis }

const home = shifted(xyz(3.0, 0.0, 0.0))
const post = Line { point: x_axis, direction: z_axis }
const quarter_turn = Rotation.from_rotation_vector(z_axis * (pi / 2.0))

fn reaches(geometry: Geometry, position: Position, pose: Pose) -> Bool {
  Joint { home, geometry }.pose_at(position) is some(reached) and is_same_pose(reached, pose)
}

expect reaches(:fixed, :still, home)
expect reaches(:sliding(z_axis), :distance(-2.0), shifted(xyz(3.0, 0.0, -2.0)))
expect reaches(:hinged(post), :angle(pi / 2.0), Pose { turn: quarter_turn, at: xyz(1.0, 2.0, 0.0) })

expect reaches(:ball(x_axis), :rotation(quarter_turn), Pose {
  turn: quarter_turn,
  at: xyz(1.0, 2.0, 0.0),
})

test "a screw advances by its pitch for each radian, over whole turns too" {
  pose = Pose { turn: quarter_turn, at: xyz(1.0, 2.0, 0.25 * pi) }
  expect reaches(:screw(post, 0.1), :angle(2.5 * pi), pose)
}

expect Joint { home, geometry: :hinged(post) }.pose_at(:distance(1.0)) is none

fn ball_at(home_turn: [F64; 4], position: [F64; 4]) -> Pose? {
  Joint {
    home: Pose { turn: Rotation { parts: home_turn }, at: x_axis },
    geometry: :ball(origin),
  }.pose_at(:rotation(Rotation { parts: position }))
}

test "a ball's position and its home needn't have quaternions of length 1" {
  expect ball_at([0.0, 0.0, 0.0, each(1.0, 2.0)], [0.0, 0.0, 1.0, 1.0]) is some(pose)
    and is_same_pose(pose, Pose { turn: quarter_turn, at: y_axis }, 1e-15)
    and pose.turn.parts.sum(part => part * part).is_near(1.0, 1e-15)
}

expect ball_at([0.0, 0.0, 0.0, 1.0], [0.0; 4]) is none
expect ball_at([0.0; 4], [0.0, 0.0, 0.0, 1.0]) is none
expect Joint { home, geometry: :hinged(post) }.pose_at(:angle(F64.nan())) is none
