import math { pi }
import random
import ../tests/helpers {
  is_same_pose, origin, random_pose, screwed, shifted, turned, x_axis, xyz, y_axis, z_axis,
}

const home = shifted(xyz(3.0, 0.0, 0.0))
const post = Line { point: x_axis, direction: z_axis }
const quarter_turn = Rotation.from_rotation_vector(z_axis * (pi / 2.0))

fn reaches(geometry: Geometry, position: Position, pose: Pose) -> Bool {
  Joint { home, geometry }.pose_at(position) is some(reached) and is_same_pose(reached, pose)
}

expect reaches(:fixed, :still, home)
expect reaches(:sliding(z_axis), :distance(-2.0), shifted(xyz(3.0, 0.0, -2.0)))
expect reaches(:hinged(post), :angle(pi / 2.0), Pose { turn: quarter_turn, at: xyz(1.0, 2.0, 0.0) })

expect reaches(:ball(x_axis), :rotation(quarter_turn), Pose {
  turn: quarter_turn,
  at: xyz(1.0, 2.0, 0.0),
})

test "a screw advances by its pitch for each radian, over whole turns too" {
  pose = Pose { turn: quarter_turn, at: xyz(1.0, 2.0, 0.25 * pi) }
  expect reaches(:screw(post, 0.1), :angle(2.5 * pi), pose)
}

expect Joint { home, geometry: :hinged(post) }.pose_at(:distance(1.0)) is none

fn ball_at(home_turn: [F64; 4], position: [F64; 4]) -> Pose? {
  Joint {
    home: Pose { turn: Rotation { parts: home_turn }, at: x_axis },
    geometry: :ball(origin),
  }.pose_at(:rotation(Rotation { parts: position }))
}

test "a ball's position and its home needn't have quaternions of length 1" {
  expect ball_at([0.0, 0.0, 0.0, each(1.0, 2.0)], [0.0, 0.0, 1.0, 1.0]) is some(pose)
    and is_same_pose(pose, Pose { turn: quarter_turn, at: y_axis }, 1e-15)
    and pose.turn.parts.sum(part => part * part).is_near(1.0, 1e-15)
}

expect ball_at([0.0, 0.0, 0.0, 1.0], [0.0; 4]) is none
expect ball_at([0.0; 4], [0.0, 0.0, 0.0, 1.0]) is none
expect Joint { home, geometry: :hinged(post) }.pose_at(:angle(F64.nan())) is none

fn with_any_length(rotation: Rotation, edit rng: random.Rng) -> Rotation {
  length =
    [1.0, 1.000001, 0.2, 3.0, 1e-300, 1e-160, 1e200, 1e308][rng.below(8)] * rng.normal().sign()
  [x, y, z, w] = rotation.parts
  Rotation { parts: [x * length, y * length, z * length, w * length] }
}

test "a quaternion's length and sign make no difference to any joint's pose" (seed: u32) {
  var rng = random.new(seed)
  (start, swing) = (random_pose(edit rng), random_pose(edit rng).turn)
  (geometry, position, motion): (Geometry, Position, Pose) = each(
    (:fixed, :still, Pose.identity()),
    (:sliding(z_axis), :distance(2.0), shifted(z_axis * 2.0)),
    (:hinged(post), :angle(1.0), turned(x_axis, z_axis, 1.0)),
    (:screw(post, 0.5), :angle(1.0), screwed(x_axis, z_axis, 1.0, 0.5)),
    (
      :ball(x_axis),
      :rotation(with_any_length(swing, edit rng)),
      Pose { turn: swing, at: x_axis - swing.rotate(x_axis) },
    ),
  )

  joint = Joint { home: Pose { ..start, turn: with_any_length(start.turn, edit rng) }, geometry }
  expect joint.pose_at(position) is some(pose)
    and is_same_pose(pose, motion.times(start), 1e-14)
    and pose.turn.parts.sum(part => part * part).is_near(1.0, 1e-14)
}

test "numbers that are too large give a finite pose or none" {
  size = each(1e15, 1e17, -1e17, 1e200, 1.7e308)
  far = Line { point: x_axis * size, direction: z_axis }
  (geometry, position): (Geometry, Position) = each(
    (:hinged(post), :angle(size)),
    (:hinged(far), :angle(3.0)),
    (:screw(post, size), :angle(size)),
    (:screw(post, size), :angle(3.0)),
    (:ball(x_axis * size), :rotation(quarter_turn)),
  )

  pose = Joint { home, geometry }.pose_at(position) else return
  expect pose.at.is_finite() and pose.turn.parts.all(part => part.is_finite())
}

test "a slide has a pose for as long as its place is finite" {
  rail = Joint { home: shifted(x_axis * 1e308), geometry: :sliding(x_axis) }
  expect rail.pose_at(:distance(-1e308)) is some(pose) and pose.at == origin
  expect rail.pose_at(:distance(1e308)) is none
}

expect Joint { home, geometry: :hinged(post) }.pose_at(:angle(1e15)) is not none
