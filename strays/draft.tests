import math { tau }
import ../joints/joint { Geometry }
import ../motion/geometry { Line, Rotation }
import ../tests/helpers {
  bolt_at, is_same_pose, origin, shifted, usual, x_axis, xyz, y_axis, z_axis,
}

const home = shifted(x_axis * 0.5)
const post = Line { point: origin, direction: z_axis }

// Starts from a draft that keeps just these samples.
fn finish(geometry: Geometry, angles: [F64], kept: [Int], poses: [Pose]) -> Split? {
  positions: List<Position?> = List.filled_by(angles.size, index => {
    if kept.has(index) { some(Position.angle(angles[index])) } else { none }
  })

  split_after_refit(
    Draft { joint: Joint { home, geometry }, positions, heading: none },
    poses,
    poses,
    usual,
  )
}

fn has_angles(split: Split, angles: [F64]) -> Bool {
  List
    .filled_by(angles.size, index => index)
    .all(index => amount_in(split.fit.placements[index].position).is_near(angles[index], 1e-9))
}

test "every sample that fits is kept, and the first of them is at home" {
  angles = [0.0, 0.1, 0.2, 0.3, 3.9, 0.4]
  var poses = angles.map(angle => bolt_at(angle, 0.5, 0.0))
  for index in [0, 4] { poses[index].at.z += 0.3 }
  split = finish(:hinged(post), angles, [2, 3], poses) else panic("there's no joint")
  expect split.is_kept == [false, true, true, true, false, true]
  expect has_angles(split, [-0.1, 0.0, 0.1, 0.2, 3.8 - tau, 0.3])
}

test "a screw keeps a sample at another turn only if that's within a step along its axis" {
  angles = [-4.0, -2.0, 0.0, 2.0, 4.0, 6.0, -1.0, 9.5]
  poses = angles.map(angle => bolt_at(angle, 0.5, 0.01))
  split = finish(:screw(post, 0.01), angles, [2, 3, 4], poses) else panic("there's no joint")
  expect split.is_kept == [true, true, true, true, true, true, true, false]
  expect has_angles(split, [0.0, 2.0, 4.0, 6.0, 8.0, 10.0, 3.0])
}

test "a screw isn't given if its kept samples are over half a turn apart" {
  angles = [0.0, 1.0, 3.0, 5.0, 6.0]
  poses = angles.map(angle => bolt_at(angle, 0.5, 0.01))
  poses_with_gap = poses[..2] + [shifted(y_axis)] + poses[3..]
  expect finish(:screw(post, 0.01), angles, [0, 1, 3, 4], poses_with_gap) is none
}

test "a distant ball isn't given for kept samples that fit a plane" {
  poses = [origin, x_axis, y_axis, xyz(1.0, 1.0, 0.0)].map(place => shifted(place * 0.1))
  joint = Joint { home: Pose.identity(), geometry: :ball(z_axis * 1000.0) }
  positions: List<Position?> = poses.map(pose => {
    some(nearest_placing(joint, pose, Window.around(0.0), usual).position)
  })

  expect split_after_refit(Draft { joint, positions, heading: none }, poses, poses, usual) is none
}

test "a restated joint reaches the same poses, with the first at home and the first step forward" {
  tipped = [0.3, 0.1, -0.4].map(angle => {
    Position.rotation(Rotation.from_rotation_vector(xyz(angle, 0.2, 0.0)))
  })

  angles = [2.0, 1.0, 2.5].map(angle => Position.angle(angle))
  (geometry, positions): (Geometry, List<Position>) = each(
    (:sliding(y_axis), [2.0, 1.0, 2.5].map(distance => Position.distance(distance))),
    (:hinged(post), angles),
    (:screw(post, 0.01), angles),
    (:ball(origin), tipped),
  )

  joint = Joint { home, geometry }
  after = restated(Proposal { joint, positions }, usual) else panic("it has an axis")
  expect is_same_pose(after.joint.home, joint.pose_at(positions[0]) else panic("there's no pose"))
  expect geometry is :ball(_) or amount_in(after.positions[1]).is_near(1.0, 1e-9)
  for index, position in positions {
    expect joint.pose_at(position) is some(wanted)
      and after.joint.pose_at(after.positions[index]) is some(reached)
      and is_same_pose(reached, wanted)
  }
}

test "a stray that only the straightened joint explains is kept, and fitted too" {
  poses = [xyz(2.0, 0.0002, 0.0), origin, xyz(0.1, 0.001, 0.0), y_axis].map(at => shifted(at))
  leaning = Joint { home: Pose.identity(), geometry: :sliding(poses[2].at / poses[2].at.length()) }
  positions = poses.map(pose => least_squares_position(leaning, pose, 0.0, usual))
  before = Split { fit: measure(leaning, positions, poses), is_kept: [false, true, true, false] }
  after =
    straighten_keeping_all(:plus_x, before, poses, poses, usual) else panic("there's no joint")
  expect after.is_kept == [true, true, true, false] and after.fit.joint.geometry == :sliding(x_axis)
  expect is_same_pose(after.fit.joint.home, shifted(xyz(2.0, 0.0004, 0.0)))
  expect has_angles(after, [0.0, -2.0, -1.9, -2.0])
}
