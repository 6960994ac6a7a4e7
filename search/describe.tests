import random
import ../tests/helpers {
  is_same_pose, random_direction, random_pose, shifted, usual, x_axis, xyz, y_axis, z_axis,
}
import ./track { TrackKind }
import ./twist { Twist }

fn described(track: Track, places: [F64]) -> Proposal? {
  describe_track(Estimate { model: track, coordinates: places.map(place => x_axis * place) })
}

test "the joint gives the same poses as the track" (kind: TrackKind, seed: u32) {
  var rng = random.new(seed)
  rate = Twist { turn: random_direction(edit rng), shift: random_direction(edit rng) }
  track = Track(kind, random_pose(edit rng), rate, usual)
  places = List.filled_by(5, _ => rng.normal() * 5.0)
  proposal = described(track, places) else panic("it turns")
  expect is_same_pose(proposal.joint.home, track.pose_at(places[0]))
  for index, position in proposal.positions {
    expect proposal.joint.pose_at(position) is some(pose)
      and is_same_pose(pose, track.pose_at(places[index]))
  }
}

test "the axis points the way of the first real movement" {
  track = Track(:hinged, shifted(xyz(2.0, 0.0, 5.0)), Twist { turn: z_axis, shift: y_axis }, usual)
  proposal = described(track, [0.0, 0.125, -1.0, 1.0]) else panic("it turns")
  expect proposal.joint.geometry == :hinged(Line { point: x_axis, direction: -z_axis })
  expect proposal.positions == [:angle(0.0), :angle(-0.125), :angle(1.0), :angle(-1.0)]
}

test "a hinge that doesn't turn has no axis" {
  expect described(Track(:hinged, shifted(x_axis), Twist { shift: y_axis }, usual), [0.0, 1.0])
    is none
}

test "an axis with a heading points that way, whatever the first movement is" {
  rate = Twist { turn: z_axis, shift: y_axis }
  (heading, angle) = each((Heading.plus_z, -1.0), (Heading.minus_z, 1.0))
  track = Track(:hinged, shifted(xyz(2.0, 0.0, 5.0)), rate, usual, heading)
  proposal = described(track, [0.0, -1.0]) else panic("it turns")
  expect proposal.joint.geometry == :hinged(Line { point: x_axis, direction: heading.direction })
  expect proposal.positions == [:angle(0.0), :angle(angle)]
}
