// Compares two answers that should only differ by rounding, for the tests.
import hinges { Finding, Fit, Geometry, Line, Pose, Position, Vector }
import ./helpers { is_near, is_same_pose, origin }

// Rounding is relative, and the axis of a slight turn can be far away.
fn is_same_point(a: Vector, b: Vector, limit: F64) -> Bool {
  is_near(a, b, limit * (1.0 + a.length()))
}

pub fn is_same_line(a: Line, b: Line, limit: F64) -> Bool {
  is_same_point(a.point, b.point, limit) and is_near(a.direction, b.direction, limit)
}

fn is_same_geometry(a: Geometry, b: Geometry, limit: F64) -> Bool {
  match (a, b) {
    (:fixed, :fixed) => true
    (:sliding(one), :sliding(other)) | (:ball(one), :ball(other)) =>
      is_same_point(one, other, limit)
    (:hinged(one), :hinged(other)) => is_same_line(one, other, limit)
    (:screw(one, pitch), :screw(other, other_pitch)) =>
      is_same_line(one, other, limit) and pitch.is_near(other_pitch, limit * (1.0 + pitch.abs()))
    else => false
  }
}

fn is_same_position(a: Position, b: Position, limit: F64) -> Bool {
  match (a, b) {
    (:still, :still) => true
    (:distance(one), :distance(other)) | (:angle(one), :angle(other)) => one.is_near(other, limit)
    (:rotation(one), :rotation(other)) =>
      is_same_pose(Pose { turn: one, at: origin }, Pose { turn: other, at: origin }, limit)
    else => false
  }
}

fn expect_same_fit(a: Fit, b: Fit, limit: F64) {
  expect is_same_geometry(a.joint.geometry, b.joint.geometry, limit)
  expect is_same_pose(a.joint.home, b.joint.home, limit)
  expect a.placements.size == b.placements.size
  for index, placement in a.placements {
    other = b.placements[index]
    expect is_same_position(placement.position, other.position, limit)
    expect placement.residual.distance.is_near(other.residual.distance, limit)
    expect placement.residual.angle.is_near(other.residual.angle, limit)
  }
}

pub fn expect_same_finding(a: Finding, b: Finding, limit: F64) {
  match (a, b) {
    (:found(one), :found(other)) | (:too_slight(one), :too_slight(other)) =>
      expect_same_fit(one, other, limit)
    else => expect a is :no_joint(_) and b is :no_joint(_)
  }
}
