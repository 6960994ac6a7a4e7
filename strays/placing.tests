// Compares the positions with a slow scan of the joint's own poses.
import math { pi, tau }
import random
import ../joints/joint { Geometry, Kind }
import ../tests/helpers {
  origin, random_direction, random_pose, screwed, shifted, turned, usual, x_axis, z_axis,
}

data Case { joint: Joint, tolerance: Tolerance, near: F64, position: Position }

// Either error may matter the more, and the body's origin may be on the axis.
fn random_case(kind: Kind, edit rng: random.Rng) -> Case {
  tolerance = Tolerance { distance: 0.001, angle: [0.001, 0.01, 0.5, pi][rng.below(4)] }
  home = random_pose(edit rng)
  point = home.at + random_direction(edit rng) * [0.0, 0.001, 0.1, 2.0][rng.below(4)]
  axis = Line { point, direction: random_direction(edit rng) }
  near = 10.0 * rng.normal()
  angle = near + tau * (rng.float() - 0.5)
  (geometry, position): (Geometry, Position) = match kind {
    :fixed => (:fixed, :still)
    :sliding => (:sliding(axis.direction), :distance(angle))
    :hinged => (:hinged(axis), :angle(angle))
    :screw => (:screw(axis, [0.0002, -0.01, 0.3][rng.below(3)]), :angle(angle))
    :ball => (:ball(point), :rotation(random_pose(edit rng).turn))
  }

  Case { joint: Joint { home, geometry }, tolerance, near, position }
}

// Returns the case's own pose, with both errors at this many tolerances.
fn Case.seen(self, error: F64, edit rng: random.Rng) -> Pose {
  exact = @joint.pose_at(@position) else panic("the position suits the joint")
  Pose {
    turn: Rotation.from_rotation_vector(random_direction(edit rng) * (error * @tolerance.angle))
      .times(exact.turn),
    at: exact.at + random_direction(edit rng) * (error * @tolerance.distance),
  }
}

fn Case.errors(self, position: Position, pose: Pose) -> [F64; 2] {
  residual = residual_between(@joint.pose_at(position) else panic("there's no pose"), pose)
  [residual.distance / @tolerance.distance, residual.angle / @tolerance.angle]
}

fn Case.cost(self, position: Position, pose: Pose) -> F64 {
  @errors(position, pose).sum(error => error * error)
}

// Returns positions all over the joint, and some that are next to `position`.
fn Case.rivals(self, position: Position, edit rng: random.Rng) -> List<Position> {
  List.filled_by(300, step => {
    nudge = rng.normal() * [3.0, 0.1, 1e-4][step % 3]
    match position {
      :still => Position.still
      :distance(distance) => Position.distance(distance + nudge)
      :angle(angle) => Position.angle((angle + nudge).clamp(@near - pi, @near + pi))
      :rotation(turn) => Position.rotation(
        Rotation.from_rotation_vector(random_direction(edit rng) * nudge).times(turn)
      )
    }
  })
}

fn Case.expect_least_cost(self, pose: Pose, edit rng: random.Rng) {
  position = least_squares_position(@joint, pose, @near, @tolerance)
  if position is :angle(angle) { expect (angle - @near).abs() <= pi * 1.000001 }
  cost = @cost(position, pose)
  expect @rivals(position, edit rng).all(rival => @cost(rival, pose) >= cost * (1.0 - 1e-9))
}

test "no position costs less than the least-squares one" (kind: Kind, seed: u32) {
  var rng = random.new(seed)
  case = random_case(kind, edit rng)
  pose = if rng.chance(0.5) { random_pose(edit rng) } else { case.seen(5.0, edit rng) }
  case.expect_least_cost(pose, edit rng)
}

// A marker that's flipped or turned keeps about its place, so that its rotation and its place call
// for different angles. The cost can then have two dips that are very close together.
test "no position costs less than the least-squares one for a marker that's turned in place" {
  set_time_limit(120s)
  kind = each(Kind.hinged, Kind.screw, Kind.ball)
  turn = each(pi, pi - 0.02, pi / 2.0)
  var rng = random.new(1)
  for _ in 0..60 {
    case = random_case(kind, edit rng)
    exact = case.seen(0.0, edit rng)
    pose = Pose {
      turn: Rotation.from_rotation_vector(random_direction(edit rng) * turn).times(exact.turn),
      at: exact.at + random_direction(edit rng) * [0.001, 0.03, 0.3][rng.below(3)],
    }

    case.expect_least_cost(pose, edit rng)
  }
}

test "a pose is explained if both of its errors are on their tolerances" (kind: Kind, seed: u32) {
  var rng = random.new(seed)
  case = random_case(kind, edit rng)
  pose = case.seen(1.0, edit rng)
  placing = nearest_placing(case.joint, pose, Window.around(case.near), case.tolerance)
  expect case.errors(placing.position, pose).all(error => error <= 1.000001)
}

test "a placing's error is the larger of its residuals" (kind: Kind, seed: u32) {
  var rng = random.new(seed)
  case = random_case(kind, edit rng)
  pose = case.seen(each(0.0, 1.2, 300.0), edit rng)
  placing = nearest_placing(case.joint, pose, Window.around(case.near), case.tolerance)
  [distance, angle] = case.errors(placing.position, pose)
  expect placing.error.is_near(max(distance, angle), 1e-7)
}

const post = Line { point: origin, direction: z_axis }
const door = Joint { home: shifted(x_axis * 0.5), geometry: :hinged(post) }

test "a pose that's half a turn away is placed above, however it was rounded" {
  pose = turned(origin, z_axis, pi + each(-1e-12, 0.0, 1e-12)).times(door.home)
  expect least_squares_position(door, pose, 0.0, usual) is :angle(angle) and angle.is_near(pi, 1e-9)
}

test "a pose that's very far along the axis is still placed by its turn" {
  pose = screwed(origin, z_axis, 2.0, 1e10).times(door.home)
  expect least_squares_position(door, pose, 0.0, usual) is :angle(angle)
    and angle.is_near(2.0, 1e-9)
}
