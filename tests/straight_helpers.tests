// Joints that are nearly square to the base, and checks of their directions, for the tests.
import hinges { Fit, Joint, Pose, Vector }
import ./findings { is_at }
import ./helpers { is_near, origin, screwed, shifted, x_axis, xyz, z_axis }

pub fn slide(step: Vector) -> List<Pose> { List.filled_by(11, k => shifted(step * F64(k))) }

// Turns the body about a line by `step` at a time, and slides it by `pitch` for each radian.
fn turning(
  home: Vector,
  point: Vector,
  along: Vector,
  step: F64,
  pitch: F64,
  count: Int,
) -> List<Pose> {
  direction = along / along.length()
  List.filled_by(count, k => {
    angle = step * F64(k)
    screwed(point, direction, angle, pitch * angle).times(shifted(home))
  })
}

pub fn door(lean: F64 = 0.001) -> List<Pose> {
  turning(xyz(1.5, 2.0, 0.0), xyz(1.0, 2.0, 0.0), xyz(lean, 0.0, 1.0), 0.1, 0.0, 11)
}

pub fn bolt(pitch: F64 = 0.001) -> List<Pose> {
  turning(x_axis * 0.02, origin, xyz(0.0, 1.0, 0.002), 0.5, pitch, 25)
}

pub fn direction_of(joint: Joint) -> Vector? {
  match joint.geometry {
    :fixed | :ball(_) => none
    :sliding(direction) => direction
    :hinged(axis) | :screw(axis, _) => axis.direction
  }
}

// Compares bits, so that -0 isn't 0.
pub fn is_along(joint: Joint, wanted: Vector) -> Bool {
  direction_of(joint) is some(direction)
    and [0, 1, 2].all(axis => direction.component(axis).bits() == wanted.component(axis).bits())
}

pub fn expect_upright_door(fit: Fit) {
  :hinged(axis) = fit.joint.geometry else panic("it isn't a hinge")
  expect is_along(fit.joint, z_axis) and is_at(fit, 10, 1.0, 0.001)
  expect is_near(axis.point, xyz(1.0, 2.0, 0.0), 0.001) and axis.point.z == 0.0
}
