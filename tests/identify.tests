import hinges { Finding, Fit, Line, Pose, Rotation, identify }
import math { pi, tau }
import random
import ./helpers {
  is_near, is_same_pose, on_still_base, origin, random_direction, random_pose, screwed, shifted,
  turned, usual, x_axis, xyz, y_axis, z_axis,
}

const home = Pose {
  turn: Rotation.from_rotation_vector(xyz(0.3, -0.2, 0.9)),
  at: xyz(0.5, 0.2, 0.1),
}

const post = xyz(0.1, -0.1, 0.0)

fn after(motions: [Pose]) -> Finding {
  identify(on_still_base(motions.map(motion => motion.times(home))), usual)
}

fn found_after(motions: [Pose]) -> Fit {
  :found(fit) = after(motions) else panic("it's flagged, or there's no joint")
  fit
}

fn swung(angles: [F64]) -> List<Pose> { angles.map(angle => turned(post, z_axis, angle)) }

fn threaded(pitch: F64, angles: [F64]) -> List<Pose> {
  angles.map(angle => screwed(post, z_axis, angle, pitch * angle))
}

fn has_positions(fit: Fit, amounts: [F64]) -> Bool {
  fit.placements.size == amounts.size
    and List.filled_by(amounts.size, index => index).all(index => {
      :distance(amount) | :angle(amount) = fit.placements[index].position else return false
      amount.is_near(amounts[index], 1e-9)
    })
}

fn is_post(axis: Line) -> Bool {
  is_near(axis.point, post) and is_near(axis.direction, z_axis)
}

test "a body that doesn't move is fixed" {
  fit = found_after(List.filled(each(1, 2, 5), Pose.identity()))
  expect fit.joint.geometry == :fixed and is_same_pose(fit.joint.home, home)
  expect fit.placements.all(placement => placement.position == :still)
}

test "a drawer slides" {
  distances = [0.0, 0.1, 0.35, 0.2, -0.05]
  fit = found_after(distances.map(distance => shifted(y_axis * -distance)))
  expect fit.joint.geometry is :sliding(direction) and is_near(direction, -y_axis)
  expect has_positions(fit, distances) and is_same_pose(fit.joint.home, home)
}

test "a direction follows the first sizable movement, and not a twitch or the largest" {
  distances = [0.0, -0.02, 0.2, -0.4]
  sense = each(1.0, -1.0)
  expect has_positions(
    found_after(distances.map(distance => shifted(y_axis * (sense * distance)))),
    distances,
  )
}

test "a joint is the least-squares one, even if that only just fits" {
  fit = found_after(List.filled(3, Pose.identity()) + [shifted(x_axis * 0.00132)])
  expect is_near(fit.joint.home.at, home.at + x_axis * 0.00033)
}

test "a lid is hinged" {
  angles = [0.0, 0.4, 1.9, 1.0, -0.2]
  fit = found_after(swung(angles))
  expect fit.joint.geometry is :hinged(axis) and is_post(axis)
  expect has_positions(fit, angles) and is_same_pose(fit.joint.home, home)
}

test "a wheel's position counts whole turns, with its origin on the axle" {
  angles = List.filled_by(20, step => 1.5 * F64(step))
  :found(fit) = identify(on_still_base(angles.map(angle => turned(origin, x_axis, angle))), usual)
    else panic("no joint")
  expect fit.joint.geometry is :hinged(axis)
    and is_near(axis.point, origin)
    and is_near(axis.direction, x_axis)
  expect has_positions(fit, angles)
}

test "a cap is a screw, with either hand of thread" {
  pitch = each(0.004, -0.004) / tau
  angles = List.filled_by(12, step => 2.0 * F64(step))
  fit = found_after(threaded(pitch, angles))
  expect fit.joint.geometry is :screw(axis, found) and is_post(axis) and found.is_near(pitch, 1e-12)
  expect has_positions(fit, angles)
}

test "a joystick is a ball" {
  motions = [x_axis * 0.0, x_axis, y_axis, -z_axis].map(direction => turned(post, direction, 0.6))
  fit = found_after(motions)
  expect fit.joint.geometry is :ball(center) and is_near(center, post)
  for index, placement in fit.placements {
    :rotation(turn) = placement.position else panic("it's another joint's position")
    expect is_same_pose(Pose { turn, at: motions[index].at }, motions[index])
  }
}

test "the simpler joint is chosen until it stops fitting" {
  expect found_after([Pose.identity(), shifted(x_axis * 0.0019)]).joint.kind() == :fixed
  expect found_after(threaded(0.0009, [0.0, 1.0, 2.0])).joint.kind() == :hinged
  expect found_after(threaded(0.02, [0.0, 1.0, 2.0])).joint.kind() == :screw
}

test "a slide or a turn of less than ten tolerances is flagged" {
  expect after([Pose.identity(), shifted(x_axis * 0.0099)]) is :too_slight(fit)
    and fit.joint.kind() == :sliding
  expect after([Pose.identity(), shifted(x_axis * 0.005), shifted(x_axis * -0.005)]) is :found(_)
  expect after(swung([0.0, 0.05, 0.099])) is :too_slight(fit) and fit.joint.kind() == :hinged
  expect after(swung([0.0, 0.05, -0.05])) is :found(_)
  expect after(threaded(5.0, [0.0, 0.03, 0.06])) is :too_slight(fit) and fit.joint.kind() == :screw
}

test "a ball that hardly tilts is flagged, however far it spins" {
  motions = swung([0.0, 1.0, 2.0, 3.0]) + [turned(post, x_axis, 0.06), turned(post, y_axis, 0.06)]
  expect after(motions) is :too_slight(fit) and fit.joint.kind() == :ball
}

test "a table that slides two ways has no joint" {
  corners = [origin, x_axis, y_axis, x_axis + y_axis]
  expect after(corners.map(corner => shifted(corner * 0.1))) is :no_joint(_)
}

fn puck_on_table(seed: u32, error: F64, spin: F64) -> Finding {
  var rng = random.new(seed)
  tabletop = random_pose(edit rng)
  poses = List.filled_by(12, _ => {
    wobble = turned(origin, random_direction(edit rng), error)
    place = shifted(xyz(rng.normal(), rng.normal(), 0.0))
    tabletop.times(place).times(turned(origin, z_axis, spin * rng.normal())).times(wobble)
  })

  identify(on_still_base(poses), usual)
}

test "a puck on a table has no joint, whatever the errors in its angles" (seed: u32) {
  expect puck_on_table(seed, each(0.0, 1e-7, 1e-4, 0.009), each(0.0, 1.0)) is :no_joint(_)
}

// These errors add up to more than two tolerances of tilt.
expect puck_on_table(1029, 0.009, 1.0) is :no_joint(_)

test "a long pendulum that swings less than the angle tolerance is a flagged ball" {
  hook = z_axis * 20.0
  motions = [x_axis, y_axis, -x_axis, -y_axis].map(direction => turned(hook, direction, 0.004))
  expect after(motions) is :too_slight(fit)
    and fit.joint.geometry is :ball(center)
    and is_near(center, hook, 1e-4)
}

test "a bolt that turns and then slides has no joint" {
  slides = [0.02, 0.04, 0.06].map(slide => screwed(post, z_axis, pi / 2.0, slide))
  expect after(swung([0.0, 0.5, 1.0, pi / 2.0]) + slides) is :no_joint(_)
}

test "the nearest miss points to the one bad sample" {
  bad = each(0, 7)
  var motions = swung(List.filled_by(20, step => 0.1 * F64(step)))
  motions[bad] = shifted(xyz(0.03, 0.01, 0.04)).times(motions[bad])
  :no_joint(fit) = after(motions) else panic("there's a joint")
  expect fit.placements.size == 20
  expect fit.placements.find_max_by(placement => placement.residual.distance) == bad
}

expect identify([], usual) fails :no_samples

test "a shaft that turns and slides freely isn't a screw with whole turns between its samples" {
  poses = [(0.0, 0.0), (1.2, 0.02), (-1.8, 0.003)].map(
    ((angle, height)) => screwed(origin, z_axis, angle, height)
  )

  expect identify(on_still_base(poses), usual) is :no_joint(_)
}
