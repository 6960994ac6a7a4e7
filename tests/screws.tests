import hinges { Pose, Screw, Tolerance, identify, to_screw, to_screws }
import math { pi }
import random
import ./findings { is_at }
import ./helpers {
  carried_around, is_near, is_same_pose, on_still_base, origin, random_direction, random_pose,
  screwed, shifted, turned, usual, x_axis, xyz, y_axis, z_axis,
}

fn is_same_screw(a: Screw, b: Screw) -> Bool {
  is_near(a.axis.point, b.axis.point)
    and is_near(a.axis.direction, b.axis.direction)
    and a.turn.is_near(b.turn, 1e-9)
    and a.slide.is_near(b.slide, 1e-9)
}

test "a quarter turn with a slide has a clear screw about its own axis" {
  motion = screwed(xyz(1.0, 2.0, 7.0), z_axis, pi / 2.0, -0.5)
  :clear(screw) = to_screw(motion, usual) else panic("it's flagged")
  axis = hinges.Line { point: xyz(1.0, 2.0, 0.0), direction: z_axis }
  expect is_same_screw(screw, Screw { axis, turn: pi / 2.0, slide: -0.5 })
}

test "more than half a turn is the shorter turn the other way" {
  screw = to_screw(turned(origin, y_axis, 1.5 * pi), usual).even_if_slight()
  expect is_near(screw.axis.direction, -y_axis) and screw.turn.is_near(pi / 2.0, 1e-12)
}

test "a pure slide is along a line through the origin" {
  :clear(screw) = to_screw(shifted(xyz(0.0, -3.0, 4.0)), usual) else panic("it's flagged")
  axis = hinges.Line { point: origin, direction: xyz(0.0, -0.6, 0.8) }
  expect is_same_screw(screw, Screw { axis, turn: 0.0, slide: 5.0 })
}

test "a screw is the motion that it came from, however slight the turn" (seed: u32) {
  var rng = random.new(seed)
  for angle in [0.0, 1e-15, 1e-13, 1e-8, 0.01, rng.float() * 6.28, pi - 1e-13, pi, 2.0 * pi] {
    motion =
      shifted(random_direction(edit rng)).times(turned(origin, random_direction(edit rng), angle))
    screw = to_screw(motion, usual).even_if_slight()
    expect is_same_pose(screw.motion(), motion, 1e-13)
    expect 0.0 <= screw.turn <= pi and screw.axis.direction.length().is_near(1.0, 1e-15)
  }
}

// The claims on the two calls check these screws' motions.
test "a motion of any size has a screw" (seed: u32) {
  var rng = random.new(seed)
  size = [0.0, 3e-162, 1e-160, 1e-60, 1.0, 5e6, 1e59][rng.below(7)]
  angle = [0.0, 1e-200, 1.9e-14, 2.1e-14, 1e-7, 1.0, pi - 1e-14, pi - 1e-13, pi][rng.below(9)]
  tolerance = Tolerance { ..usual, distance: max(size, 1.0) }
  turn = turned(origin, random_direction(edit rng), angle).turn
  motion = Pose { turn, at: random_direction(edit rng) * size }
  home = random_pose(edit rng, size)
  for form in [
    to_screw(motion, tolerance),
    to_screws(on_still_base([home, motion.times(home)]), tolerance)[1],
  ] {
    expect form.even_if_slight().turn.is_near(angle, 1e-13)
  }
}

test "a slide that's too short to square still has a unit direction" {
  expect to_screw(shifted(y_axis * each(3e-162, 1e-160)), usual).even_if_slight().axis.direction
    == y_axis
}

test "motion of less than ten tolerances is flagged" {
  expect to_screw(Pose.identity(), usual) is :too_slight(_)
  expect to_screw(shifted(x_axis * 0.0099), usual) is :too_slight(_)
  expect to_screw(shifted(x_axis * 0.01), usual) is :clear(_)
  expect to_screw(turned(y_axis, x_axis, 0.099), usual) is :too_slight(_)
  expect to_screw(turned(y_axis, x_axis, 0.1), usual) is :clear(_)
}

test "a long slide with a trace of a turn is flagged, since the trace decides its axis" {
  expect to_screw(shifted(x_axis).times(turned(origin, z_axis, 1e-4)), usual) is :too_slight(_)
}

test "screws are from the first sample, in the base's frame, wherever the pair goes" (seed: u32) {
  var rng = random.new(seed)
  home = random_pose(edit rng)
  motions = [
    Pose.identity(),
    turned(x_axis, z_axis, 1.0),
    turned(x_axis, z_axis, -pi),
    shifted(y_axis),
  ]
  samples = carried_around(on_still_base(motions.map(motion => motion.times(home))), edit rng)
  [:too_slight(still), :clear(turn), :clear(half_turn), :clear(slide)] =
    to_screws(samples, usual) else panic("the flags are wrong")

  axis = hinges.Line { point: x_axis, direction: z_axis }
  expect still.turn == 0.0 and still.slide < 1e-12
  expect is_same_screw(turn, Screw { axis, turn: 1.0, slide: 0.0 })
  expect is_same_screw(half_turn, Screw { axis, turn: pi, slide: 0.0 })
  expect is_same_screw(slide, Screw {
    axis: hinges.Line { point: origin, direction: y_axis },
    turn: 0.0,
    slide: 1.0,
  })
}

expect to_screws([], usual) fails :no_samples
expect to_screw(shifted(x_axis * F64.nan()), usual) fails :bad_position(0)

test "two poses get the same screw as a joint and as a screw form" {
  second = Pose { ..turned(origin, z_axis, pi / 2.0), at: xyz(0.0, 1.0, 0.5) }
  samples = on_still_base([shifted(x_axis), second])
  :found(fit) = identify(samples, usual) else panic("it's flagged, or there's no joint")
  :screw(axis, pitch) = fit.joint.geometry else panic("it's another joint")
  expect is_near(axis.point, origin, 1e-6) and is_near(axis.direction, z_axis, 1e-6)
  expect pitch.is_near(1.0 / pi, 1e-6) and is_at(fit, 0, 0.0) and is_at(fit, 1, pi / 2.0, 1e-6)

  line = hinges.Line { point: origin, direction: z_axis }
  expect to_screws(samples, usual)[1] is :clear(screw)
    and is_same_screw(screw, Screw { axis: line, turn: pi / 2.0, slide: 0.5 })
}
