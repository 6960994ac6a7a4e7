// Checks that a joint which fits is never passed over, even if it only just fits.
import hinges { Kind, Pose, identify }
import math { pi }
import random
import ./flatness { has_plane }
import ./helpers { on_still_base, origin, screwed, shifted, turned, usual, x_axis, y_axis, z_axis }
import ./scenes { Scene, gentle_ball, random_scene, seen, with_rest }

fn kind_of(poses: [Pose]) -> Kind? {
  :found(fit) | :too_slight(fit) = identify(on_still_base(poses), usual) else return none
  fit.joint.kind()
}

// The mean is among the many, so it's almost two tolerances from the last.
fn many_and_one(one: Pose) -> List<Pose> { List.filled(30, Pose.identity()) + [one] }

test "one pose is fixed to many others up to exactly two tolerances away" {
  expect kind_of(many_and_one(shifted(x_axis * each(0.0019, 0.002)))) == :fixed
  expect kind_of(many_and_one(shifted(x_axis * 0.002001))) == :sliding
  expect kind_of(many_and_one(turned(origin, z_axis, each(0.019, 0.02)))) == :fixed
  expect kind_of(many_and_one(turned(origin, z_axis, 0.02001))) == :hinged
}

test "three poses are fixed just if the circle through them is small enough" {
  corners = [0.0, 120.0, 240.0, 0.0, 0.0].map(
    degrees => turned(origin, z_axis, degrees.to_radians()).turn.rotate(x_axis)
  )
  expect kind_of(corners.map(corner => shifted(corner * 0.000999))) == :fixed
  expect kind_of(corners.map(corner => shifted(corner * 0.001001))) == :sliding
}

test "a drawer with one bump still slides" {
  poses = List.filled_by(21, step => shifted(x_axis * (0.01 * F64(step))))
  expect kind_of(poses + [shifted(x_axis * 0.1 + y_axis * 0.00199)]) == :sliding
  expect kind_of(poses + [shifted(x_axis * 0.1 + y_axis * 0.00201)]) != :sliding
}

fn is_no_worse_than_truth(scene: Scene) -> Bool {
  :found(fit) | :too_slight(fit) = identify(scene.samples, scene.tolerance) else {
    // The one exception is a ball whose samples also fit a plane (README.md).
    return scene.kind == :ball
      and has_plane(scene.samples.map(sample => sample.moving), scene.tolerance)
  }

  Int(fit.joint.kind()) <= Int(scene.kind)
}

test "a joint whose errors are within the tolerances is found, or else a simpler one is" {
  set_time_limit(120s)
  kind = each(Kind.all)
  noise = each(0.0, 0.5, 0.99)
  for seed in 0..30 {
    var rng = random.new(seed)
    count = 2 + rng.below(12)
    expect is_no_worse_than_truth(random_scene(kind, count, noise, edit rng))
  }
}

test "a ball is found however little it tilts, unless its samples fit a plane" {
  set_time_limit(120s)
  noise = each(0.0, 0.5, 0.9, 0.99)
  for seed in 0..300 {
    var rng = random.new(seed)
    count = 3 + rng.below(12)
    expect is_no_worse_than_truth(gentle_ball(count, noise, edit rng))
  }
}

// No bowl leads to these balls. Each needs a different one of the wider search's other starts.
test "a gentle ball is found by moving its center and its pivot" {
  var rng = random.new(each(28_531, 99_215, 174_438))
  count = 3 + rng.below(12)
  expect is_no_worse_than_truth(gentle_ball(count, 0.99, edit rng))
}

// Least squares leads away from the joint in each of these, since the motion is mostly errors.
test "a joint is found when its motion is hardly more than its errors" {
  (kind, seed) = each(
    (Kind.sliding, 280),
    (Kind.sliding, 15_319),
    (Kind.hinged, 2766),
    (Kind.hinged, 14_528),
    (Kind.screw, 12_830),
  )
  var rng = random.new(seed)
  count = 2 + rng.below(6)
  expect is_no_worse_than_truth(random_scene(kind, count, 0.99, edit rng))
}

test "a faint motion is found in a long recording" {
  poses = List.filled_by(1000, step => turned(origin, z_axis, 0.02 * F64(step).sin()))
  expect kind_of(poses) == :hinged
}

// The line through the mean misses the bump, so the first guess doesn't fit.
test "a faint slide with one bump is found in a long recording" {
  poses = List.filled_by(1000, step => shifted(x_axis * (0.002 * F64(step).sin())))
  expect kind_of(poses + [shifted(y_axis * 0.0018)]) == :sliding
}

test "a drawer that rattles for a long time before it's pulled still slides" {
  rattle = List.filled_by(1000, step => shifted(y_axis * [0.0009, -0.0009][step % 2]))
  expect kind_of(rattle + [shifted(x_axis * 0.01), shifted(x_axis * 0.02)]) == :sliding
}

test "a knob that wobbles for a long time before it's turned is still hinged" {
  wobble = List.filled_by(2000, step => turned(origin, x_axis, [0.009, -0.009][step % 2]))
  expect kind_of(wobble + [turned(origin, z_axis, 0.06), turned(origin, z_axis, 0.12)]) == :hinged
}

// A few exact poses of a joint, which moves by `range` tolerances.
fn brief_motion(kind: Kind, range: F64, arm: F64) -> List<Pose> {
  [(0.0, z_axis), (0.4, z_axis), (0.7, x_axis), (1.0, y_axis)].map(((fraction, tilt_axis)) => {
    slide = shifted(z_axis * (fraction * range * usual.distance))
    angle = fraction * range * usual.angle
    motion = match kind {
      :fixed => Pose.identity()
      :sliding => slide
      :hinged => turned(origin, z_axis, angle)
      :screw => slide.times(turned(origin, z_axis, angle))
      :ball => turned(origin, tilt_axis, angle)
    }

    motion.times(shifted(x_axis * arm))
  })
}

test "a joint is found however long the body rests, and however it rattles meanwhile" {
  set_time_limit(120s)
  kind = each(Kind.all)
  var rng = random.new(2)
  for _ in 0..10 {
    exact = brief_motion(kind, 6.0 + 4.0 * rng.float(), [0.0, 0.0, 0.03, 1.0][rng.below(4)])
    samples = seen(with_rest(exact, 800, 0.9, usual, edit rng), 0.0, usual, edit rng)
    expect identify(samples, usual) is :found(fit) | :too_slight(fit)
      and Int(fit.joint.kind()) <= Int(kind)
  }
}

test "a cap that's measured at every half turn is a screw, although an angle is a little off" {
  poses = [0.0, pi + 0.001, 2.0 * pi, 3.0 * pi].map(angle => {
    screwed(x_axis * 0.03, z_axis, angle, 0.002 * angle)
  })

  expect kind_of(poses) == :screw
}

// Half of the steps are half a turn, or so nearly that the errors can make them seem more.
fn long_steps(pitch: F64, reversals: F64, edit rng: random.Rng) -> List<Pose> {
  arm = [0.0, 0.1, 1.0][rng.below(3)]
  var angle = 0.0
  List.filled_by(3 + rng.below(10), _ => {
    step = pi - [0.0, usual.angle, 3.0, 3.0][rng.below(4)] * rng.float()
    angle += if rng.chance(reversals) { -step } else { step }
    screwed(x_axis * arm, z_axis, angle, pitch * angle)
  })
}

test "a screw is found if no step is over half a turn, whatever the errors make of the steps" {
  set_time_limit(120s)

  // Errors can hide which way a fine thread moved, so it has to keep on one way (NOTES.md).
  (pitch, reversals) = each((0.0003, 0.0), (0.003, 0.0), (0.01, 0.5), (0.3, 0.5))
  hand = each(1.0, -1.0)
  var rng = random.new(1)
  for _ in 0..40 {
    poses = long_steps(hand * pitch, reversals, edit rng)
    expect identify(seen(poses, 0.99, usual, edit rng), usual) is :found(fit) | :too_slight(fit)
      and fit.joint.kind() != :ball
  }
}

test "a screw is found if its samples are shuffled, and up to half a turn apart along its axis" {
  set_time_limit(120s)
  pitch = each(0.1, -0.1)
  var rng = random.new(1)
  for _ in 0..40 {
    var poses = long_steps(pitch, 0.0, edit rng)
    rng.shuffle(edit poses)
    expect identify(seen(poses, 0.99, usual, edit rng), usual) is :found(fit)
      and fit.joint.kind() == :screw
  }
}
