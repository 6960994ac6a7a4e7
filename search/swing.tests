import random
import ../tests/helpers { is_near, origin, random_direction, rough, z_axis }
import ../tests/scenes { pendulum }
import ./bowl { guess_bowls }
import ./linear { max_unknowns }

const poses = pendulum(2.0, 0.1, 0.0)

fn hanging() -> Swing {
  swing_in(guess_bowls(:curved, poses, rough)[0], poses, rough) else panic("it has an arm")
}

fn step_of(parameter: Int, size: F64) -> List<F64> {
  List.filled_by(6, index => if index == parameter { size } else { 0.0 })
}

test "a swing's slopes match finite differences" (seed: u32) {
  var rng = random.new(seed), slopes = [Twist {}; max_unknowns]
  swing = hanging().stepped(List.filled_by(6, _ => 0.1 * rng.normal()))
  correction = random_direction(edit rng) * 0.05
  swing.parameter_slopes(poses[1], correction, edit slopes)
  for parameter in 0..6 {
    ahead = swing.stepped(step_of(parameter, 1e-6)).error(poses[1], correction)
    behind = swing.stepped(step_of(parameter, -1e-6)).error(poses[1], correction)
    expect ((ahead - behind) / 2e-6 - slopes[3 + parameter]).length() < 1e-7
  }
}

test "a bowl bends through flat to the other side, and never stops exactly there" {
  expect is_near(hanging().ball().center, origin, 1e-4)
  expect is_near(hanging().stepped(step_of(5, 2.0)).ball().center, z_axis * -4.0, 1e-4)
  expect hanging().stepped(step_of(5, 1.0)).ball().center.is_finite()
}

test "a ball on a long arm is the same as a swing, and one on a short arm isn't made one" {
  ball = hanging().ball()
  expect as_swing(ball, poses, rough) is some(swing)
    and is_near(swing.ball().center, ball.center, 1e-4)
    and is_near(swing.ball().pivot, ball.pivot, 1e-4)
  expect as_swing(Ball(poses[0].at + z_axis * 0.1, z_axis * 0.1, rough), poses, rough) is none
}
