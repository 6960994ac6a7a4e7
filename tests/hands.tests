// Checks that a screw is flagged if its samples can't show its hand of thread.
import hinges { Finding, Pose, Tolerance, identify }
import math { pi }
import ./helpers { on_still_base, origin, shifted, turned, x_axis, z_axis }

const fine = Tolerance { distance: 0.0001, angle: 0.01 }
const eight_half_turns: List<F64> = List.filled_by(9, step => F64(step))

fn thread(pitch: F64, half_turns: [F64]) -> List<Pose> {
  half_turns.map(count => {
    shifted(z_axis * (pitch * count * pi))
      .times(turned(origin, z_axis, count * pi))
      .times(shifted(x_axis * 0.01))
  })
}

fn left_hand_after(half_turns: [F64]) -> Finding {
  identify(on_still_base(thread(-0.001 / pi, half_turns)), fine)
}

test "a thread that's sampled at every half turn is flagged" {
  expect left_hand_after(eight_half_turns) is :too_slight(fit)
    and fit.joint.geometry is :screw(_, pitch)
    and pitch.abs().is_near(0.001 / pi, 1e-9)
}

test "a sample in between settles a thread's hand" {
  expect left_hand_after(eight_half_turns + [8.5]) is :found(fit)
    and fit.joint.geometry is :screw(_, pitch)
    and pitch.is_near(-0.001 / pi, 1e-9)
}
