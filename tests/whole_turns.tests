// Checks that turning which glitches added or hid never clears a flag.
import hinges { FindingWithStrays, Pose, StrayLimits, identify_with_strays }
import math { pi }
import ./helpers { on_still_base, origin, shifted, turned, usual, x_axis, xyz, z_axis }
import ./stray_rules { fit_of }

fn with_limits(poses: [Pose], in_all: Int, in_a_row: Int) -> FindingWithStrays {
  identify_with_strays(on_still_base(poses), usual, StrayLimits { in_all, in_a_row })
}

fn summary(answer: FindingWithStrays) -> Text {
  "{answer.finding.name} {fit_of(answer.finding).joint.kind()} {answer.strays}"
}

fn ends_at(answer: FindingWithStrays, wanted: F64) -> Bool {
  fit_of(answer.finding).placements.last()?.position is some(:angle(angle))
    and angle.is_near(wanted, 1e-6)
}

fn flipped(pose: Pose) -> Pose { pose.times(turned(origin, z_axis, pi)) }

test "a flipped marker doesn't clear the flag of a knob that hardly turned" {
  direction = xyz(0.3, 0.0, 1.0) / 1.09.sqrt()
  var poses = List.filled_by(11, step => turned(origin, direction, 0.005 * F64(step)))
  poses[5] = flipped(poses[5])
  expect summary(with_limits(poses, 1, 1)) == "too_slight hinged []"
}

test "nor does a burst that goes all the way round" {
  var poses = List.filled_by(11, step => turned(origin, z_axis, 0.005 * F64(step)))
  poses[5] = turned(origin, z_axis, 2.0)
  poses[6] = turned(origin, z_axis, 4.0)
  expect summary(with_limits(poses, 2, 2)) == "too_slight hinged []"
}

test "a wheel that spins isn't flagged" {
  poses = List.filled_by(40, step => {
    turned(origin, z_axis, 1.7 * F64(step)).times(shifted(x_axis * 0.5))
  })

  answer = with_limits(poses, 10, 2)
  expect summary(answer) == "found hinged []" and ends_at(answer, 66.3)
}

test "a knob that turned enough isn't flagged for a flipped marker" {
  var poses = List.filled_by(11, step => turned(origin, z_axis, 0.1 * F64(step)))
  poses[5] = flipped(poses[5])
  expect summary(with_limits(poses, 1, 1)) == "found hinged []"
}
