import math { pi }
import ../joints/fit { measure }
import ../joints/joint { Geometry, Joint, Position }
import ../motion/geometry { Line }
import ../tests/helpers { origin, shifted, usual, x_axis, z_axis }

// Each sample is an amount along the joint, and how far it's lifted off it.
fn is_clear_for(geometry: Geometry, samples: [(F64, F64)], in_all: Int, in_a_row: Int) -> Bool {
  joint = Joint { home: shifted(x_axis * 0.5), geometry }
  positions = samples.map(((amount, _)) => {
    if geometry is :sliding(_) { Position.distance(amount) } else { Position.angle(amount) }
  })

  poses = List.filled_by(samples.size, index => {
    exact = joint.pose_at(positions[index]) else panic("the position suits the joint")
    shifted(z_axis * samples[index].1).times(exact)
  })

  is_kept = samples.map(((_, lift)) => lift == 0.0)
  split = Split { fit: measure(joint, positions, poses), is_kept }
  is_clear(split, poses, usual, StrayLimits { in_all, in_a_row })
}

const post = Line { point: origin, direction: z_axis }
const rest = List.filled(6, (0.0, 0.0))

test "a slide or a turn has to last for longer than a burst, at the top and at the bottom" {
  geometry = each(Geometry.sliding(x_axis), Geometry.hinged(post), Geometry.screw(post, 0.01))
  out = (each(1.0, -1.0), 0.0)
  expect not is_clear_for(geometry, rest + [out, out] + rest, 2, 2)
  expect is_clear_for(geometry, rest + [out, out, out] + rest, 2, 2)
}

test "motion lasts across a far stray, but not across one that may be a true sample" {
  out = (0.3, 0.0)
  expect is_clear_for(:sliding(x_axis), rest + [out, (0.0, 0.3), out] + rest, 3, 1)
  expect not is_clear_for(:sliding(x_axis), rest + [out, (0.0, 0.004), out] + rest, 3, 1)
}

test "a stray's own position adds nothing to the range" {
  stray = (0.3, 0.004)
  expect not is_clear_for(:sliding(x_axis), rest + [(0.3, 0.0), stray] + rest, 3, 1)
}

test "samples between a thread's half turns only settle its hand if they can't all be glitches" {
  thread = Geometry.screw(post, 0.01)
  halves = List.filled_by(8, step => (pi * F64(step), 0.0))
  between = (2.5 * pi, 0.0)
  one = halves[..3] + [between] + halves[3..]
  expect not is_clear_for(thread, halves, 0, 0) and is_clear_for(thread, one, 0, 0)
  expect not is_clear_for(thread, one, 1, 1)
  expect is_clear_for(thread, halves[..3] + [between, between] + halves[3..], 2, 1)

  // A far stray is certainly a glitch, and uses up the limit.
  expect is_clear_for(thread, one + [(7.0 * pi, 0.3)], 1, 1)

  // The others are measured from a glitch that comes first.
  late = [(0.0, 0.0)] + halves.map(((angle, _)) => (angle + 1.0, 0.0))
  expect not is_clear_for(thread, late, 1, 1)
}
