import ../joints/joint { Geometry }
import ../tests/helpers { bolt_at, origin, shifted, usual, x_axis, z_axis }
import ./survey { Trial }

const home = shifted(x_axis * 0.5)
const post = Line { point: origin, direction: z_axis }

// Moves one of 601 samples of a door that rises by `pitch` for each radian.
fn is_screened_out(geometry: Geometry, pitch: F64, glitch: Pose) -> Bool {
  var poses = List.filled_by(601, step => bolt_at(0.01 * F64(step), 0.5, pitch))
  poses[300] = glitch.times(poses[300])
  survey = Survey(Trial { joint: Joint { home, geometry }, first: 0 }, poses, usual)
  must_have_strays(survey, poses, usual, StrayLimits { in_all: 1, in_a_row: 1 })
}

test "a far glitch rules the plain search out, but not one that a joint could be shifted to fit" {
  set_time_limit(120s)
  (geometry, pitch): (Geometry, F64) =
    each((:hinged(post), 0.0), (:screw(post, 0.01), 0.01), (:ball(origin), 0.0))
  expect is_screened_out(geometry, pitch, shifted((x_axis + z_axis) * 0.3))
  expect not is_screened_out(geometry, pitch, shifted(x_axis * 0.0015))
}
