// Says which input is valid, for the claims. The limits are written out from NOTES.md, and aren't
// shared with the code that checks them.
import ./geometry { Pose, Rotation, Vector }
import ./input { InputError, Sample, Tolerance }

pub spec fn is_valid_input(samples: [Sample], tolerance: Tolerance) -> Bool {
  is_valid_tolerance(tolerance) and samples.size > 0 and every sample in samples {
    is_valid_pose(sample.base, tolerance) and is_valid_pose(sample.moving, tolerance)
  }
}

pub spec fn is_valid_tolerance(tolerance: Tolerance) -> Bool {
  1e-60 <= tolerance.distance <= 1e60 and 1e-14 <= tolerance.angle <= 1e60
}

pub spec fn is_valid_pose(pose: Pose, tolerance: Tolerance) -> Bool {
  is_in_range(pose.at) and is_rotation(pose.turn) and is_resolved(pose.at, tolerance)
}

// Whether the input really has the fault that an error names, in the sample that it names.
pub spec fn has_fault(samples: [Sample], tolerance: Tolerance, error: InputError) -> Bool {
  match error {
    :no_samples => samples.size == 0
    :bad_tolerance => not is_valid_tolerance(tolerance)
    :bad_position(index) => samples.get(index) is some(sample)
      and not (is_in_range(sample.base.at) and is_in_range(sample.moving.at))
    :bad_rotation(index) => samples.get(index) is some(sample)
      and not (is_rotation(sample.base.turn) and is_rotation(sample.moving.turn))
    :too_far_for_tolerance(index) => samples.get(index) is some(sample)
      and not (is_resolved(sample.base.at, tolerance) and is_resolved(sample.moving.at, tolerance))
  }
}

// A NaN fails this, as it does every comparison.
pub spec fn is_in_range(at: Vector) -> Bool {
  at.x.abs() <= 1e60 and at.y.abs() <= 1e60 and at.z.abs() <= 1e60
}

pub spec fn is_rotation(turn: Rotation) -> Bool {
  [x, y, z, w] = turn.parts
  x.is_finite()
    and y.is_finite()
    and z.is_finite()
    and w.is_finite()
    and not (x == 0.0 and y == 0.0 and z == 0.0 and w == 0.0)
}

// Whether an F64 holds the place more finely than the distance tolerance.
pub spec fn is_resolved(at: Vector, tolerance: Tolerance) -> Bool {
  at.x.abs() * 1e-14 <= tolerance.distance
    and at.y.abs() * 1e-14 <= tolerance.distance
    and at.z.abs() * 1e-14 <= tolerance.distance
}
