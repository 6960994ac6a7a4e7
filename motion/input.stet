// What callers pass in, and the checks that it goes through.
import ./geometry { Pose, Rotation }
import ./valid { has_fault, is_rotation, is_valid_input, is_valid_pose, is_valid_tolerance }

// Lengths are squared and divided by one another, which stays within an F64's range between these.
const smallest_length = 1e-60
const largest_length = 1e60

// An F64 can't be trusted with less than this fraction of a value, after a few operations on it.
pub const rounding = 1e-14

// Lets a value that's exactly on a limit count the same way, whichever way it was rounded.
pub const allowance = 1.000001

// The poses of the two bodies at one moment, both in the same frame, such as a tracker's.
pub data Sample { base: Pose, moving: Pose }

// How far a measured pose may be from the truth. `distance` is in the poses' unit of length, and
// applies to the moving body's origin. `angle` is in radians.
pub data Tolerance { distance: F64, angle: F64 }

// A case that has a number gives the index of the sample that's at fault.
pub type InputError =
  | no_samples
  | bad_tolerance
  | bad_position(Int)
  | bad_rotation(Int)
  | too_far_for_tolerance(Int)

InputError is Shown {
  fn text(self) -> Text {
    match self {
      :no_samples => "there are no samples"
      :bad_tolerance => "tolerances must be from 1e-60 (1e-14 for the angle) to 1e60"
      :bad_position(index) => "sample {index} has a coordinate that isn't from -1e60 to 1e60"
      :bad_rotation(index) => "sample {index} has a quaternion that's zero or isn't finite"
      :too_far_for_tolerance(index) =>
        "sample {index} is so far from the origin that rounding exceeds the distance tolerance"
    }
  }
}

// Checks the input, and returns the moving body's pose in the base's frame for each sample.
// Later steps see only these and `place_rounding`, so they don't depend on what the bodies did
// together.
pub fn relative_poses(samples: [Sample], tolerance: Tolerance) -> List<Pose> fails InputError {
  claim succeeds == is_valid_input(samples, tolerance)
  claim if fails error { has_fault(samples, tolerance, error) }
  claim if succeeds { result.size == samples.size }
  claim if succeeds {
    every index, sample in samples { is_relative(result[index], sample) }
  }

  if not tolerance.is_valid() { fail :bad_tolerance }
  if samples.is_empty() { fail :no_samples }

  var poses = List<Pose>()
  for index, sample in samples {
    base = checked_pose(sample.base, index, tolerance)
    moving = checked_pose(sample.moving, index, tolerance)
    poses.push(relative_pose(base, moving))
  }

  poses
}

// The places are subtracted before they're rotated. That loses nothing when the bodies are near
// each other, however far they are from the origin.
fn relative_pose(base: Pose, moving: Pose) -> Pose {
  into_base = base.turn.inverse()
  Pose { turn: into_base.times(moving.turn), at: into_base.rotate(moving.at - base.at) }
}

pub spec fn is_relative(pose: Pose, sample: Sample) -> Bool {
  normalized(sample.base.turn) is some(base)
    and normalized(sample.moving.turn) is some(moving)
    and identical(
      pose,
      relative_pose(Pose { ..sample.base, turn: base }, Pose { ..sample.moving, turn: moving }),
    )
}

// Shifting both bodies changes no relative pose by a single bit, if the gap between them is kept.
pub proof fn only_the_gap_counts(here: [Sample], there: [Sample], tolerance: Tolerance) {
  require here.size == there.size
  require every index, sample in here {
    other = there[index]
    identical(sample.base.turn, other.base.turn)
      and identical(sample.moving.turn, other.moving.turn)
      and identical(sample.moving.at - sample.base.at, other.moving.at - other.base.at)
  }

  claim if relative_poses(here, tolerance) returns a
      and relative_poses(there, tolerance) returns b {
    every index, pose in a { identical(pose, b[index]) }
  }
}

// Returns how far the rounding of the samples' places may have moved a relative pose's coordinate.
// That's a unit in the last place along each axis, and the base's rotation can add those together.
pub fn place_rounding(samples: [Sample]) -> F64 {
  var size = 0.0
  for sample in samples {
    size = max(size, max(sample.base.at.max_abs_component(), sample.moving.at.max_abs_component()))
  }

  2.0 * F64.epsilon() * size
}

fn Tolerance.is_valid(self) -> Bool {
  smallest_length <= @distance <= largest_length and rounding <= @angle <= largest_length
}

fn checked_pose(pose: Pose, index: Int, tolerance: Tolerance) -> Pose fails InputError {
  claim if is_valid_tolerance(tolerance) { succeeds == is_valid_pose(pose, tolerance) }

  size = pose.at.max_abs_component()
  if not pose.at.is_finite() or size > largest_length { fail :bad_position(index) }
  turn = normalized(pose.turn) else fail :bad_rotation(index)

  // Rounding would decide which joints fit.
  if size * rounding > tolerance.distance { fail :too_far_for_tolerance(index) }
  Pose { turn, at: pose.at }
}

// A quaternion means the same rotation at any length, so it's normalized and not refused. It's
// scaled first, since the squares of its parts could overflow, or be too small to keep their
// digits.
pub fn normalized(turn: Rotation) -> Rotation? {
  claim (result is not none) == is_rotation(turn)
  tested claim if result is some(unit) {
    [x, y, z, w] = unit.parts
    (x * x + y * y + z * z + w * w - 1.0).abs() <= 1e-15
  }

  [x, y, z, w] = turn.parts
  largest = max(max(x.abs(), y.abs()), max(z.abs(), w.abs()))
  if largest == 0.0 or not largest.is_finite() { return none }
  scaled = Rotation { parts: [x / largest, y / largest, z / largest, w / largest] }
  scaled.normalize() else panic("its largest part is 1 or -1")
}
