// Works out how one rigid body is attached to another, from a series of their poses.
//
// Angles are in radians, and lengths are in whatever unit the poses use. Results are in the base
// body's frame, so it makes no difference if the two bodies move around together.

pub module

import ./motion/geometry
import ./motion/input
import ./motion/screw_form

pub type Vector = geometry.Vector
pub type Rotation = geometry.Rotation
pub type Pose = geometry.Pose
pub type Line = geometry.Line
pub type Sample = input.Sample
pub type Tolerance = input.Tolerance
pub type InputError = input.InputError
pub type Screw = screw_form.Screw
pub type ScrewForm = screw_form.ScrewForm

// Returns the screw form of one rigid motion. It fails as a single sample would.
pub fn to_screw(motion: Pose, tolerance: Tolerance) -> ScrewForm fails InputError {
  checked = input.relative_poses([Sample { base: Pose.identity(), moving: motion }], tolerance)
  screw_form.screw_form(checked[0], tolerance)
}

// Returns a screw for each sample, which takes the moving body there from where it was in the
// first sample. The first screw is therefore no motion at all.
pub fn to_screws(samples: [Sample], tolerance: Tolerance) -> List<ScrewForm> fails InputError {
  poses = input.relative_poses(samples, tolerance)
  from_start = poses[0].inverse()
  poses.map(pose => screw_form.screw_form(pose.times(from_start), tolerance))
}
