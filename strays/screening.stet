// Spares a long recording the plain search, which can take minutes to give up on far glitches.
import ../joints/joint { Joint, Kind }
import ../motion/geometry { Line, Pose, Vector }
import ../motion/input { Tolerance }
import ../search/plane { fits_plane }
import ../search/search { best_fit }
import ./limits { StrayLimits, are_within }
import ./passing { Window }
import ./placing { nearest_placing }
import ./subsets { marked, thinned, unmarked }
import ./survey { Survey, far_error, long_recording }

// How many of the kept samples are looked at, and how many of the strays.
const screening_count = 100

// Whether a few of the samples show that no joint of the survey's kind explains all of them.
pub fn must_have_strays(
  survey: Survey,
  poses: [Pose],
  tolerance: Tolerance,
  limits: StrayLimits,
) -> Bool {
  claim if result { poses.size > 600 }

  if poses.size <= long_recording { return false }

  is_kept = survey.is_kept()
  strays = thinned(unmarked(is_kept), screening_count)
  few = (thinned(marked(is_kept), screening_count) + strays).sorted().map(index => poses[index])
  match survey.joint.geometry {
    :fixed | :sliding(_) | :hinged(_) => not fits(survey.joint.kind(), few, tolerance)
    // A few samples may get no ball just because they fit a plane.
    :ball(_) => not fits(:ball, few, tolerance) and not fits_plane(few, tolerance)
    // A few samples don't show a screw's whole turns. But its rotations are a hinge's, and one that
    // explains most of a recording has the axis that any other would need.
    :screw(axis, _) => {
      is_far =
        strays.any(index => is_far_at_any_pitch(survey.joint.home, axis, poses[index], tolerance))
      (is_far and are_within(is_kept, limits))
        or not fits(:hinged, few.map(pose => Pose { ..pose, at: Vector.zero() }), tolerance)
    }
  }
}

fn fits(kind: Kind, poses: [Pose], tolerance: Tolerance) -> Bool {
  best_fit(kind, poses, poses, tolerance).is_within(tolerance)
}

fn is_far_at_any_pitch(home: Pose, axis: Line, pose: Pose, tolerance: Tolerance) -> Bool {
  level = Pose { ..pose, at: pose.at - axis.direction * (pose.at - home.at).dot(axis.direction) }
  hinge = Joint { home, geometry: :hinged(axis) }
  nearest_placing(hinge, level, Window.around(0.0), tolerance).error > far_error
}
