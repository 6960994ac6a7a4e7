// The stages of the search for a fixed joint, a slide, a hinge or a screw. Each is for a sort of
// recording that misleads the ones before it, and has its own guesses and way to solve from them.
import ../motion/geometry { Pose }
import ../motion/input { Tolerance }
import ./coarse { fit_by_places, is_coarse }
import ./faint { blind_guesses, is_faint }
import ./guesses { largest_move_guesses, place_guesses, usual_guesses }
import ./solver { Estimate, fit_near, improve, refine, refine_stiffly }
import ./track { Track, TrackKind }

// They're tried in this order, until one leads to a joint that fits.
pub type Stage =
  // For motion that stands out from its errors.
  | usual
  // For motion that's hardly more than its errors, which may then point any way.
  | faint
  // For a brief movement that the errors of a long rest outweigh, and for a screw's steps of about
  // half a turn.
  | largest_move
  // For rotations that are coarse or missing, so that the places have to show the joint.
  | by_places

// Returns no guesses if the stage isn't for this kind or these poses.
pub fn Stage.guesses(
  self,
  kind: TrackKind,
  poses: [Pose],
  tolerance: Tolerance,
) -> List<Estimate<Track>> {
  match self {
    :usual => usual_guesses(kind, poses, tolerance)
    :faint if kind != :fixed and is_faint(poses, tolerance) => blind_guesses(kind, poses, tolerance)
    :largest_move => largest_move_guesses(kind, poses, tolerance)
    :by_places if is_coarse(tolerance) =>
      place_guesses(kind, poses, tolerance) + usual_guesses(kind, poses, tolerance)
    :faint | :by_places => []
  }
}

// The usual stage returns where it ended, even if that's a miss. The others return none for a miss.
pub fn Stage.solve(
  self,
  guess: Estimate<Track>,
  poses: [Pose],
  tolerance: Tolerance,
) -> Estimate<Track>? {
  match self {
    :usual => refine(guess, poses, tolerance)
    // Least squares would lead these two back to the errors, so they start stiffly.
    :faint => refine_stiffly(guess, poses, tolerance)
    :largest_move => improve(try fit_near(guess, poses, tolerance), poses, tolerance)
    :by_places => improve(try fit_by_places(guess, poses, tolerance), poses, tolerance)
  }
}
