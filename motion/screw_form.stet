// Expresses a rigid motion as a turn about a line and a slide along it.
import math { pi }
import ./geometry {
  Line, Pose, Rotation, Vector, preferred_sense, real_part, rotation_about, vector, vector_part,
}
import ./input { Tolerance, allowance, rounding }

// How many tolerances a motion has to span before its axis is trusted.
const clear_motion = 10.0

// A turn of this many radians fixes an axis's place even if the body's origin is on the axis.
const clear_turn = 0.1

// A turn about `axis`, in radians and by the right-hand rule, with a slide along its direction.
pub data Screw { axis: Line, turn: F64, slide: F64 }

// A motion's screw. Either case holds the exact motion, but with `too_slight`, errors within the
// tolerances could have put the axis somewhere quite different.
pub type ScrewForm = clear(Screw) | too_slight(Screw)

// Returns the screw as a rigid motion. `screw.motion().times(pose)` applies it to a pose.
pub fn Screw.motion(self) -> Pose {
  turned = rotation_about(@axis.point, Rotation.from_rotation_vector(@axis.direction * @turn))
  Pose { turn: turned.turn, at: turned.at + @axis.direction * @slide }
}

// Whether the turn is from 0 to pi, and the axis has a unit direction and its point nearest to the
// origin.
pub spec fn is_standard(screw: Screw) -> Bool {
  Line { point, direction } = screw.axis
  0.0 <= screw.turn <= pi
    and direction.length().is_near(1.0, 1e-14)
    and point.dot(direction).abs() <= 1e-14 * (point.length() + screw.slide.abs()) + 1e-150
}

// Returns the screw whether or not its axis can be trusted.
pub fn ScrewForm.even_if_slight(self) -> Screw {
  match self {
    :clear(screw) | :too_slight(screw) => screw
  }
}

// Whether a turn or a slide is large enough to fix an axis, given the tolerance in the same unit.
pub fn fixes_axis(motion: F64, tolerance: F64) -> Bool {
  motion * allowance >= clear_motion * tolerance
}

// Whether a turn is large enough to fix both the direction and the place of an axis or a center.
// `arm` is the distance from there to the body's origin, and `pitch` is the slide for each radian.
pub fn fixes_turning_axis(turn: F64, arm: F64, pitch: F64, tolerance: Tolerance) -> Bool {
  claim result == has_turned_enough(turn, arm, pitch, tolerance)

  // The place is only known to about the blur divided by the turn. An error in the axis's direction
  // adds to the blur, since it makes part of the slide look like a swing about the axis.
  blur = tolerance.distance + pitch.abs() * tolerance.angle

  // No two rotations are more than half a turn apart, so further turns add nothing.
  fixes_axis(min(turn, pi), tolerance.angle)
    and (turn * allowance >= clear_turn or fixes_axis(turn * arm, blur))
}

// README.md's rule for a turn. The numbers are written out, and aren't shared with the code.
pub spec fn has_turned_enough(turn: F64, arm: F64, pitch: F64, tolerance: Tolerance) -> Bool {
  is_ten_tolerances(min(turn, 3.141592653589793), tolerance.angle)
    and (turn * 1.000001 >= 0.1
      or is_ten_tolerances(turn * arm, tolerance.distance + pitch.abs() * tolerance.angle))
}

// For the claims. A millionth short counts as rounding.
pub spec fn is_ten_tolerances(motion: F64, tolerance: F64) -> Bool {
  motion * 1.000001 >= 10.0 * tolerance
}

// Whether a screw has the flag that NOTES.md gives it, for a body whose origin starts at `start`.
pub spec fn is_rightly_flagged(form: ScrewForm, start: Vector, tolerance: Tolerance) -> Bool {
  :clear(screw) | :too_slight(screw) = form
  arm = screw.axis.distance_to(start)
  (form is :clear(_))
    == (has_turned_enough(screw.turn, arm, screw.slide / screw.turn, tolerance)
      or (screw.turn == 0.0 and is_ten_tolerances(screw.slide, tolerance.distance)))
}

// Whether a screw takes one pose to another, to within rounding. Lengths under 1e-150 are too small
// to square, and far under any tolerance.
pub spec fn takes(screw: Screw, from: Pose, to: Pose) -> Bool {
  reached = screw.motion().times(from)
  (reached.at - to.at).length() <= 1e-13 * (from.at.length() + to.at.length()) + 1e-150
    and vector_part(reached.turn.times(to.turn.inverse())).length() <= 1e-13
}

// `start` is where the body's origin is before the motion.
pub fn screw_form(motion: Pose, start: Vector, tolerance: Tolerance) -> ScrewForm {
  claim if tolerance.angle >= 1e-14 { is_rightly_flagged(result, start, tolerance) }

  screw = screw_of(motion)

  // Once there's any turn at all, it decides where the axis lies, however long the slide is.
  is_clear = if screw.turn == 0.0 {
    fixes_axis(screw.slide, tolerance.distance)
  } else {
    arm = screw.axis.distance_to(start)
    fixes_turning_axis(screw.turn, arm, screw.slide / screw.turn, tolerance)
  }

  if is_clear { :clear(screw) } else { :too_slight(screw) }
}

// The turn is from 0 to pi, and the axis is given by its point that's nearest to the origin.
fn screw_of(motion: Pose) -> Screw {
  half_sine = vector_part(motion.turn).length()
  if half_sine <= rounding { return pure_slide(motion.at) }

  half_cosine = real_part(motion.turn).abs()
  along = vector_part(motion.turn) / half_sine
  is_half_turn = half_cosine <= rounding
  direction = if is_half_turn {
    preferred_sense(along)
  } else {
    along * real_part(motion.turn).sign()
  }

  // The origin moves along a chord of its circle about the axis, which crosses the chord's
  // bisector.
  slide = motion.at.dot(direction)
  chord = motion.at - direction * slide
  point = (chord + direction.cross(chord) * (half_cosine / half_sine)) / 2.0
  Screw { axis: Line { point, direction }, turn: 2.0 * half_sine.atan2(half_cosine), slide }
}

fn pure_slide(shift: Vector) -> Screw {
  // Scaling keeps a tiny shift's square from losing its digits. With no motion at all, one
  // direction is as good as another.
  direction = (shift / shift.max_abs_component()).normalize() else vector(0.0, 0.0, 1.0)
  Screw { axis: Line { point: Vector.zero(), direction }, turn: 0.0, slide: shift.length() }
}
