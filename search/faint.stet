// Helps with motion that's so faint that it may be mostly errors.
import ../motion/geometry { Pose, Vector, unit_axes }
import ../motion/input { Tolerance, allowance }
import ./linear { mean }
import ./solver { Estimate }
import ./track { Track, TrackKind }
import ./twist { Twist, difference }

// Faint motion stays within this many tolerances of the first pose.
const faint_limit = 5.0

pub fn is_faint(poses: [Pose], tolerance: Tolerance) -> Bool {
  poses.all(pose => {
    offset = difference(poses[0], pose).in_tolerances(tolerance)
    max(offset.turn.length(), offset.shift.length()) <= faint_limit * allowance
  })
}

// Errors can point the usual guesses the wrong way, so these try every way. The kind can't be
// fixed.
pub fn blind_guesses(
  kind: TrackKind,
  poses: [Pose],
  tolerance: Tolerance,
) -> List<Estimate<Track>> {
  var rates = unit_axes.map(shift => Twist { shift })
  if kind != :sliding { rates.append(unit_axes.map(turn => Twist { turn })) }
  start = Pose { turn: poses[0].turn, at: mean(poses.map(pose => pose.at)) }
  rates.map(rate => Estimate {
    model: Track(kind, start, rate.from_tolerances(tolerance), tolerance),
    coordinates: poses.map(_ => Vector.zero()),
  })
}

// Returns the `count` poses that are furthest from the mean in angle, and as many in distance.
pub fn outermost(poses: [Pose], count: Size) -> List<Pose> {
  offsets = poses.map(pose => difference(poses[0], pose))
  indexes = furthest(offsets.map(offset => offset.turn), count)
    + furthest(offsets.map(offset => offset.shift), count)
  indexes.map(index => poses[index])
}

fn furthest(points: [Vector], count: Size) -> List<Int> {
  center = mean(points)
  indexes = List.filled_by(points.size, index => index)
  copy indexes.sorted_by(index => (points[index] - center).length_squared()).last_items(count)
}
