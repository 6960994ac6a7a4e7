// Measures the tilt of a ball that lasts for longer than a burst of glitches.
//
// A tilt is measured from the first sample and off the main axis. A glitch could be that sample, or
// could tip that axis, and either would give all of the true samples a tilt that lasts.
import extra/space
import ../motion/geometry { Pose, Vector, vector, vector_part }
import ../motion/input { allowance }
import ../search/turning { largest_turn_axis, steadiest_direction }
import ./lasting { lasting_top, least_bound }
import ./limits { StrayLimits }
import ./subsets { only, thinned }

// How many samples are tried as the first true one, and as each end of a turn that shows the axis.
const trial_count = 8

// Each round leaves out the samples that tilt briefly, and finds the main axis again without them.
const rounds = 3

// Takes more poses than either limit. With no strays in a row, this is `least_tilt`.
pub fn lasting_tilt(poses: [Pose], limits: StrayLimits) -> F64 {
  burst = limits.in_a_row
  var (least, axis) = tilt_by(poses, poses, burst)
  if burst == 0 { return least }

  axis = steadiest_of([axis] + turn_axes(poses, burst), poses, limits)
  for _ in 0..rounds {
    swings = swings_from_middle(axis, poses)
    bound = least_bound(swings, limits) * allowance
    (tilt, next) = tilt_by(only(poses, swings.map(swing => swing <= bound)), poses, burst)
    least = min(least, tilt)
    axis = next
  }

  least
}

// Returns the poses' lasting tilt off the main axis of the trusted ones, and that axis.
fn tilt_by(trusted: [Pose], poses: [Pose], burst: Int) -> (F64, Vector) {
  steadiest = steadiest_direction(trusted)
  largest = largest_turn_axis(trusted) else return (0.0, steadiest)
  (one, other) = (tilt_off(steadiest, poses, burst), tilt_off(largest, poses, burst))
  (min(one, other), if other * allowance < one { largest } else { steadiest })
}

// The first true sample may come after a whole burst.
fn tilt_off(axis: Vector, poses: [Pose], burst: Int) -> F64 {
  seen = in_body(axis, poses)
  thinned(seen[..burst + 1], trial_count)
      .map(first => lasting_top(seen.map(later => space.angle_between(later, first)), burst))
      .min()
    else panic("there is a first sample")
}

// Returns the axes of some turns from one sample to another, some of which involve no glitch.
fn turn_axes(poses: [Pose], burst: Int) -> List<Vector> {
  thinned(poses, 3).flat_map(from => {
    turns = poses.map(pose => vector_part(pose.turn.times(from.turn.inverse())))

    // If the body mostly rests, only the largest turn that lasts may show the axis.
    top = lasting_top(turns.map(turn => turn.length()), burst)
    largest = turns.first_where(turn => turn.length().is_near(top, top * (allowance - 1.0)))
      else panic("the top is one of the lengths")
    ([largest] + thinned(turns, trial_count)).filter_map(turn => turn.normalize())
  })
}

// Among axes that tie, the order chooses and rounding doesn't.
fn steadiest_of(axes: [Vector], poses: [Pose], limits: StrayLimits) -> Vector {
  bounds = axes.map(axis => least_bound(swings_from_middle(axis, poses), limits))
  least = bounds.min() else panic("there is an axis")
  axes[bounds.find_where(bound => bound <= least * allowance) else panic("a swing is NaN")]
}

// Returns how far the axis is from its median direction in the body, which glitches can't carry
// off.
fn swings_from_middle(axis: Vector, poses: [Pose]) -> List<F64> {
  seen = in_body(axis, poses)
  few = thinned(seen, 200)
  middle = vector(median(few, 0), median(few, 1), median(few, 2))
  seen.map(direction => (direction - middle).length())
}

fn median(vectors: [Vector], axis: Int) -> F64 {
  vectors.map(one => one.component(axis)).sorted()[vectors.size / 2]
}

fn in_body(axis: Vector, poses: [Pose]) -> List<Vector> {
  poses.map(pose => pose.turn.inverse().rotate(axis))
}
