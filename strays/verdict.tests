import random
import ../search/describe { Proposal }
import ../search/search { fit_along }
import ../tests/scenes { leaning_scene }
import ./subsets { only }

// The slow model: tries every set of strays that the limits allow, and returns the size of the
// smallest that leaves a straight joint for the other samples.
fn fewest_strays_along(
  heading: Heading,
  split: Split,
  poses: [Pose],
  tolerance: Tolerance,
  limits: StrayLimits,
) -> Int? {
  var counts = List<Int>()
  for choice in 0..1 << poses.size {
    is_kept = List.filled_by(poses.size, index => ((choice >> index) & 1) == 1)
    if not are_within(is_kept, limits) { continue }
    positions = only(split.fit.placements, is_kept).map(placement => placement.position)
    few = only(poses, is_kept)
    fit = fit_along(heading, Proposal { joint: split.fit.joint, positions }, few, few, tolerance)
      else continue
    if fit.is_within(tolerance) { counts.push(stray_count(is_kept)) }
  }

  counts.min()
}

// The search can miss, as MEASUREMENTS.md says, so this is a fixed sample.
test "a straight joint is found if some strays within the limits leave one, and with the fewest" {
  set_time_limit(300s)
  kind = each(Kind.sliding, Kind.hinged, Kind.screw)
  var rng = random.new(1), costly_count = 0
  for _ in 0..100 {
    scene = leaning_scene(kind, 5 + rng.below(6), edit rng)
    (poses, tolerance) = (scene.samples.map(sample => sample.moving), scene.tolerance)
    limits = StrayLimits { in_all: 2, in_a_row: 1 + rng.below(2) }
    :found(split) = choose(poses, poses, tolerance, limits) else continue
    heading = heading_of(split.fit.joint) else continue
    fewest = fewest_strays_along(heading, split, poses, tolerance, limits) else continue
    expect split_along(heading, split, poses, poses, tolerance, limits) is some(straight)
      and are_within(straight.is_kept, limits)
      and stray_count(straight.is_kept) == fewest
    if fewest > stray_count(split.is_kept) { costly_count += 1 }
  }

  expect costly_count > 0
}
