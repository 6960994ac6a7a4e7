// Says whether a joint that has strays moved enough, counting only the motion that lasts.
// Motion that does last is still flagged by any of five doubts, which NOTES.md lists by name.
import math { pi }
import ../choice {
  choose, fits_either_hand, full_range, is_all_half_turns, is_enough, is_half_turns,
}
import ../joints/fit { Fit, amounts_in }
import ../motion/geometry { Pose }
import ../motion/input { Tolerance }
import ../motion/screw_form { has_turned_enough, is_ten_tolerances }
import ../search/turning { angles_about }
import ./lasting { keeps_to_slight_arc, lasting_range }
import ./limits { StrayLimits, are_within }
import ./split { Split }
import ./subsets { marked, only, thinned, unmarked }
import ./tilt { lasting_tilt }

// A stray that's within this many tolerances of the joint may be a true sample of slight motion.
const near_stray = 10.0

// `may_be_two_bursts` gives the plain search at most this many resting samples, and as many strays.
const most_searched = 600

// How many samples `may_be_half_turns` tries as the first true one.
const most_first_samples = 8

// README.md's table of flags, for the motion that lasts among the marked samples.
pub spec fn has_lasted(
  fit: Fit,
  poses: [Pose],
  is_counted: [Bool],
  tolerance: Tolerance,
  limits: StrayLimits,
) -> Bool {
  home = fit.joint.home.at
  range = lasting_travel(fit, is_counted, limits)
  match fit.joint.geometry {
    :fixed => true
    :sliding(_) => is_ten_tolerances(range, tolerance.distance)
    :hinged(axis) => has_turned_enough(range, axis.distance_to(home), 0.0, tolerance)
    :screw(axis, pitch) => has_turned_enough(range, axis.distance_to(home), pitch, tolerance)
    :ball(center) => {
      tilt = lasting_tilt(only(poses, is_counted), limits)
      has_turned_enough(tilt, (home - center).length(), 0.0, tolerance)
    }
  }
}

// Takes a split whose strays are within the limits.
pub fn is_clear(split: Split, poses: [Pose], tolerance: Tolerance, limits: StrayLimits) -> Bool {
  claim if result {
    has_lasted(split.fit, poses, split.is_kept, tolerance, limits)
  }

  claim if result and split.fit.joint.kind() == :screw {
    not is_all_half_turns(split.kept(), tolerance)
  }

  // Turning that strays hid never clears a screw's flag.
  claim if result and split.fit.joint.geometry is :screw(axis, pitch) {
    arm = axis.distance_to(split.fit.joint.home.at)
    has_turned_enough(seen_turn(split, limits), arm, pitch, tolerance)
  }

  // Nothing else is flagged, but for the doubts that NOTES.md gives.
  claim if not result and has_lasted(split.fit, poses, split.is_kept, tolerance, limits) {
    not has_lasted(split.fit, poses, maybe_true(split, tolerance), tolerance, limits)
      or may_be_two_bursts(split, poses, tolerance, limits)
      or may_be_false_turns(split, poses, tolerance, limits)
      or (split.fit.joint.kind() == :screw
        and (has_hidden_turn(split, tolerance, limits)
          or may_be_half_turns(split, tolerance, limits)))
  }

  lasts(split.fit, poses, split.is_kept, tolerance, limits)
    and not is_brief_with_near_strays(split, poses, tolerance, limits)
    and not may_be_two_bursts(split, poses, tolerance, limits)
    and not may_be_false_turns(split, poses, tolerance, limits)
    and not has_hidden_turn(split, tolerance, limits)
    and not may_be_half_turns(split, tolerance, limits)
}

fn lasts(
  fit: Fit,
  poses: [Pose],
  is_counted: [Bool],
  tolerance: Tolerance,
  limits: StrayLimits,
) -> Bool {
  claim result == has_lasted(fit, poses, is_counted, tolerance, limits)

  motion = if fit.joint.kind() == :ball {
    lasting_tilt(only(poses, is_counted), limits)
  } else {
    lasting_travel(fit, is_counted, limits)
  }

  is_enough(motion, fit.joint, tolerance)
}

// Returns the range that lasts among the marked samples' distances or angles.
fn lasting_travel(fit: Fit, is_counted: [Bool], limits: StrayLimits) -> F64 {
  lasting_range(only(amounts_in(fit), is_counted), limits.in_a_row)
}

// Marks the kept samples, and the strays that are near the joint.
fn maybe_true(split: Split, tolerance: Tolerance) -> List<Bool> {
  near = Tolerance {
    distance: near_stray * tolerance.distance,
    angle: near_stray * tolerance.angle,
  }

  split.fit.placements.map(placement => placement.residual.is_within(near))
}

// Near strays: two bursts of glitches are successive among the kept samples if the joint that suits
// them makes a stray of the true sample between them. So the motion has to last with those too.
fn is_brief_with_near_strays(
  split: Split,
  poses: [Pose],
  tolerance: Tolerance,
  limits: StrayLimits,
) -> Bool {
  is_near = maybe_true(split, tolerance)
  is_near != split.is_kept and not lasts(split.fit, poses, is_near, tolerance, limits)
}

// Two bursts: the kept samples that moved could all be glitches, and the strays between them true
// samples of some other joint, which the plain call would flag.
fn may_be_two_bursts(
  split: Split,
  poses: [Pose],
  tolerance: Tolerance,
  limits: StrayLimits,
) -> Bool {
  if split.fit.joint.kind() is :fixed | :ball { return false }

  (amounts, kept) = (amounts_in(split.fit), marked(split.is_kept))
  middle = only(amounts, split.is_kept).sorted()[kept.size / 2]
  has_moved = List.filled_by(amounts.size, index => {
    split.is_kept[index] and is_enough((amounts[index] - middle).abs(), split.fit.joint, tolerance)
  })

  var between = List<Int>()
  for rank in 1..kept.size {
    if has_moved[kept[rank - 1]] and has_moved[kept[rank]] {
      for stray in kept[rank - 1] + 1..kept[rank] { between.push(stray) }
    }
  }

  if between.is_empty() or not are_within(has_moved.map(moved => not moved), limits) {
    return false
  }

  resting = thinned(kept.filter(index => not has_moved[index]), most_searched)
  [between, unmarked(split.is_kept)].any(strays => {
    others = (copy resting + thinned(strays, most_searched)).sorted().map(index => poses[index])
    choose(others, others, tolerance) is :too_slight(_)
  })
}

// False turns: the true samples may have hardly turned, and only be whole turns apart because
// glitches went round between them.
fn may_be_false_turns(
  split: Split,
  poses: [Pose],
  tolerance: Tolerance,
  limits: StrayLimits,
) -> Bool {
  joint = split.fit.joint
  :hinged(axis) | :screw(axis, _) = joint.geometry else return false
  if limits.in_a_row == 0 or full_range(split.kept()) <= pi { return false }

  // A stray may be a true sample of some other joint, so it counts by its measured rotation.
  positions = amounts_in(split.fit)
  measured = angles_about(axis.direction, [joint.home] + poses)
  angles = List.filled_by(poses.size, index => {
    if split.is_kept[index] { positions[index] } else { measured[index + 1] }
  })

  keeps_to_slight_arc(angles, limits, width => is_enough(width, joint, tolerance))
}

// Hidden turn: a screw's turn is only enough with its steps across strays, which may have gone
// either way round.
fn has_hidden_turn(split: Split, tolerance: Tolerance, limits: StrayLimits) -> Bool {
  joint = split.fit.joint
  joint.kind() == :screw and not is_enough(seen_turn(split, limits), joint, tolerance)
}

// Returns the turn that lasts, if each step across strays counts as no turn.
fn seen_turn(screw: Split, limits: StrayLimits) -> F64 {
  lasting_range(seen_angles(amounts_in(screw.fit), marked(screw.is_kept)), limits.in_a_row)
}

// Takes every sample's angle and the kept samples' indexes, and returns an angle for each of those.
fn seen_angles(angles: [F64], kept: [Int]) -> List<F64> {
  require kept.all(index => 0 <= index < angles.size)

  claim result.size == kept.size
  claim every rank in 1..kept.size {
    (from, to) = (kept[rank - 1], kept[rank])
    if to == from + 1 {
      identical(result[rank], result[rank - 1] + (angles[to] - angles[from]))
    } else {
      identical(result[rank], result[rank - 1])
    }
  }

  var seen = List<F64>(), total = 0.0
  for rank, index in kept {
    if rank > 0 and kept[rank - 1] == index - 1 { total += angles[index] - angles[index - 1] }
    seen.push(total)
  }

  seen
}

// Half turns: a screw's true samples may all be whole half turns from the first of them, which
// leaves its hand a guess. They may if the others are few enough to be glitches.
fn may_be_half_turns(split: Split, tolerance: Tolerance, limits: StrayLimits) -> Bool {
  claim if split.fit.joint.kind() == :screw and is_all_half_turns(split.kept(), tolerance) {
    result
  }

  if split.fit.joint.kind() != :screw { return false }
  if fits_either_hand(split.kept(), tolerance) { return true }

  // The first true sample may come after a whole burst.
  (angles, is_near) = (amounts_in(split.fit), maybe_true(split, tolerance))
  thinned(marked(is_near[..limits.in_a_row + 1]).reversed(), most_first_samples).any(first => {
    is_true = List.filled_by(angles.size, index => {
      is_near[index] and is_half_turns(angles[index] - angles[first], tolerance)
    })

    are_within(is_true, limits)
  })
}
