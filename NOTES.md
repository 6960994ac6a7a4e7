# Notes

## Open questions
- Should a screw be flagged whenever the other hand of thread fits too? The flag for half turns misses three such cases, which can get the wrong hand, unflagged. With errors of up to 90%, in 200 recordings of eight half turns each:
  - Steps that were each one angle tolerance short of half a turn got it 26 times, since the positions drift past four tolerances.
  - A last sample only 18 degrees past a half turn got it 87 times, on a thread that advances ten distance tolerances in half a turn.
  - A last sample a full quarter turn past got it 127 times, on a thread that advances two.
- Should `pose_at` also give none for finite numbers that are too large to work with (rule 7)? An angle over about 2e16 still gives a pose of NaNs, and lengths near 1e308 can overflow.

## Rules that must always hold
1. A joint that I'm given explains every one of my samples, within both of my tolerances.
2. I'm never given a joint when a simpler one fits, and never told that none fits when one does. There are two exceptions: a ball whose samples also fit a plane, as README.md defines that, and a fine thread whose samples are shuffled.
3. Each of my samples gets exactly one position and one residual, in the order that I gave them.
4. Moving both bodies together never changes the joint or its flag beyond rounding.
5. If the motion was too slight to fix an axis, I'm told so. An axis or a center that isn't flagged is near the true one, in its place as well as its direction.
6. A motion's screw form is that same motion.
7. Input that makes no sense is refused, and never turned into an answer. The exceptions are that `motion` checks nothing, and that `pose_at` takes directions as given.

## Other rules
- Samples that fit a plane get a ball only if one fits with the measured rotations taken as exact, or the body is seen to tilt by more than three angle tolerances. A plane that's out by a hundred-thousandth of the tolerances still fits.
- A screw's neighboring samples are taken to be at most half a turn apart, either in the order given or in their measured order along the axis. Otherwise a fine enough thread would explain every mix of turning and sliding. To allow for errors, their positions may be further apart by four angle tolerances, or a quarter turn if that's less.
- A thread is fine if errors can put its samples out of order along the axis.
- A screw's step of about half a turn is taken to go the way that the body's slide shows. If that slide is lost in the errors, all such steps have to go the same way.
- A direction points the way of the body's first sizable movement, so a drawer that starts shut has positive positions.
- An axis is given by its point that's nearest to the base's origin. A pure slide's screw has its axis through that origin.
- A hinge's angle counts whole turns, by taking the shorter way from each sample to the next.
- A screw form's turn is from 0 to pi, and is flagged by README.md's rule for a turn. With no turn at all, it's flagged if its slide is less than ten distance tolerances. So a slide that was measured with errors has a flagged screw form, since the errors decide its axis. `identify` is the call for that.
- A ball's tilt is measured from the first sample. Its main axis is either the one that the samples turn about on average, or that of the largest turn, whichever gives less tilt.
- Turning counts as at most half a turn when it's compared with ten tolerances, so with an angle tolerance over 18 degrees, every hinge, screw and ball is flagged.
- A joint is the least-squares one, with errors measured in tolerances, if that fits. Otherwise it's shifted until the stray samples fit too.
- The nearest miss is the simplest joint whose worst residual is at most twice that of the best that was found. It isn't a joint, so rule 4 isn't promised for it.
- A quaternion that's given to `identify`, `to_screws`, `to_screw` or `pose_at` may have either sign and any length, as long as its parts are finite and not all zero.
- Input far from the origin is answered. Where several joints fit equally well, or one fits exactly on a tolerance, the rounding of the given places may decide, and rule 4 allows that.
- Input is refused where an F64 can't support an answer: a coordinate or a tolerance over 1e60, a distance tolerance under 1e-60 or under 1e-14 of a coordinate, or an angle tolerance under 1e-14.
