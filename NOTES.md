# Notes

## Rules that must always hold
1. A joint that I'm given explains every one of my samples that isn't listed as a stray, within both of my tolerances. Its strays never exceed either of my limits.
2. At any angle tolerance, I'm never given a joint when a simpler one fits, and never told that none fits when one does. With limits on strays, a joint fits if its strays are within them. There are two exceptions: a ball whose samples also fit a plane, as README.md defines that, and a thread whose samples are shuffled, if it's so fine that errors can put them out of order along the axis.
3. Each of my samples gets exactly one position and one residual, in the order that I gave them.
4. Moving both bodies together never changes the joint, its flag or its strays beyond rounding. Far from the origin, the rounding of my places may decide among joints that fit equally well, or for one that fits exactly on a tolerance.
5. If the motion was too slight to fix an axis, I'm told so. An axis or a center that isn't flagged is near the true one, in its place as well as its direction.
6. A motion's screw form is that same motion.
7. Input that makes no sense is refused, and never turned into an answer or taken for a stray. The exceptions are that `motion` checks nothing, and that `pose_at` takes directions as given.
8. A sample is a stray only if the joint can't explain it at any position that the rule on a screw's steps allows. Strays don't pull the joint.
9. Glitches within my limits never clear the flag of motion that's too slight without them, however far they turn the body, and turning that strays hid never clears a screw's. The exception is a flag that's only just set, since a glitch that fits can shift an arm or a ball's main axis.
10. Asking for a straightened answer never changes the kind of joint or the verdict, and never turns a direction by more than a degree.

## Other rules
### Input
- Input is refused where an F64 can't support an answer: a coordinate or a tolerance over 1e60, a distance tolerance under 1e-60 or under 1e-14 of a coordinate, or an angle tolerance under 1e-14. A fault in the samples or the tolerances is named before one in the limits on strays.
- A quaternion may have either sign and any length, as long as its parts are finite and not all zero. `pose_at` gives none for any other, for a number that isn't finite, for a position of another kind of joint, or if the pose would be too large to be finite.

### Joints
- Missing a tolerance, a flag's threshold or the one degree of straightening by a millionth of it counts as rounding.
- A joint is the least-squares one, with errors measured in tolerances, if that fits. Otherwise it's shifted until the outlying samples fit too. That goes for a straightened joint as well.
- A direction points the way of the body's first sizable movement, so a drawer that starts shut has positive positions. A straightened one points the way that it did before, whatever the first movement then is.
- An axis is given by its point that's nearest to the base's origin. A pure slide's screw form has its axis through that origin.
- A hinge's angle counts whole turns, by taking the shorter way from each sample to the next.
- A screw's neighboring samples are taken to be at most half a turn apart, either in the order given or in their measured order along the axis. Otherwise a fine enough thread would explain every mix of turning and sliding. To allow for errors, their positions may be further apart by four angle tolerances, or a quarter turn if that's less. A step of about half a turn is taken to go the way that the body's slide shows. If that slide is lost in the errors, all such steps have to go the same way.
- Samples that fit a plane get a ball only if one fits with the measured rotations taken as exact, or the body is seen to tilt by more than three angle tolerances. A plane that's out by a hundred-thousandth of the tolerances still fits.
- The nearest miss is the simplest joint found that's at most twice as bad as the best, by its worst residual in `identify` and by its count of strays in `identify_with_strays`. It isn't a joint, so rule 4 isn't promised for it. With strays, it explains all of its kept samples, but over 600 samples it may be fitted to just some of them. If it's well beyond the limits, it isn't shifted for small gains, so somewhat lower limits than it suggests may do.

### Flags
- Turning counts as at most half a turn when it's compared with ten tolerances, so with an angle tolerance over 18 degrees, every hinge, screw and ball is flagged.
- A ball's tilt is measured from the first sample. Its main axis is either the one that the samples turn about on average, or that of the largest turn, whichever gives less tilt.
- A screw form's turn is from 0 to pi, and is flagged by README.md's rule for a turn. Its arm reaches to the first sample in `to_screws`, and to the origin of the motion's frame in `to_screw`. With no turn at all, it's flagged if its slide is less than ten distance tolerances.
- With a limit of R strays in a row, motion only counts toward clearing a flag as far as R + 1 successive kept samples all reach, at both ends of its range. A ball's tilt is also measured from the samples that are left without the brief ones, and the lesser counts. Motion that lasts is still flagged by any of five doubts:
  1. **Near strays.** The motion no longer lasts when the strays that are within ten tolerances of the joint are counted, since those may be true samples between two bursts of glitches.
  2. **Two bursts.** The samples that moved on a slide, a hinge or a screw could all be glitches, and `identify` flags the rest along with the strays between them, or with all of the strays.
  3. **False turns.** A hinge's or a screw's kept positions span over half a turn, but some arc is too slight a turn, and the samples outside it could all be glitches within both limits. Whole turns are ignored for that, and a stray counts by its measured rotation.
  4. **Hidden turn.** A screw's turn that lasts is too slight when each step across strays counts as no turn. That's a step from one kept sample to the next, with a stray between them. The positions still include those steps.
  5. **Half turns.** The samples between a screw's half turns could all be glitches within the limits, and one glitch there would settle its hand.

### Strays
- The rules on whole turns, steps, directions and planes apply to the kept samples alone. So a sample that's on a screw's thread is kept only if the kept samples then still follow the rule on steps, and a stray on a fine thread can have a small residual.
- Among joints of one kind that are within the limits, the search looks for the one with the fewest strays. So a sample that's barely out is kept if shifting the joint makes room for it. If `identify` gives the same kind, its joint is the answer, with no strays.
- A stray's position is the least-squares one, with errors measured in tolerances. On a hinge or a screw, it's within half a turn of the kept sample before it, or of zero if there's none.
- A limit in a row that's over the limit in all counts as that.
- If a tolerance is a little tight, `identify_with_strays` takes at most about ten times as long as `identify` to say that there's no joint. The exception is where `identify` gives up in about a tenth of a second, when it can still take 1 to 2.5 s.
