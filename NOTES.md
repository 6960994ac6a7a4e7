# Notes

## Open questions
None.

## Rules that must always hold
1. A joint that I'm given explains every one of my samples that isn't listed as a stray, within both of my tolerances. Its strays never exceed either of my limits.
2. At any angle tolerance, I'm never given a joint when a simpler one fits, and never told that none fits when one does. With limits on strays, a joint fits if its strays are within them. There are two exceptions: a ball whose samples also fit a plane, as README.md defines that, and a fine thread whose samples are shuffled.
3. Each of my samples gets exactly one position and one residual, in the order that I gave them.
4. Moving both bodies together never changes the joint, its flag or its strays beyond rounding.
5. If the motion was too slight to fix an axis, I'm told so. An axis or a center that isn't flagged is near the true one, in its place as well as its direction.
6. A motion's screw form is that same motion.
7. Input that makes no sense is refused, and never turned into an answer. The exceptions are that `motion` checks nothing, and that `pose_at` takes directions as given. It's never taken for a stray.
8. A sample is a stray only if the joint can't explain it at any position that the rule on a screw's steps allows. Strays don't pull the joint.
9. Glitches within my limits never clear the flag of motion that's too slight without them, however far they turn the body. The exception is a flag that's only just set, since a glitch that fits can shift an arm or a ball's main axis. README.md says how often.
10. Asking for a straightened answer never changes the kind of joint or the verdict, and never turns a direction by more than a degree.
11. If I don't ask for a straightened answer, nothing is straightened, and a program that doesn't ask needs no change.
12. A screw is never unflagged on the strength of turning that was hidden by strays.

## Other rules
- Samples that fit a plane get a ball only if one fits with the measured rotations taken as exact, or the body is seen to tilt by more than three angle tolerances. A plane that's out by a hundred-thousandth of the tolerances still fits.
- A screw's neighboring samples are taken to be at most half a turn apart, either in the order given or in their measured order along the axis. Otherwise a fine enough thread would explain every mix of turning and sliding. To allow for errors, their positions may be further apart by four angle tolerances, or a quarter turn if that's less.
- A thread is fine if errors can put its samples out of order along the axis.
- A screw's step of about half a turn is taken to go the way that the body's slide shows. If that slide is lost in the errors, all such steps have to go the same way.
- A direction points the way of the body's first sizable movement, so a drawer that starts shut has positive positions. A straightened one points the way that it did before, whatever the first movement then is.
- An axis is given by its point that's nearest to the base's origin. A pure slide's screw has its axis through that origin.
- A hinge's angle counts whole turns, by taking the shorter way from each sample to the next.
- A screw form's turn is from 0 to pi, and is flagged by README.md's rule for a turn. With no turn at all, it's flagged if its slide is less than ten distance tolerances. So a slide that was measured with errors has a flagged screw form, since the errors decide its axis. `identify` is the call for that.
- A ball's tilt is measured from the first sample. Its main axis is either the one that the samples turn about on average, or that of the largest turn, whichever gives less tilt.
- Turning counts as at most half a turn when it's compared with ten tolerances, so with an angle tolerance over 18 degrees, every hinge, screw and ball is flagged.
- A joint is the least-squares one, with errors measured in tolerances, if that fits. Otherwise it's shifted until the outlying samples fit too.
- The nearest miss of `identify` is the simplest joint whose worst residual is at most twice that of the best that was found. That of `identify_with_strays` is the simplest that has at most twice as many strays as the fewest found. A miss isn't a joint, so rule 4 isn't promised for it.
- Over 600 samples, a nearest miss with strays may be fitted to just some of its kept samples, although it explains them all.
- With strays, a nearest miss that's well beyond the limits isn't shifted for small gains, so somewhat lower limits than it suggests may do.
- If a tolerance is a little tight, `identify_with_strays` takes at most about ten times as long as `identify` to say that there's no joint.
- With strays, the rules above on whole turns, steps, directions and planes apply to the kept samples alone. So a burst that hides over half a turn loses a hinge a whole turn, and can rule a screw out.
- A sample that's on a screw's thread is kept only if the kept samples then still have steps of at most half a turn, all in the order given or all in their order along the axis. So a stray on a fine thread can have a small residual.
- Among joints of one kind that are within the limits, the search looks for the one with the fewest strays. So a sample that's barely out is kept if shifting the joint makes room for it.
- A stray's position is the least-squares one, with errors measured in tolerances. On a hinge or a screw, it's within half a turn of the kept sample before it, or of zero if there's none.
- With a limit of R strays in a row, motion only counts toward clearing a flag as far as R + 1 successive kept samples all reach.
- With strays, a screw is also flagged if the samples between its half turns could all be glitches within the limits, since one glitch there would settle its hand.
- With strays, a hinge or a screw whose kept positions span over half a turn is also flagged if some arc is too slight a turn, and the samples outside it could all be glitches within both limits. Whole turns are ignored for that, and a stray counts by its measured rotation.
- With strays, a ball's tilt is also measured from the samples that are left without the brief ones, and the lesser counts. One glitch could otherwise be the first sample, or tip the main axis.
- Two bursts of glitches would count as successive if the true sample between them became a stray. So the motion also has to last when the strays that are within ten tolerances of the joint are counted. And a slide, a hinge or a screw is flagged if its samples that moved could all be glitches, and `identify` flags the rest along with the strays between them, or with all of the strays.
- A limit on strays is refused if it's negative, or if the limit in all is half of the samples or more. A fault in the samples or the tolerances is named first. A limit in a row that's over the limit in all counts as that.
- A straightened answer is for an unflagged slide, hinge or screw whose direction is at most a degree from the base's x, y or z axis, in either sense. A millionth of a degree over counts as rounding. The direction then has one part that's 1 or -1 and two that are 0, with no minus sign.
- The rest of a straightened joint is fitted to its kept samples like any other joint, and isn't rounded. The positions, residuals and strays are that joint's own.
- `pose_at` gives none if the numbers are too large for the pose to be finite.
- A quaternion that's given to `identify`, `identify_with_strays`, `to_screws`, `to_screw` or `pose_at` may have either sign and any length, as long as its parts are finite and not all zero.
- Input far from the origin is answered. Where several joints fit equally well, or one fits exactly on a tolerance, the rounding of the given places may decide, and rule 4 allows that.
- Input is refused where an F64 can't support an answer: a coordinate or a tolerance over 1e60, a distance tolerance under 1e-60 or under 1e-14 of a coordinate, or an angle tolerance under 1e-14.
