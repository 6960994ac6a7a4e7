# Notes

## Open questions
- **Is motion in a plane a ball joint?** Strictly, it's within any tolerances of a ball whose center is far enough away, so a table that slides two ways would be called one. We say that it isn't. Unless the body is seen to tilt by more than three times the angle tolerance, a ball has to fit with the measured rotations taken as exact. The price is that a real ball whose tilt is lost in the errors may get no joint, where it would otherwise be flagged.
- **How many whole turns may a screw make between samples?** If any number could, a fine enough thread would explain every mix of turning and sliding. So the search takes neighboring samples to be less than half a turn apart, either in the order given or in their order along the axis.
- **What is the order of simplicity?** The spec asks for "a stated order". It's the order in which the spec lists the joints: fixed, sliding, hinged, screw, ball.
- **Where is distance measured?** At the moving body's origin, since that's the point that a tracker reports.
- **How slight is too slight?** Motion of less than ten tolerances. Errors of one tolerance at each end of such a motion can tip its axis by more than 11 degrees.

## Rules that must always hold
1. A joint that I'm given explains every one of my samples, within both of my tolerances.
2. I'm never given a joint when a simpler one fits, and never told that none fits when one does.
3. Each of my samples gets exactly one position and one residual, in the order that I gave them.
4. Moving both bodies together never changes the joint beyond rounding.
5. If the motion was too slight to fix an axis, I'm told so.
6. A motion's screw form is that same motion.
7. Input that makes no sense is refused, and never turned into an answer.
