# Reviews
Each review describes the commit that it names. README.md gives the limits that still stand.

## 2027-01-09, at d45960e
Tried through a caller that isn't committed, with the residuals worked out again independently:
- 8,000 drawn slides, hinges and screws at or near square, with and without glitches and straightening.
- 1,500 recordings of all five kinds with swapped, flipped, frozen or zeroed markers, on a still base and a carried one.
- About 7,000 leaning joints that need strays to be straightened, on either side of 600 samples.
- The edge of one degree, half turns, one and two samples, sizes from 1e-59 to 1e59, refused input, and 3,000 sets of screw forms.
- 100,000 samples. Straightening added at most 17 s, which is within what README.md says.

In the cases below, the base rests at the origin, unturned. The tolerances are 0.001 for distance and 0.01 for angle, and samples count from 0.

### Bugs
**1. One glitch of half a turn clears the flag of a hinge that hardly moved, and its axis can be far off.**
- Input: for k from 0 to 10, sample k is at the origin, turned by 0.005 k about the direction (0.3, 0, 1). Sample 5 is then turned by half a turn about the body's own z axis, as when a tracker reads a marker upside down. Call `identify_with_strays`, with one stray allowed in all and one in a row.
- Right answer: `:too_slight`, as it is without the glitch. The body turned by 0.05, which is half of what's needed, so the flag isn't "only just set". NOTES.md's rule 9 says that glitches within the limits never clear such a flag. Rule 5 says that an unflagged axis is near the true one.
- What it did: `:found`, with no strays, and a hinge along (-0.0003, 0.0072, -1.0000). That's 16.7 degrees from the true axis. Samples 4 to 6 are at -0.019, 3.118 and 6.254.
- It also happens with the true axis along z, with `straightened: true`, and with noise. Of 200 such knobs with 50 samples, errors of up to half of the tolerances and one flip, 87 lost their flag.
- The glitch needn't be half a turn. With the axis along z, samples 5 and 6 at 2 and 4 radians, and both limits at 2, it's `:found` too.

**2. A joint isn't straightened, although a straight one is well within the limits on strays. Raising the limits can bring this on.**
- Input: 601 samples, all unturned. Sample k is at c times (0.05, 0.0006, 0), where c goes round 0, 1, 2, 3, 4, 5, 5, 5, 5, 5, 4, 3, 2, 1. That's a drawer 0.69 degrees from x. Call `identify_with_strays` with `straightened: true`, 192 strays in all and 4 in a row.
- Right answer: a slide along exactly (1, 0, 0). The line at y = 0.0021 explains every sample with c of 2 or more, and leaves 128 strays, at most 3 in a row. README.md says that "you get one with other strays, as long as they're within both limits". The program itself gives a straight slide with 128 strays if the limits are 150 and 3, or if the last sample is left out.
- What it did: it gave the direction (0.999928, 0.011999, 0), as if it hadn't been asked. Limits of 154 and 3 do the same, while 160 and 3 work.
- README.md allows for a miss, but had measured 1 in 3,583. On exact drawers and doors that go back and forth, with limits at or somewhat over what a known straight joint needs, I saw 12 misses in 3,138 up to 600 samples, and 107 in 2,518 beyond that. The answer that you get is still a true joint.

### For the owner to decide
Each of these follows README.md or NOTES.md, but could hurt a user.
1. **Straightening can lose whole turns from a recording that has no glitch.** For k from 0 to 39, turn the pose at (0.5, 0, 0) by 1.7 k about the line through the origin along (0.0021, 0, 1). Allow 10 strays, and 2 in a row. The last position is 66.3 if you don't ask. If you do, 8 good samples become strays, and it's 20.6, unflagged. This bears on NOTES.md's second open question, since straightening only when it costs no sample would avoid it.
2. **A flipped marker can shift a hinge's later positions by a whole turn, with no stray listed.** For k from 0 to 10, turn a body at the origin by 0.1 k about z, and sample 5 by half a turn more. With both limits at 1, the axis is (0, 0, -1), and the last position is 5.283. Without the flip they're (0, 0, 1) and 1. Should a sample like that count as a stray, although the hinge explains it?
3. **Two glitches in a row can rule out a plain bolt.** For k from 0 to 19, turn the pose at (0.02, 0, 0) by 1.2 k about z, and slide it by 0.002 for each radian. Move samples 9 and 10 by 0.3 along x, and set both limits to 2. There's no joint, since the burst hides over half a turn. The nearest miss is a fixed joint with 19 strays, which doesn't point to the burst.
4. **A thread can have the wrong hand, unflagged.** Sample that bolt at 0, pi, pi + 0.1, 2 pi, 3 pi and 4 pi, with errors of up to 90% of the tolerances. It came back left-handed and `:found` 3 times in 200.

## 2027-01-09, at b90595b
This looked where the review above didn't, and its findings still stand, since no code has changed. Tried through a caller that isn't committed:
- About 14,000 recordings with only places, only rotations, or an angle tolerance from 0.3 to pi.
- 8,000 drawn joints with arms up to 100, turns up to 300 radians and angle tolerances from 1e-6 to 0.5. Only balls that hardly tilt were missed. I checked 7 of those 10, and they fit a plane, as README.md allows.
- 3,000 recordings with up to 48% glitches, of which 9 were missed.
- Over 500 with a slipped marker, drift, lag, rounded places or a tolerance that's too tight, each at five pairs of limits.
- 4,000 symmetric recordings, reversed, repeated or shuffled, on a still base and a carried one, with their screw forms.
- Times for recordings that have no joint, from 600 to 100,000 samples.

In the cases below, the base rests at the origin, unturned, and samples count from 0. Unless a case says otherwise, the tolerances are 0.001 for distance and 0.01 for angle.

### Bugs
**1. With only places, `identify` misses a wheel or a screw that goes all the way round.**
- Input: four unturned samples at (1, 0, 0), (0, 1, 0), (-1, 0, 0) and (0, -1, 0). The angle tolerance is pi, as README.md says to set it "if you only have places".
- Right answer: `:too_slight`, with a hinge about the z axis. The places are exactly on a circle, and any rotation passes. NOTES.md's rule 2 says that I'm "never told that none fits when one does", and neither of its exceptions applies. The program gives that hinge for the first three samples alone.
- What it did: `:no_joint`, with a fixed joint as the nearest miss.
- It's the same for 12 places evenly round a circle with a radius of 0.5, and for 200 of 200 copies of those with errors of up to half of the tolerance. Of drawn circles with evenly spaced places, it missed 111 of 112 that made one full turn, and none of 337 that made up to three quarters. Unevenly spaced ones were seldom missed.
- A screw is missed too. For k from 0 to 24, put an unturned sample at (0.05 cos t, 0.05 sin t, 0.02 k / 12), where t is 30 k degrees. That's `:no_joint`, and its first 13 samples give a ball. Both should be a flagged screw along z that slides 0.00318 for each radian. It missed all 168 drawn screws of two or five turns, and 94 of 126 of one turn.
- `identify_with_strays`, with both limits at 0, finds the joint for the 12 places and for the 25.
- Coarse rotations can bring on a miss as well. With errors of up to 90% of the angle tolerance, it missed 1 of 158 screws at a tolerance of 1 radian, and 16 of 154 at 2. At 3, it also missed 11 of 142 slides and 11 of 149 hinges. README.md says that none of 100,000 joints was missed at 90%, and doesn't say that this needs a small angle tolerance.

**2. `identify_with_strays` takes minutes to give up on a plain drawer whose tolerance is a little tight.**
- Input: 100,000 samples. Sample k is at (0.000005 k, 0, 0), with a normal error of 0.0005 in each coordinate, and of 0.002 in each part of its rotation vector. There are no glitches. Allow 1,000 strays, and 5 in a row.
- Right answer: `:no_joint`, in seconds. `identify` says so in 5 s, and with limits of 20,000 and 10, the slide is found in 2 s. README.md gives 13 s for a lid that's over its limit, and warns of minutes for a recording with no joint only if it has very far glitches.
- What it did: `:no_joint`, after 189, 234 and 255 s for three seeds. Three of the machine's four cores were in use at most.
- Thinning doesn't help enough. The same slide in 600 samples, with limits of 6 and 5, took 16 to 23 s, where `identify` took 0.2 s.

### For the owner to decide
Both follow README.md and NOTES.md, but could hurt a user.
1. **One glitch can turn a right-hand bolt into an unflagged left-hand one.** Turn the pose at (0.02, 0, 0) about z, sliding by 0.002 for each radian. Samples 0 to 4 are at 0 radians, sample 5 is at 2, and samples 6 to 10 are at 4. With both limits at 1, that's found rightly. Move sample 5 by 0.3 along x, and it's `:found` with stray 5, a slide of -0.0035 for each radian, and a last position of 2.283. NOTES.md says that a hidden half turn "can rule a screw out", but not that it can give the wrong one. Should a screw be flagged if its hand rests on a step across strays?
2. **The nearest miss can lead you to the wrong joint.** For bug 2's slide in 3,000 samples, with limits of 30 and 5, it's a ball with 117 strays. README.md says that those show which limit to raise. But raising the limit in all to 200 gives a flagged ball, and the slide needs about 400.
