# Reviews

## 2027-01-09, at d45960e
Tried through a caller that isn't committed, with the residuals worked out again independently:
- 8,000 drawn slides, hinges and screws at or near square, with and without glitches and straightening.
- 1,500 recordings of all five kinds with swapped, flipped, frozen or zeroed markers, on a still base and a carried one.
- About 7,000 leaning joints that need strays to be straightened, on either side of 600 samples.
- The edge of one degree, half turns, one and two samples, sizes from 1e-59 to 1e59, refused input, and 3,000 sets of screw forms.
- 100,000 samples. Straightening added at most 17 s, which is within what README.md says.

In the cases below, the base rests at the origin, unturned. The tolerances are 0.001 for distance and 0.01 for angle, and samples count from 0.

### Bugs
**1. One glitch of half a turn clears the flag of a hinge that hardly moved, and its axis can be far off.**
- Input: for k from 0 to 10, sample k is at the origin, turned by 0.005 k about the direction (0.3, 0, 1). Sample 5 is then turned by half a turn about the body's own z axis, as when a tracker reads a marker upside down. Call `identify_with_strays`, with one stray allowed in all and one in a row.
- Right answer: `:too_slight`, as it is without the glitch. The body turned by 0.05, which is half of what's needed, so the flag isn't "only just set". NOTES.md's rule 9 says that glitches within the limits never clear such a flag. Rule 5 says that an unflagged axis is near the true one.
- What it did: `:found`, with no strays, and a hinge along (-0.0003, 0.0072, -1.0000). That's 16.7 degrees from the true axis. Samples 4 to 6 are at -0.019, 3.118 and 6.254.
- It also happens with the true axis along z, with `straightened: true`, and with noise. Of 200 such knobs with 50 samples, errors of up to half of the tolerances and one flip, 87 lost their flag.
- The glitch needn't be half a turn. With the axis along z, samples 5 and 6 at 2 and 4 radians, and both limits at 2, it's `:found` too.

**2. A joint isn't straightened, although a straight one is well within the limits on strays. Raising the limits can bring this on.**
- Input: 601 samples, all unturned. Sample k is at c times (0.05, 0.0006, 0), where c goes round 0, 1, 2, 3, 4, 5, 5, 5, 5, 5, 4, 3, 2, 1. That's a drawer 0.69 degrees from x. Call `identify_with_strays` with `straightened: true`, 192 strays in all and 4 in a row.
- Right answer: a slide along exactly (1, 0, 0). The line at y = 0.0021 explains every sample with c of 2 or more, and leaves 128 strays, at most 3 in a row. README.md says that "you get one with other strays, as long as they're within both limits". The program itself gives a straight slide with 128 strays if the limits are 150 and 3, or if the last sample is left out.
- What it did: it gave the direction (0.999928, 0.011999, 0), as if it hadn't been asked. Limits of 154 and 3 do the same, while 160 and 3 work.
- README.md allows for a miss, but had measured 1 in 3,583. On exact drawers and doors that go back and forth, with limits at or somewhat over what a known straight joint needs, I saw 12 misses in 3,138 up to 600 samples, and 107 in 2,518 beyond that. The answer that you get is still a true joint.

### For the owner to decide
Each of these follows README.md or NOTES.md, but could hurt a user.
1. **Straightening can lose whole turns from a recording that has no glitch.** For k from 0 to 39, turn the pose at (0.5, 0, 0) by 1.7 k about the line through the origin along (0.0021, 0, 1). Allow 10 strays, and 2 in a row. The last position is 66.3 if you don't ask. If you do, 8 good samples become strays, and it's 20.6, unflagged. This bears on NOTES.md's second open question, since straightening only when it costs no sample would avoid it.
2. **A flipped marker can shift a hinge's later positions by a whole turn, with no stray listed.** For k from 0 to 10, turn a body at the origin by 0.1 k about z, and sample 5 by half a turn more. With both limits at 1, the axis is (0, 0, -1), and the last position is 5.283. Without the flip they're (0, 0, 1) and 1. Should a sample like that count as a stray, although the hinge explains it?
3. **Two glitches in a row can rule out a plain bolt.** For k from 0 to 19, turn the pose at (0.02, 0, 0) by 1.2 k about z, and slide it by 0.002 for each radian. Move samples 9 and 10 by 0.3 along x, and set both limits to 2. There's no joint, since the burst hides over half a turn. The nearest miss is a fixed joint with 19 strays, which doesn't point to the burst.
4. **A thread can have the wrong hand, unflagged.** Sample that bolt at 0, pi, pi + 0.1, 2 pi, 3 pi and 4 pi, with errors of up to 90% of the tolerances. It came back left-handed and `:found` 3 times in 200.
