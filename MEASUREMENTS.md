# Measurements
These are the misses and times behind README.md's account of them. They come from drawn recordings, most of which aren't among the tests. A percentage of error is of the tolerances.

## Misses of `identify`
- **With angle tolerances of up to 0.1,** none of 100,000 joints was missed at errors of up to 90%. At 99%, 2 of 165,000 were, and both moved hardly more than their errors.
- **Balls that hardly tilt** were counted apart. Of 200,000 at 99%, 1 was missed whose samples didn't fit a plane. With errors that were chosen to mislead, it was up to 1 in 10,000.
- **With coarse rotations or only places,** and errors of up to 90%, none of 6,000 joints was missed at angle tolerances of 1, 3 or pi, and one slide at each of 2 and 2.5. Most had several turns. Screws of only 4 to 7 samples were missed 5 times in 6,000.
- **An arm of 0.2 to 20 distance tolerances** makes that harder. Of 400 such screws, it missed 15 at an angle tolerance of 2, 19 at 2.5 and 6 at 3. Of 400 such hinges, it missed 4 at 2, and 1 at 2.5. It missed neither at 1 or pi.
- **A shuffled fine thread** with errors of up to 90% was missed 1 time in 4 if it advanced 1 to 2 distance tolerances a turn, and 1 in 14 for 2 to 4 of them.
- **The search for a plane** missed none of 100,000 random pucks at 99%. It has missed when the errors were chosen to mislead, mostly with every one exactly on its tolerance or an angle tolerance of about a radian or more. A miss can give a table a distant ball.

## Misses with strays
The search was tried on 11,500 drawn joints with errors of up to 90%. Up to a fifth of their samples were far glitches, alone and in bursts, and half of the limits left no room for any other stray. A miss is no joint, or a less simple one than `identify` gives without the glitches. It missed 9, or 0.08%, and in 25 more it listed more strays than there were glitches.

| Joint | Missed, of 2,300 | Mean time, up to 50 samples | Up to 750 | 100,000 with 1,000 glitches | `identify` without them |
|-|-|-|-|-|-|
| fixed | 0 | 0.5 ms | 3 ms | 0.2 s | 0.1 s |
| sliding | 1 | 2 ms | 10 ms | 0.4 s | 0.2 s |
| hinged | 0 | 10 ms | 50 ms | 1 s | 0.4 s |
| screw | 0 | 30 ms | 200 ms | 12 s | 2 s |
| ball | 8 | 100 ms | 350 ms | 13 s | 4 s |

- It's weakest on balls that hardly tilt, and on screws of many turns that are shuffled or have steps of nearly half a turn. Other draws have missed about 1 screw in 600. With angle tolerances of 2 or more, it missed 5 of 1,368 hinges and screws.
- Against a slow search of every set of strays, on 5 to 7 samples that are barely in or out, it missed 11 of 1,500, all of them balls.
- The search for a straight joint was compared with a slow one of every set of up to two strays, on 5 to 10 samples. Of 3,583 joints that could be straightened, 505 needed more strays for it. It missed 1, and in 6 it listed more strays than were needed.
- Exact drawers and doors that go back and forth, with limits at or somewhat over what a straight joint needs, weren't straightened 12 times in 3,138 up to 600 samples, and 107 times in 2,518 beyond that.

## Flags
- Of 90,000 hinges, screws and balls with errors of up to 99%, 49,000 were unflagged. The test measures how far the answer passes from the true center, or from the true axis's point that's nearest the body. It compares that with the true arm, or with 100 true blurs if that's more, and allows half. They were typically off by 0.5% of that length, 99 in 100 by under 10%, and the worst by 31%. For 41,000 unflagged screw forms, that was 1%, 13% and 28%.
- In 100,000 balls, glitches added to the tilt 138 times, by over a tenth 27 times, and by 55% at most.
- The test of a thread's hand uses threads that advance at least ten distance tolerances in half a turn, with a sample at the middle of one. A fine thread whose only such sample was 0.1 radians from a half turn got the wrong hand, unflagged, 3 times in 200.

## Moving both bodies together
The searches see the poses rounded to about a hundred-millionth of the tolerances, so that's also how exact an answer can be.
- Of 36,000 scenes that were carried 5 million units away, none changed its kind or its flag. Of the 24,000 with random motion, none had its axis or center moved by more than 1e-3, and 1 in 40 by more than 1e-6, in proportion for one that's over a unit from the base.
- The rest were drawings full of ties and exact limits. Four of those had their axes moved by between 0.001 and 0.1, to another joint that also fits. A flagged hinge whose errors are exactly symmetric can change by much more. With an angle tolerance of half a turn or more, 1 of 2,000 scenes got a different verdict.
- No strays changed in 4,400 such drawings that were carried nearby. Carried 5 million units away, 1 of 4,300 changed its kind and its strays, and 2 flagged hinges moved by about 0.002.

## Times
| Call | Recording | Time |
|-|-|-|
| `identify` | 100,000 samples that fit well | 0.1 s for a fixed joint, to 5 s for a ball |
| | 100,000 of a puck, or of a door with one bad sample | 8 to 14 s |
| | Wholly random poses | 1 to 23 s at 10,000, and 2 to 86 s at 20,000 |
| | 10,000 that a joint misses by a percent or two | up to a minute |
| | A few that a ball nearly fits | some 10 ms |
| | 100,000 of a hinge, a screw or a ball, with only places | 3 to 25 s |
| | Angle errors of a radian or more | up to 22 s for 4,000 of a screw, and 4 s for a few dozen of any joint |
| With strays | The slowest joint in the draws above | 9 s |
| | A few samples that are 1e13 tolerances apart | 25 s |
| | A ball with coarse rotations | 2 to 3 s |
| | 100,000 of a lid or a screw, with tolerances at three sigma | 20 to 35 s |
| | A drawer whose tolerance is a little tight | 1 to 2.5 s at 600, and 13 to 20 s at 100,000, or 35 s if the limit is nearly enough |
| | 100,000 of a lid whose 1,000 glitches are over the limit | 10 s |
| | A long one with very far glitches and no joint | minutes, as for `identify` |
| Straightening | 100,000 that the straight joint fits easily | a few tenths of a second more |
| | 100,000 that it only just fits, or only just misses | up to 3 s more |
| | 100,000 that need a search for other strays | up to 25 s more |
